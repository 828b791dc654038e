// Works out whether the reports already settle what a cork would do. It's given the reports, and
// never the real sea.
import ./fates { Fates, fits, gives_reports }
import ./geometry { Direction, Patch, Width }
import ./halts { circles_to_the_end, no_stops }
import ./sea { Fate, Sea, has_fate, has_one_fate }
import ./search { Search, consequence_holds }
import ./sketch { sea_with_other_halt }

// A cork from this patch has this fate in every sea that would give these reports.
pub spec fn foretells(width: Width, reports: Fates, patch: Patch, fate: Fate) -> Bool {
  every sea: Sea {
    if fits(sea, width, reports) { has_fate(sea, patch, fate) }
  }
}

pub spec fn is_foretold(width: Width, reports: Fates, patch: Patch) -> Bool {
  any fate: Fate { foretells(width, reports, patch, fate) }
}

// Returns the fate that a cork from this patch has in every sea that fits, if there's only one.
pub fn foretold_fate(width: Width, reports: Fates, patch: Patch) -> Fate? {
  proved require patch.is_within(width)
  claim if result is some(fate) { foretells(width, reports, patch, fate) }
  claim (result is not none) == is_foretold(width, reports, patch)

  search = Search { width }
  example = search.find_sea(reports) else panic("a real sea gave the reports")
  fate = example.drift(patch)
  found = match fate {
    :circles => sea_with_other_halt(width, reports, no_stops, patch, :circles)
    :lands(_, _) => sea_without_landing(search, reports, patch, fate)
  }

  other = found else {
    prove every sea: Sea {
      if fits(sea, width, reports) { has_fate(sea, patch, fate) }
    } by {
      circles_to_the_end(sea, patch)
    }

    return fate
  }

  if not gives_reports(other, width, reports) or other.drift(patch) == fate {
    panic("the other sea fits, and gives the cork another fate")
  }

  prove every told: Fate { not foretells(width, reports, patch, told) } by {
    if foretells(width, reports, patch, told) {
      has_one_fate(example, patch, fate, told)
      has_one_fate(other, patch, other.drift(patch), told)
    }
  }

  none
}

// Spreads fates as a hint's search does, but backs off wherever they'd give the patch this landing.
fn sea_without_landing(search: Search, fates: Fates, patch: Patch, landing: Fate) -> Sea? {
  proved require search.banned is none and landing is :lands(_, _)
  claim if result is none { foretells(search.width, fates, patch, landing) }

  if fates.at(patch) == landing { return none }
  escape = Direction.all.first_where(
    current => search.consequence(fates, patch, landing, current) is not :nothing_new
  ) else return none

  (loose, fate) = search.loose_end(fates) else return escaping_sea(search, fates, patch, escape)
  for tried, current in Direction.all {
    invariant every sea: Sea {
      if fits(sea, search.width, fates) and Int(sea.currents.at(loose)) < tried {
        has_fate(sea, patch, landing)
      }
    }

    prove every sea: Sea {
      if fits(sea, search.width, fates) and sea.currents.at(loose) == current {
        search.consequence(fates, loose, fate, current) is :spreads(next, later)
          and has_fate(sea, next, later)
      }
    } by {
      consequence_holds(search, sea, fates, loose, fate)
    }

    if search.consequence(fates, loose, fate, current) is :spreads(next, later) {
      more = fates.updated(next, later)
      if sea_without_landing(search, more, patch, landing) is some(sea) { return sea }
    }
  }

  none
}

// If no cork needs the patch, it's free to take this current. If none needs the next patch either,
// the two can meet head on.
fn escaping_sea(search: Search, fates: Fates, patch: Patch, escape: Direction) -> Sea {
  var sea = search.chosen_sea(fates)
  if fates.at(patch) is not none { return sea }
  sea.currents.set(patch, escape)
  if sea.downstream(patch) is some(next) and fates.at(next) is none {
    sea.currents.set(next, opposite(escape))
  }

  sea
}

table opposite(direction: Direction) -> Direction {
  :north => :south
  :east  => :west
  :south => :north
  :west  => :east
}
