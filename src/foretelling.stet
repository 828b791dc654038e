// Works out whether the reports already settle what a cork would do. It's given the reports, and
// never the real sea.
import ./geometry { Direction, Grid, Patch, Width }
import ./hints { Fates, Search, fits, gives_reports }
import ./sea { Fate, Sea, has_fate }
import ./sketch { sea_with_other_halt }

// A cork from this patch has this fate in every sea that would give these reports.
pub spec fn foretells(width: Width, reports: Fates, patch: Patch, fate: Fate) -> Bool {
  every sea: Sea {
    if fits(sea, width, reports) { has_fate(sea, patch, fate) }
  }
}

pub spec fn is_foretold(width: Width, reports: Fates, patch: Patch) -> Bool {
  any fate: Fate { foretells(width, reports, patch, fate) }
}

// Returns the fate that a cork from this patch has in every sea that fits, if there's only one.
pub fn foretold_fate(width: Width, reports: Fates, patch: Patch) -> Fate? {
  search = Search { width }
  example = search.find_sea(reports) else panic("a real sea gave the reports")
  fate = example.drift(patch)
  found = match fate {
    :circles => sea_with_other_halt(width, reports, Grid.filled(false), patch, :circles)
    :lands(_, _) => sea_without_landing(search, reports, patch, fate)
  }

  other = found else return fate
  if not gives_reports(other, width, reports) or other.drift(patch) == fate {
    panic("the other sea fits, and gives the cork another fate")
  }

  none
}

// Spreads fates as a hint's search does, but backs off wherever they'd give the patch this landing.
fn sea_without_landing(search: Search, fates: Fates, patch: Patch, landing: Fate) -> Sea? {
  if fates.at(patch) == landing { return none }
  escape = try Direction.all.first_where(
    current => search.consequence(fates, patch, landing, current) is not :nothing_new
  )

  (loose, fate) = search.loose_end(fates) else return escaping_sea(search, fates, patch, escape)
  for current in Direction.all {
    if search.consequence(fates, loose, fate, current) is :spreads(next, later) {
      var more = copy fates
      more.set(next, later)
      if sea_without_landing(search, more, patch, landing) is some(sea) { return sea }
    }
  }

  none
}

// If no cork needs the patch, it's free to take this current. If none needs the next patch either,
// the two can meet head on.
fn escaping_sea(search: Search, fates: Fates, patch: Patch, escape: Direction) -> Sea {
  var sea = search.chosen_sea(fates)
  if fates.at(patch) is not none { return sea }
  sea.currents.set(patch, escape)
  if sea.downstream(patch) is some(next) and fates.at(next) is none {
    sea.currents.set(next, opposite(escape))
  }

  sea
}

table opposite(direction: Direction) -> Direction {
  :north => :south
  :east  => :west
  :south => :north
  :west  => :east
}
