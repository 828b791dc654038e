// Looks for a sea that fits the reports. Every other search is built on this one's steps.
//
// A cork that lands in five days passes a neighbor from which a cork would land on the same beach
// in four. So the search spreads fates from patch to patch, until every fate that it has written
// down leads on to the next one. One that doesn't yet is a *loose end*.
import ./fates { Fates, fits }
import ./geometry { Beach, Direction, Grid, Patch, Width, all_patches, max_width }
import ./sea {
  Days, Fate, Sea, has_fate, has_one_fate, is_afloat, keeps_circling, landing_takes_time, lands,
}

part proofs/search

// A search for a sea that doesn't have the banned arrow.
pub data Search { width: Width, banned: (Patch, Direction)? = none }

pub spec fn Search.accepts(self, sea: Sea, fates: Fates) -> Bool {
  fits(sea, @width, fates)
    and (if @banned is some((patch, current)) { sea.currents.at(patch) != current })
}

pub fn Search.find_sea(self, reports: Fates) -> Sea? {
  claim if result is some(sea) { @accepts(sea, reports) }
  claim if result is none {
    every sea: Sea { not @accepts(sea, reports) }
  }

  fates = try @complete(reports)
  sea = @chosen_sea(fates)
  proof chosen_currents_fit(self, sea, fates)
  sea
}

pub fn Search.chosen_sea(self, fates: Fates) -> Sea {
  claim result.width == @width
  claim every patch: Patch { result.currents.at(patch) == @chosen_current(fates, patch) }

  var sea = Sea { width: @width, currents: Grid.filled(Direction.north) }
  for done, patch in all_patches {
    invariant every earlier in all_patches[..done] {
      sea.currents.at(earlier) == @chosen_current(fates, earlier)
    }

    sea.currents.set(patch, @chosen_current(fates, patch))
  }

  sea
}

// A patch that no cork has to cross may point any way that isn't banned.
fn Search.chosen_current(self, fates: Fates, patch: Patch) -> Direction {
  @onward(fates, patch) else if @banned == (patch, :north) { :south } else { :north }
}

// What follows if a patch with a known fate is given a certain current.
pub type Consequence = impossible | nothing_new | spreads(Patch, Fate)

pub fn Search.consequence(
  self,
  fates: Fates,
  patch: Patch,
  fate: Fate,
  current: Direction,
) -> Consequence {
  if @banned == (patch, current) { return :impossible }
  next = patch.neighbor(current, @width) else {
    return if fate == :lands(Beach { patch, side: current }, 1) {
      :nothing_new
    } else {
      :impossible
    }
  }

  later: Fate = match fate {
    :circles => :circles
    :lands(beach, days) => {
      if days <= next.distance_to(beach.patch) + 1 { return :impossible }
      :lands(beach, days - 1)
    }
  }

  match fates.at(next) {
    none => :spreads(next, later)
    some(known) => if known == later { :nothing_new } else { :impossible }
  }
}

// Returns a current with which the patch's fate follows from what's already written down.
fn Search.onward(self, fates: Fates, patch: Patch) -> Direction? {
  fate = try fates.at(patch)
  Direction.all.first_where(current => @consequence(fates, patch, fate, current) is :nothing_new)
}

spec fn Search.leads_on(self, fates: Fates, patch: Patch) -> Bool {
  fates.at(patch) is none or @onward(fates, patch) is not none
}

spec fn Search.is_complete(self, fates: Fates) -> Bool {
  every patch: Patch { @leads_on(fates, patch) }
}

// The rank of a loose end that can be left until last, since corks that circle never get in each
// other's way. Any other rank counts a patch's possible currents, so this is above them all.
pub const can_wait = Direction.all.size + 1

// Taking the loose end with the fewest choices first keeps the search small.
pub fn Search.rank(self, fates: Fates, patch: Patch, fate: Fate) -> Int {
  choices =
    Direction.all.count(current => @consequence(fates, patch, fate, current) is not :impossible)
  if fate is :circles and choices > 1 { can_wait } else { choices }
}

// Of the patches whose fates don't lead on yet, returns the one with the lowest rank.
pub fn Search.loose_end(self, fates: Fates) -> (Patch, Fate)? {
  claim if result is some((patch, fate)) {
    fates.at(patch) == fate and @onward(fates, patch) is none
  }

  claim if result is none { @is_complete(fates) }

  // Counting rows and columns is quicker here: with `all_patches`, a hint takes a sixth longer.
  var best: (Patch, Fate)? = none, lowest = 0
  for row in 0..max_width {
    for column in 0..max_width {
      invariant best is not none or every earlier: Patch {
        if (earlier.row, earlier.column) < (row, column) { @leads_on(fates, earlier) }
      }

      patch = Patch { column, row }
      if fates.at(patch) is some(fate) and @onward(fates, patch) is none {
        rank = @rank(fates, patch, fate)
        if best is none or rank < lowest {
          best = (patch, fate)
          lowest = rank
        }
      }
    }
  }

  best
}

// Adds fates until there's no loose end, or returns none if that can't be done.
fn Search.complete(self, fates: Fates) -> Fates? {
  claim if result is none {
    every sea: Sea { not @accepts(sea, fates) }
  }

  claim if result is some(whole) {
    @is_complete(whole) and every patch: Patch {
      fates.at(patch) is none or whole.at(patch) == fates.at(patch)
    }
  }

  decreases fates.count_of(none)

  (patch, fate) = @loose_end(fates) else return fates
  for tried, current in Direction.all {
    invariant every sea: Sea {
      if @accepts(sea, fates) { Int(sea.currents.at(patch)) >= tried }
    }

    if @consequence(fates, patch, fate, current) is :spreads(next, later) {
      if @complete(fates.updated(next, later)) is some(whole) { return whole }
      prove every sea: Sea {
        if @accepts(sea, fates) { sea.currents.at(patch) != current }
      } by {
        consequence_holds(self, sea, fates, patch, fate)
      }
    }
  }

  none
}
