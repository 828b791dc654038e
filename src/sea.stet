// The hidden currents, and what they do to a cork.
import ./geometry { Beach, Direction, Grid, Patch, Width }

part proofs/sea

pub data Sea { width: Width, currents: Grid<Direction> }

// What becomes of a cork. Each move takes a day, including the last one, onto the beach.
pub type Fate = lands(beach: Beach, days: Int) | circles

// Returns where the current leads from a patch, or none if it leads ashore.
pub fn Sea.downstream(self, patch: Patch) -> Patch? { patch.neighbor(@currents.at(patch), @width) }

// A cork that starts on this patch washes up on this beach after exactly this many days.
pub spec fn lands(sea: Sea, from: Patch, beach: Beach, days: Int) -> Bool {
  decreases days

  if days < 1 { return false }
  match sea.downstream(from) {
    some(next) => lands(sea, next, beach, days - 1)
    none => days == 1 and beach.patch == from and beach.side == sea.currents.at(from)
  }
}

// A cork that starts on this patch is still at sea after this many days.
pub spec fn is_afloat(sea: Sea, from: Patch, days: Int) -> Bool {
  decreases days

  days < 1 or (sea.downstream(from) is some(next) and is_afloat(sea, next, days - 1))
}

// A number of days that, unlike an Int, has no upper limit.
pub spec data Days { count: Int }

pub spec fn has_fate(sea: Sea, from: Patch, fate: Fate) -> Bool {
  match fate {
    :lands(beach, days) => lands(sea, from, beach, days)
    :circles => every days: Days { is_afloat(sea, from, days.count) }
  }
}

// The currents lead from each patch of the region to another of its patches.
pub spec fn is_trap(sea: Sea, region: Grid<Bool>) -> Bool {
  every patch: Patch {
    if region.at(patch) { sea.downstream(patch) is some(next) and region.at(next) }
  }
}

pub proof fn stays_in_trap(sea: Sea, region: Grid<Bool>, from: Patch, days: Int) {
  require is_trap(sea, region), region.at(from)
  claim is_afloat(sea, from, days)
  decreases days

  if days >= 1 and sea.downstream(from) is some(next) { stays_in_trap(sea, region, next, days - 1) }
}

// Follows a cork until it lands, or comes back to a patch that it has already crossed.
pub fn Sea.drift(self, from: Patch) -> Fate {
  claim has_fate(self, from, result)
  claim terminates

  var crossed = Grid.filled(false), here = from, days = 0
  while not crossed.at(here) {
    invariant days >= 0 and (crossed.at(from) or here == from)
    decreases crossed.count_of(false)

    // Wherever a cork from here would land, ours lands too, `days` later.
    invariant every beach: Beach, rest: Days {
      if lands(self, here, beach, rest.count) { lands(self, from, beach, days + rest.count) }
    }

    // Once the cork is back on a crossed patch, those patches are a trap.
    invariant every patch: Patch {
      if crossed.at(patch) {
        @downstream(patch) is some(next) and (crossed.at(next) or next == here)
      }
    }

    crossed.set(here, true)
    next = @downstream(here) else {
      beach = Beach { patch: here, side: @currents.at(here) }
      return :lands(beach, days + 1)
    }

    prove every beach: Beach, rest: Days {
      if lands(self, next, beach, rest.count) { lands(self, from, beach, days + 1 + rest.count) }
    }

    here = next
    days += 1
  }

  prove every later: Days { is_afloat(self, from, later.count) } by {
    stays_in_trap(self, crossed, from, later.count)
  }

  :circles
}
