// Where a drift comes to a halt, if some patches are stops. With a stop at each of its strokes, a
// voyage is just a few such drifts, whatever routes they take.
import ./geometry { Beach, Direction, Grid, Patch, Width, patches }
import ./sea { Days, Fate, Sea, has_fate, is_afloat, lands }

part proofs/halts

pub type Stops = Grid<Bool>

pub const no_stops: Stops = Grid.filled(false)

pub fn stops_at(places: [Patch]) -> Stops {
  claim every patch: Patch { result.at(patch) == places.has(patch) }

  var stops = Grid.filled(false)
  for place in places { stops.set(place, true) }
  stops
}

// The first stop that a drift moves onto, or else how it ends.
pub type Halt = at(Patch) | ashore(Beach) | circles

// Returns the halt that a move in this direction comes to, or none if the drift goes on.
pub spec fn halt_beside(width: Width, stops: Stops, from: Patch, side: Direction) -> Halt? {
  next = from.neighbor(side, width) else return :ashore(Beach { patch: from, side })
  if stops.at(next) { :at(next) } else { none }
}

pub spec data Drift { halt: Halt, days: Int }

// Follows the currents until the drift halts, or comes back to a patch that it has crossed.
spec fn follow(sea: Sea, stops: Stops, from: Patch, crossed: Grid<Bool>) -> Drift {
  claim result.days >= 1
  decreases crossed.count_of(false)

  if crossed.at(from) { return Drift { halt: :circles, days: 1 } }
  if halt_beside(sea.width, stops, from, sea.currents.at(from)) is some(halt) {
    return Drift { halt, days: 1 }
  }

  next = sea.downstream(from) else return Drift { halt: :circles, days: 1 }
  rest = follow(sea, stops, next, crossed.updated(from, true))
  Drift { halt: rest.halt, days: rest.days + 1 }
}

pub spec fn halt_of(sea: Sea, stops: Stops, from: Patch) -> Halt {
  opaque
  follow(sea, stops, from, Grid.filled(false)).halt
}

pub spec fn days_to_halt(sea: Sea, stops: Stops, from: Patch) -> Int {
  opaque

  claim result >= 1

  follow(sea, stops, from, Grid.filled(false)).days
}

// A cork's *end* is where it halts if there are no stops: on its beach, or in circles.
pub spec fn end_of(sea: Sea, from: Patch) -> Halt { halt_of(sea, no_stops, from) }

pub spec fn has_halts(sea: Sea, stops: Stops, halts: Halts) -> Bool {
  every patch: Patch {
    if halts.at(patch) is some(halt) { halt_of(sea, stops, patch) == halt }
  }
}

pub fn Halt.distance_from(self, patch: Patch) -> Int {
  match self {
    :at(stop) => patch.distance_to(stop)
    :ashore(beach) => patch.distance_to(beach.patch)
    :circles => 0
  }
}

// For some patches, where a drift that starts there halts.
pub type Halts = Grid<Halt?>

// Returns the end of a cork that has this fate.
pub fn end_for(fate: Fate) -> Halt {
  match fate {
    :lands(beach, _) => :ashore(beach)
    :circles => :circles
  }
}

pub spec fn Halt.is_within(self, width: Width, stops: Stops) -> Bool {
  match self {
    :at(stop) => stop.is_within(width) and stops.at(stop)
    :ashore(beach) => beach.is_on_coast(width)
    :circles => true
  }
}

pub fn all_halts(width: Width, stops: Stops) -> List<Halt> {
  claim every halt: Halt { result.has(halt) == halt.is_within(width, stops) }

  var halts: List<Halt> = [:circles]
  all = patches(width)
  for done, patch in all {
    invariant every halt: Halt {
      halts.has(halt) == (halt.is_within(width, stops) and is_beside(halt, all[..done]))
    }

    if stops.at(patch) { halts.push(:at(patch)) }
    for tried, side in Direction.all {
      invariant every halt: Halt {
        halts.has(halt)
          == (halt.is_within(width, stops)
            and (is_beside(halt, all[..done])
              or halt == :at(patch)
              or (halt is :ashore(beach) and beach.patch == patch and Int(beach.side) < tried)))
      }

      if patch.neighbor(side, width) is none { halts.push(:ashore(Beach { patch, side })) }
    }
  }

  halts
}

spec fn is_beside(halt: Halt, places: [Patch]) -> Bool {
  match halt {
    :at(stop) => places.has(stop)
    :ashore(beach) => places.has(beach.patch)
    :circles => true
  }
}
