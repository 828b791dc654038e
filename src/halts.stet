// Where a drift comes to a halt, if some patches are stops. With a stop at each of its strokes, a
// voyage is just a few such drifts, whatever routes they take.
import ./geometry { Beach, Direction, Grid, Patch, Width, patches }
import ./sea { Fate }

pub type Stops = Grid<Bool>

pub fn stops_at(places: [Patch]) -> Stops {
  var stops = Grid.filled(false)
  for patch in places { stops.set(patch, true) }
  stops
}

// The first stop that a drift moves onto, or else how it ends.
pub type Halt = at(Patch) | ashore(Beach) | circles

pub fn Halt.distance_from(self, patch: Patch) -> Int {
  match self {
    :at(stop) => patch.distance_to(stop)
    :ashore(beach) => patch.distance_to(beach.patch)
    :circles => 0
  }
}

// For some patches, where a drift that starts there halts.
pub type Halts = Grid<Halt?>

// Returns where a cork with this fate halts if nothing stops it.
pub fn destination(fate: Fate) -> Halt {
  match fate {
    :lands(beach, _) => :ashore(beach)
    :circles => :circles
  }
}

pub fn all_halts(width: Width, stops: Stops) -> List<Halt> {
  var halts: List<Halt> = [:circles]
  for patch in patches(width) {
    if stops.at(patch) { halts.push(:at(patch)) }
    for side in Direction.all {
      if patch.neighbor(side, width) is none { halts.push(:ashore(Beach { patch, side })) }
    }
  }

  halts
}
