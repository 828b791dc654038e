// Finds the best way to the harbor for someone who knows all the currents.
import ./geometry { Beach, Direction, Grid, Patch, patches }
import ./sea { Sea }
import ./voyage { Plan, Stroke }

// The best way on from one patch. Its cost is its strokes, and then its days.
data Way { direction: Direction, cost: (Int, Int) }

// Returns the quickest of the plans from the west coast that take the fewest strokes.
pub fn best_plan(sea: Sea, harbor: Beach) -> Plan {
  ways = best_ways(sea, harbor)
  start = patches(sea.width)
      .filter(patch => patch.column == 0)
      .min_by(patch => way_from(ways, patch).cost)
    else panic("a sea has a west coast")

  var strokes = List<Stroke>(), here = start
  loop {
    direction = way_from(ways, here).direction
    if direction != sea.currents.at(here) { strokes.push(Stroke { patch: here, direction }) }
    here = here.neighbor(direction, sea.width) else return Plan { start, strokes }
  }
}

fn way_from(ways: Grid<Way?>, patch: Patch) -> Way {
  ways.at(patch) else panic("with enough strokes, every patch leads to the harbor")
}

// Improves each patch's way from its neighbors' until nothing changes.
fn best_ways(sea: Sea, harbor: Beach) -> Grid<Way?> {
  var ways = Grid.filled<Way?>(none), has_improved = true
  while has_improved {
    has_improved = false
    for patch in patches(sea.width) {
      for direction in Direction.all {
        (strokes, days) = match patch.neighbor(direction, sea.width) {
          some(next) => ways.at(next)?.cost else continue
          none => if harbor == Beach { patch, side: direction } { (0, 0) } else { continue }
        }

        cost = (if direction == sea.currents.at(patch) { strokes } else { strokes + 1 }, days + 1)
        if ways.at(patch) is some(known) and known.cost <= cost { continue }
        ways.set(patch, Way { direction, cost })
        has_improved = true
      }
    }
  }

  ways
}
