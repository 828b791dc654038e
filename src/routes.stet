// Finds the best way to the harbor for someone who knows all the currents.
import ./geometry { Beach, Direction, Grid, Patch, patches }
import ./sea { Sea }
import ./voyage { Leg, Plan, Stroke, Voyage, follows, is_true_voyage, paddles_at_most_as_planned }

part proofs/routes

// The best way on from one patch. Its cost is its strokes, and then its days.
data Way { direction: Direction, cost: (Int, Int) }

// The plan starts on the west coast, and this is its voyage to the harbor.
pub spec fn wins(sea: Sea, harbor: Beach, plan: Plan, voyage: Voyage) -> Bool {
  plan.start.column == 0
    and plan.start.row < sea.width
    and is_true_voyage(sea, plan, voyage)
    and voyage.ending == :ashore(harbor)
}

// The plan wins, and no other does so with fewer strokes, or with as many and in fewer days.
pub spec fn is_best(sea: Sea, harbor: Beach, plan: Plan) -> Bool {
  every voyage: Voyage {
    if is_true_voyage(sea, plan, voyage) {
      wins(sea, harbor, plan, voyage) and every rival: Plan, other: Voyage {
        if wins(sea, harbor, rival, other) {
          (plan.strokes.size, voyage.legs.size) <= (rival.strokes.size, other.legs.size)
        }
      }
    }
  }
}

// Returns the quickest of the plans from the west coast that take the fewest strokes.
pub fn best_plan(sea: Sea, harbor: Beach) -> Plan {
  claim result.has_one_stroke_per_patch()
  claim every stroke in result.strokes { stroke.patch.is_within(sea.width) }
  claim is_best(sea, harbor, result)

  ways = best_ways(sea, harbor)
  start = patches(sea.width)
      .filter(patch => patch.column == 0)
      .min_by(patch => way_from(ways, patch).cost)
    else panic("a sea has a west coast")

  var strokes = List<Stroke>(), here = start
  spec var route: List<Patch> = []
  loop {
    invariant here.is_within(sea.width) and (route.has(start) or here == start)
    invariant strokes.size + cost_at(ways, here).0 == cost_at(ways, start).0
    invariant every patch in route {
      patch.is_within(sea.width)
        and cost_at(ways, patch).1 > cost_at(ways, here).1
        and ways.at(patch) is some(way)
        and patch.neighbor(way.direction, sea.width) is some(next)
        and (route.has(next) or next == here)
    }

    invariant steers(sea, ways, route, strokes)

    direction = way_from(ways, here).direction
    spec route = route + [here]
    if direction != sea.currents.at(here) { strokes.push(Stroke { patch: here, direction }) }
    here = here.neighbor(direction, sea.width) else {
      plan = Plan { start, strokes }
      proof plan_is_best(sea, harbor, ways, route, plan)
      return plan
    }
  }
}

fn way_from(ways: Grid<Way?>, patch: Patch) -> Way {
  ways.at(patch) else panic("with enough strokes, every patch leads to the harbor")
}

// Improves each patch's way from its neighbors' until nothing changes.
fn best_ways(sea: Sea, harbor: Beach) -> Grid<Way?> {
  claim are_best(sea, harbor, result)

  var ways = Grid.filled<Way?>(none), has_improved = true
  all = patches(sea.width)
  while has_improved {
    // Costs only fall, so each way can still be followed at no more than its cost.
    invariant are_attainable(sea, harbor, ways)

    has_improved = false
    for done, patch in all {
      for tried, direction in Direction.all {
        invariant has_improved
          or every earlier in all[..done] { is_settled(sea, harbor, ways, earlier) }
        invariant has_improved or every earlier: Direction {
          if Int(earlier) < tried { is_no_better(sea, harbor, ways, patch, earlier) }
        }

        (strokes, days) = match patch.neighbor(direction, sea.width) {
          some(next) => ways.at(next)?.cost else continue
          none => if harbor == Beach { patch, side: direction } { (0, 0) } else { continue }
        }

        cost = (if direction == sea.currents.at(patch) { strokes } else { strokes + 1 }, days + 1)
        if ways.at(patch) is some(known) and known.cost <= cost { continue }
        spec before = ways
        ways.set(patch, Way { direction, cost })
        proof stay_attainable(sea, harbor, before, ways, patch, Way { direction, cost })
        has_improved = true
      }
    }
  }

  ways
}
