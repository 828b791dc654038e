// Why no plan beats the best one. Once no single move improves any patch's way, each way's cost
// is a lower bound for every voyage from that patch, and following the ways meets that bound.
part of routes

spec fn cost_at(ways: Grid<Way?>, patch: Patch) -> (Int, Int) {
  if ways.at(patch) is some(way) { way.cost } else { (0, 0) }
}

// The cost that's left after this move, or none if no way on from there is known.
spec fn cost_after(
  sea: Sea,
  harbor: Beach,
  ways: Grid<Way?>,
  patch: Patch,
  direction: Direction,
) -> (Int, Int)? {
  match patch.neighbor(direction, sea.width) {
    some(next) => ways.at(next)?.cost
    none => if harbor.patch == patch and harbor.side == direction { (0, 0) } else { none }
  }
}

spec fn with_move(sea: Sea, patch: Patch, direction: Direction, rest: (Int, Int)) -> (Int, Int) {
  (if direction == sea.currents.at(patch) { rest.0 } else { rest.0 + 1 }, rest.1 + 1)
}

spec fn is_no_better(
  sea: Sea,
  harbor: Beach,
  ways: Grid<Way?>,
  patch: Patch,
  direction: Direction,
) -> Bool {
  if cost_after(sea, harbor, ways, patch, direction) is some(rest) {
    ways.at(patch) is some(way) and way.cost <= with_move(sea, patch, direction, rest)
  }
}

spec fn is_settled(sea: Sea, harbor: Beach, ways: Grid<Way?>, patch: Patch) -> Bool {
  every direction: Direction { is_no_better(sea, harbor, ways, patch, direction) }
}

// No way promises less than its first move and the way on from there.
spec fn are_attainable(sea: Sea, harbor: Beach, ways: Grid<Way?>) -> Bool {
  every patch: Patch {
    if ways.at(patch) is some(way) {
      cost_after(sea, harbor, ways, patch, way.direction) is some(rest)
        and with_move(sea, patch, way.direction, rest) <= way.cost
    }
  }
}

spec fn are_best(sea: Sea, harbor: Beach, ways: Grid<Way?>) -> Bool {
  are_attainable(sea, harbor, ways) and every patch: Patch {
    if patch.is_within(sea.width) { is_settled(sea, harbor, ways, patch) }
  }
}

proof fn stay_attainable(
  sea: Sea,
  harbor: Beach,
  before: Grid<Way?>,
  after: Grid<Way?>,
  patch: Patch,
  way: Way,
) {
  require are_attainable(sea, harbor, before)
  require cost_after(sea, harbor, before, patch, way.direction) is some(rest)
    and way.cost == with_move(sea, patch, way.direction, rest)
  require if before.at(patch) is some(known) { way.cost < known.cost }
  require after.at(patch) == way,
    every other: Patch { other == patch or after.at(other) == before.at(other) }
  claim are_attainable(sea, harbor, after)
}

proof fn cost_is_lower_bound(
  sea: Sea,
  harbor: Beach,
  ways: Grid<Way?>,
  plan: Plan,
  voyage: Voyage,
  day: Int,
) {
  require are_best(sea, harbor, ways), wins(sea, harbor, plan, voyage)
  require 0 <= day < voyage.legs.size, voyage.legs[day].from.is_within(sea.width)
  claim ways.at(voyage.legs[day].from) is some(way)
    and way.cost <= (voyage.legs[day..].count(leg => leg.is_paddled), voyage.legs.size - day)
  decreases voyage.legs.size - day

  if day + 1 < voyage.legs.size {
    cost_is_lower_bound(sea, harbor, ways, plan, voyage, day + 1)
  }
}

// There's one stroke for each patch of the route whose way leaves the current, and no other.
spec fn steers(sea: Sea, ways: Grid<Way?>, route: [Patch], strokes: [Stroke]) -> Bool {
  strokes.all_distinct(stroke => stroke.patch)
    and (every stroke in strokes {
      route.has(stroke.patch)
        and ways.at(stroke.patch) is some(way)
        and way.direction == stroke.direction
    })
    and every patch in route {
      ways.at(patch) is some(way)
        and (way.direction == sea.currents.at(patch)
          or any stroke in strokes { stroke.patch == patch })
    }
}

// The ways lead from each patch of the route to another of its patches, or ashore.
spec fn is_whole_route(sea: Sea, ways: Grid<Way?>, route: [Patch]) -> Bool {
  every patch in route {
    patch.is_within(sea.width)
      and ways.at(patch) is some(way)
      and (if patch.neighbor(way.direction, sea.width) is some(next) { route.has(next) })
  }
}

// The days that are left fall by one with each leg, so the duck is never back on a patch whose
// stroke is spent.
proof fn keeps_to_route(
  sea: Sea,
  harbor: Beach,
  ways: Grid<Way?>,
  route: [Patch],
  plan: Plan,
  legs: [Leg],
  days: Int,
) {
  require are_best(sea, harbor, ways), is_whole_route(sea, ways, route), route.has(plan.start)
  require steers(sea, ways, route, plan.strokes), follows(sea, plan, legs), 0 <= days <= legs.size
  claim every day in 0..days {
    route.has(legs[day].from)
      and ways.at(legs[day].from) is some(way)
      and legs[day].direction == way.direction
      and way.cost.1 + day == cost_at(ways, plan.start).1
  }

  decreases days

  if days > 0 {
    keeps_to_route(sea, harbor, ways, route, plan, legs, days - 1)
    spec here = legs[days - 1].from
    prove cost_at(ways, here).1 + days - 1 == cost_at(ways, plan.start).1

    // This is a first visit, so any stroke that's planned here is taken.
    prove every earlier in 0..days - 1 { legs[earlier].from != here }
  }
}

proof fn plan_is_best(sea: Sea, harbor: Beach, ways: Grid<Way?>, route: [Patch], plan: Plan) {
  require are_best(sea, harbor, ways), is_whole_route(sea, ways, route), route.has(plan.start)
  require steers(sea, ways, route, plan.strokes), plan.strokes.size == cost_at(ways, plan.start).0
  require plan.start.column == 0,
    every start: Patch {
      if start.column == 0 and start.row < sea.width {
        cost_at(ways, plan.start) <= cost_at(ways, start)
      }
    }

  claim is_best(sea, harbor, plan)

  prove every voyage: Voyage {
    if is_true_voyage(sea, plan, voyage) {
      wins(sea, harbor, plan, voyage) and voyage.legs.size == cost_at(ways, plan.start).1
    }
  } by {
    keeps_to_route(sea, harbor, ways, route, plan, voyage.legs, voyage.legs.size)

    // A loop would bring the duck back to a patch with more days left, so it ends ashore.
    prove if voyage.ending is :circles(first) {
      cost_at(ways, voyage.legs[first].from).1
        >= cost_at(ways, voyage.legs[voyage.legs.size - 1].from).1
    }
  }

  prove every rival: Plan, other: Voyage {
    if wins(sea, harbor, rival, other) {
      cost_at(ways, plan.start) <= (rival.strokes.size, other.legs.size)
    }
  } by {
    cost_is_lower_bound(sea, harbor, ways, rival, other, 0)
    paddles_at_most_as_planned(sea, rival, other.legs)
  }
}
