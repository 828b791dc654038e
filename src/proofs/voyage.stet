// Lemmas about every voyage that keeps to the rules.
part of voyage

proof fn same_legs(sea: Sea, plan: Plan, first: [Leg], second: [Leg], days: Int) {
  require follows(sea, plan, first), follows(sea, plan, second)
  require 0 <= days <= first.size, days <= second.size
  claim every day in 0..days { first[day] == second[day] }
  decreases days

  if days > 0 { same_legs(sea, plan, first, second, days - 1) }
}

// A sea and a plan allow only one voyage.
pub proof fn has_one_voyage(sea: Sea, plan: Plan, first: Voyage, second: Voyage) {
  require is_true_voyage(sea, plan, first), is_true_voyage(sea, plan, second)
  claim first == second

  same_legs(sea, plan, first.legs, second.legs, min(first.legs.size, second.legs.size))
  prove first.legs.size == second.legs.size
}

// However often the duck comes back to a patch, it gets no more strokes than the plan has.
pub proof fn paddles_at_most_as_planned(sea: Sea, plan: Plan, legs: [Leg]) {
  require follows(sea, plan, legs)
  claim legs.count(leg => leg.is_paddled) <= plan.strokes.size

  spec paddled = legs.filter(leg => leg.is_paddled)
  pigeonhole(paddled, leg => leg.from, plan.strokes.map(stroke => stroke.patch))
}
