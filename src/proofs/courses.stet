// Why every voyage takes one of the courses.
part of courses

// The beach on which a duck lands, from this patch and with these strokes left.
spec fn landfall(sea: Sea, plan: Plan, here: Patch, unspent: Stops) -> Beach? {
  decreases unspent.count_of(true)

  halt: Halt = if unspent.at(here) { :at(here) } else { halt_of(sea, unspent, here) }
  match halt {
    :at(stop) => {
      if not unspent.at(stop) { return none }
      side = plan.stroke_at(stop) else return none
      next = stop.neighbor(side, sea.width) else return Beach { patch: stop, side }
      landfall(sea, plan, next, unspent.updated(stop, false))
    }
    :ashore(beach) => beach
    :circles => none
  }
}

spec fn days_to_stroke(sea: Sea, here: Patch, unspent: Stops) -> Int {
  if unspent.at(here) { 0 } else { days_to_halt(sea, unspent, here) }
}

// A duck on either patch has the same landfall. If it has any, the later patch is nearer to it, so
// the duck can't be going round a loop.
spec fn precedes(sea: Sea, plan: Plan, unspent: Stops, earlier: Patch, later: Patch) -> Bool {
  landfall(sea, plan, earlier, unspent) == landfall(sea, plan, later, unspent)
    and (landfall(sea, plan, later, unspent) is none
      or days_to_stroke(sea, later, unspent) < days_to_stroke(sea, earlier, unspent))
}

proof fn drifts_a_day(sea: Sea, plan: Plan, here: Patch, unspent: Stops) {
  require not unspent.at(here)
  claim match sea.downstream(here) {
    some(next) => precedes(sea, plan, unspent, here, next)
    none => landfall(sea, plan, here, unspent) == Beach { patch: here, side: sea.currents.at(here) }
  }

  drifts_on(sea, unspent, here)
}

spec fn leads_to(sea: Sea, plan: Plan, here: Patch, unspent: Stops, halt: Halt) -> Bool {
  match halt {
    :at(stop) => precedes(sea, plan, unspent, here, stop)
    :ashore(beach) => landfall(sea, plan, here, unspent) == beach
    :circles => landfall(sea, plan, here, unspent) is none
  }
}

proof fn drifts_to_halt(sea: Sea, plan: Plan, here: Patch, unspent: Stops, stops: Stops) {
  require not unspent.at(here),
    every patch: Patch {
      if unspent.at(patch) { stops.at(patch) }
    }

  claim leads_to(sea, plan, here, unspent, halt_of(sea, stops, here))
  decreases if halt_of(sea, stops, here) is :circles {
    days_to_halt(sea, unspent, here)
  } else {
    days_to_halt(sea, stops, here)
  }

  drifts_a_day(sea, plan, here, unspent)
  drifts_on(sea, stops, here)
  if sea.downstream(here) is some(next)
      and not stops.at(next)
      and (halt_of(sea, stops, here) is not :circles
        or landfall(sea, plan, here, unspent) is not none) {
    drifts_to_halt(sea, plan, next, unspent, stops)
  }
}

spec fn Tree.holds(self, duck: Duck) -> Bool {
  duck.here.is_within(@width) and every patch: Patch {
    if duck.unspent.at(patch) { @stops.at(patch) and @plan.stroke_at(patch) is not none }
  }
}

spec fn Tree.is_true_of(self, sea: Sea, duck: Duck, halts: Halts) -> Bool {
  sea.width == @width and has_halts(sea, @stops, halts) and every patch: Patch {
    if duck.drifted.at(patch) { precedes(sea, @plan, duck.unspent, patch, duck.here) }
  }
}

spec fn Tree.has_course(self, sea: Sea, duck: Duck, found: [Course]) -> Bool {
  any course in found {
    has_halts(sea, @stops, course.halts)
      and course.beach == landfall(sea, @plan, duck.here, duck.unspent)
  }
}

spec fn is_unspent_on(plan: Plan, voyage: Voyage, day: Int, unspent: Stops) -> Bool {
  0 <= day <= voyage.legs.size and every patch: Patch {
    unspent.at(patch)
      == (plan.stroke_at(patch) is not none
        and every earlier in 0..day { voyage.legs[earlier].from != patch })
  }
}

proof fn drifts_round(sea: Sea, plan: Plan, voyage: Voyage, first: Int, day: Int, unspent: Stops) {
  require is_true_voyage(sea, plan, voyage), voyage.ending is :circles(start) and start == first
  require first <= day < voyage.legs.size, is_unspent_on(plan, voyage, day, unspent)
  claim precedes(sea, plan, unspent, voyage.legs[day].from, voyage.legs[first].from)
  decreases voyage.legs.size - day

  drifts_a_day(sea, plan, voyage.legs[day].from, unspent)
  if day + 1 < voyage.legs.size { drifts_round(sea, plan, voyage, first, day + 1, unspent) }
}

proof fn ends_at_landfall(sea: Sea, plan: Plan, voyage: Voyage, day: Int, unspent: Stops) {
  require is_true_voyage(sea, plan, voyage), is_unspent_on(plan, voyage, day, unspent)
  require day < voyage.legs.size, if voyage.ending is :circles(first) { day <= first }
  claim landfall(sea, plan, voyage.legs[day].from, unspent) == beach_of(voyage)
  decreases voyage.legs.size - day

  spec leg = voyage.legs[day]
  if voyage.ending is :circles(first) and first == day {
    drifts_round(sea, plan, voyage, first, day, unspent)
  } else if leg.is_paddled {
    if day + 1 < voyage.legs.size {
      ends_at_landfall(sea, plan, voyage, day + 1, unspent.updated(leg.from, false))
    }
  } else {
    drifts_a_day(sea, plan, leg.from, unspent)
    if day + 1 < voyage.legs.size { ends_at_landfall(sea, plan, voyage, day + 1, unspent) }
  }
}
