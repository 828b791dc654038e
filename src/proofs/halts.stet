// Lemmas about where drifts really halt.
part of halts

spec fn halts_after(sea: Sea, stops: Stops, from: Patch, halt: Halt, days: Int) -> Bool {
  decreases days

  if days < 1 { return false }
  if halt_beside(sea.width, stops, from, sea.currents.at(from)) is some(first) {
    return days == 1 and halt == first
  }

  sea.downstream(from) is some(next) and halts_after(sea, stops, next, halt, days - 1)
}

proof fn halts_once(sea: Sea, stops: Stops, from: Patch, halt: Halt, days: Int, other_days: Int) {
  require halts_after(sea, stops, from, halt, days)
  claim halt is not :circles
  claim if halts_after(sea, stops, from, halt, other_days) { other_days == days }
  decreases days

  if days > 1 and sea.downstream(from) is some(next) {
    halts_once(sea, stops, next, halt, days - 1, other_days - 1)
  }
}

proof fn follow_is_true(sea: Sea, stops: Stops, from: Patch, crossed: Grid<Bool>) {
  spec drift = follow(sea, stops, from, crossed)
  claim drift.halt is :circles or halts_after(sea, stops, from, drift.halt, drift.days)

  decreases crossed.count_of(false)

  if not crossed.at(from) and sea.downstream(from) is some(next) {
    follow_is_true(sea, stops, next, crossed.updated(from, true))
  }
}

// A drift that halts is nearer to its halt each day, so it never comes back to a crossed patch.
proof fn follow_finds(
  sea: Sea,
  stops: Stops,
  from: Patch,
  crossed: Grid<Bool>,
  halt: Halt,
  days: Int,
) {
  require halts_after(sea, stops, from, halt, days)
  require every patch: Patch, fewer: Days {
    if crossed.at(patch) and fewer.count <= days {
      not halts_after(sea, stops, patch, halt, fewer.count)
    }
  }

  claim follow(sea, stops, from, crossed).halt == halt
  claim follow(sea, stops, from, crossed).days == days
  decreases days

  if days > 1 and sea.downstream(from) is some(next) {
    prove every fewer: Days {
      if fewer.count < days { not halts_after(sea, stops, from, halt, fewer.count) }
    } by {
      halts_once(sea, stops, from, halt, days, fewer.count)
    }

    follow_finds(sea, stops, next, crossed.updated(from, true), halt, days - 1)
  }
}

proof fn halt_is_true(sea: Sea, stops: Stops, from: Patch) {
  claim halt_of(sea, stops, from) is :circles
    or halts_after(sea, stops, from, halt_of(sea, stops, from), days_to_halt(sea, stops, from))

  follow_is_true(sea, stops, from, Grid.filled(false))
}

proof fn halt_is_found(sea: Sea, stops: Stops, from: Patch, halt: Halt, days: Int) {
  claim if halts_after(sea, stops, from, halt, days) {
    halt_of(sea, stops, from) == halt and days_to_halt(sea, stops, from) == days
  }

  if halts_after(sea, stops, from, halt, days) {
    follow_finds(sea, stops, from, Grid.filled(false), halt, days)
  }
}

// A drift halts at once, or else has the next patch's halt and is a day nearer to it.
pub proof fn drifts_on(sea: Sea, stops: Stops, from: Patch) {
  claim if halt_beside(sea.width, stops, from, sea.currents.at(from)) is some(halt) {
    halt_of(sea, stops, from) == halt
  } else {
    sea.downstream(from) is some(next)
      and halt_of(sea, stops, next) == halt_of(sea, stops, from)
      and (halt_of(sea, stops, from) is :circles
        or days_to_halt(sea, stops, next) < days_to_halt(sea, stops, from))
  }

  if sea.downstream(from) is some(next) {
    halt_is_true(sea, stops, from)
    halt_is_found(sea, stops, from, halt_of(sea, stops, next), days_to_halt(sea, stops, next) + 1)
  }
}

pub proof fn halts_within(sea: Sea, stops: Stops, from: Patch) {
  require from.is_within(sea.width)
  claim halt_of(sea, stops, from).is_within(sea.width, stops)
  decreases days_to_halt(sea, stops, from)

  drifts_on(sea, stops, from)
  if halt_of(sea, stops, from) is not :circles
      and sea.downstream(from) is some(next)
      and not stops.at(next) {
    halts_within(sea, stops, next)
  }
}

proof fn ends_past_halt(sea: Sea, stops: Stops, from: Patch) {
  require halt_of(sea, stops, from) is not :circles
  claim end_of(sea, from)
    == if halt_of(sea, stops, from) is :at(stop) {
      end_of(sea, stop)
    } else {
      halt_of(sea, stops, from)
    }

  decreases days_to_halt(sea, stops, from)

  drifts_on(sea, stops, from)
  drifts_on(sea, no_stops, from)
  if sea.downstream(from) is some(next) and not stops.at(next) { ends_past_halt(sea, stops, next) }
}

proof fn halts_before_end(sea: Sea, stops: Stops, from: Patch) {
  require end_of(sea, from) is not :circles
  claim halt_of(sea, stops, from) is not :circles
  decreases days_to_halt(sea, no_stops, from)

  drifts_on(sea, stops, from)
  drifts_on(sea, no_stops, from)
  if sea.downstream(from) is some(next) { halts_before_end(sea, stops, next) }
}

// A patch and its halt have the same end.
pub proof fn ends_as_its_halt(sea: Sea, stops: Stops, from: Patch) {
  claim end_of(sea, from)
    == if halt_of(sea, stops, from) is :at(stop) {
      end_of(sea, stop)
    } else {
      halt_of(sea, stops, from)
    }

  if halt_of(sea, stops, from) is not :circles { ends_past_halt(sea, stops, from) }
  if end_of(sea, from) is not :circles { halts_before_end(sea, stops, from) }
}

proof fn ends_where_it_lands(sea: Sea, from: Patch, beach: Beach, days: Int) {
  require lands(sea, from, beach, days)
  claim end_of(sea, from) == :ashore(beach)
  decreases days

  drifts_on(sea, no_stops, from)
  if sea.downstream(from) is some(next) { ends_where_it_lands(sea, next, beach, days - 1) }
}

proof fn ends_afloat(sea: Sea, from: Patch, days: Int) {
  claim if end_of(sea, from) is :circles { is_afloat(sea, from, days) }
  claim if end_of(sea, from) is not :circles and days >= days_to_halt(sea, no_stops, from) {
    not is_afloat(sea, from, days)
  }

  decreases days

  drifts_on(sea, no_stops, from)
  if days >= 1 and sea.downstream(from) is some(next) { ends_afloat(sea, next, days - 1) }
}

pub proof fn circles_to_the_end(sea: Sea, from: Patch) {
  claim if end_of(sea, from) is :circles { has_fate(sea, from, :circles) }
  claim if has_fate(sea, from, :circles) { end_of(sea, from) is :circles }

  prove every days: Days {
    if end_of(sea, from) is :circles { is_afloat(sea, from, days.count) }
  } by {
    ends_afloat(sea, from, days.count)
  }

  spec all = Days { count: days_to_halt(sea, no_stops, from) }
  ends_afloat(sea, from, all.count)
}

pub proof fn ends_as_fated(sea: Sea, from: Patch, fate: Fate) {
  require has_fate(sea, from, fate)
  claim end_of(sea, from) == end_for(fate)

  if fate is :lands(beach, days) {
    ends_where_it_lands(sea, from, beach, days)
  } else {
    circles_to_the_end(sea, from)
  }
}
