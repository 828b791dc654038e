// Lemmas about what corks really do.
part of sea

pub proof fn landing_takes_time(sea: Sea, from: Patch, beach: Beach, days: Int) {
  require lands(sea, from, beach, days)
  claim days > from.distance_to(beach.patch)
  decreases days

  if sea.downstream(from) is some(next) { landing_takes_time(sea, next, beach, days - 1) }
}

proof fn lands_once(sea: Sea, from: Patch, beach: Beach, days: Int, other: Beach, other_days: Int) {
  require lands(sea, from, beach, days)
  claim not is_afloat(sea, from, days)
  claim if lands(sea, from, other, other_days) { other == beach and other_days == days }
  decreases days

  if sea.downstream(from) is some(next) {
    lands_once(sea, next, beach, days - 1, other, other_days - 1)
  }
}

pub proof fn has_one_fate(sea: Sea, from: Patch, first: Fate, second: Fate) {
  require has_fate(sea, from, first), has_fate(sea, from, second)
  claim first == second

  if first is :lands(beach, days) {
    spec then = Days { count: days }
    lands_once(sea, from, beach, then.count, beach, days)
    if second is :lands(other, other_days) { lands_once(sea, from, beach, days, other, other_days) }
  } else if second is :lands(beach, days) {
    spec then = Days { count: days }
    lands_once(sea, from, beach, then.count, beach, days)
  }
}

pub proof fn keeps_circling(sea: Sea, from: Patch) {
  require has_fate(sea, from, :circles)
  claim sea.downstream(from) is some(next) and has_fate(sea, next, :circles)

  spec tomorrow = Days { count: 1 }
  prove is_afloat(sea, from, tomorrow.count)
  if sea.downstream(from) is some(next) {
    prove every days: Days { is_afloat(sea, next, days.count) } by {
      spec longer = Days { count: days.count + 1 }
      prove is_afloat(sea, from, longer.count)
    }
  }
}
