// Lemmas that tie the search's steps to what corks really do.
part of hints

pub proof fn landing_takes_time(sea: Sea, from: Patch, beach: Beach, days: Int) {
  require lands(sea, from, beach, days)
  claim days > from.distance_to(beach.patch)
  decreases days

  if sea.downstream(from) is some(next) { landing_takes_time(sea, next, beach, days - 1) }
}

proof fn lands_once(sea: Sea, from: Patch, beach: Beach, days: Int, other: Beach, other_days: Int) {
  require lands(sea, from, beach, days)
  claim not is_afloat(sea, from, days)
  claim if lands(sea, from, other, other_days) { other == beach and other_days == days }
  decreases days

  if sea.downstream(from) is some(next) {
    lands_once(sea, next, beach, days - 1, other, other_days - 1)
  }
}

pub proof fn has_one_fate(sea: Sea, from: Patch, first: Fate, second: Fate) {
  require has_fate(sea, from, first), has_fate(sea, from, second)
  claim first == second

  if first is :lands(beach, days) {
    spec then = Days { count: days }
    lands_once(sea, from, beach, then.count, beach, days)
    if second is :lands(other, other_days) { lands_once(sea, from, beach, days, other, other_days) }
  } else if second is :lands(beach, days) {
    spec then = Days { count: days }
    lands_once(sea, from, beach, then.count, beach, days)
  }
}

proof fn keeps_circling(sea: Sea, from: Patch) {
  require has_fate(sea, from, :circles)
  claim sea.downstream(from) is some(next) and has_fate(sea, next, :circles)

  spec tomorrow = Days { count: 1 }
  prove is_afloat(sea, from, tomorrow.count)
  if sea.downstream(from) is some(next) {
    prove every days: Days { is_afloat(sea, next, days.count) } by {
      spec longer = Days { count: days.count + 1 }
      prove is_afloat(sea, from, longer.count)
    }
  }
}

// The search never rules out the current that a fitting sea really has, or draws a false conclusion
// from it.
pub proof fn consequence_holds(search: Search, sea: Sea, fates: Fates, patch: Patch, fate: Fate) {
  require search.accepts(sea, fates), fates.at(patch) == fate
  claim match search.consequence(fates, patch, fate, sea.currents.at(patch)) {
    :impossible => false
    :nothing_new => true
    :spreads(next, later) => has_fate(sea, next, later)
  }

  if fate is :circles { keeps_circling(sea, patch) }
  if sea.downstream(patch) is some(next) {
    if fate is :lands(beach, days) {
      landing_takes_time(sea, next, beach, days - 1)
      if fates.at(next) is some(known) { has_one_fate(sea, next, known, :lands(beach, days - 1)) }
    } else if fates.at(next) is some(known) {
      has_one_fate(sea, next, known, :circles)
    }
  }
}

// The sea has the currents that the search chose for a complete set of fates.
spec fn is_chosen(search: Search, sea: Sea, fates: Fates) -> Bool {
  sea.width == search.width and search.is_complete(fates) and every patch: Patch {
    sea.currents.at(patch) == search.chosen_current(fates, patch)
  }
}

proof fn lands_as_written(search: Search, sea: Sea, fates: Fates, from: Patch, days: Int) {
  require is_chosen(search, sea, fates)
  claim if fates.at(from) is some(:lands(beach, written)) and written == days {
    lands(sea, from, beach, days)
  }

  decreases days

  if days > 1 and sea.downstream(from) is some(next) {
    lands_as_written(search, sea, fates, next, days - 1)
  }
}

proof fn circles_as_written(search: Search, sea: Sea, fates: Fates, from: Patch, days: Int) {
  require is_chosen(search, sea, fates), fates.at(from) is some(:circles)
  claim is_afloat(sea, from, days)
  decreases days

  if days >= 1 and sea.downstream(from) is some(next) {
    circles_as_written(search, sea, fates, next, days - 1)
  }
}

proof fn chosen_currents_fit(search: Search, sea: Sea, fates: Fates) {
  require is_chosen(search, sea, fates)
  claim search.accepts(sea, fates)

  prove every patch: Patch {
    if fates.at(patch) is some(fate) { has_fate(sea, patch, fate) }
  } by {
    if fates.at(patch) is some(:lands(_, days)) {
      lands_as_written(search, sea, fates, patch, days)
    } else {
      prove every days: Days { is_afloat(sea, patch, days.count) } by {
        circles_as_written(search, sea, fates, patch, days.count)
      }
    }
  }
}
