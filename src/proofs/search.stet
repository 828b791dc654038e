// Lemmas that tie the search's steps to what corks really do.
part of search

// The search never rules out the current that a fitting sea really has, or draws a false conclusion
// from it.
pub proof fn consequence_holds(search: Search, sea: Sea, fates: Fates, patch: Patch, fate: Fate) {
  require search.accepts(sea, fates), fates.at(patch) == fate
  claim match search.consequence(fates, patch, fate, sea.currents.at(patch)) {
    :impossible => false
    :nothing_new => true
    :spreads(next, later) => has_fate(sea, next, later)
  }

  if fate is :circles { keeps_circling(sea, patch) }
  if sea.downstream(patch) is some(next) {
    if fate is :lands(beach, days) {
      landing_takes_time(sea, next, beach, days - 1)
      if fates.at(next) is some(known) { has_one_fate(sea, next, known, :lands(beach, days - 1)) }
    } else if fates.at(next) is some(known) {
      has_one_fate(sea, next, known, :circles)
    }
  }
}

// The sea has the currents that the search chose for a complete set of fates.
spec fn is_chosen(search: Search, sea: Sea, fates: Fates) -> Bool {
  sea.width == search.width and search.is_complete(fates) and every patch: Patch {
    sea.currents.at(patch) == search.chosen_current(fates, patch)
  }
}

proof fn lands_as_written(search: Search, sea: Sea, fates: Fates, from: Patch, days: Int) {
  require is_chosen(search, sea, fates)
  claim if fates.at(from) is some(:lands(beach, written)) and written == days {
    lands(sea, from, beach, days)
  }

  decreases days

  if days > 1 and sea.downstream(from) is some(next) {
    lands_as_written(search, sea, fates, next, days - 1)
  }
}

proof fn circles_as_written(search: Search, sea: Sea, fates: Fates, from: Patch, days: Int) {
  require is_chosen(search, sea, fates), fates.at(from) is some(:circles)
  claim is_afloat(sea, from, days)
  decreases days

  if days >= 1 and sea.downstream(from) is some(next) {
    circles_as_written(search, sea, fates, next, days - 1)
  }
}

proof fn chosen_currents_fit(search: Search, sea: Sea, fates: Fates) {
  require is_chosen(search, sea, fates)
  claim search.accepts(sea, fates)

  prove every patch: Patch {
    if fates.at(patch) is some(fate) { has_fate(sea, patch, fate) }
  } by {
    if fates.at(patch) is some(:lands(_, days)) {
      lands_as_written(search, sea, fates, patch, days)
    } else {
      prove every days: Days { is_afloat(sea, patch, days.count) } by {
        circles_as_written(search, sea, fates, patch, days.count)
      }
    }
  }
}
