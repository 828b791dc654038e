// Lemmas for the claim that a survey makes a voyage certain.
part of puzzle

// A cork has only one fate, so the same corks always give the same reports.
proof fn one_set_of_reports_will_do(
  sea: Sea,
  legs: [Leg],
  supply: Int,
  corks: [Patch],
  reports: Fates,
) {
  require corks.size <= supply, corks.all_distinct(patch => patch)
  require every patch in corks { patch.is_within(sea.width) }
  require are_reports_of(sea, corks, reports), forces_drifts(sea.width, reports, legs)
  claim is_survey(sea, legs, supply, corks)

  prove every other: Fates {
    if are_reports_of(sea, corks, other) { forces_drifts(sea.width, other, legs) }
  } by {
    prove every patch: Patch { other.at(patch) == reports.at(patch) } by {
      if other.at(patch) is some(first) and reports.at(patch) is some(second) {
        has_one_fate(sea, patch, first, second)
      }
    }
  }
}
