// Judges a plan by every sea that fits the reports. It's never given the real sea.
import ./courses { Course, courses, stroke_patches }
import ./geometry { Beach, Width }
import ./hints { Fates, gives_reports }
import ./sketch { sea_with_halts }
import ./voyage { Plan, sail }

pub type Verdict = sure_win | no_win | gamble

pub fn judge(width: Width, reports: Fates, harbor: Beach, plan: Plan) -> Verdict {
  if not can_end(width, reports, harbor, plan, is_won: true) { return :no_win }
  if can_end(width, reports, harbor, plan, is_won: false) { :gamble } else { :sure_win }
}

// Says whether the plan wins in some sea that fits, or whether it loses in one.
fn can_end(width: Width, reports: Fates, harbor: Beach, plan: Plan, is_won: Bool) -> Bool {
  stops = stroke_patches(plan)

  // Courses with few drifts are the quickest to try, and the likeliest to be possible.
  wanted = courses(width, plan)
    .filter(course => (course.beach == harbor) == is_won)
    .sorted_by(course => course.halts.count(halt => halt is not none))
  for course in wanted {
    sea = sea_with_halts(width, reports, stops, course.halts) else continue
    if not gives_reports(sea, width, reports)
        or (sail(sea, plan).ending == :ashore(harbor)) != is_won {
      panic("the sea that was found fits, and the voyage ends as its course does")
    }

    return true
  }

  false
}
