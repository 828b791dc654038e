// Judges a plan by every sea that fits the reports. It's never given the real sea.
import ./courses { Course, courses, stroke_patches }
import ./geometry { Beach, Width, all_patches }
import ./halts { Halts, Stops }
import ./hints { Fates, gives_reports }
import ./sea { Sea }
import ./sketch { sea_with_halts }
import ./voyage { Plan, sail }

pub type Verdict = sure_win | no_win | gamble

pub fn judge(width: Width, reports: Fates, harbor: Beach, plan: Plan) -> Verdict {
  all = courses(width, plan)
  var trials = Trials { width, reports, stops: stroke_patches(plan) }
  winning = trials.sea_with_any(all.filter(course => course.beach == harbor)) else return :no_win
  losing = trials.sea_with_any(all.filter(course => course.beach != harbor)) else return :sure_win
  if not gives_reports(winning, width, reports)
      or not gives_reports(losing, width, reports)
      or sail(winning, plan).ending != :ashore(harbor)
      or sail(losing, plan).ending == :ashore(harbor) {
    panic("both seas fit, and each voyage ends as its course does")
  }

  :gamble
}

// The searches that have been made: those that found a sea, and those that didn't.
type Trials {
  width: Width,
  reports: Fates,
  stops: Stops,
  found: Map<Halts, Sea> = Map(),
  ruled_out: List<Halts> = [],
}

// Courses with few drifts are the quickest to try, and the likeliest to be possible.
fn Trials.sea_with_any(edit self, wanted: [Course]) -> Sea? {
  for course in wanted.sorted_by(each => each.halts.count(halt => halt is not none)) {
    if @sea_with(course.halts) is some(sea) { return sea }
  }

  none
}

// Hundreds of courses may fail for the sake of the same one or two drifts. Trying the parts of a
// course first finds those, and then they rule out the rest.
fn Trials.sea_with(edit self, halts: Halts) -> Sea? {
  if @found.get(halts) is some(known) { return known }
  if @ruled_out.any(part => includes(halts, part)) { return none }
  for patch in all_patches {
    if halts.at(patch) is not none and @sea_with(halts.updated(patch, none)) is none { return none }
  }

  sea = sea_with_halts(@width, @reports, @stops, halts)
  if sea is some(new) { @found[halts] = new } else { @ruled_out.push(halts) }
  sea
}

fn includes(whole: Halts, part: Halts) -> Bool {
  all_patches.all(patch => part.at(patch) is none or part.at(patch) == whole.at(patch))
}
