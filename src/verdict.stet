// Judges a plan by every sea that fits the reports. It's never given the real sea.
import ./courses { Course, courses, stroke_patches }
import ./fates { Fates, fits, gives_reports }
import ./geometry { Beach, Grid, Patch, Width, all_patches }
import ./halts { Halts, Stops, has_halts }
import ./sea { Sea }
import ./sketch { sea_like, sea_with_halts }
import ./voyage { Plan, Voyage, is_true_voyage, sail }

pub type Verdict = sure_win | no_win | gamble

// The plan wins in some sea that fits, or loses in one.
pub spec fn may_end(width: Width, reports: Fates, harbor: Beach, plan: Plan, is_won: Bool) -> Bool {
  any sea: Sea, voyage: Voyage {
    fits(sea, width, reports)
      and is_true_voyage(sea, plan, voyage)
      and (voyage.ending == :ashore(harbor)) == is_won
  }
}

pub fn judge(width: Width, reports: Fates, harbor: Beach, plan: Plan) -> Verdict {
  proved require plan.start.is_within(width)
  claim (result is :no_win) == not may_end(width, reports, harbor, plan, true)
  claim if result is not :no_win {
    (result is :sure_win) == not may_end(width, reports, harbor, plan, false)
  }

  all = courses(width, plan)
  var trials = Trials { width, reports, stops: stroke_patches(plan) }
  winning = trials.sea_with_any(all.filter(course => course.beach == harbor)) else return :no_win
  if not gives_reports(winning, width, reports) or sail(winning, plan).ending != :ashore(harbor) {
    panic("the sea that was found fits, and the plan wins there")
  }

  losing = trials.sea_with_any(all.filter(course => course.beach != harbor)) else return :sure_win
  if not gives_reports(losing, width, reports) or sail(losing, plan).ending == :ashore(harbor) {
    panic("the sea that was found fits, and the plan loses there")
  }

  :gamble
}

// The searches that have been made: those that found a sea, and those that didn't.
type Trials {
  width: Width,
  reports: Fates,
  stops: Stops,
  found: Map<Halts, Sea> = Map(),
  ruled_out: List<Halts> = [],
  examples: List<Sea> = [],  // each sea whose corks had to be given new routes
}
  claim every method {
    @width == old @width and identical(@reports, old @reports) and identical(@stops, old @stops)
  }
  claim every halts in @ruled_out { is_impossible(@width, @reports, @stops, halts) }

spec fn is_impossible(width: Width, reports: Fates, stops: Stops, halts: Halts) -> Bool {
  every sea: Sea {
    not (fits(sea, width, reports) and has_halts(sea, stops, halts))
  }
}

// Courses with few drifts are the quickest to try, and the likeliest to be possible.
fn Trials.sea_with_any(edit self, wanted: [Course]) -> Sea? {
  claim if result is none {
    every course in wanted { is_impossible(@width, @reports, @stops, course.halts) }
  }

  sorted = wanted.sorted_by(course => size_of(course.halts))
  for tried, course in sorted {
    invariant every earlier in sorted[..tried] {
      is_impossible(@width, @reports, @stops, earlier.halts)
    }

    if @sea_with(course.halts) is some(sea) { return sea }
  }

  none
}

// Hundreds of courses may fail for the sake of the same one or two drifts. Trying the parts of a
// course first finds those, and then they rule out the rest.
fn Trials.sea_with(edit self, halts: Halts) -> Sea? {
  claim if result is none { is_impossible(@width, @reports, @stops, halts) }

  if @ruled_out.any(part => includes(halts, part)) { return none }
  for part in parts_of(halts) {
    if @found.has(part) { continue }
    sea = @search(part) else {
      @ruled_out.push(part)
      return none
    }

    @found[part] = sea
  }

  @found.get(halts) else panic("the whole is one of its parts")
}

// Most of a search goes into the corks' routes, and those that suited other halts often suit these.
fn Trials.search(edit self, halts: Halts) -> Sea? {
  claim if result is none { is_impossible(@width, @reports, @stops, halts) }

  for example in reverse @examples {
    if sea_like(example, @reports, @stops, halts) is some(sea) { return sea }
  }

  sea = try sea_with_halts(@width, @reports, @stops, halts)
  @examples.push(sea)
  sea
}

// Lists each way to keep some or all of the halts, with the smallest first.
fn parts_of(whole: Halts) -> List<Halts> {
  claim every part in result { is_part_of(whole, part) }

  var parts: List<Halts> = [Grid.filled(none)]
  for patch in all_patches {
    if whole.at(patch) is some(halt) { parts += parts.map(part => part.updated(patch, halt)) }
  }

  parts.sorted_by(size_of)
}

fn size_of(halts: Halts) -> Int { halts.count(halt => halt is not none) }

spec fn is_part_of(whole: Halts, part: Halts) -> Bool {
  every patch: Patch { part.at(patch) is none or part.at(patch) == whole.at(patch) }
}

fn includes(whole: Halts, part: Halts) -> Bool {
  claim result == is_part_of(whole, part)

  all_patches.all(patch => part.at(patch) is none or part.at(patch) == whole.at(patch))
}
