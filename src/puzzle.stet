// Deals a fair puzzle from a level and a seed.
import random
import ./currents { grow_sea }
import ./fates { Fates }
import ./geometry { Beach, Direction, Grid, Patch, Width }
import ./hints { certain_arrows, is_forced }
import ./routes { best_plan, wins }
import ./sea { Fate, Sea, has_fate, has_one_fate }
import ./voyage { Leg, Plan, Voyage, sail }

part proofs/puzzle

// `outlets` counts the beaches besides the harbor that the currents lead to.
pub table Level | width: Width | corks: Size | strokes: Size | outlets: Size {
  bath          | 4            | 6           | 1             | 2
  bay           | 5            | 10          | 2             | 3
  ocean         | 6            | 15          | 3             | 5
}

pub data Puzzle { level: Level, seed: u64, sea: Sea, harbor: Beach, solution: Plan }

pub fn Level.is_launch_point(self, patch: Patch) -> Bool {
  patch.column == 0 and patch.is_within(@width)
}

// The plan starts on the west coast, and has no more strokes than the level gives, each on a patch
// of its own.
pub spec fn Level.allows(self, plan: Plan) -> Bool {
  plan.start.column == 0
    and plan.start.row < @width
    and plan.strokes.size <= @strokes
    and plan.has_one_stroke_per_patch()
}

// These are the true reports of corks from these patches, and of no others.
pub spec fn are_reports_of(sea: Sea, corks: [Patch], reports: Fates) -> Bool {
  every patch: Patch {
    match reports.at(patch) {
      some(fate) => corks.has(patch) and has_fate(sea, patch, fate)
      none => not corks.has(patch)
    }
  }
}

pub spec fn forces_drifts(width: Width, reports: Fates, legs: [Leg]) -> Bool {
  every leg in legs {
    leg.is_paddled or is_forced(width, reports, leg.from, leg.direction)
  }
}

// A player may release these corks, and their reports force every current that the legs drift on.
pub spec fn is_survey(sea: Sea, legs: [Leg], supply: Int, corks: [Patch]) -> Bool {
  corks.size <= supply
    and corks.all_distinct(patch => patch)
    and (every patch in corks { patch.is_within(sea.width) })
    and every reports: Fates {
      if are_reports_of(sea, corks, reports) { forces_drifts(sea.width, reports, legs) }
    }
}

// Grows seas until one makes a good puzzle.
pub fn deal(level: Level, seed: u64) -> Puzzle {
  claim result.level == level and result.seed == seed and result.sea.width == level.width
  claim result.harbor.side == :east and result.harbor.patch.column == level.width - 1

  // It can be won within the level's rules.
  claim level.allows(result.solution)
  claim every stroke in result.solution.strokes { stroke.patch.is_within(level.width) }
  claim sail(result.sea, result.solution).ending == :ashore(result.harbor)

  // The right corks make that voyage certain.
  claim any corks: List<Patch> {
    is_survey(result.sea, sail(result.sea, result.solution).legs, level.corks, corks)
  }

  // There's no shortcut: every win takes all the strokes, and two days more than the sea is wide.
  claim every plan: Plan, voyage: Voyage {
    if level.allows(plan) and wins(result.sea, result.harbor, plan, voyage) {
      plan.strokes.size == level.strokes and voyage.legs.size >= level.width + 2
    }
  }

  var rng = random.new(seed)
  loop {
    harbor = Beach {
      patch: Patch { column: level.width - 1, row: rng.below(level.width) },
      side: :east,
    }

    sea = grow_sea(edit rng, level.width, harbor, level.outlets)
    solution = best_plan(sea, harbor)
    voyage = sail(sea, solution)
    if not level.is_launch_point(solution.start) or voyage.ending != :ashore(harbor) {
      panic("the best plan leads from the west coast to the harbor")
    }

    // A good voyage needs every stroke, and isn't just a dash across the sea.
    if solution.strokes.size != level.strokes or voyage.legs.size < level.width + 2 { continue }
    if survey(sea, voyage.legs, level.corks) is not none {
      return Puzzle { level, seed, sea, harbor, solution }
    }
  }
}

// Looks for places to release at most `corks` corks, so that their reports force every current that
// the voyage drifts on.
pub fn survey(sea: Sea, legs: [Leg], corks: Size) -> List<Patch>? {
  proved require every leg in legs {
    leg.from.is_within(sea.width) and (leg.is_paddled or leg.direction == sea.currents.at(leg.from))
  }

  claim if result is some(released) { is_survey(sea, legs, corks, released) }

  var released = List<Patch>(), reports = Grid.filled<Fate?>(none)
  loop {
    invariant are_reports_of(sea, released, reports)

    certain = certain_arrows(sea.width, reports)
    doubt = legs.first_where(
      leg => not leg.is_paddled and certain.at(leg.from) is none
    )?.from else {
      proof one_set_of_reports_will_do(sea, legs, corks, released, reports)
      return released
    }

    if released.size == corks { return none }

    nearby = [doubt] + Direction.all.filter_map(direction => doubt.neighbor(direction, sea.width))
    patch = try nearby.first_where(each => reports.at(each) is none)
    released.push(patch)
    reports.set(patch, sea.drift(patch))
  }
}
