// Deals a fair puzzle from a level and a seed.
import random
import ./currents { grow_sea }
import ./geometry { Beach, Direction, Grid, Patch, Width }
import ./hints { certain_arrows }
import ./routes { best_plan }
import ./sea { Fate, Sea }
import ./voyage { Leg, Plan, sail }

// `outlets` counts the beaches besides the harbor that the currents lead to.
pub table Level | width: Width | corks: Size | strokes: Size | outlets: Size {
  bath          | 4            | 6           | 1             | 2
  bay           | 5            | 10          | 2             | 3
  ocean         | 6            | 15          | 3             | 5
}

pub data Puzzle { level: Level, seed: u64, sea: Sea, harbor: Beach, solution: Plan }

pub fn Level.is_launch_point(self, patch: Patch) -> Bool {
  patch.column == 0 and patch.is_within(@width)
}

// The plan starts on the west coast, and has no more strokes than the level gives, each on a patch
// of its own.
pub spec fn Level.allows(self, plan: Plan) -> Bool {
  plan.start.column == 0
    and plan.start.row < @width
    and plan.strokes.size <= @strokes
    and plan.has_one_stroke_per_patch()
}

// Grows seas until one makes a good puzzle.
pub fn deal(level: Level, seed: u64) -> Puzzle {
  claim result.level == level and result.sea.width == level.width

  // It can be won within the level's rules.
  claim level.is_launch_point(result.solution.start)
    and result.solution.strokes.size <= level.strokes
  claim sail(result.sea, result.solution).ending == :ashore(result.harbor)

  var rng = random.new(seed)
  loop {
    harbor = Beach {
      patch: Patch { column: level.width - 1, row: rng.below(level.width) },
      side: :east,
    }

    sea = grow_sea(edit rng, level.width, harbor, level.outlets)
    solution = best_plan(sea, harbor)
    voyage = sail(sea, solution)
    if not level.is_launch_point(solution.start) or voyage.ending != :ashore(harbor) {
      panic("the best plan leads from the west coast to the harbor")
    }

    // A good voyage needs every stroke, and isn't just a dash across the sea.
    if solution.strokes.size != level.strokes or voyage.legs.size < level.width + 2 { continue }
    if survey(sea, voyage.legs, level.corks) is not none {
      return Puzzle { level, seed, sea, harbor, solution }
    }
  }
}

// Looks for places to release at most `corks` corks, so that their reports force every current that
// the voyage drifts on.
pub fn survey(sea: Sea, legs: [Leg], corks: Size) -> List<Patch>? {
  var released = List<Patch>(), reports = Grid.filled<Fate?>(none)
  loop {
    certain = certain_arrows(sea.width, reports)
    doubt = legs.first_where(leg => not leg.is_paddled and certain.at(leg.from) is none)?.from
      else return released
    if released.size == corks { return none }

    nearby = [doubt] + Direction.all.filter_map(direction => doubt.neighbor(direction, sea.width))
    patch = try nearby.first_where(each => reports.at(each) is none)
    released.push(patch)
    reports.set(patch, sea.drift(patch))
  }
}
