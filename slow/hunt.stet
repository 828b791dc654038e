// Hunts for slow answers, by changing a game's corks and plan a little at a time, and keeping each
// change that makes it slower. It prints each new record, and fails if one is over the limit.
//
//     stet build slow/hunt.stet -o tmp/hunt && tmp/hunt --time 10m
import cli
import random { Rng }
import /src/game { Game }
import /src/geometry { Direction, Patch, all_patches }
import /src/notation { patch_name, plan_command }
import /src/puzzle { Puzzle, deal }
import /src/session { respond }
import /src/voyage { Plan, Stroke }

// An answer has to come within two seconds, even on a machine that's four times as slow.
const limit = 500ms

// The longer a cork drifts, the more routes it could have taken. Of the million oceans that a
// random game can deal, these have a drift of 13 or 14 days, and none has a longer one.
const hardest_seeds: List<u64> = [
  4460, 54911, 116107, 122763, 127721, 169523, 180356, 207128, 226457, 226889, 228279, 238123,
  335062, 442404, 446530, 460031, 493990, 494943, 532967, 682047, 699532, 807723, 880382, 923579,
  941739, 966370,
]

// How many changes in a row may fail to slow a game down, before the hunt moves on to another.
const patience = 150

// Hunts for slow answers on the ocean.
data Options {
  time: Duration = 5m,  // how long to hunt
  seed: u64?,           // which sea to hunt on, in place of the hardest ones
}

Options is cli.Cli { time as "--time", seed as "--seed N" }

data Question { corks: List<Patch>, plan: Plan }

fn Question.lines(self) -> List<Text> {
  @corks.map(patch => "cork {patch_name(patch)}") + ["hint", plan_command(@plan), "check"]
}

// Returns how long the slowest answer took.
fn Question.wait(self, puzzle: Puzzle) -> Duration {
  var game = Game(puzzle), longest = 0s
  for line in @lines() {
    start = Clock.monotonic()
    _ = respond(edit game, line)
    longest = max(longest, Clock.monotonic() - start)
  }

  longest
}

fn any_patch(edit rng: Rng) -> Patch { all_patches[rng.below(all_patches.size)] }

fn any_stroke(edit rng: Rng) -> Stroke {
  Stroke { patch: any_patch(edit rng), direction: Direction.all[rng.below(4)] }
}

fn any_start(edit rng: Rng) -> Patch { Patch { column: 0, row: rng.below(6) } }

// Starts with a few of the corks that drift longest.
fn first_question(edit rng: Rng, puzzle: Puzzle) -> Question {
  longest_first = all_patches.sorted_by(patch => if puzzle.sea.drift(patch) is :lands(_, days) {
    -days
  } else {
    0
  })

  Question {
    corks: rng.sample(longest_first[..6], 1 + rng.below(3)),
    plan: Plan {
      start: any_start(edit rng),
      strokes: List.filled_by(3, _ => any_stroke(edit rng)),
    },
  }
}

fn Question.changed(self, edit rng: Rng) -> Question {
  var other = copy self
  match rng.below(8) {
    0 => other.corks.push(any_patch(edit rng))
    1 => if @corks.size > 1 { other.corks.remove(rng.below(@corks.size)) }
    2 => other.corks[rng.below(@corks.size)] = any_patch(edit rng)
    3 => other.plan.start = any_start(edit rng)
    4 => other.plan.strokes[rng.below(3)].direction = Direction.all[rng.below(4)]
    else => other.plan.strokes[rng.below(3)] = any_stroke(edit rng)
  }

  other
}

// Returns the slowest question that one climb comes to, and its time.
fn climb(edit rng: Rng, puzzle: Puzzle) -> (Question, Duration) {
  var slowest = first_question(edit rng, puzzle), longest = 0s, misses = 0
  while misses < patience {
    question = slowest.changed(edit rng)
    misses += 1
    first = question.wait(puzzle)
    if first <= longest { continue }

    // A busy machine can hold up any answer once.
    wait = min(first, question.wait(puzzle))
    if wait > longest { (slowest, longest, misses) = (question, wait, 0) }
  }

  (slowest, longest)
}

fn main() -> u8 {
  options = cli.read<Options>("hunt") catch e { return cli.report(e) }
  var rng = random.new(u64(Random.below(1 << 32))), record = 0s
  start = Clock.monotonic()
  while Clock.monotonic() - start < options.time {
    seed = options.seed else hardest_seeds[rng.below(hardest_seeds.size)]
    (question, wait) = climb(edit rng, deal(:ocean, seed))
    if wait <= record { continue }
    record = wait
    Console.print("{wait.ms()} ms on sea {seed}: {question.lines().join("; ")}")
  }

  if record > limit { 1 } else { 0 }
}
