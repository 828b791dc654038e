// A plain model of the game, written from the rules alone. It plays beside the real one, and reads
// only what's printed. It shares no code with it but `certain_arrows`, whose answer is proved.
import ./game { Game }
import ./geometry { Beach, Direction, Grid, Patch }
import ./hints { certain_arrows }
import ./puzzle { Level, Puzzle, deal }
import ./samples { Move, name_of, small_puzzle }
import ./sea { Fate, Sea }
import ./session { respond }
import ./voyage { Plan }

const arrows: [Str; 4] = ["↑", "→", "↓", "←"]
const offsets: [(Int, Int); 4] = [(0, -1), (1, 0), (0, 1), (-1, 0)]

// Three strokes part a voyage into four drifts, and none that ends can cross a patch twice.
const longest_voyage = 4 * 36

type Model {
  level: Level,
  currents: Grid<Direction>,
  reports: Map<Patch, Fate> = Map(),
  ink: Grid<Direction?> = Grid.filled(none),
  pencil: Map<Patch, Direction> = Map(),
  plan: Plan? = none,
}

fn Model.has(self, patch: Patch) -> Bool { max(patch.column, patch.row) < @level.width }

fn Model.step(self, from: Patch, direction: Direction) -> Patch? {
  (across, down) = offsets[Int(direction)]
  (column, row) = (from.column + across, from.row + down)
  if 0 <= column < @level.width and 0 <= row < @level.width { Patch { column, row } } else { none }
}

// Counts the beaches on a walk round the coast.
fn Model.label(self, beach: Beach) -> Text {
  last = @level.width - 1
  var coast = List<Beach>()
  for column in 0..=last {
    coast.push(Beach { patch: Patch { column, row: 0 }, side: :north })
  }

  for row in 0..=last {
    coast.push(Beach { patch: Patch { column: last, row }, side: :east })
  }

  for column in reverse 0..last + 1 {
    coast.push(Beach { patch: Patch { column, row: last }, side: :south })
  }

  for row in reverse 0..last + 1 {
    coast.push(Beach { patch: Patch { column: 0, row }, side: :west })
  }

  "#{(coast.find(beach) else panic("it's on the coast")) + 1}"
}

// Returns how a duck ends, and a line for each of its days. A cork is a duck with no strokes.
fn Model.float(self, plan: Plan) -> (Fate, List<Text>) {
  var strokes = Map.of(plan.strokes, stroke => (stroke.patch, stroke.direction))
  var here = plan.start, log = List<Text>()
  for day in 1..=longest_voyage {
    stroke = strokes.swap_remove(here)
    side = stroke else @currents.at(here)
    next = @step(here, side)
    verb = if stroke is none { "drifts" } else { "paddles" }
    log.push("  Day {day}: {verb} {side} to {next.map(name_of) else "the shore"}")
    here = next else return (:lands(Beach { patch: here, side }, day), log)
  }

  (:circles, log)
}

// Makes the move, or does nothing if it's against the rules.
fn Model.make(edit self, move: Move) {
  match move {
    :cork(patch) => if @has(patch) and @reports.size < @level.corks {
      @reports[patch] = @float(Plan { start: patch, strokes: [] }).0
    }
    :pencil(start, trail) => if @has(start) {
      var marks = @pencil, next: Patch? = start
      for direction in trail {
        here = next else return
        marks[here] = direction
        next = @step(here, direction)
      }

      @pencil = marks
    }
    :erase(patch) => _ = @pencil.swap_remove(patch)
    :erase_all => @pencil = Map()
    :hint => {
      var reports = Grid.filled<Fate?>(none)
      for patch, fate in @reports { reports.set(patch, fate) }
      @ink = certain_arrows(@level.width, reports)
    }
    :plan(is_inland, row, strokes) => {
      start = Patch { column: 0, row }
      places = Set.of(strokes.map(stroke => stroke.patch))
      is_on_sea = @has(start) and places.all(patch => @has(patch))
      if is_on_sea
          and not is_inland
          and places.size == strokes.size
          and strokes.size <= @level.strokes {
        @plan = Plan { start, strokes }
      }
    }
    :chart | :help | :nonsense => {}
  }
}

fn Model.cell(self, patch: Patch) -> (Text, Text) {
  top: Text = if @ink.at(patch) is some(certain) {
    "[{arrows[Int(certain)]}]"
  } else if @pencil.get(patch) is some(guess) {
    arrows[Int(guess)]
  } else {
    ""
  }

  match @reports.get(patch) {
    some(:lands(beach, days)) => (top, "{@label(beach)} {days}d")
    some(:circles) => (top, "circles")
    none => (top, "")
  }
}

// Reads the two lines of each patch back from a drawing.
fn cells_in(picture: Str) -> Map<Patch, (Text, Text)> {
  lines = picture.lines().filter(line => line.contains("│"))
  var cells = Map<Patch, (Text, Text)>()
  for row in 0..lines.size / 2 {
    tops = lines[2 * row].split_text("│").list()
    bottoms = lines[2 * row + 1].split_text("│").list()
    for column in 0..tops.size - 2 {
      cells[Patch { column, row }] = (tops[column + 1].trim(), bottoms[column + 1].trim())
    }
  }

  cells
}

fn Model.expect_chart(self, text: Str) {
  cells = cells_in(text)
  expect cells.size == @level.width * @level.width
  for patch, cell in cells { expect cell == @cell(patch) }

  status = text.lines().last() else panic("a chart has lines")
  expect status.starts_with("{@level.corks - @reports.size} cork")
  course =
    @plan.map(plan => Move.plan(false, plan.start.row, plan.strokes).line()) else "no plan yet"
  expect status.ends_with("| {course}")
}

fn Model.expect_replay(self, plan: Plan, harbor: Beach, text: Str) {
  (fate, log) = @float(plan)
  told = text.lines().filter(line => line.starts_with("  Day ")).map(line => Text(line))
  expect text.starts_with("Splash! The duck sets out from {name_of(plan.start)}.\n")
  match fate {
    :lands(beach, days) => {
      expect told == log
      ending: Text = if beach == harbor {
        "bobs into the harbor of its dreams. Squeak! You win."
      } else {
        "washes up on beach {@label(beach)}, still dreaming. You lose."
      }

      expect text.contains("\nAfter {days.with_noun("day")}, the duck {ending}\n")
    }
    :circles => {
      expect told.size >= 2 and told == log[..told.size]
      expect text.contains("forever, still dreaming. You lose.")
    }
  }

  cells = cells_in(text)
  expect cells.size == @level.width * @level.width
  for patch, cell in cells { expect cell.0 == arrows[Int(@currents.at(patch))] }
}

fn answer(edit game: Game, line: Str) -> Text {
  respond(edit game, line)?.text else panic("a command gets an answer")
}

// Makes the moves in both, launches, and returns the replay.
fn play_both(puzzle: Puzzle, moves: [Move]) -> Text {
  var game = Game(puzzle), model = Model { level: puzzle.level, currents: puzzle.sea.currents }
  for move in moves {
    _ = answer(edit game, move.line())
    model.make(move)
    model.expect_chart(answer(edit game, "chart"))
  }

  story = answer(edit game, "launch")
  match model.plan {
    some(plan) => model.expect_replay(plan, puzzle.harbor, story)
    none => expect story == "The duck needs a plan first, as in: plan A3 B3 e"
  }

  story
}

test "every chart and the replay show what a plain model expects" (
  level: Level,
  currents: Grid<Direction>,
  moves: List<Move>,
) {
  harbor = Beach { patch: Patch { column: level.width - 1, row: 1 }, side: :east }
  sea = Sea { width: level.width, currents }
  _ = play_both(Puzzle { ..small_puzzle(), level, sea, harbor }, moves)
}

// Generated moves seldom use up the corks, or win.
test "the model agrees on a dealt sea, with a cork too many and a winning plan" {
  puzzle = deal(each(Level.all), u64(each(0..3)))
  width = puzzle.level.width
  var moves = List.filled_by(puzzle.level.corks + 1, i => Move.cork(Patch {
    column: 2 * i % width,
    row: 2 * i / width,
  }))

  moves.push(:hint)
  moves.push(:plan(false, puzzle.solution.start.row, puzzle.solution.strokes))
  expect play_both(puzzle, moves).contains("You win.")
}
