// A plain model of the game, written from the rules alone. It plays beside the real one, and reads
// only what's printed. It shares no code with it but the searches of the seas that fit, which have
// their own claims and tests.
import ./advice { check_lines }
import ./chart { Chart }
import ./foretelling { foretold_fate }
import ./game { Game }
import ./geometry { Beach, Coordinate, Direction, Grid, Patch }
import ./hints { certain_arrows }
import ./puzzle { Level, Puzzle, deal }
import ./samples { Move, Strokes, at, name_of, small_puzzle }
import ./sea { Fate, Sea }
import ./tests/helpers { play }
import ./voyage { Plan }

const arrows: [Str; 4] = ["↑", "→", "↓", "←"]
const offsets: [(Int, Int); 4] = [(0, -1), (1, 0), (0, 1), (-1, 0)]

// Three strokes part a voyage into four drifts, and none that ends can cross a patch twice. That
// leaves time for one more lap of a loop.
const days_to_watch = 5 * 36

data Day { from: Patch, is_paddled: Bool, line: Text }

// All that's on the chart or in the line below it, with any pencil marks that ink covers.
data Page {
  reports: Map<Patch, Fate>,
  ink: Grid<Direction?>,
  pencil: Map<Patch, Direction>,
  plan: Plan?,
}

type Model {
  level: Level,
  currents: Grid<Direction>,
  harbor: Beach,
  reports: Map<Patch, Fate> = Map(),
  ink: Grid<Direction?> = Grid.filled(none),
  pencil: Map<Patch, Direction> = Map(),
  plan: Plan? = none,
  history: List<(Text, Page)> = [],  // each move's command, and the page before it
}

fn Model.has(self, patch: Patch) -> Bool { max(patch.column, patch.row) < @level.width }

fn Model.step(self, from: Patch, direction: Direction) -> Patch? {
  (across, down) = offsets[Int(direction)]
  (column, row) = (from.column + across, from.row + down)
  if 0 <= column < @level.width and 0 <= row < @level.width { Patch { column, row } } else { none }
}

// Counts the beaches on a walk round the coast.
fn Model.label(self, beach: Beach) -> Text {
  last = @level.width - 1
  var coast = List<Beach>()
  for column in 0..=last {
    coast.push(Beach { patch: Patch { column, row: 0 }, side: :north })
  }

  for row in 0..=last {
    coast.push(Beach { patch: Patch { column: last, row }, side: :east })
  }

  for column in reverse 0..last + 1 {
    coast.push(Beach { patch: Patch { column, row: last }, side: :south })
  }

  for row in reverse 0..last + 1 {
    coast.push(Beach { patch: Patch { column: 0, row }, side: :west })
  }

  "#{(coast.find(beach) else panic("it's on the coast")) + 1}"
}

// Returns how a duck ends, and each of its days. A cork is a duck with no strokes.
fn Model.float(self, plan: Plan) -> (Fate, List<Day>) {
  var strokes = Map.of(plan.strokes, stroke => (stroke.patch, stroke.direction))
  var here = plan.start, log = List<Day>()
  for day in 1..=days_to_watch {
    stroke = strokes.swap_remove(here)
    side = stroke else @currents.at(here)
    next = @step(here, side)
    verb = if stroke is none { "drifts" } else { "paddles" }
    line = "  Day {day}: {verb} {side} to {next.map(name_of) else "the shore"}"
    log.push(Day { from: here, is_paddled: stroke is not none, line })
    here = next else return (:lands(Beach { patch: here, side }, day), log)
  }

  (:circles, log)
}

// A reply is the chart as it now stands with these lines below it, or has no chart and these words.
// A refusal has its reason on one line, and any plan that stands on the next.
type Expected = chart(below: List<Text>) | words(Text) | exactly(Text) | refusal(reason: Text)

const off_the_sea = Expected.refusal("Name a patch from A1 to")

fn Model.page(self) -> Page {
  Page { reports: @reports, ink: @ink, pencil: @pencil, plan: @plan }
}

// Makes the move, or does nothing if it's against the rules.
fn Model.make(edit self, move: Move) -> Expected {
  before = @page()
  expected = @apply(move)
  if move is not :undo and @page() != before { @history.push((move.verb(), before)) }

  expected
}

fn Model.undo(edit self) -> Expected {
  (command, page) = copy @history.last() else return :refusal("There's nothing to undo.")
  if page.reports != @reports { return :refusal("A cork can't be taken back") }
  @ink = page.ink
  @pencil = page.pencil
  @plan = page.plan
  _ = @history.pop()
  :chart(["Took back your last move: {command}."])
}

fn Model.apply(edit self, move: Move) -> Expected {
  match move {
    :cork(patch) => @release(patch)
    :pencil(start, trail) => @draw(start, trail)
    :erase(patch) => {
      _ = @pencil.swap_remove(patch)
      if @has(patch) { :chart([]) } else { off_the_sea }
    }
    :erase_all => {
      @pencil = Map()
      :chart([])
    }
    :hint => @hint()
    :plan(is_inland, row, strokes) => {
      start = Patch { column: 0, row }
      places = Set.of(strokes.map(stroke => stroke.patch))
      if not @has(start) or not places.all(patch => @has(patch)) { return off_the_sea }
      if is_inland { return :refusal("has to start on the west coast") }
      if strokes.size > @level.strokes { return :refusal("has only {@level.strokes} paddle") }
      if places.size < strokes.size { return :refusal("only one stroke") }
      @plan = Plan { start, strokes }
      :words("By your chart: {name_of(start)}")
    }
    :check => @check()
    :undo => @undo()
    :chart => :chart([])
    :help => :words("A bath duck dreams of the harbor")
    :nonsense => :refusal("That isn't a command")
  }
}

fn Model.report_grid(self) -> Grid<Fate?> {
  var reports = Grid.filled<Fate?>(none)
  for patch, fate in @reports { reports.set(patch, fate) }
  reports
}

fn Model.is_foretold(self, patch: Patch) -> Bool {
  foretold_fate(@level.width, @report_grid(), patch) is not none
}

fn Model.release(edit self, patch: Patch) -> Expected {
  if not @has(patch) { return off_the_sea }
  fate = @float(Plan { start: patch, strokes: [] }).0
  report = "The cork from {name_of(patch)} " + match fate {
    :lands(beach, days) => "washed up on beach {@label(beach)} after {days.with_noun("day")}."
    :circles => "circles forever."
  }

  if @reports.has(patch) { return :words("keep your cork. {report}") }
  if @is_foretold(patch) {
    return :exactly(
      "Your reports already settle that, so no cork is spent.\nA cork from {name_of(patch)} would "
        + match fate {
          :lands(beach, days) => "wash up on beach {@label(beach)} after {days.with_noun("day")}."
          :circles => "circle forever."
        }
    )
  }

  if @reports.size == @level.corks { return :refusal("no corks left") }
  @reports[patch] = fate
  :chart([report])
}

// The answer is that of a chart with no ink or pencil on it, and the launch mustn't belie it.
fn Model.check(self) -> Expected {
  plan = @plan else return :refusal("needs a plan first")
  bare = Chart { level: @level, harbor: @harbor, corks: @reports.keys(), reports: @report_grid() }
  text = check_lines(bare, plan).join("\n")
  is_won = @float(plan).0 is :lands(beach, _) and beach == @harbor
  expect text.starts_with("Checking: {@course() else ""}\nThis plan ")
  expect not text.contains(if is_won { "can't win" } else { "sure to win" })

  if text.cut_text("\nTry a cork on ").1 is some(advised) {
    expect @reports.size < @level.corks and not @is_foretold(at(advised))
  }

  :exactly(text)
}

fn Model.draw(edit self, start: Patch, trail: [Direction]) -> Expected {
  if not @has(start) { return off_the_sea }
  var marks = Map<Patch, Direction>(), next: Patch? = start
  for direction in trail {
    here = next else return :refusal("reaches a beach before its last arrow")
    marks[here] = direction
    next = @step(here, direction)
  }

  for patch, direction in marks { @pencil[patch] = direction }
  :chart(@corrections(marks.keys()))
}

fn Model.hint(edit self) -> Expected {
  certain = certain_arrows(@level.width, @report_grid())
  news = List
    .filled_by(36, i => Patch { column: i % 6, row: i / 6 })
    .filter(patch => certain.at(patch) is not none and @ink.at(patch) is none)
  @ink = certain
  if news.is_empty() { return :chart(["Your reports force no new arrows."]) }
  :chart(["Now certain: {news.map(name_of).join(", ")}."] + @corrections(news))
}

fn Model.corrections(self, places: [Patch]) -> List<Text> {
  places.filter_map(patch => {
    certain = arrows[Int(try @ink.at(patch))]
    guess = arrows[Int(try @pencil.get(patch))]
    if guess == certain { return none }
    "You penciled {guess} at {name_of(patch)}, but it's certainly {certain}."
  })
}

fn Model.cell(self, patch: Patch) -> (Text, Text) {
  top: Text = if @ink.at(patch) is some(certain) {
    "[{arrows[Int(certain)]}]"
  } else if @pencil.get(patch) is some(guess) {
    arrows[Int(guess)]
  } else {
    ""
  }

  match @reports.get(patch) {
    some(:lands(beach, days)) => (top, "{@label(beach)} {days}d")
    some(:circles) => (top, "circles")
    none => (top, "")
  }
}

// Reads the two lines of each patch back from a drawing.
fn cells_in(picture: Str) -> Map<Patch, (Text, Text)> {
  lines = picture.lines().filter(line => line.contains("│"))
  var cells = Map<Patch, (Text, Text)>()
  for row in 0..lines.size / 2 {
    tops = lines[2 * row].split_text("│").list()
    bottoms = lines[2 * row + 1].split_text("│").list()
    for column in 0..tops.size - 2 {
      cells[Patch { column, row }] = (tops[column + 1].trim(), bottoms[column + 1].trim())
    }
  }

  cells
}

fn Model.course(self) -> Text? {
  @plan.map(plan => Move.plan(false, plan.start.row, plan.strokes).line())
}

fn Model.expect_chart(self, text: Str, below: [Text]) {
  cells = cells_in(text)
  expect cells.size == @level.width * @level.width
  for patch, cell in cells { expect cell == @cell(patch) }

  lines = text.lines()
  status_at = lines.find_where(line => line.contains(" left | ")) else panic("a chart has a status")
  expect lines[status_at + 1..].join("\n") == below.join("\n")

  status = lines[status_at]
  expect status.starts_with("{@level.corks - @reports.size} cork")
  expect status.ends_with("| {@course() else "no plan yet"}")
}

fn Model.expect_refusal(self, text: Str, reason: Str) {
  (first, rest) = text.cut('\n')
  expect first.contains(reason)
  expect rest.map(line => Text(line)) == @course().map(course => "Your plan is still: {course}")
}

fn Model.expect_replay(self, plan: Plan, harbor: Beach, text: Str) {
  (fate, log) = @float(plan)
  told = text.lines().filter(line => line.starts_with("  Day ")).map(line => Text(line))
  expect text.starts_with("Splash! The duck sets out from {name_of(plan.start)}.\n")
  match fate {
    :lands(beach, days) => {
      expect told == log.map(day => day.line)
      ending: Text = if beach == harbor {
        "bobs into the harbor of its dreams. Squeak! You win."
      } else {
        "washes up on beach {@label(beach)}, still dreaming. You lose."
      }

      expect text.contains("\nAfter {days.with_noun("day")}, the duck {ending}\n")
    }
    :circles => {
      expect told.size >= 2 and told == log[..told.size].map(day => day.line)
      eddy = Set.of(log[told.size..].map(day => name_of(day.from))).keys()
      expect text.contains(
        "\nThe duck circles {eddy.join(", ")} forever, still dreaming. You lose.\n"
      )
    }
  }

  cells = cells_in(text)
  expect cells.size == @level.width * @level.width
  for patch, cell in cells {
    first_visit = log
      .find_where(day => day.from == patch)
      .map(i => "day {i + 1}{if log[i].is_paddled { "*" } else { "" }}")
    expect cell.0 == arrows[Int(@currents.at(patch))] and cell.1 == (first_visit else "")
  }
}

// Makes the moves in both, launches, and returns the replay.
fn play_both(puzzle: Puzzle, moves: [Move]) -> Text {
  var game = Game(puzzle)
  var model = Model { level: puzzle.level, currents: puzzle.sea.currents, harbor: puzzle.harbor }
  for move in moves {
    reply = play(edit game, move.line())
    match model.make(move) {
      :chart(below) => model.expect_chart(reply, below)
      :words(words) => {
        expect reply.contains(words) and cells_in(reply).is_empty()
        expect not reply.contains("Your plan is still")
      }
      :exactly(text) => expect reply == text
      :refusal(reason) => model.expect_refusal(reply, reason)
    }

    model.expect_chart(play(edit game, "chart"), [])
  }

  story = play(edit game, "launch")
  match model.plan {
    some(plan) => model.expect_replay(plan, puzzle.harbor, story)
    none => expect story == "The duck needs a plan first, as in: plan A3 B3 e"
  }

  story
}

test "every reply and the replay show what a plain model expects" (
  level: Level,
  currents: Grid<Direction>,
  moves: List<Move>,
) {
  harbor = Beach { patch: Patch { column: level.width - 1, row: 1 }, side: :east }
  sea = Sea { width: level.width, currents }
  _ = play_both(Puzzle { ..small_puzzle(), level, sea, harbor }, moves)
}

// Generated moves seldom go back far, or make a hint that inks anything.
test "the model agrees on taking back every move since the last cork" (moves: List<Move>) {
  opening: List<Move> = [:pencil(at("D2"), [:north]), :cork(at("D4")), :hint]
  middle = moves.filter(move => move is not :cork(_))
  _ = play_both(small_puzzle(), opening + middle + List.filled(middle.size + 2, Move.undo))
}

// A launch after generated moves often has no plan.
test "the model agrees on the replay of any voyage" (
  currents: Grid<Direction>,
  row: Coordinate,
  strokes: Strokes,
) {
  harbor = Beach { patch: Patch { column: 5, row: 1 }, side: :east }
  puzzle = Puzzle { ..small_puzzle(), level: :ocean, sea: Sea { width: 6, currents }, harbor }
  _ = play_both(puzzle, [:plan(false, row, []), :plan(false, row, strokes), :check])
}

// Generated moves seldom use up the corks, pencil where there's ink, or win.
test "the model agrees on a dealt sea, with guesses, a cork too many and a winning plan" {
  puzzle = deal(each(Level.all), u64(each(0..3)))
  width = puzzle.level.width
  all = List.filled_by(width * width, i => Patch { column: i % width, row: i / width })
  var moves = all.map(patch => Move.pencil(patch, [:east]))
  for i in 0..=puzzle.level.corks { moves.extend([:cork(all[2 * i]), :hint]) }
  moves.extend(all.map(patch => Move.cork(patch)))
  moves.extend(all.map(patch => Move.pencil(patch, [:south])))
  moves.push(:plan(false, puzzle.solution.start.row, puzzle.solution.strokes))
  moves.extend([:cork(all[0]), :cork(all[1]), :nonsense, :check])
  expect play_both(puzzle, moves).contains("You win.")
}
