// What a cork reports, when it's free, and how many are left.
import server/scenarios
import /src/game { Game }
import /src/geometry { patches }
import /src/help { welcome }
import /src/puzzle { Level, deal }
import /src/samples { Move }
import ./helpers { answers, last_line, play, with_tool }

const settled = "Your reports already settle that, so no cork is spent."

// Finds each number of corks in a text, such as "3 corks", "1 cork" or "no corks".
fn cork_counts(text: Str) -> List<Int> {
  words = text.words().list()
  var counts = List<Int>()
  for i in 1..words.size {
    if not words[i].starts_with("cork") { continue }
    if words[i - 1] == "no" and words[i].starts_with("corks") { counts.push(0) }
    if words[i - 1].to_int() is some(count) { counts.push(count) }
  }

  counts
}

// Tries a cork on every patch, and counts those that are released.
fn releasable_corks(take game: Game) -> Int {
  var released = 0
  for patch in patches(game.chart.level.width) {
    report = game.try_cork(patch) catch :no_corks_left { continue }
    if report.source is :released { released += 1 }
  }

  released
}

test "a report gives the beach and the days, or says that the cork circles" {
  expect last_line("cork A3") == "The cork from A3 washed up on beach #11 after 3 days."
  expect last_line("cork D2") == "The cork from D2 washed up on beach #6 after 1 day."
  expect last_line("cork C3") == "The cork from C3 circles forever."
}

test "a foretold cork is free, and changes nothing" with scenarios {
  (options, corks, patch, ending) = each(
    ("--level bath --seed 2", "c B1", "C2", "wash up on beach #5 after 3 days."),
    ("--level bath --seed 77", "c C2", "C1", "wash up on beach #3 after 1 day."),
    ("--level bath --seed 77", "c C2\nc A1\nc A2", "A3", "circle forever."),
    ("--level bay --seed 1", "c A2\nc B2", "D5", "wash up on beach #12 after 1 day."),
    ("--level ocean --seed 2", "c A3\nc B3", "C1", "wash up on beach #3 after 1 day."),
  )
  input = "plan A1\n{corks}\nchart\ncork {patch}\ncork {patch}\nchart\n"
  with_tool(() => {
    told = answers(options, input).last_items(4)
    expect told[1] == "{settled}\nA cork from {patch} would {ending}"
    expect told[2] == told[1] and told[3] == told[0]
  })
}

test "a cork is foretold even with none left" with scenarios {
  input = "plan A1 C1 e\nc C2\nc A1\nc A2\nc A4\nc D4\nc D2\ncork B1\ncork D1\ncork A1\n"
  with_tool(() => {
    expect answers("--level bath --seed 77", input)[7..] == [
      "{settled}\nA cork from B1 would wash up on beach #3 after 4 days.",
      "You have no corks left. Make a plan, and launch.\nYour plan is still: plan A1 C1 east",
      "You tried that patch, so keep your cork. The cork from A1 washed up on beach #3 after 5 days.",
    ]
  })
}

test "any number of corks that I'm told is how many more I may release" (
  level: Level,
  spent: u8,
  moves: List<Move>,
) {
  var game = Game(deal(level, 0))
  expect Set.of(cork_counts(welcome(game.chart))) == Set.of([releasable_corks(game)])

  // Generated moves seldom use up the corks, so some or all are spent first.
  opening = patches(level.width)[..Int(spent) % (level.corks + 1)].map(patch => Move.cork(patch))
  for move in opening + moves {
    reply = play(edit game, move.line())
    counts = cork_counts(reply)
    if move is :help | :chart { expect not counts.is_empty() }
    for count in counts { expect count == releasable_corks(game) }
  }
}
