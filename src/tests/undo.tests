// What `undo` takes back, and where it stops.
import server/scenarios
import /src/game { Game }
import /src/geometry { patches }
import /src/notation { patch_name }
import /src/puzzle { Level, deal }
import /src/samples { Move, small_puzzle }
import /src/session { respond }
import ./helpers { answers, play, with_tool }

const nothing_to_undo = "There's nothing to undo."

// Returns undo's answer, for a move that followed these lines.
fn took_back(options: Str, earlier: Str, command: Str) -> Text {
  chart = answers(options, "{earlier}chart\n").last() else panic("a command gets an answer")
  "{chart}\nTook back your last move: {command}."
}

test "undo brings back erased marks, and then takes back the trail" with scenarios {
  options = "--level bath --seed 77"
  with_tool(() => {
    told = answers(options, "undo\npencil A1 e e s\nerase all\nundo\nundo\nundo\n")
    expect told[0] == nothing_to_undo
    expect told[3..] == [
      took_back(options, "pencil A1 e e s\n", "erase"),
      took_back(options, "", "pencil"),
      nothing_to_undo,
    ]
  })
}

test "undo restores the marks that a trail covered, and names the command in full" with scenarios {
  options = "--level bay --seed 5"
  with_tool(() => {
    told = answers(options, "pencil A2 e e\nP B2 s s w\nUNDO\nerase A2 B2\nundo\nplan A2\n")
    expect told[2] == took_back(options, "pencil A2 e e\n", "pencil")
    expect told[4] == took_back(options, "pencil A2 e e\n", "erase")
    expect told[5].starts_with("By your chart: A2 → B2 → C2, which has no arrow yet.\n")
  })
}

test "the plan that undo brings back is the one that's checked, named and sailed" with scenarios {
  options = "--level bath --seed 2"
  with_tool(() => {
    told = answers(options, "cork B1\nplan A1 A1 e\nplan A3\nundo\ncheck\nundo 2\nlaunch\n")
    expect told[3..6] == [
      took_back(options, "cork B1\nplan A1 A1 e\n", "plan"),
      "Checking: plan A1 A1 east\nThis plan is sure to win.",
      "Type undo by itself.\nYour plan is still: plan A1 A1 east",
    ]
    expect told[6].contains("You win.")
  })
}

test "a hint that's taken back is news again" with scenarios {
  options = "--level bath --seed 2"
  with_tool(() => {
    told = answers(options, "cork B1\npencil D1 s\nhint\nhint\nundo\nhint\n")
    expect told[4] == took_back(options, "cork B1\npencil D1 s\n", "hint")
    expect told[5] == told[2]
    expect told[5].ends_with("\nNow certain: D1.\nYou penciled ↓ at D1, but it's certainly →.")
  })
}

test "undo passes over the lines that changed nothing" with scenarios {
  options = "--level ocean --seed 1"
  idle = "plan a1 b1 south\ncheck\nplan B1\nerase all\nhint\n"
  with_tool(() => {
    expect answers(options, "plan A1 B1 s\n{idle}undo\nlaunch\nundo\nundo plan\n")[6..] == [
      took_back(options, "", "plan"),
      "The duck needs a plan first, as in: plan A3 B3 e",
      nothing_to_undo,
      "Type undo by itself.",
    ]
  })
}

test "changing or erasing a mark under ink is a move" with scenarios {
  options = "--level bath --seed 2"
  (line, command) = each(("erase D1", "erase"), ("p D1 w", "pencil"))
  with_tool(() => {
    expect answers(options, "cork B1\npencil D1 n\nhint\n{line}\nundo\nundo\n")[4..] == [
      took_back(options, "cork B1\npencil D1 n\nhint\n", command),
      took_back(options, "cork B1\npencil D1 n\n", "hint"),
    ]
  })
}

test "the same strokes in another order are a move, but the same plan again isn't" with scenarios {
  options = "--level bay --seed 3"
  input = "plan A3 C3 n B3 e\nplan A3 B3 e C3 n\nplan A3 B3 e C3 n\nundo\nundo\nundo\n"
  with_tool(() => {
    expect answers(options, input)[3..] == [
      took_back(options, "plan A3 C3 n B3 e\n", "plan"),
      took_back(options, "", "plan"),
      nothing_to_undo,
    ]
  })
}

test "the game goes on the same without a move that was taken back, or a line that changed nothing" (
  earlier: List<Move>,
  slip: Move,
  later: List<Move>,
) {
  var careful = Game(small_puzzle())
  for move in earlier { play(edit careful, move.line()) }

  var hasty = copy careful
  play(edit hasty, slip.line())
  if hasty.chart != careful.chart {
    if slip is :undo { return }
    reply = play(edit hasty, "undo")
    expect reply.contains("\nTook back your last move: ") == (slip is not :cork(_))
    if slip is :cork(_) { return }
  }

  rewind = List.filled(earlier.size + later.size + 1, Text("undo"))
  for line in later.map(move => move.line()) + rewind + ["launch"] {
    expect respond(edit hasty, line) == respond(edit careful, line)
  }
}

test "undo stops at a cork that was spent, but not at a free or refused one" with scenarios {
  options = "--level bath --seed 2"
  input = "plan A1\ncork B1\nplan A3\ncork B1\ncork C2\ncork F6\nundo\nundo\nundo\nchart\n"
  refusal = "A cork can't be taken back, and neither can the moves before it."
  with_tool(() => {
    expect answers(options, "cork B1\nundo\n")[1] == refusal

    told = answers(options, input)
    expect told[6] == took_back(options, "plan A1\ncork B1\n", "plan")
    expect told[7] == "{refusal}\nYour plan is still: plan A1" and told[8] == told[7]
    expect told[9].ends_with("\n5 corks left | 1 paddle stroke | plan A1")
  })
}

test "undo takes back every move, as far back as the last cork" (moves: List<Move>) {
  var game = Game(small_puzzle()), in_reach = List<Text>()
  for move in moves {
    if move is :undo { continue }
    before = copy game.chart
    play(edit game, move.line())
    if game.chart == before { continue }

    if move is :cork(_) { in_reach.clear() } else { in_reach.push(move.verb()) }
  }

  for command in reverse in_reach {
    reply = play(edit game, "undo")
    expect reply.lines().last() == "Took back your last move: {command}."
  }

  expect not play(edit game, "undo").contains("Took back")
}

test "however I use undo, I hear of no more corks than the level allows" (
  level: Level,
  undos: [Bool; 36],
) {
  var game = Game(deal(level, 0)), heard = 0
  for i, patch in patches(level.width) {
    play(edit game, "pencil {patch_name(patch)} e")
    reply = play(edit game, "cork {patch_name(patch)}")
    if reply.contains("\nThe cork from") { heard += 1 }
    if undos[i] { play(edit game, "undo; undo") }
  }

  expect heard <= level.corks and game.chart.corks_left() == level.corks - heard
}
