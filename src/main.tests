// These tests run the real main on a simulated machine.
import server/scenarios { becomes_true, run_command, start_command }
import ./notation { plan_command }
import ./tests/helpers { answers, transcript, with_tool }

test "each level can be won, and the launch ends the game" with scenarios {
  level = each(Level.all)
  plan = plan_command(deal(level, 7).solution)
  with_tool(() => {
    run = run_command("--level {level} --seed 7", input: "{plan}\nlaunch\ncork A1\n")
    expect run.exit_code == 0 and run.stdout.contains("You win.")
    expect run.stdout.ends_with("To play this sea again: --level {level} --seed 7\n\n")
  })
}

test "runs without a seed get different seas, and each tells how to play its own again"
    with scenarios {
  level = each(Level.all)
  input = "plan A1\nlaunch\n"
  with_tool(() => {
    var seeds = Set<Text>()
    for _ in 0..3 {
      story = run_command("--level {level}", input: input).stdout
      options = story.cut_text("To play this sea again: ").1?.trim() else panic("the game ended")
      seed = options.words().last() else panic("the options end with a seed")
      expect story.contains("This is sea {seed} of the {level} level.")
      expect run_command(options, input: input).stdout == story
      seeds.add(seed)
    }

    expect seeds.size > 1
  })
}

test "without corks, two seas with the same harbor print the same, but for their seeds"
    with scenarios {
  level = each(Level.all)
  ending = each("", "quit\n")
  first = deal(level, 0)
  var seed: u64 = 1
  while deal(level, seed).harbor != first.harbor { seed += 1 }
  expect deal(level, seed).sea != first.sea

  input = "launch\nhint\npencil A1 e s e\nplan A1 B1 s\nplan B1\nchart\nhelp\n{ending}"
  with_tool(() => {
    one = run_command("--level {level} --seed 0", input: input)
    other = run_command("--level {level} --seed {seed}", input: input)
    expect one.stdout.replace("This is sea 0 ", "This is sea {seed} ") == other.stdout
    expect one.stderr == "" and other.stderr == ""
    expect one.exit_code == 0 and other.exit_code == 0
  })
}

test "each line is answered as it arrives" with scenarios {
  with_tool(() => {
    process = start_command("")
    expect becomes_true(1s, () => process.stdout().contains("10 corks left"))
    process.type_text("cork A1\n")
    expect becomes_true(1s, () => process.stdout().contains("9 corks left"))
    process.type_text("quit\n")
    expect process.wait_for_exit(1s) == 0
  })
}

test "bytes that aren't text are just a mistake, and the end of input reveals nothing"
    with scenarios {
  with_tool(() => {
    run = run_command("--seed 1", input: [0xff, 0x1b, '\n'])
    expect run.exit_code == 0
    expect run.stdout.ends_with("That isn't a command. Type help to list them.\n\n")
  })
}

test "the game goes on after a blank line, a mistake or a refusal" with scenarios {
  line = each("", "swim", "cork Z9", "plan B1", "launch")
  with_tool(() => {
    run = run_command("--seed 1", input: "{line}\nquit\n")
    expect run.stdout.ends_with("\nThe duck stays in the bath, and dreams on.\n\n")
  })
}

test "a mistyped plan is told that the old one stands, and the launch sails that" with scenarios {
  input = "plan A1\nplan A1 C1 r\npaln A1 C1 e\np A1 C1 e\nlaunch A1 C1 e\nlaunch\n"
  with_tool(() => {
    told = answers("--level bath --seed 77", input)
    expect told[1..5] == [
      "A direction is n, e, s or w, with a space before it.\nYour plan is still: plan A1",
      "That isn't a command. Type help to list them.\nYour plan is still: plan A1",
      "A direction is n, e, s or w, with a space before it.\nYour plan is still: plan A1",
      "Set your course with plan, and then type launch by itself.\nYour plan is still: plan A1",
    ]
    expect told[5] == answers("--level bath --seed 77", "plan A1\nlaunch\n")[1]
  })
}

test "the plan that stands is the last one accepted, spelled as below the chart" with scenarios {
  input = "plan A1\nPLAN a1, c1 e\nplan B1\n\nplan A1 C1 e D1 e\nplan\nlaunch\n"
  reminder = "Your plan is still: plan A1 C1 east"
  with_tool(() => {
    told = answers("--level bath --seed 77", input)
    expect told[2..5] == [
      "The duck has to start on the west coast, in column A.\n{reminder}",
      "The duck has only 1 paddle stroke.\n{reminder}",
      "Give a launch point, then a patch and a direction for each stroke, as in: plan A3 B3 e\n{reminder}",
    ]
    expect told[5].contains("You win.")
  })
}

test "any command's refusal names the plan, but only once there is one" with scenarios {
  input = "plan B1\npaln A3\nlaunch\nplan A3 C3 n B3 e\nplan A2 B2 e B2 s\ncork F1\nerase\nquit\n"
  reminder = "Your plan is still: plan A3 C3 north B3 east"
  with_tool(() => {
    told = answers("--level bay --seed 3", input)
    expect told[..3] == [
      "The duck has to start on the west coast, in column A.",
      "That isn't a command. Type help to list them.",
      "The duck needs a plan first, as in: plan A3 B3 e",
    ]
    expect told[4..] == [
      "Give B2 only one stroke.\n{reminder}",
      "Name a patch from A1 to E5.\n{reminder}",
      "Give some patches, or all, as in: erase B3 C3\n{reminder}",
      "The duck stays in the bath, and dreams on.",
    ]
  })
}

test "a cork too many names the plan, but a repeated one ends with its report" with scenarios {
  input = "plan A1 C1 e\nc C2\nc A1\nc A2\nc D1\nc B3\nc D4\ncork B4\ncork A2\n"
  with_tool(() => {
    expect answers("--level bath --seed 77", input)[7..] == [
      "You have no corks left. Make a plan, and launch.\nYour plan is still: plan A1 C1 east",
      "You tried that patch, so keep your cork. The cork from A2 circles forever.",
    ]
  })
}

const sure = "This plan is sure to win."
const hopeless = "This plan can't win."

fn gamble(doubt: Str, cork: Str) -> Text {
  "This plan is a gamble. The first doubt is at {doubt}.\nTry a cork on {cork}."
}

// Plays the lines, and returns what each check said below the plan's name.
fn findings(options: Str, lines: Str) -> List<Text> {
  answers(options, lines.replace("; ", "\n") + "\n")
    .filter(answer => answer.starts_with("Checking: "))
    .map(answer => Text(answer.cut('\n').1 else ""))
}

test "check needs a plan and no more words, names the plan, and changes nothing" with scenarios {
  input = "check\ncheck A1\nplan A1 A1 e\ncork B1\nchart\nCHECK\ncheck A1 A1 e\nchart\n"
  by_itself = "Set your course with plan, and then type check by itself."
  with_tool(() => {
    told = answers("--level bath --seed 2", input)
    expect told[..2] == ["The duck needs a plan first, as in: plan A3 B3 e", by_itself]
    expect told[5] == "Checking: plan A1 A1 east\n{sure}"
    expect told[6] == "{by_itself}\nYour plan is still: plan A1 A1 east"
    expect told[7].trim() == told[4].trim()
  })
}

test "the right cork turns a gamble into a sure win, whatever is penciled or inked" with scenarios {
  with_tool(() => {
    expect findings("--level bath --seed 2", "plan A1 A1 e; check; c B1; check")
      == [gamble("B1", "B1"), sure]
    expect findings(
      "--level bath --seed 77",
      "c C2; c A1; c A2; pencil D1 e; plan A1 C1 e; check; hint; check; c D1; check",
    ) == [gamble("D1", "D1"), gamble("D1", "D1"), sure]
    expect findings("--level bay --seed 1", "c A2; c B2; plan A2 D5 e A2 e; check; c E5; check")
      == [gamble("E5", "E5"), sure]
    expect findings(
      "--level ocean --seed 2",
      "c A3; c B3; c D1; plan A3 A3 e C1 e; check; plan A3 A3 e C1 e D1 e; check; c E1; check",
    ) == [hopeless, gamble("E1", "E1"), sure]
  })
}

test "a plan can't win if every sea that fits keeps the duck from the harbor" with scenarios {
  with_tool(() => {
    expect findings("--level bath --seed 77", "plan A1; check; plan A1 A1 w; check")
      == [gamble("A1", "A1"), hopeless]
    expect findings(
      "--level bath --seed 77",
      "c A2; plan A2; check; plan A2 B3 e; check; c C2; plan A2 C2 e; check",
    ) == [hopeless, gamble("A2", "A1"), hopeless]
    expect findings(
      "--level ocean --seed 247548",
      "c B3; c F6; c E1; c A2; plan A2 C1 n D6 s; check; "
        + "c F2; c B6; c B4; c C1; plan A2 B2 e C3 e E4 n; check",
    ) == [hopeless, hopeless]
  })
}

test "the advised cork is the nearest that isn't foretold, while any are left" with scenarios {
  with_tool(() => {
    expect findings("--level bath --seed 30", "c A1; c C3; c D3; plan A1 C3 e; check; c B1; check")
      == [gamble("A1", "B1"), gamble("A1", "A2")]
    expect findings(
      "--level bath --seed 77",
      "plan A1 C1 e; c C2; c A1; c A2; c A4; c D4; c D2; check",
    ) == ["This plan is a gamble. The first doubt is at D1."]
  })
}

// Returns undo's answer, for a move that followed these lines.
fn took_back(options: Str, earlier: Str, command: Str) -> Text {
  chart = answers(options, "{earlier}chart\n").last() else panic("a command gets an answer")
  "{chart}\nTook back your last move: {command}."
}

const nothing_to_undo = "There's nothing to undo."

test "undo brings back erased marks, and then takes back the trail" with scenarios {
  options = "--level bath --seed 77"
  with_tool(() => {
    told = answers(options, "undo\npencil A1 e e s\nerase all\nundo\nundo\nundo\n")
    expect told[0] == nothing_to_undo
    expect told[3..] == [
      took_back(options, "pencil A1 e e s\n", "erase"),
      took_back(options, "", "pencil"),
      nothing_to_undo,
    ]
  })
}

test "undo restores the marks that a trail covered, and names the command in full" with scenarios {
  options = "--level bay --seed 5"
  with_tool(() => {
    told = answers(options, "pencil A2 e e\nP B2 s s w\nUNDO\nerase A2 B2\nundo\nplan A2\n")
    expect told[2] == took_back(options, "pencil A2 e e\n", "pencil")
    expect told[4] == took_back(options, "pencil A2 e e\n", "erase")
    expect told[5].starts_with("By your chart: A2 → B2 → C2, which has no arrow yet.\n")
  })
}

test "the plan that undo brings back is the one that's checked, named and sailed" with scenarios {
  options = "--level bath --seed 2"
  with_tool(() => {
    told = answers(options, "cork B1\nplan A1 A1 e\nplan A3\nundo\ncheck\nundo 2\nlaunch\n")
    expect told[3..6] == [
      took_back(options, "cork B1\nplan A1 A1 e\n", "plan"),
      "Checking: plan A1 A1 east\n{sure}",
      "Type undo by itself.\nYour plan is still: plan A1 A1 east",
    ]
    expect told[6].contains("You win.")
  })
}

test "undo passes over the lines that changed nothing" with scenarios {
  options = "--level ocean --seed 1"
  idle = "plan a1 b1 south\ncheck\nplan B1\nerase all\nhint\n"
  with_tool(() => {
    expect answers(options, "plan A1 B1 s\n{idle}undo\nlaunch\nundo\nundo plan\n")[6..] == [
      took_back(options, "", "plan"),
      "The duck needs a plan first, as in: plan A3 B3 e",
      nothing_to_undo,
      "Type undo by itself.",
    ]
  })
}

test "a hint that's taken back is news again" with scenarios {
  options = "--level bath --seed 2"
  with_tool(() => {
    told = answers(options, "cork B1\npencil D1 s\nhint\nhint\nundo\nhint\n")
    expect told[4] == took_back(options, "cork B1\npencil D1 s\n", "hint")
    expect told[5] == told[2]
    expect told[5].ends_with("\nNow certain: D1.\nYou penciled ↓ at D1, but it's certainly →.")
  })
}

test "changing or erasing a mark under ink is a move" with scenarios {
  options = "--level bath --seed 2"
  (line, command) = each(("erase D1", "erase"), ("p D1 w", "pencil"))
  with_tool(() => {
    expect answers(options, "cork B1\npencil D1 n\nhint\n{line}\nundo\nundo\n")[4..] == [
      took_back(options, "cork B1\npencil D1 n\nhint\n", command),
      took_back(options, "cork B1\npencil D1 n\n", "hint"),
    ]
  })
}

test "undo stops at a cork that was spent, but not at a free or refused one" with scenarios {
  options = "--level bath --seed 2"
  input = "plan A1\ncork B1\nplan A3\ncork B1\ncork C2\ncork F6\nundo\nundo\nundo\nchart\n"
  refusal = "A cork can't be taken back, and neither can the moves before it."
  with_tool(() => {
    expect answers(options, "cork B1\nundo\n")[1] == refusal

    told = answers(options, input)
    expect told[6] == took_back(options, "plan A1\ncork B1\n", "plan")
    expect told[7] == "{refusal}\nYour plan is still: plan A1" and told[8] == told[7]
    expect told[9].ends_with("\n5 corks left | 1 paddle stroke | plan A1")
  })
}

test "each mistake says what's wanted, and nothing is read after quit" with scenarios {
  input = "cork\ncork A1 A2\npencil A1\npencil C1 e e e\npencil A1 > ↓ WEST v\n"
    + "erase A1 E1\nhint A1\nchart\nquit\ncork A1\n"
  with_tool(() => {
    expect transcript("--level bath --seed 77", input) == """
      Give one patch, as in: cork B3
      Give one patch, as in: cork B3
      Give a patch and one or more directions, as in: pencil B3 e s
      That trail reaches a beach before its last arrow.
      6 corks left | 1 paddle stroke | no plan yet
      Name a patch from A1 to D4.
      That isn't a command. Type help to list them.
      6 corks left | 1 paddle stroke | no plan yet
      The duck stays in the bath, and dreams on.
      """

    // The trail that ran ashore drew nothing, and the refused erase rubbed nothing out.
    chart = answers("--level bath --seed 77", input)[7]
    expect chart.contains(each("│   →   │   ↓   │       │       │ #5", "│   ↓   │   ←   │       │"))
  })
}

test "pasted lines may have commas, odd spaces, invisible characters and CR LF" with scenarios {
  pasted = "\u{200e}cork\u{a0}C2\r\n , \u{200d}\ncork,c\u{200b}1\nplan\tA1,\u{2003}C1 →\nlaunch\n"
  with_tool(() => {
    told = answers("--level bath --seed 77", pasted)
    expect told == answers("--level bath --seed 77", "cork C2\ncork C1\nplan A1 C1 e\nlaunch\n")
    expect told[1]
      == "Your reports already settle that, so no cork is spent.\nA cork from C1 would wash up on beach #3 after 1 day."
    expect told[3].contains("After 6 days, the duck bobs into the harbor of its dreams.")
  })
}

test "the same strokes in another order are a move, but the same plan again isn't" with scenarios {
  options = "--level bay --seed 3"
  input = "plan A3 C3 n B3 e\nplan A3 B3 e C3 n\nplan A3 B3 e C3 n\nundo\nundo\nundo\n"
  with_tool(() => {
    expect answers(options, input)[3..] == [
      took_back(options, "plan A3 C3 n B3 e\n", "plan"),
      took_back(options, "", "plan"),
      nothing_to_undo,
    ]
  })
}

test "the largest seed deals a sea, and a plan that's certain may be certain to lose"
    with scenarios {
  input = "cork A1\nhint\nplan A1\nlaunch\nhelp\n"
  with_tool(() => {
    expect transcript("--level ocean --seed 18446744073709551615", input) == """
      14 corks left | 3 paddle strokes | no plan yet
      The cork from A1 washed up on beach #2 after 4 days.
      14 corks left | 3 paddle strokes | no plan yet
      Now certain: A1, B1, A2, B2.
      By your chart: A1 ↓ A2 → B2 ↑ B1 ↑ beach #2.
      Every current on the way is certain.
      Type launch to commit to this plan.
      Splash! The duck sets out from A1.
        Day 1: drifts south to A2
        Day 2: drifts east to B2
        Day 3: drifts north to B1
        Day 4: drifts north to the shore
      After 4 days, the duck washes up on beach #2, still dreaming. You lose.
      The true currents, and the duck's track (* marks a stroke):
      One way to the harbor was: plan A2 B1 east C1 east F1 south
      To play this sea again: --level ocean --seed 18446744073709551615
      """
  })
}

test "an unknown level is refused by the option's name" with scenarios {
  with_tool(() => {
    run = run_command("--level puddle")
    expect run.exit_code == 2 and run.stderr.contains("--level")
  })
}

test "a bad option is refused" with scenarios {
  arguments = each("--level puddle", "--seed -1", "--seed x", "extra")
  with_tool(() => { expect run_command(arguments).exit_code == 2 })
}
