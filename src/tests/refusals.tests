// Lines that are refused or aren't understood, and the plan that then stands.
import server/scenarios
import /src/game { Game }
import /src/puzzle { deal }
import /src/session { respond }
import /src/wording { Reply }
import ./helpers { answers, last_line, transcript, with_tool }

test "each refusal says why" {
  expect last_line("cork C3; cork C3")
    == "You tried that patch, so keep your cork. The cork from C3 circles forever."
  expect last_line("c a2; c a1; c a3; c a4; c b1; c d1; c d4")
    == "You have no corks left. Make a plan, and launch."
  expect last_line("plan B1") == "The duck has to start on the west coast, in column A."
  expect last_line("plan A1 A1 e B1 e") == "The duck has only 1 paddle stroke."
  expect last_line("launch") == "The duck needs a plan first, as in: plan A3 B3 e"
}

test "two strokes on one patch are refused by its name" {
  var game = Game(deal(:bay, 0))
  expect respond(edit game, "plan A1 B3 e B3 s") == Reply { text: "Give B3 only one stroke." }
}

test "each mistake says what's wanted, and nothing is read after quit" with scenarios {
  input = "cork\ncork A1 A2\npencil A1\npencil C1 e e e\npencil A1 > ↓ WEST v\n"
    + "erase A1 E1\nhint A1\nchart\nquit\ncork A1\n"
  with_tool(() => {
    expect transcript("--level bath --seed 77", input) == """
      Give one patch, as in: cork B3
      Give one patch, as in: cork B3
      Give a patch and one or more directions, as in: pencil B3 e s
      That trail reaches a beach before its last arrow.
      6 corks left | 1 paddle stroke | no plan yet
      Name a patch from A1 to D4.
      That isn't a command. Type help to list them.
      6 corks left | 1 paddle stroke | no plan yet
      The duck stays in the bath, and dreams on.
      """

    // The trail that ran ashore drew nothing, and the refused erase rubbed nothing out.
    chart = answers("--level bath --seed 77", input)[7]
    expect chart.contains(each("│   →   │   ↓   │       │       │ #5", "│   ↓   │   ←   │       │"))
  })
}

test "refused commands cost no cork, and keep the plan" {
  expect last_line("plan A3 B4 e; cork A1; cork A1; cork Z9; plan B1; swim; chart")
    == "5 corks left | 1 paddle stroke | plan A3 B4 east"
}

test "a mistyped plan is told that the old one stands, and the launch sails that" with scenarios {
  input = "plan A1\nplan A1 C1 r\npaln A1 C1 e\np A1 C1 e\nlaunch A1 C1 e\nlaunch\n"
  with_tool(() => {
    told = answers("--level bath --seed 77", input)
    expect told[1..5] == [
      "A direction is n, e, s or w, with a space before it.\nYour plan is still: plan A1",
      "That isn't a command. Type help to list them.\nYour plan is still: plan A1",
      "A direction is n, e, s or w, with a space before it.\nYour plan is still: plan A1",
      "Set your course with plan, and then type launch by itself.\nYour plan is still: plan A1",
    ]
    expect told[5] == answers("--level bath --seed 77", "plan A1\nlaunch\n")[1]
  })
}

test "the plan that stands is the last one accepted, spelled as below the chart" with scenarios {
  input = "plan A1\nPLAN a1, c1 e\nplan B1\n\nplan A1 C1 e D1 e\nplan\nlaunch\n"
  reminder = "Your plan is still: plan A1 C1 east"
  with_tool(() => {
    told = answers("--level bath --seed 77", input)
    expect told[2..5] == [
      "The duck has to start on the west coast, in column A.\n{reminder}",
      "The duck has only 1 paddle stroke.\n{reminder}",
      "Give a launch point, then a patch and a direction for each stroke, as in: plan A3 B3 e\n{reminder}",
    ]
    expect told[5].contains("You win.")
  })
}

test "any command's refusal names the plan, but only once there is one" with scenarios {
  input = "plan B1\npaln A3\nlaunch\nplan A3 C3 n B3 e\nplan A2 B2 e B2 s\ncork F1\nerase\nquit\n"
  reminder = "Your plan is still: plan A3 C3 north B3 east"
  with_tool(() => {
    told = answers("--level bay --seed 3", input)
    expect told[..3] == [
      "The duck has to start on the west coast, in column A.",
      "That isn't a command. Type help to list them.",
      "The duck needs a plan first, as in: plan A3 B3 e",
    ]
    expect told[4..] == [
      "Give B2 only one stroke.\n{reminder}",
      "Name a patch from A1 to E5.\n{reminder}",
      "Give some patches, or all, as in: erase B3 C3\n{reminder}",
      "The duck stays in the bath, and dreams on.",
    ]
  })
}

test "a cork too many names the plan, but a repeated one ends with its report" with scenarios {
  input = "plan A1 C1 e\nc C2\nc A1\nc A2\nc D1\nc B3\nc D4\ncork B4\ncork A2\n"
  with_tool(() => {
    expect answers("--level bath --seed 77", input)[7..] == [
      "You have no corks left. Make a plan, and launch.\nYour plan is still: plan A1 C1 east",
      "You tried that patch, so keep your cork. The cork from A2 circles forever.",
    ]
  })
}
