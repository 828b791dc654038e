// What `check` says of a plan, and the cork that it advises.
import server/scenarios
import ./helpers { answers, with_tool }

const sure = "This plan is sure to win."
const hopeless = "This plan can't win."

fn gamble(doubt: Str, cork: Str) -> Text {
  "This plan is a gamble. The first doubt is at {doubt}.\nTry a cork on {cork}."
}

// Plays the lines, and returns what each check said below the plan's name.
fn findings(options: Str, lines: Str) -> List<Text> {
  answers(options, lines.replace("; ", "\n") + "\n")
    .filter(answer => answer.starts_with("Checking: "))
    .map(answer => Text(answer.cut('\n').1 else ""))
}

test "check needs a plan and no more words, names the plan, and changes nothing" with scenarios {
  input = "check\ncheck A1\nplan A1 A1 e\ncork B1\nchart\nCHECK\ncheck A1 A1 e\nchart\n"
  by_itself = "Set your course with plan, and then type check by itself."
  with_tool(() => {
    told = answers("--level bath --seed 2", input)
    expect told[..2] == ["The duck needs a plan first, as in: plan A3 B3 e", by_itself]
    expect told[5] == "Checking: plan A1 A1 east\n{sure}"
    expect told[6] == "{by_itself}\nYour plan is still: plan A1 A1 east"
    expect told[7].trim() == told[4].trim()
  })
}

test "the right cork turns a gamble into a sure win, whatever is penciled or inked" with scenarios {
  with_tool(() => {
    expect findings("--level bath --seed 2", "plan A1 A1 e; check; c B1; check")
      == [gamble("B1", "B1"), sure]
    expect findings(
      "--level bath --seed 77",
      "c C2; c A1; c A2; pencil D1 e; plan A1 C1 e; check; hint; check; c D1; check",
    ) == [gamble("D1", "D1"), gamble("D1", "D1"), sure]
    expect findings("--level bay --seed 1", "c A2; c B2; plan A2 D5 e A2 e; check; c E5; check")
      == [gamble("E5", "E5"), sure]
    expect findings(
      "--level ocean --seed 2",
      "c A3; c B3; c D1; plan A3 A3 e C1 e; check; plan A3 A3 e C1 e D1 e; check; c E1; check",
    ) == [hopeless, gamble("E1", "E1"), sure]
  })
}

test "a plan can't win if every sea that fits keeps the duck from the harbor" with scenarios {
  with_tool(() => {
    expect findings("--level bath --seed 77", "plan A1; check; plan A1 A1 w; check")
      == [gamble("A1", "A1"), hopeless]
    expect findings(
      "--level bath --seed 77",
      "c A2; plan A2; check; plan A2 B3 e; check; c C2; plan A2 C2 e; check",
    ) == [hopeless, gamble("A2", "A1"), hopeless]
    expect findings(
      "--level ocean --seed 247548",
      "c B3; c F6; c E1; c A2; plan A2 C1 n D6 s; check; "
        + "c F2; c B6; c B4; c C1; plan A2 B2 e C3 e E4 n; check",
    ) == [hopeless, hopeless]
  })
}

test "the advised cork is the nearest that isn't foretold, while any are left" with scenarios {
  with_tool(() => {
    expect findings("--level bath --seed 30", "c A1; c C3; c D3; plan A1 C3 e; check; c B1; check")
      == [gamble("A1", "B1"), gamble("A1", "A2")]
    expect findings(
      "--level bath --seed 77",
      "plan A1 C1 e; c C2; c A1; c A2; c A4; c D4; c D2; check",
    ) == ["This plan is a gamble. The first doubt is at D1."]
  })
}
