// What a plan is told, and how its launch then goes.
import server/scenarios
import /src/game { Game }
import /src/samples { small_puzzle }
import ./helpers { play, transcript, with_tool }

test "a plan is called certain only once hints have inked all of its drifts" {
  var game = Game(small_puzzle())
  route = "By your chart: A4 ↑ A3 → B3 ↓ B4 paddle→ C4 → D4 ↑ D3 ↑ D2 → the harbor."
  play(edit game, "pencil A4 n e s; pencil C4 e; cork C4; cork D4; cork B3; hint")
  expect play(edit game, "plan A4 B4 e")
    == "{route}\nThat relies on your pencil at A4, A3, C4.\nType launch to commit to this plan."

  play(edit game, "cork C3; cork A4; hint")
  expect play(edit game, "plan A4 B4 e")
    == "{route}\nEvery current on the way is certain.\nType launch to commit to this plan."
  expect game.launch().is_won()
}

test "a plan is tried on the pencil, which makes no difference to the launch" with scenarios {
  input = "pencil A1 e e\npencil D1 e\nplan A1 C1 e\nplan A1 D4 n\n"
    + "pencil A2 e w\nplan A2 D4 n\npencil A3 w\nplan A3\nlaunch\n"
  with_tool(() => {
    expect transcript("--level bath --seed 77", input) == """
      6 corks left | 1 paddle stroke | no plan yet
      6 corks left | 1 paddle stroke | no plan yet
      By your chart: A1 → B1 → C1 paddle→ D1 → the harbor.
      That relies on your pencil at A1, B1, D1.
      Type launch to commit to this plan.
      By your chart: A1 → B1 → C1, which has no arrow yet.
      Type launch to commit to this plan.
      6 corks left | 1 paddle stroke | plan A1 D4 north
      By your chart: A2 → B2 ← A2 again, forever.
      That relies on your pencil at A2, B2.
      The duck wouldn't get to paddle at D4.
      Type launch to commit to this plan.
      6 corks left | 1 paddle stroke | plan A2 D4 north
      By your chart: A3 ← beach #14.
      That relies on your pencil at A3.
      Type launch to commit to this plan.
      Splash! The duck sets out from A3.
        Day 1: drifts east to B3
        Day 2: drifts east to C3
        Day 3: drifts south to C4
        Day 4: drifts west to B4
        Day 5: drifts north to B3
      The duck circles B3, C3, C4, B4 forever, still dreaming. You lose.
      The true currents, and the duck's track (* marks a stroke):
      One way to the harbor was: plan A1 C1 east
      To play this sea again: --level bath --seed 77
      """
  })
}

test "a plan that can't win may be launched, and a spent stroke leaves the duck to the current"
    with scenarios {
  input = "cork C2\ncork A1\nplan A1 C1 w\ncheck\nlaunch\n"
  with_tool(() => {
    expect transcript("--level bath --seed 77", input) == """
      5 corks left | 1 paddle stroke | no plan yet
      The cork from C2 washed up on beach #3 after 2 days.
      4 corks left | 1 paddle stroke | no plan yet
      The cork from A1 washed up on beach #3 after 5 days.
      By your chart: A1, which has no arrow yet.
      Type launch to commit to this plan.
      Checking: plan A1 C1 west
      This plan can't win.
      Splash! The duck sets out from A1.
        Day 1: drifts east to B1
        Day 2: drifts south to B2
        Day 3: drifts east to C2
        Day 4: drifts north to C1
        Day 5: paddles west to B1
        Day 6: drifts south to B2
        Day 7: drifts east to C2
        Day 8: drifts north to C1
        Day 9: drifts north to the shore
      After 9 days, the duck washes up on beach #3, still dreaming. You lose.
      The true currents, and the duck's track (* marks a stroke):
      One way to the harbor was: plan A1 C1 east
      To play this sea again: --level bath --seed 77
      """
  })
}
