import ./samples { at, small_puzzle }
import ./voyage { Plan, Stroke, sail }

fn replay_of(plan: Plan) -> Text {
  replay(Outcome { puzzle: small_puzzle(), voyage: sail(small_puzzle().sea, plan) })
}

test "a win is told day by day, and the sea is revealed" {
  expect replay_of(small_puzzle().solution) == """
    Splash! The duck sets out from A3.
      Day 1: drifts east to B3
      Day 2: drifts south to B4
      Day 3: paddles east to C4
      Day 4: drifts east to D4
      Day 5: drifts north to D3
      Day 6: drifts north to D2
      Day 7: drifts east to the shore
    After 7 days, the duck bobs into the harbor of its dreams. Squeak! You win.

    The true currents, and the duck's track (* marks a stroke):

               A       B       C       D
              #1      #2      #3      #4
           ┌───────┬───────┬───────┬───────┐
    1  #16 │   ↓   │   ↓   │   ←   │   ↓   │ #5
           │       │       │       │       │
           ├───────┼───────┼───────┼───────┤
    2  #15 │   ←   │   →   │   ↑   │   →   │ #6 HARBOR
           │       │       │       │ day 7 │
           ├───────┼───────┼───────┼───────┤
    3  #14 │   →   │   ↓   │   ↑   │   ↑   │ #7
           │ day 1 │ day 2 │       │ day 6 │
           ├───────┼───────┼───────┼───────┤
    4  #13 │   ↑   │   ↓   │   →   │   ↑   │ #8
           │       │day 3* │ day 4 │ day 5 │
           └───────┴───────┴───────┴───────┘
              #12     #11     #10     #9

    To play this sea again: --level bath --seed 0
    """
}

test "the wrong beach loses, and a way to win is shown" {
  story = replay_of(Plan { start: at("A2"), strokes: [] })
  expect story.contains("After 1 day, the duck washes up on beach #15, still dreaming. You lose.")
  expect story.contains("One way to the harbor was: plan A3 B4 east")
}

test "an eddy loses" {
  story =
    replay_of(Plan { start: at("A1"), strokes: [Stroke { patch: at("A1"), direction: :east }] })
  expect story.contains("The duck circles B1, B2, C2, C1 forever")
}

test "a patch that's crossed twice shows its first day, and its stroke" {
  story =
    replay_of(Plan { start: at("A2"), strokes: [Stroke { patch: at("A2"), direction: :north }] })
  expect story.contains("Day 3: drifts west to the shore")
  expect story.contains("│day 1* │") and not story.contains("day 3")
}
