// These tests run the real main on a simulated machine.
import server/scenarios { becomes_true, run_command, start_command }
import ./notation { plan_command }
import ./tests/helpers { transcript, with_tool }

test "each level can be won, and the launch ends the game" with scenarios {
  level = each(Level.all)
  plan = plan_command(deal(level, 7).solution)
  with_tool(() => {
    run = run_command("--level {level} --seed 7", input: "{plan}\nlaunch\ncork A1\n")
    expect run.exit_code == 0 and run.stdout.contains("You win.")
    expect run.stdout.ends_with("To play this sea again: --level {level} --seed 7\n\n")
  })
}

test "runs without a seed get different seas, and each tells how to play its own again"
    with scenarios {
  level = each(Level.all)
  input = "plan A1\nlaunch\n"
  with_tool(() => {
    var seeds = Set<Text>()
    for _ in 0..3 {
      story = run_command("--level {level}", input: input).stdout
      options = story.cut_text("To play this sea again: ").1?.trim() else panic("the game ended")
      seed = options.words().last() else panic("the options end with a seed")
      expect story.contains("This is sea {seed} of the {level} level.")
      expect run_command(options, input: input).stdout == story
      seeds.add(seed)
    }

    expect seeds.size > 1
  })
}

test "each line is answered as it arrives" with scenarios {
  with_tool(() => {
    process = start_command("")
    expect becomes_true(1s, () => process.stdout().contains("10 corks left"))
    process.type_text("cork A1\n")
    expect becomes_true(1s, () => process.stdout().contains("9 corks left"))
    process.type_text("quit\n")
    expect process.wait_for_exit(1s) == 0
  })
}

test "bytes that aren't text are just a mistake, and the end of input reveals nothing"
    with scenarios {
  with_tool(() => {
    run = run_command("--seed 1", input: [0xff, 0x1b, '\n'])
    expect run.exit_code == 0
    expect run.stdout.ends_with("That isn't a command. Type help to list them.\n\n")
  })
}

test "the game goes on after a blank line, a mistake or a refusal" with scenarios {
  line = each("", "swim", "cork Z9", "plan B1", "launch")
  with_tool(() => {
    run = run_command("--seed 1", input: "{line}\nquit\n")
    expect run.stdout.ends_with("\nThe duck stays in the bath, and dreams on.\n\n")
  })
}

test "the largest seed deals a sea, and a plan that's certain may be certain to lose"
    with scenarios {
  input = "cork A1\nhint\nplan A1\nlaunch\nhelp\n"
  with_tool(() => {
    expect transcript("--level ocean --seed 18446744073709551615", input) == """
      14 corks left | 3 paddle strokes | no plan yet
      The cork from A1 washed up on beach #2 after 4 days.
      14 corks left | 3 paddle strokes | no plan yet
      Now certain: A1, B1, A2, B2.
      By your chart: A1 ↓ A2 → B2 ↑ B1 ↑ beach #2.
      Every current on the way is certain.
      Type launch to commit to this plan.
      Splash! The duck sets out from A1.
        Day 1: drifts south to A2
        Day 2: drifts east to B2
        Day 3: drifts north to B1
        Day 4: drifts north to the shore
      After 4 days, the duck washes up on beach #2, still dreaming. You lose.
      The true currents, and the duck's track (* marks a stroke):
      One way to the harbor was: plan A2 B1 east C1 east F1 south
      To play this sea again: --level ocean --seed 18446744073709551615
      """
  })
}

test "an unknown level is refused by the option's name" with scenarios {
  with_tool(() => {
    run = run_command("--level puddle")
    expect run.exit_code == 2 and run.stderr.contains("--level")
  })
}

test "a bad option is refused" with scenarios {
  arguments = each("--level puddle", "--seed -1", "--seed x", "extra")
  with_tool(() => { expect run_command(arguments).exit_code == 2 })
}
