// These tests run the real main on a simulated machine.
import server/scenarios { becomes_true, run_command, start_command }
import ./notation { plan_command }

fn with_tool(scene: fn()) { scenarios.run(main, autostart: false, scene) }

test "each level can be won, and the launch ends the game" with scenarios {
  level = each(Level.all)
  plan = plan_command(deal(level, 7).solution)
  with_tool(() => {
    run = run_command("--level {level} --seed 7", input: "{plan}\nlaunch\ncork A1\n")
    expect run.exit_code == 0 and run.stdout.contains("You win.")
    expect run.stdout.ends_with("To play this sea again: --level {level} --seed 7\n\n")
  })
}

test "runs without a seed get different seas, and each tells how to play its own again"
    with scenarios {
  level = each(Level.all)
  input = "plan A1\nlaunch\n"
  with_tool(() => {
    var seeds = Set<Text>()
    for _ in 0..3 {
      story = run_command("--level {level}", input: input).stdout
      options = story.cut_text("To play this sea again: ").1?.trim() else panic("the game ended")
      seed = options.words().last() else panic("the options end with a seed")
      expect story.contains("This is sea {seed} of the {level} level.")
      expect run_command(options, input: input).stdout == story
      seeds.add(seed)
    }

    expect seeds.size > 1
  })
}

test "without corks, two seas with the same harbor print the same, but for their seeds"
    with scenarios {
  level = each(Level.all)
  ending = each("", "quit\n")
  first = deal(level, 0)
  var seed: u64 = 1
  while deal(level, seed).harbor != first.harbor { seed += 1 }
  expect deal(level, seed).sea != first.sea

  input = "launch\nhint\npencil A1 e s e\nplan A1 B1 s\nplan B1\nchart\nhelp\n{ending}"
  with_tool(() => {
    one = run_command("--level {level} --seed 0", input: input)
    other = run_command("--level {level} --seed {seed}", input: input)
    expect one.stdout.replace("This is sea 0 ", "This is sea {seed} ") == other.stdout
    expect one.stderr == "" and other.stderr == ""
    expect one.exit_code == 0 and other.exit_code == 0
  })
}

test "each line is answered as it arrives" with scenarios {
  with_tool(() => {
    process = start_command("")
    expect becomes_true(1s, () => process.stdout().contains("10 corks left"))
    process.type_text("cork A1\n")
    expect becomes_true(1s, () => process.stdout().contains("9 corks left"))
    process.type_text("quit\n")
    expect process.wait_for_exit(1s) == 0
  })
}

test "bytes that aren't text are just a mistake, and the end of input reveals nothing"
    with scenarios {
  with_tool(() => {
    run = run_command("--seed 1", input: [0xff, 0x1b, '\n'])
    expect run.exit_code == 0
    expect run.stdout.ends_with("That isn't a command. Type help to list them.\n\n")
  })
}

test "the game goes on after a blank line, a mistake or a refusal" with scenarios {
  line = each("", "swim", "cork Z9", "plan B1", "launch")
  with_tool(() => {
    run = run_command("--seed 1", input: "{line}\nquit\n")
    expect run.stdout.ends_with("\nThe duck stays in the bath, and dreams on.\n\n")
  })
}

test "a bad option is refused" with scenarios {
  arguments = each("--level puddle", "--seed -1", "--seed x", "extra")
  with_tool(() => { expect run_command(arguments).exit_code == 2 })
}
