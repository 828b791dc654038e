// The two ways in which tests play: on a Game, or through the real main on a simulated machine.
import server/scenarios { run_command }
import /src/game { Game }
import /src/main
import /src/samples { small_puzzle }
import /src/session { respond }

// Plays one line, or several with semicolons between them, and returns the last answer.
pub fn play(edit game: Game, lines: Str) -> ignorable Text {
  var answer = ""
  for line in lines.split(';') {
    answer = respond(edit game, line)?.text else panic("a command gets an answer")
  }

  answer
}

// Plays the lines on the small puzzle, and returns the last line of the last answer.
pub fn last_line(lines: Str) -> Text {
  var game = Game(small_puzzle())
  answer = play(edit game, lines)
  answer.lines().last() else ""
}

pub fn with_tool(scene: fn()) { scenarios.run(main.main, autostart: false, scene) }

// Runs the program, and returns each answer that follows the welcome.
pub fn answers(options: Str, input: Str) -> List<Text> {
  run = run_command(options, input: input)
  expect run.exit_code == 0
  run.stdout.trim_end().split_text("\n\n\n").map(answer => Text(answer))[1..]
}

// Runs the program, and returns its answers as one text, without the drawings or blank lines.
pub fn transcript(options: Str, input: Str) -> Text {
  answers(options, input)
    .flat_map(answer => answer.lines().map(line => Text(line)))
    .filter(line => not (line.is_blank() or line.starts_with("     ") or line.contains("│")))
    .join("\n")
}
