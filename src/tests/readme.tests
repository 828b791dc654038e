// README.md's first game runs as it's shown.
import server/scenarios
import ./helpers { answers, with_tool }

const readme: [u8] = embed "../../README.md"

// A command that the reader types, and the lines that are shown below it.
data Exchange { command: Text, shown: Text = "" }

fn exchanges() -> List<Exchange> {
  var found = List<Exchange>(), is_in_answer = false
  text = readme.utf8() else panic("README.md is text")
  for line in text.lines() {
    if line.strip_prefix("    > ") is some(command) {
      found.push(Exchange { command })
      is_in_answer = true
    } else if is_in_answer and (line.is_empty() or line.starts_with("    ")) {
      found[found.size - 1].shown.add("\n{line.trim_prefix("    ")}")
    } else {
      is_in_answer = false
    }
  }

  found
}

test "each answer in the README's first game ends with the lines that are shown" with scenarios {
  options = "--level bath --seed 77"
  expect readme.contains("tmp/main {options}\n")

  game = exchanges()
  with_tool(() => {
    told = answers(options, game.map(exchange => "{exchange.command}\n").join(""))
    expect told.size == game.size and told.last()?.contains("You win.") == true
    for i, exchange in game { expect "\n{told[i]}".ends_with(exchange.shown.trim_end()) }
  })
}
