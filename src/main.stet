// The Bath Duck's Chart. It reads one command from each line, until the duck is launched.
import cli
import io
import ./game { Game }
import ./help { welcome }
import ./puzzle { Level, deal }
import ./session { respond }

// A seed that we choose is short enough to pass on to a friend.
const fresh_seeds = 1_000_000

// Work out a sea's hidden currents from where corks wash up, and then launch your only duck.
data Options {
  level: Level = :bay,  // the size of the sea
  seed: u64?,           // which sea to play, in place of a random one
}

Options is cli.Cli { level as "--level", seed as "--seed N" }

fn play(level: Level, seed: u64) {
  var game = Game(deal(level, seed)), input = io.stdin()
  Console.print("{welcome(game.chart)}\nThis is sea {seed} of the {level} level.\n")
  while input.read_line() is some(line) {
    reply = respond(edit game, line.utf8_lossy()) else continue
    Console.print("\n{reply.text}\n")
    if reply.is_last { return }
  }
}

fn main() -> u8 {
  options = cli.read<Options>("bath-duck") catch e { return cli.report(e) }
  seed = options.seed else u64(Random.below(fresh_seeds))
  play(options.level, seed) catch e { return io.report(2, "bath-duck: {e}") }
  0
}
