// Until the launch, the player sees nothing of the currents but what their corks report.
import server/scenarios { run_command }
import /src/command { parse }
import /src/game { Game }
import /src/geometry { Beach, Direction, Grid, Patch, patches }
import /src/help { welcome }
import /src/puzzle { Level, Puzzle, deal }
import /src/samples { Move, sea_of, small_puzzle }
import /src/sea { Sea }
import /src/session { respond }
import ./helpers { play, with_tool }

// Changes as much of the sea as it can without changing these corks' reports. It takes each bend
// the other way round if it can, so that even the corks' own tracks differ.
fn twin_of(sea: Sea, corks: [Patch], wanted: Grid<Direction>) -> Sea {
  var twin = copy sea
  for patch in patches(sea.width) {
    var rerouted = copy twin, turned = copy twin
    if twin.downstream(patch) is some(next)
        and patch.neighbor(twin.currents.at(next), sea.width) is some(corner) {
      rerouted.currents.set(patch, twin.currents.at(next))
      rerouted.currents.set(corner, twin.currents.at(patch))
    }

    turned.currents.set(patch, wanted.at(patch))
    if [rerouted, turned].first_where(
      other => other != twin and corks.all(cork => other.drift(cork) == sea.drift(cork))
    ) is some(other) {
      twin = other
    }
  }

  twin
}

test "without corks, two seas with the same harbor print the same, but for their seeds"
    with scenarios {
  level = each(Level.all)
  ending = each("", "quit\n")
  first = deal(level, 0)
  var seed: u64 = 1
  while deal(level, seed).harbor != first.harbor { seed += 1 }
  expect deal(level, seed).sea != first.sea

  input = "launch\nhint\npencil A1 e s e\nplan A1 B1 s\nplan B1\nchart\nhelp\n{ending}"
  with_tool(() => {
    one = run_command("--level {level} --seed 0", input: input)
    other = run_command("--level {level} --seed {seed}", input: input)
    expect one.stdout.replace("This is sea 0 ", "This is sea {seed} ") == other.stdout
    expect one.stderr == "" and other.stderr == ""
    expect one.exit_code == 0 and other.exit_code == 0
  })
}

// The two seas differ widely, but corks from A3, B3 and D4 can't tell.
test "seas that give the same reports look the same until the launch" (moves: List<(Move, Move?)>) {
  var twin = small_puzzle()
  twin.sea = sea_of(">>>> ^^^> >v<^ <v<^")
  twin.solution.strokes = []
  var first = Game(small_puzzle()), second = Game(twin)
  for (move, other) in moves {
    // With another move's operands, a line is usually a mistake.
    var line = "{move.verb()} {(other else move).operands()}"
    if (parse(line, 4) catch _ { none }) is some(:cork(patch)) {
      line = "cork {["A3", "B3", "D4"][(patch.column + patch.row) % 3]}"
    }

    expect respond(edit first, line) == respond(edit second, line)
  }
}

test "on every level, any two seas that give the same reports look the same from the welcome on" (
  level: Level,
  currents: Grid<Direction>,
  others: Grid<Direction>,
  moves: List<Move>,
) {
  sea = Sea { width: level.width, currents }
  harbor = Beach { patch: Patch { column: sea.width - 1, row: 0 }, side: :east }
  puzzle = Puzzle { ..small_puzzle(), level, sea, harbor }
  var trial = Game(puzzle)
  for move in moves { play(edit trial, move.line()) }

  // The seas may differ for a cork that comes too late, and its refusal mustn't show that.
  twin = twin_of(sea, trial.chart.corks, others)
  var first = Game(puzzle), second = Game(Puzzle { ..puzzle, seed: 1, sea: twin })
  expect welcome(first.chart) == welcome(second.chart)
  for move in moves {
    expect respond(edit first, move.line()) == respond(edit second, move.line())
  }
}
