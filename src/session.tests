import unicode
import ./geometry { Beach, Direction, Grid, Patch, patches }
import ./puzzle { Level }
import ./samples { Move, sea_of, small_puzzle }
import ./sea { Sea }
import ./tests/helpers { play }

// The two seas differ widely, but corks from A3, B3 and D4 can't tell.
test "seas that give the same reports look the same until the launch" (moves: List<(Move, Move?)>) {
  var twin = small_puzzle()
  twin.sea = sea_of(">>>> ^^^> >v<^ <v<^")
  twin.solution.strokes = []
  var first = Game(small_puzzle()), second = Game(twin)
  for (move, other) in moves {
    // With another move's operands, a line is usually a mistake.
    var line = "{move.verb()} {(other else move).operands()}"
    if (parse(line, 4) catch _ { none }) is some(:cork(patch)) {
      line = "cork {["A3", "B3", "D4"][(patch.column + patch.row) % 3]}"
    }

    expect respond(edit first, line) == respond(edit second, line)
  }
}

// Changes as much of the sea as it can without changing these corks' reports. It takes each bend
// the other way round if it can, so that even the corks' own tracks differ.
fn twin_of(sea: Sea, corks: [Patch], wanted: Grid<Direction>) -> Sea {
  var twin = copy sea
  for patch in patches(sea.width) {
    var rerouted = copy twin, turned = copy twin
    if twin.downstream(patch) is some(next)
        and patch.neighbor(twin.currents.at(next), sea.width) is some(corner) {
      rerouted.currents.set(patch, twin.currents.at(next))
      rerouted.currents.set(corner, twin.currents.at(patch))
    }

    turned.currents.set(patch, wanted.at(patch))
    if [rerouted, turned].first_where(
      other => other != twin and corks.all(cork => other.drift(cork) == sea.drift(cork))
    ) is some(other) {
      twin = other
    }
  }

  twin
}

test "on every level, any two seas that give the same reports look the same from the welcome on" (
  level: Level,
  currents: Grid<Direction>,
  others: Grid<Direction>,
  moves: List<Move>,
) {
  sea = Sea { width: level.width, currents }
  harbor = Beach { patch: Patch { column: sea.width - 1, row: 0 }, side: :east }
  puzzle = Puzzle { ..small_puzzle(), level, sea, harbor }
  var trial = Game(puzzle)
  for move in moves { play(edit trial, move.line()) }

  // The seas may differ for a cork that comes too late, and its refusal mustn't show that.
  twin = twin_of(sea, trial.chart.corks, others)
  var first = Game(puzzle), second = Game(Puzzle { ..puzzle, seed: 1, sea: twin })
  expect welcome(first.chart) == welcome(second.chart)
  for move in moves {
    expect respond(edit first, move.line()) == respond(edit second, move.line())
  }
}

test "any line gets an answer, unless it's blank" (move: Move?, rest: Text) {
  var game = Game(small_puzzle())
  line = "{move?.verb() else ""} {rest}"
  is_blank = line.chars.all(c => c == ',' or c.is_space() or unicode.is_default_ignorable(c))
  expect (respond(edit game, line) is none) == is_blank
}

// Lists the characters that have a Unicode property.
fn chars_with(property: Str) -> List<Char> {
  ranges = unicode.property_ranges(property) else panic("Unicode has the property")
  var chars = List<Char>()
  for range in ranges.chunks(2) {
    for code in range[0]..=range[1] { chars.push(Char.of(u32(code)) else panic("no surrogates")) }
  }

  chars
}

test "a line means what it looks like, whichever spaces and invisible characters it has" (
  move: Move?,
  picks: (u16, u16, u16),
) {
  (spaces, invisibles) = (chars_with("White_Space"), chars_with("Default_Ignorable_Code_Point"))
  plain = " {move?.line() else ""} "
  var pasted = copy plain
  pasted.insert(Int(picks.0) % plain.size, "{invisibles[Int(picks.1) % invisibles.size]}")
  pasted = pasted.replace(" ", "{spaces[Int(picks.2) % spaces.size]}")

  var first = Game(small_puzzle()), second = Game(small_puzzle())
  expect respond(edit first, plain) == respond(edit second, pasted)
  expect first.chart == second.chart
}
