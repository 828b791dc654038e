// Odd lines: blank ones, pasted ones and any text at all.
import unicode
import server/scenarios
import /src/game { Game }
import /src/samples { Move, small_puzzle }
import /src/session { respond }
import ./helpers { answers, with_tool }

// Lists the characters that have a Unicode property.
fn chars_with(property: Str) -> List<Char> {
  ranges = unicode.property_ranges(property) else panic("Unicode has the property")
  var chars = List<Char>()
  for range in ranges.chunks(2) {
    for code in range[0]..=range[1] { chars.push(Char.of(u32(code)) else panic("no surrogates")) }
  }

  chars
}

test "any line gets an answer, unless it's blank" (move: Move?, rest: Text) {
  var game = Game(small_puzzle())
  line = "{move?.verb() else ""} {rest}"
  is_blank = line.chars.all(c => c == ',' or c.is_space() or unicode.is_default_ignorable(c))
  expect (respond(edit game, line) is none) == is_blank
}

test "pasted lines may have commas, odd spaces, invisible characters and CR LF" with scenarios {
  pasted = "\u{200e}cork\u{a0}C2\r\n , \u{200d}\ncork,c\u{200b}1\nplan\tA1,\u{2003}C1 →\nlaunch\n"
  with_tool(() => {
    told = answers("--level bath --seed 77", pasted)
    expect told == answers("--level bath --seed 77", "cork C2\ncork C1\nplan A1 C1 e\nlaunch\n")
    expect told[1]
      == "Your reports already settle that, so no cork is spent.\nA cork from C1 would wash up on beach #3 after 1 day."
    expect told[3].contains("After 6 days, the duck bobs into the harbor of its dreams.")
  })
}

test "a line means what it looks like, whichever spaces and invisible characters it has" (
  move: Move?,
  picks: (u16, u16, u16),
) {
  (spaces, invisibles) = (chars_with("White_Space"), chars_with("Default_Ignorable_Code_Point"))
  plain = " {move?.line() else ""} "
  var pasted = copy plain
  pasted.insert(Int(picks.0) % plain.size, "{invisibles[Int(picks.1) % invisibles.size]}")
  pasted = pasted.replace(" ", "{spaces[Int(picks.2) % spaces.size]}")

  var first = Game(small_puzzle()), second = Game(small_puzzle())
  expect respond(edit first, plain) == respond(edit second, pasted)
  expect first.chart == second.chart
}
