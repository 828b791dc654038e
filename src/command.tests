import ./geometry { all_patches }
import ./notation { arrow, plan_command }
import ./samples { at, name_of }

test "case, commas and extra spaces don't matter" {
  expect parse("  CORK\tb3 ", 4) == :cork(at("B3"))
  expect parse(" ", 4) is none
  expect parse("plan A3, B4 East", 4)
    == :plan(Plan { start: at("A3"), strokes: [Stroke { patch: at("B4"), direction: :east }] })
}

test "a line of commas, spaces or zero-width characters is blank" {
  expect parse(each("", ", ,", "\u{200d}", " \u{a0}"), 4) is none
}

test "a pasted command may have a no-break space or a direction mark" {
  expect parse(each("cork\u{a0}B3", "cork B3\u{a0}", "\u{200e}cork B3"), 4) == :cork(at("B3"))
}

test "a line with only a direction mark is blank" { expect parse("\u{200e}", 4) is none }

test "a pencil trail follows its own arrows" {
  expect parse("p a1 > ↓", 4)
    == :pencil([Mark { patch: at("A1"), arrow: :east }, Mark { patch: at("B1"), arrow: :south }])
  expect parse("p a1 n e", 4) fails Mistake {
    message: "That trail reaches a beach before its last arrow.",
  }
}

test "a patch has to be on this sea" {
  expect parse("cork {each("E1", "A5", "A0", "A", "1A", "A11", "é1")}", 4) fails Mistake {
    message: "Name a patch from A1 to D4.",
  }

  expect parse("cork F6", 6) == :cork(at("F6"))
}

test "a command with missing or extra words is refused" {
  line = each(
    "cork",
    "cork A1 A2",
    "pencil A1",
    "pencil A1 x",
    "erase",
    "plan",
    "plan A1 B1",
    "check A1",
    "launch A1",
    "undo 2",
    "hint A1",
    "swim",
  )
  expect parse(line, 4) fails Mistake { .. }
}

test "each spelling of a direction means the way that its arrow is drawn" {
  (spellings, drawn) =
    each(("n north ^ ↑", "↑"), ("e east > →", "→"), ("s south v ↓", "↓"), ("w west < ←", "←"))
  for word in spellings.words() { expect arrow(read_direction(word)) == drawn }
}

test "a name means the same patch on every sea that has it" {
  width = each(4, 5, 6)
  for patch in all_patches {
    if patch.is_within(width) {
      expect parse("cork {name_of(patch)}", width) == :cork(patch)
    } else {
      expect parse("cork {name_of(patch)}", width) fails Mistake { .. }
    }
  }
}

test "a plan that the game prints can be typed back in" (plan: Plan) {
  expect parse(plan_command(plan), 6) == :plan(plan)
}

test "erase takes several patches" {
  expect parse("erase B3 c1", 4) == :erase([at("B3"), at("C1")])
}
