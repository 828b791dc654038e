// Reads a line that the player typed.
import unicode
import ./chart { Mark }
import ./geometry { Direction, Patch, Width, patches }
import ./notation { parse_direction, parse_patch, patch_name }
import ./voyage { Plan, Stroke }

pub type Command =
  | cork(Patch)
  | pencil(List<Mark>)
  | erase(List<Patch>)
  | hint
  | plan(Plan)
  | check
  | launch
  | undo
  | chart
  | help
  | quit

// Why a line isn't a command, in words for the player.
pub data Mistake { message: Text }

// Returns none for a blank line.
pub fn parse(line: Str, width: Width) -> Command? {
  lowered = visible(line).lower_ascii().replace(",", " ")
  words = unicode.words(lowered)
  match words {
    [] => none
    ["cork" | "c", place] => :cork(read_patch(place, width))
    ["cork" | "c", ..] => fail usage("one patch", "cork B3")
    ["pencil" | "p", place, _, ..] =>
      :pencil(read_trail(read_patch(place, width), words[2..], width))
    ["pencil" | "p", ..] => fail usage("a patch and one or more directions", "pencil B3 e s")
    ["erase", "all"] => :erase(patches(width))
    ["erase", _, ..] => :erase(words[1..].map(word => read_patch(word, width)))
    ["erase"] => fail usage("some patches, or all", "erase B3 C3")
    ["plan", start, ..] if words.size % 2 == 0 =>
      :plan(Plan { start: read_patch(start, width), strokes: read_strokes(words[2..], width) })
    ["plan", ..] =>
      fail usage("a launch point, then a patch and a direction for each stroke", "plan A3 B3 e")
    ["check"] => :check
    ["launch"] => :launch
    ["check" | "launch", ..] => fail Mistake {
      message: "Set your course with plan, and then type {words[0]} by itself.",
    }
    ["undo"] => :undo
    ["undo", ..] => fail Mistake { message: "Type undo by itself." }
    ["hint"] => :hint
    ["chart"] => :chart
    ["help" | "?"] => :help
    ["quit"] => :quit
    else => fail Mistake { message: "That isn't a command. Type help to list them." }
  }
}

// Drops the characters that a player can't see, such as the direction marks in pasted text.
fn visible(line: Str) -> Text {
  unicode.split_where(line, unicode.is_default_ignorable).join("")
}

fn usage(wanted: Str, example: Str) -> Mistake {
  Mistake { message: "Give {wanted}, as in: {example}" }
}

fn read_patch(word: Str, width: Width) -> Patch {
  last = Patch { column: width - 1, row: width - 1 }
  parse_patch(word, width)
    else fail Mistake { message: "Name a patch from A1 to {patch_name(last)}." }
}

fn read_direction(word: Str) -> Direction {
  parse_direction(word)
    else fail Mistake { message: "A direction is n, e, s or w, with a space before it." }
}

// Each arrow goes on the patch that the one before it points to.
fn read_trail(start: Patch, words: [Str], width: Width) -> List<Mark> {
  var marks = List<Mark>(), next: Patch? = start
  for word in words {
    arrow = read_direction(word)
    patch = next else fail Mistake { message: "That trail reaches a beach before its last arrow." }
    marks.push(Mark { patch, arrow })
    next = patch.neighbor(arrow, width)
  }

  marks
}

fn read_strokes(words: [Str], width: Width) -> List<Stroke> {
  words.chunks(2)
    .map(pair => Stroke { patch: read_patch(pair[0], width), direction: read_direction(pair[1]) })
}
