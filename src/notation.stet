// How patches, beaches and directions are written, by the player and by the program.
import ./geometry { Beach, Direction, Patch, Width, patches }
import ./voyage { Plan }

pub fn column_name(column: Int) -> Str { "ABCDEF"[column..column + 1] }

pub fn patch_name(patch: Patch) -> Text { "{column_name(patch.column)}{patch.row + 1}" }

pub fn parse_patch(word: Str, width: Width) -> Patch? {
  patches(width).first_where(patch => patch_name(patch).equals_no_case_ascii(word))
}

pub table arrow(direction: Direction) -> Str {
  :north => "↑"
  :east  => "→"
  :south => "↓"
  :west  => "←"
}

pub fn parse_direction(word: Str) -> Direction? {
  match word.lower_ascii() {
    "n" | "north" | "^" | "↑" => :north
    "e" | "east" | ">" | "→" => :east
    "s" | "south" | "v" | "↓" => :south
    "w" | "west" | "<" | "←" => :west
    else => none
  }
}

// Beaches are numbered clockwise from the northwest corner.
fn beach_number(beach: Beach, width: Width) -> Int {
  match beach.side {
    :north => 1 + beach.patch.column
    :east => width + 1 + beach.patch.row
    :south => 3 * width - beach.patch.column
    :west => 4 * width - beach.patch.row
  }
}

pub proof fn no_two_beaches_share_a_number(first: Beach, second: Beach, width: Width) {
  require first.is_on_coast(width), second.is_on_coast(width)
  claim if first != second { beach_number(first, width) != beach_number(second, width) }
  claim if first != second { beach_label(first, width) != beach_label(second, width) }
}

// What a beach is called, in the claims about both reports and drawings.
pub spec fn beach_label(beach: Beach, width: Width) -> [u8] {
  "#" + signed_decimal(beach_number(beach, width))
}

pub fn beach_name(beach: Beach, width: Width) -> Text {
  claim result == beach_label(beach, width)
  claim 2 <= result.size <= 3 and result.is_ascii()

  "#{beach_number(beach, width)}"
}

// Writes the command that would set this plan.
pub fn plan_command(plan: Plan) -> Text {
  strokes = plan.strokes.map(stroke => " {patch_name(stroke.patch)} {stroke.direction}")
  "plan {patch_name(plan.start)}{strokes.join("")}"
}
