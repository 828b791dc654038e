// Draws a sea as a grid, with its beaches around it.
import ./chart { Chart }
import ./geometry { Beach, Coordinate, Direction, Patch, Width }
import ./notation { arrow, beach_label, beach_name, column_name }
import ./sea { Fate, Sea }
import ./voyage { Leg }

const cell_width = 7
const margin = 7

// The two lines of text in a patch.
data Cell { top: Text, bottom: Text }

// Draws the player's chart. Ink covers a pencil mark on the same patch.
pub fn draw_chart(chart: Chart) -> Text {
  draw_grid(chart.level.width, chart.harbor, patch => {
    top: Text = match (chart.ink.at(patch), chart.pencil.at(patch)) {
      (some(certain), _) => "[{arrow(certain)}]"
      (none, some(guess)) => arrow(guess)
      (none, none) => ""
    }

    Cell {
      top,
      bottom: chart.reports.at(patch).map(fate => short_report(fate, chart.level.width)) else "",
    }
  })
}

// Draws the true currents, with the day on which the duck first crossed each patch.
pub fn draw_sea(sea: Sea, harbor: Beach, legs: [Leg]) -> Text {
  draw_grid(sea.width, harbor, patch => {
    bottom: Text = match legs.find_where(leg => leg.from == patch) {
      some(day) => "day {day + 1}{if legs[day].is_paddled { "*" } else { "" }}"
      none => ""
    }

    Cell { top: arrow(sea.currents.at(patch)), bottom }
  })
}

fn short_report(fate: Fate, width: Width) -> Text {
  claim if fate is :lands(beach, days) {
    result == beach_label(beach, width) + " " + signed_decimal(days) + "d"
  }

  match fate {
    :lands(beach, days) => "{beach_name(beach, width)} {days}d"
    :circles => "circles"
  }
}

fn draw_grid(width: Width, harbor: Beach, cell_at: fn(Patch) -> Cell) -> Text {
  grid_lines(width, harbor, cell_at).map(line => line.trim_end()).join("\n")
}

// The beach's label stands by itself above or below its patch's column, or against the wall at
// that end of its row. Two lines and a rule come before the first row, and each row takes three.
spec fn is_labeled(lines: [Text], beach: Beach, width: Width, harbor: Beach) -> Bool {
  label = beach_label(beach, width)
  beside = 3 + 3 * beach.patch.row
  match beach.side {
    :north => lines.get(1) is some(line) and has_in_column(line, beach.patch.column, label)
    :south =>
      lines.get(3 + 3 * width) is some(line) and has_in_column(line, beach.patch.column, label)
    :west => lines.get(beside) is some(line) and has_at_west(line, label)
    :east => lines.get(beside) is some(line)
      and has_at_east(line, label, beach.patch.row == harbor.patch.row)
  }
}

spec fn has_in_column(line: [u8], column: Int, label: [u8]) -> Bool {
  appears_at(line, "  " + label + "  ", margin + 1 + column * (cell_width + 1))
}

spec fn has_at_west(line: [u8], label: [u8]) -> Bool {
  appears_at(line, " " + label + " │", margin - 2 - label.size)
}

spec fn has_at_east(line: [u8], label: [u8], is_harbor: Bool) -> Bool {
  end = "│ " + label + if is_harbor { " HARBOR" } else { "" }
  appears_at(line, end, line.size - end.size)
}

fn grid_lines(width: Width, harbor: Beach, cell_at: fn(Patch) -> Cell) -> List<Text> {
  claim result.size == 4 + 3 * width
  claim every beach: Beach {
    if beach.is_on_coast(width) { is_labeled(result, beach, width, harbor) }
  }

  indent = " ".repeat(margin)
  columns = List.filled_by(width, column => column)
  var lines = List<Text>()
  lines.push(indent + row_of(" ", columns.map(column => Text(column_name(column)))))
  lines.push(coast_line(0, :north, width))
  for row in 0..width {
    invariant every beach: Beach {
      if beach.is_on_coast(width)
          and (beach.side == :north or (beach.side != :south and beach.patch.row < row)) {
        is_labeled(lines, beach, width, harbor)
      }
    }

    cells = columns.map(column => cell_at(Patch { column, row }))
    lines.push(
      indent + if row == 0 { rule("┌", "┬", "┐", width) } else { rule("├", "┼", "┤", width) }
    )
    lines.push(labeled_row(row, cells.map(cell => cell.top), width, harbor))
    lines.push(indent + row_of("│", cells.map(cell => cell.bottom)))
  }

  lines.push(indent + rule("└", "┴", "┘", width))
  lines.push(coast_line(width - 1, :south, width))
  lines
}

// Names the beaches along the north or south coast.
fn coast_line(row: Coordinate, side: Direction, width: Width) -> Text {
  claim every column in 0..width {
    has_in_column(result, column, beach_label(Beach { patch: Patch { column, row }, side }, width))
  }

  var line = " ".repeat(margin + 1)
  for done in 0..width {
    invariant line.size == margin + 1 + done * (cell_width + 1)

    line.add("{centered(shore(done, row, side, width))} ")
  }

  line
}

// Draws a row's first line, between its west and east beaches.
fn labeled_row(row: Coordinate, texts: [Text], width: Width, harbor: Beach) -> Text {
  spec west_beach = Beach { patch: Patch { column: 0, row }, side: :west }
  spec east_beach = Beach { patch: Patch { column: width - 1, row }, side: :east }
  claim has_at_west(result, beach_label(west_beach, width))
  claim has_at_east(result, beach_label(east_beach, width), row == harbor.patch.row)

  west = "{row + 1}  {shore(0, row, :west, width).pad_start(3)} "
  east = shore(width - 1, row, :east, width)
  sign = if row == harbor.patch.row { " HARBOR" } else { "" }
  "{west}{row_of("│", texts)} {east}{sign}"
}

fn shore(column: Int, row: Int, side: Direction, width: Width) -> Text {
  beach_name(Beach { patch: Patch { column, row }, side }, width)
}

fn rule(left: Str, joint: Str, right: Str, width: Width) -> Text {
  "{left}{List.filled(width, "─".repeat(cell_width)).join(joint)}{right}"
}

fn row_of(wall: Str, texts: [Text]) -> Text { "{wall}{texts.map(centered).join(wall)}{wall}" }

fn centered(text: Text) -> Text {
  claim if text.is_ascii() and 2 <= text.size <= 3 {
    result.size == cell_width and appears_at(result, "  " + text + "  ", 0)
  }

  spare = cell_width - text.char_count()
  "{" ".repeat(spare / 2)}{text}{" ".repeat(spare - spare / 2)}"
}
