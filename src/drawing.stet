// Draws a sea as a grid, with its beaches around it.
import ./chart { Chart }
import ./geometry { Beach, Direction, Patch, Width }
import ./notation { arrow, beach_name, column_name }
import ./sea { Fate, Sea }
import ./voyage { Leg }

const cell_width = 7
const margin = 7

// The two lines of text in a patch.
data Cell { top: Text, bottom: Text }

// Draws the player's chart. Ink covers a pencil mark on the same patch.
pub fn draw_chart(chart: Chart) -> Text {
  draw_grid(chart.level.width, chart.harbor, patch => {
    top: Text = match (chart.ink.at(patch), chart.pencil.at(patch)) {
      (some(certain), _) => "[{arrow(certain)}]"
      (none, some(guess)) => arrow(guess)
      (none, none) => ""
    }

    Cell {
      top,
      bottom: chart.reports.at(patch).map(fate => short_report(fate, chart.level.width)) else "",
    }
  })
}

// Draws the true currents, with the day on which the duck first crossed each patch.
pub fn draw_sea(sea: Sea, harbor: Beach, legs: [Leg]) -> Text {
  draw_grid(sea.width, harbor, patch => {
    bottom: Text = match legs.find_where(leg => leg.from == patch) {
      some(day) => "day {day + 1}{if legs[day].is_paddled { "*" } else { "" }}"
      none => ""
    }

    Cell { top: arrow(sea.currents.at(patch)), bottom }
  })
}

fn short_report(fate: Fate, width: Width) -> Text {
  match fate {
    :lands(beach, days) => "{beach_name(beach, width)} {days}d"
    :circles => "circles"
  }
}

fn draw_grid(width: Width, harbor: Beach, cell_at: fn(Patch) -> Cell) -> Text {
  indent = " ".repeat(margin)
  columns = List.filled_by(width, column => column)
  var lines = List<Text>()
  lines.push(indent + row_of(" ", columns.map(column => Text(column_name(column)))))
  lines.push(indent + row_of(" ", columns.map(column => shore(column, 0, :north, width))))
  for row in 0..width {
    cells = columns.map(column => cell_at(Patch { column, row }))
    west = "{row + 1}  {shore(0, row, :west, width).pad_start(3)} "
    east = shore(width - 1, row, :east, width)
    sign = if row == harbor.patch.row { " HARBOR" } else { "" }
    lines.push(
      indent + if row == 0 { rule("┌", "┬", "┐", width) } else { rule("├", "┼", "┤", width) }
    )
    lines.push("{west}{row_of("│", cells.map(cell => cell.top))} {east}{sign}")
    lines.push(indent + row_of("│", cells.map(cell => cell.bottom)))
  }

  lines.push(indent + rule("└", "┴", "┘", width))
  lines.push(indent + row_of(" ", columns.map(column => shore(column, width - 1, :south, width))))
  lines.map(line => line.trim_end()).join("\n")
}

fn shore(column: Int, row: Int, side: Direction, width: Width) -> Text {
  beach_name(Beach { patch: Patch { column, row }, side }, width)
}

fn rule(left: Str, joint: Str, right: Str, width: Width) -> Text {
  "{left}{List.filled(width, "─".repeat(cell_width)).join(joint)}{right}"
}

fn row_of(wall: Str, texts: [Text]) -> Text { "{wall}{texts.map(centered).join(wall)}{wall}" }

fn centered(text: Text) -> Text {
  spare = cell_width - text.char_count()
  "{" ".repeat(spare / 2)}{text}{" ".repeat(spare - spare / 2)}"
}
