import ./geometry { Grid, patches }
import ./samples { at, beach }
import ./puzzle { Level }

test "the chart shows reports, pencil marks, and ink over pencil" {
  var chart = Chart { level: :bath, harbor: beach("D2", :east) }
  chart.reports.set(at("A3"), :lands(beach("B4", :south), 12))
  chart.reports.set(at("B1"), :circles)
  chart.pencil.set(at("A3"), :east)
  chart.pencil.set(at("D2"), :west)
  chart.ink.set(at("D2"), :east)
  expect draw_chart(chart) == """
               A       B       C       D
              #1      #2      #3      #4
           ┌───────┬───────┬───────┬───────┐
    1  #16 │       │       │       │       │ #5
           │       │circles│       │       │
           ├───────┼───────┼───────┼───────┤
    2  #15 │       │       │       │  [→]  │ #6 HARBOR
           │       │       │       │       │
           ├───────┼───────┼───────┼───────┤
    3  #14 │   →   │       │       │       │ #7
           │#11 12d│       │       │       │
           ├───────┼───────┼───────┼───────┤
    4  #13 │       │       │       │       │ #8
           │       │       │       │       │
           └───────┴───────┴───────┴───────┘
              #12     #11     #10     #9
    """
}

// Finds a patch by its walls, as a reader would, and returns what's written beyond one of them.
fn text_beyond(picture: Str, coast: Beach) -> Text {
  lines = picture.lines().map(line => line.pad_end(80).char_list())
  rules = List.filled_by(lines.size, y => y).filter(y => lines[y].has('─'))
  (top, bottom) = (rules[coast.patch.row], rules[coast.patch.row + 1])
  walls = List.filled_by(80, x => x).filter(x => lines[top + 1][x] == '│')
  (left, right) = (walls[coast.patch.column], walls[coast.patch.column + 1])
  found = match coast.side {
    :north => lines[top - 1][left..right]
    :south => lines[bottom + 1][left..right]
    :west => lines[top + 1][1..left]
    :east => lines[top + 1][right + 1..]
  }

  found.map(letter => "{letter}").join("").trim()
}

test "on every level, the number in a report is the one drawn beside its beach" {
  level = each(Level.all)
  harbor = Beach { patch: Patch { column: level.width - 1, row: level.width - 1 }, side: :east }
  picture = each(
    draw_chart(Chart { level, harbor }),
    draw_sea(Sea { width: level.width, currents: Grid.filled(Direction.north) }, harbor, []),
  )

  for patch in patches(level.width) {
    for side in Direction.all.filter(side => patch.neighbor(side, level.width) is none) {
      coast = Beach { patch, side }
      drawn = text_beyond(picture, coast)
      expect short_report(:lands(coast, 2), level.width) == "{drawn.trim_suffix(" HARBOR")} 2d"
      expect drawn.ends_with(" HARBOR") == (coast == harbor)
    }
  }
}
