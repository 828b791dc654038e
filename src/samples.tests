// Helpers with which tests write patches and seas by hand.
import ./geometry { Beach, Coordinate, Direction, Grid, Patch, Width }
import ./puzzle { Puzzle }
import ./sea { Fate, Sea }
import ./voyage { Plan, Stroke }

// Returns the patch with a name such as "B3".
pub fn at(name: Str) -> Patch { Patch { column: name[0] - 'A', row: name[1] - '1' } }

pub fn beach(name: Str, side: Direction) -> Beach { Beach { patch: at(name), side } }

// Reads rows of arrows, such as ">v ^<".
pub fn sea_of(picture: Str) -> Sea {
  rows = picture.words().list()
  var currents = Grid.filled(Direction.north)
  for row, arrows in rows {
    for column, arrow in arrows.bytes {
      currents.set(Patch { column, row }, Direction.all["^>v<".find(arrow) else panic("no arrow")])
    }
  }

  Sea { width: rows.size, currents }
}

// Writes rows of arrows, with a dot for a blank patch.
pub fn arrows_picture(arrows: Grid<Direction?>, width: Width) -> Text {
  var picture = ""
  for row in 0..width {
    if row > 0 { picture.add(" ") }
    for column in 0..width {
      picture.push(
        if arrows.at(Patch { column, row }) is some(arrow) { "^>v<"[Int(arrow)] } else { '.' }
      )
    }
  }

  picture
}

// A puzzle with 6 corks and 1 stroke, whose harbor is east of D2.
pub fn small_puzzle() -> Puzzle {
  Puzzle {
    level: :bath,
    seed: 0,
    sea: sea_of("vv<v <>^> >v^^ ^v>^"),
    harbor: beach("D2", :east),
    solution: Plan { start: at("A3"), strokes: [Stroke { patch: at("B4"), direction: :east }] },
  }
}

// Something that a player might type before the launch. Its patches may be off a small sea.
pub type Move =
  | cork(Patch)
  | pencil(Patch, Trail)
  | erase(Patch)
  | erase_all
  | hint
  | plan(is_inland: Bool, row: Coordinate, Strokes)
  | check
  | undo
  | chart
  | help
  | nonsense

pub type Trail = List<Direction> where 1 <= it.size <= 4
pub type Strokes = List<Stroke> where it.size <= 4

pub fn name_of(patch: Patch) -> Text { "{Char(u8('A' + patch.column))}{patch.row + 1}" }

pub fn Move.line(self) -> Text {
  match self {
    :cork(patch) => "cork {name_of(patch)}"
    :pencil(patch, trail) => "pencil {name_of(patch)} {trail.map(arrow => arrow.name).join(" ")}"
    :erase(patch) => "erase {name_of(patch)}"
    :erase_all => "erase all"
    :hint => "hint"
    :plan(is_inland, row, strokes) => {
      words = strokes.map(stroke => " {name_of(stroke.patch)} {stroke.direction}")
      "plan {if is_inland { "B" } else { "A" }}{row + 1}{words.join("")}"
    }
    :check => "check"
    :undo => "undo"
    :chart => "chart"
    :help => "help"
    :nonsense => "swim"
  }
}

pub fn Move.verb(self) -> Text { Text(@line().cut(' ').0) }

pub fn Move.operands(self) -> Text { Text(@line().cut(' ').1 else "") }

// Returns the true reports of those corks that are on the sea.
pub fn reports_of(sea: Sea, corks: [Patch]) -> Grid<Fate?> {
  var reports = Grid.filled<Fate?>(none)
  for patch in corks {
    if patch.is_within(sea.width) { reports.set(patch, sea.drift(patch)) }
  }

  reports
}

// Returns the patches with names such as "B3 C1".
pub fn all_at(names: Str) -> List<Patch> { names.words().map(name => at(name)) }
