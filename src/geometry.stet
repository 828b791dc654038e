// The shape of a sea: a square of patches, with a beach beyond each outer edge.

pub const max_width = 6
const max_patches = max_width * max_width

// The number of patches along each side of a sea.
pub type Width = Int where 1 <= it <= max_width
pub type Coordinate = Int where 0 <= it < max_width

pub type Direction = north | east | south | west

// Columns count from the west, and rows from the north.
pub data Patch { column: Coordinate, row: Coordinate }

// The shore that lies on one side of a coastal patch.
pub data Beach { patch: Patch, side: Direction }

// The column and row that lie one step from a patch, whether or not they're on the sea.
spec fn step_from(patch: Patch, direction: Direction) -> (Int, Int) {
  match direction {
    :north => (patch.column, patch.row - 1)
    :east => (patch.column + 1, patch.row)
    :south => (patch.column, patch.row + 1)
    :west => (patch.column - 1, patch.row)
  }
}

// Returns the next patch in a direction, or none if there's a beach there.
pub fn Patch.neighbor(self, direction: Direction, width: Width) -> Patch? {
  spec step = step_from(self, direction)
  claim if result is some(next) { (next.column, next.row) == step }
  claim if @is_within(width) {
    (result is not none) == (0 <= step.0 < width and 0 <= step.1 < width)
  }

  // Nothing jumps a patch or leaves the sea without landing.
  claim if @is_within(width) and result is some(next) {
    next.is_within(width) and @distance_to(next) == 1
  }

  match direction {
    :north => if @row > 0 { Patch { ..self, row: @row - 1 } } else { none }
    :east => if @column + 1 < width { Patch { ..self, column: @column + 1 } } else { none }
    :south => if @row + 1 < width { Patch { ..self, row: @row + 1 } } else { none }
    :west => if @column > 0 { Patch { ..self, column: @column - 1 } } else { none }
  }
}

// Returns the fewest moves that lead from one patch to the other.
pub fn Patch.distance_to(self, other: Patch) -> Int {
  (@column - other.column).abs() + (@row - other.row).abs()
}

pub fn Patch.is_within(self, width: Width) -> Bool { @column < width and @row < width }

pub spec fn Beach.is_on_coast(self, width: Width) -> Bool {
  @patch.is_within(width) and @patch.neighbor(@side, width) is none
}

// Returns a sea's patches in reading order.
pub fn patches(width: Width) -> List<Patch> {
  claim every patch: Patch { result.has(patch) == patch.is_within(width) }

  var all = List<Patch>()
  for row in 0..width {
    for column in 0..width {
      invariant every patch: Patch {
        all.has(patch) == (patch.column < width and (patch.row, patch.column) < (row, column))
      }

      all.push(Patch { column, row })
    }
  }

  all
}

// The patches of the largest sea.
pub const all_patches = patches(max_width)

// One value for each patch. It has room for the largest sea, and a smaller one uses its northwest
// corner.
pub type Grid<T: Plain> { cells: [T; max_patches] }

pub fn Grid.filled<T: Plain>(value: T) -> Grid<T> {
  claim every patch: Patch { identical(result.at(patch), value) }

  Grid { cells: [value; max_patches] }
}

pub fn Grid.at(self, patch: Patch) -> T { @cells[patch.row * max_width + patch.column] }

pub spec fn Grid.count_of(self, value: T) -> Int { @cells.count(cell => identical(cell, value)) }

pub fn Grid.set(edit self, patch: Patch, value: T) {
  // No two patches share a cell.
  claim every other: Patch {
    identical(@at(other), if other == patch { value } else { (old self).at(other) })
  }

  @cells[patch.row * max_width + patch.column] = value
}

pub fn Grid.updated(self, patch: Patch, value: T) -> Grid<T> {
  var grid = copy self
  grid.set(patch, value)
  grid
}

pub fn Grid.count(self, is_wanted: fn(T) -> Bool) -> Int { @cells.count(is_wanted) }

// A grid holds nothing but its patches' values.
pub proof fn grids_are_identical<T: Plain + Equal>(first: Grid<T>, second: Grid<T>) {
  require every patch: Patch { identical(first.at(patch), second.at(patch)) }
  claim identical(first, second)

  prove every cell in 0..max_patches { identical(first.cells[cell], second.cells[cell]) } by {
    spec patch = Patch { column: cell % max_width, row: cell / max_width }
    prove identical(first.at(patch), second.at(patch))
  }
}
