import ./samples { at, beach, sea_of }
import ./voyage { sail }

test "a long drift is better than a stroke" {
  expect best_plan(sea_of(">>v <>v <<>"), beach("C3", :east))
    == Plan { start: at("A1"), strokes: [] }
}

test "of two plans with one stroke, the quicker is chosen" {
  expect best_plan(sea_of(">v^ <<^ <>>"), beach("C3", :east))
    == Plan { start: at("A3"), strokes: [Stroke { patch: at("A3"), direction: :east }] }
}

test "the best plan wins, and has one stroke or none if any such plan wins" (
  currents: Grid<Direction>,
) {
  sea = Sea { width: 3, currents }
  harbor = beach("C2", :east)
  best = best_plan(sea, harbor)
  expect sail(sea, best).ending == :ashore(harbor)

  for name in ["A1", "A2", "A3"] {
    if sail(sea, Plan { start: at(name), strokes: [] }).ending == :ashore(harbor) {
      expect best.strokes.is_empty()
    }

    for patch in patches(3) {
      for direction in Direction.all {
        plan = Plan { start: at(name), strokes: [Stroke { patch, direction }] }
        if sail(sea, plan).ending == :ashore(harbor) { expect best.strokes.size <= 1 }
      }
    }
  }
}

// The claims cover only the searches that return.
test "the search finishes on a sea of any size, wherever the harbor is" (sea: Sea) {
  for row in 0..sea.width {
    harbor = Beach { patch: Patch { column: sea.width - 1, row }, side: :east }
    expect sail(sea, best_plan(sea, harbor)).ending == :ashore(harbor)
  }
}

test "against the current all the way, every day takes a stroke" {
  sea = sea_of("<<<<<< <<<<<< <<<<<< <<<<<< <<<<<< <<<<<<")
  strokes =
    List.filled_by(6, column => Stroke { patch: Patch { column, row: 3 }, direction: :east })
  expect best_plan(sea, beach("F4", :east)) == Plan { start: at("A4"), strokes }
}
