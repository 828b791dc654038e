import ./samples { at, beach, sea_of }
import ./voyage { sail }

test "a long drift is better than a stroke" {
  expect best_plan(sea_of(">>v <>v <<>"), beach("C3", :east))
    == Plan { start: at("A1"), strokes: [] }
}

test "of two plans with one stroke, the quicker is chosen" {
  expect best_plan(sea_of(">v^ <<^ <>>"), beach("C3", :east))
    == Plan { start: at("A3"), strokes: [Stroke { patch: at("A3"), direction: :east }] }
}

test "the best plan wins, and has one stroke or none if any such plan wins" (
  currents: Grid<Direction>,
) {
  sea = Sea { width: 3, currents }
  harbor = beach("C2", :east)
  best = best_plan(sea, harbor)
  expect sail(sea, best).ending == :ashore(harbor)

  for name in ["A1", "A2", "A3"] {
    if sail(sea, Plan { start: at(name), strokes: [] }).ending == :ashore(harbor) {
      expect best.strokes.is_empty()
    }

    for patch in patches(3) {
      for direction in Direction.all {
        plan = Plan { start: at(name), strokes: [Stroke { patch, direction }] }
        if sail(sea, plan).ending == :ashore(harbor) { expect best.strokes.size <= 1 }
      }
    }
  }
}
