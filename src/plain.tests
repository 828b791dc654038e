// The plain way to learn what the seas that fit allow: float each cork and then the duck, and try
// all four currents wherever one comes to a blank patch. It's only quick enough for a tiny sea.
import ./geometry { Beach, Direction, Grid, Patch, Width, patches }
import ./sea { Fate }
import ./voyage { Plan, Stroke }

pub const tiny_width = 3

// A patch of a tiny sea, by its place in reading order.
pub type Place = Int where 0 <= it < tiny_width * tiny_width

pub fn tiny_patch(place: Place) -> Patch { patches(tiny_width)[place] }

pub data TinyPlan { start: Place, strokes: [(Place, Direction)?; 3] }

pub fn TinyPlan.plan(self) -> Plan {
  strokes = Map.of_pairs(@strokes.filter_map(stroke => stroke))
    .map((place, direction) => Stroke { patch: tiny_patch(place), direction })
  Plan { start: tiny_patch(@start), strokes }
}

// How a voyage ended, and the strokes that it used, in order.
pub data Story { fate: Fate, strokes: List<Stroke> }

type Progress = ended(Story) | blank(Patch)

fn float(width: Width, currents: Grid<Direction?>, plan: Plan) -> Progress {
  var here = plan.start, used = List<Stroke>()
  for day in 1..=(plan.strokes.size + 1) * width * width {
    stroke = plan.strokes.first_where(each => each.patch == here and not used.has(each))
    side = (stroke?.direction else currents.at(here)) else return :blank(here)
    if stroke is some(spent) { used.push(spent) }
    here = here.neighbor(side, width)
      else return :ended(Story { fate: :lands(Beach { patch: here, side }, day), strokes: used })
  }

  :ended(Story { fate: :circles, strokes: used })
}

// Returns each story that the plan has in some sea that fits. A cork is a duck with no strokes.
pub fn stories(
  width: Width,
  reports: Grid<Fate?>,
  plan: Plan,
  currents: Grid<Direction?> = Grid.filled(none),
) -> Set<Story> {
  var progress = float(width, currents, plan)
  for start in patches(width) {
    report = reports.at(start) else continue
    match float(width, currents, Plan { start, strokes: [] }) {
      :ended(story) => if story.fate != report { return Set() }
      :blank(patch) => progress = :blank(patch)
    }
  }

  var found = Set<Story>()
  match progress {
    :ended(story) => found.add(story)
    :blank(patch) => for current in Direction.all {
      found.add_all(stories(width, reports, plan, currents.updated(patch, current)))
    }
  }

  found
}

pub fn only_fate(width: Width, reports: Grid<Fate?>, start: Patch) -> Fate? {
  [story] = stories(width, reports, Plan { start, strokes: [] }).keys() else return none
  story.fate
}
