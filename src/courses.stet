// Lists the ways in which a plan's voyage could go, by where each of its drifts halts.
import ./geometry { Beach, Grid, Patch, Width }
import ./halts { Halt, Halts, Stops, all_halts, stops_at }
import ./voyage { Plan }

// If the drifts have these halts, the duck lands on this beach, or with none, circles.
pub data Course { halts: Halts, beach: Beach? }

type Duck {
  here: Patch,
  unspent: Stops,
  drifted: Grid<Bool> = Grid.filled(false),  // where a drift has begun, since the last stroke
}

type Tree { width: Width, plan: read Plan, stops: Stops }

// The halts are those of drifts that stop at every stroke's patch, whether or not it's spent.
pub fn courses(width: Width, plan: Plan) -> List<Course> {
  stops = stroke_patches(plan)
  Tree { width, plan, stops }.from(Duck { here: plan.start, unspent: stops }, Grid.filled(none))
}

pub fn stroke_patches(plan: Plan) -> Stops { stops_at(plan.strokes.map(stroke => stroke.patch)) }

fn Tree.from(self, duck: Duck, halts: Halts) -> List<Course> {
  here = duck.here
  if duck.unspent.at(here) and @plan.stroke_at(here) is some(side) {
    next =
      here.neighbor(side, @width) else return [Course { halts, beach: Beach { patch: here, side } }]
    return @from(Duck { here: next, unspent: duck.unspent.updated(here, false) }, halts)
  }

  if duck.drifted.at(here) { return [Course { halts, beach: none }] }

  var found = List<Course>()
  for halt in all_halts(@width, @stops) {
    if halts.at(here) is some(earlier) and earlier != halt { continue }
    found.append(@after_drift(duck, halt, halts.updated(here, halt)))
  }

  found
}

fn Tree.after_drift(self, duck: Duck, halt: Halt, halts: Halts) -> List<Course> {
  match halt {
    :at(stop) =>
      @from(Duck { ..duck, here: stop, drifted: duck.drifted.updated(duck.here, true) }, halts)
    :ashore(beach) => [Course { halts, beach }]
    :circles => [Course { halts, beach: none }]
  }
}
