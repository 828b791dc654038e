// Lists the ways in which a plan's voyage could go, by where each of its drifts halts.
import ./geometry { Beach, Grid, Patch, Width }
import ./halts {
  Halt, Halts, Stops, all_halts, days_to_halt, drifts_on, halt_of, halts_within, has_halts,
  stops_at,
}
import ./sea { Sea }
import ./voyage { Plan, Voyage, is_true_voyage }

part proofs/courses

// If the drifts have these halts, the duck lands on this beach, or with none, circles.
pub data Course { halts: Halts, beach: Beach? }

type Duck {
  here: Patch,
  unspent: Stops,
  drifted: Grid<Bool> = Grid.filled(false),  // where a drift has begun, since the last stroke
}

type Tree { width: Width, plan: read Plan, stops: Stops }

// The halts are those of drifts that stop at every stroke's patch, whether or not it's spent.
pub fn courses(width: Width, plan: Plan) -> List<Course> {
  proved require plan.start.is_within(width)

  // Every voyage takes one of them.
  claim every sea: Sea, voyage: Voyage {
    if sea.width == width and is_true_voyage(sea, plan, voyage) {
      any course in result {
        has_halts(sea, stroke_patches(plan), course.halts) and course.beach == beach_of(voyage)
      }
    }
  }

  stops = stroke_patches(plan)
  prove every sea: Sea, voyage: Voyage {
    if is_true_voyage(sea, plan, voyage) {
      landfall(sea, plan, plan.start, stops) == beach_of(voyage)
    }
  } by {
    ends_at_landfall(sea, plan, voyage, 0, stops)
  }

  Tree { width, plan, stops }.from(Duck { here: plan.start, unspent: stops }, Grid.filled(none))
}

pub spec fn beach_of(voyage: Voyage) -> Beach? {
  if voyage.ending is :ashore(beach) { beach } else { none }
}

pub fn stroke_patches(plan: Plan) -> Stops {
  claim every patch: Patch { result.at(patch) == (plan.stroke_at(patch) is not none) }

  stops_at(plan.strokes.map(stroke => stroke.patch))
}

fn Tree.from(self, duck: Duck, halts: Halts) -> List<Course> {
  proved require @holds(duck)
  claim every sea: Sea {
    if @is_true_of(sea, duck, halts) { @has_course(sea, duck, result) }
  }

  here = duck.here
  if duck.unspent.at(here) and @plan.stroke_at(here) is some(side) {
    next =
      here.neighbor(side, @width) else return [Course { halts, beach: Beach { patch: here, side } }]
    return @from(Duck { here: next, unspent: duck.unspent.updated(here, false) }, halts)
  }

  if duck.drifted.at(here) { return [Course { halts, beach: none }] }

  var found = List<Course>()
  all = all_halts(@width, @stops)
  prove every sea: Sea {
    if sea.width == @width { all.has(halt_of(sea, @stops, here)) }
  } by {
    halts_within(sea, @stops, here)
  }

  for tried, halt in all {
    invariant every sea: Sea {
      if @is_true_of(sea, duck, halts) and all[..tried].has(halt_of(sea, @stops, here)) {
        @has_course(sea, duck, found)
      }
    }

    if halts.at(here) is some(earlier) and earlier != halt { continue }
    found.append(@after_drift(duck, halt, halts.updated(here, halt)))
  }

  found
}

fn Tree.after_drift(self, duck: Duck, halt: Halt, halts: Halts) -> List<Course> {
  proved require @holds(duck) and not duck.unspent.at(duck.here)
  proved require halt.is_within(@width, @stops) and halts.at(duck.here) == halt
  claim every sea: Sea {
    if @is_true_of(sea, duck, halts) { @has_course(sea, duck, result) }
  }

  prove every sea: Sea {
    if @is_true_of(sea, duck, halts) { leads_to(sea, @plan, duck.here, duck.unspent, halt) }
  } by {
    drifts_to_halt(sea, @plan, duck.here, duck.unspent, @stops)
  }

  match halt {
    :at(stop) =>
      @from(Duck { ..duck, here: stop, drifted: duck.drifted.updated(duck.here, true) }, halts)
    :ashore(beach) => [Course { halts, beach }]
    :circles => [Course { halts, beach: none }]
  }
}
