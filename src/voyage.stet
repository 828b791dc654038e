// The duck's voyage: it drifts like a cork, except where the player has it paddle.
import ./geometry { Beach, Direction, Grid, Patch, Width }
import ./sea { Sea }

part proofs/voyage

// A move of one patch in place of the drift, made the first time that the duck is on this patch.
pub data Stroke { patch: Patch, direction: Direction }

pub data Plan { start: Patch, strokes: List<Stroke> }

// One day of a voyage.
pub data Leg { from: Patch, direction: Direction, is_paddled: Bool }

// A duck that circles repeats the legs from `first_leg` on, forever.
pub type Ending = ashore(Beach) | circles(first_leg: Size)

pub data Voyage { legs: List<Leg>, ending: Ending }

pub spec fn Plan.has_one_stroke_per_patch(self) -> Bool {
  every later, stroke in @strokes {
    every earlier in 0..later { @strokes[earlier].patch != stroke.patch }
  }
}

pub fn Plan.stroke_at(self, patch: Patch) -> Direction? {
  claim if result is some(direction) { @strokes.has(Stroke { patch, direction }) }
  claim if result is none {
    every stroke in @strokes { stroke.patch != patch }
  }

  @strokes.first_where(stroke => stroke.patch == patch)?.direction
}

pub fn Leg.next_patch(self, width: Width) -> Patch? { @from.neighbor(@direction, width) }

// The legs join up from the launch point. Each follows the plan on the duck's first visit to a
// patch that has a stroke, and the current on any other day.
pub spec fn follows(sea: Sea, plan: Plan, legs: [Leg]) -> Bool {
  every day, leg in legs {
    (if day == 0 {
      leg.from == plan.start
    } else {
      legs[day - 1].next_patch(sea.width) == leg.from
    })
      and leg.is_paddled
        == (plan.stroke_at(leg.from) is not none
          and every earlier in 0..day { legs[earlier].from != leg.from })
      and (if leg.is_paddled {
        plan.stroke_at(leg.from) == leg.direction
      } else {
        leg.direction == sea.currents.at(leg.from)
      })
  }
}

// The last leg reaches the beach, or closes a loop on which there's no stroke left to take.
spec fn ends(sea: Sea, legs: [Leg], ending: Ending) -> Bool {
  last = legs.last() else return false
  match ending {
    :ashore(beach) => last.next_patch(sea.width) is none
      and beach.patch == last.from
      and beach.side == last.direction
    :circles(first) => first < legs.size
      and last.next_patch(sea.width) == legs[first].from
      and every leg in legs[first..] { not leg.is_paddled }
  }
}

// The duck comes back to a patch only if it has paddled since, so a loop is told just once.
spec fn never_repeats(legs: [Leg]) -> Bool {
  every later, leg in legs {
    every earlier in 0..later {
      if legs[earlier].from == leg.from {
        any day in earlier..later { legs[day].is_paddled }
      }
    }
  }
}

pub spec fn is_true_voyage(sea: Sea, plan: Plan, voyage: Voyage) -> Bool {
  follows(sea, plan, voyage.legs)
    and ends(sea, voyage.legs, voyage.ending)
    and never_repeats(voyage.legs)
}

pub fn sail(sea: Sea, plan: Plan) -> Voyage {
  claim is_true_voyage(sea, plan, result)
  claim terminates
  claim if plan.start.is_within(sea.width) {
    every leg in result.legs { leg.from.is_within(sea.width) }
  }

  var legs = List<Leg>(), here = plan.start

  // Each day takes the duck to a new patch, or to one that it hasn't drifted on since its last
  // stroke.
  spec var visited = Grid.filled(false)
  spec var drifted = Grid.filled(false)
  loop {
    decreases (visited.count_of(false), drifted.count_of(false))
    invariant every patch: Patch {
      if visited.at(patch) {
        any leg in legs { leg.from == patch }
      }
    }

    invariant every patch: Patch {
      if drifted.at(patch) {
        any day, leg in legs {
          leg.from == patch and every later in day..legs.size { not legs[later].is_paddled }
        }
      }
    }

    invariant follows(sea, plan, legs)
    invariant never_repeats(legs)

    invariant if legs.last() is some(last) {
      last.next_patch(sea.width) == here
    } else {
      here == plan.start
    }

    last_visit = legs.find_last_where(leg => leg.from == here)
    if last_visit is some(first) and legs[first..].all(leg => not leg.is_paddled) {
      return Voyage { legs, ending: :circles(first) }
    }

    stroke = if last_visit is none { plan.stroke_at(here) } else { none }
    direction = stroke else sea.currents.at(here)
    legs.push(Leg { from: here, direction, is_paddled: stroke is not none })
    spec visited = visited.updated(here, true)
    spec drifted = if stroke is none { drifted.updated(here, true) } else { Grid.filled(false) }
    here = here.neighbor(direction, sea.width)
      else return Voyage { legs, ending: :ashore(Beach { patch: here, side: direction }) }
  }
}
