// Why the search overlooks no sea. If some sea has the wanted halts, one branch of each choice
// still allows that sea, and is never dropped.
part of sketch

// A route's arrows may be shortcuts, so the sea needn't have those.
spec fn Sketch.allows(self, sea: Sea) -> Bool {
  @search.banned is none
    and fits(sea, @search.width, @fates)
    and has_halts(sea, @stops, @halts)
    and every patch: Patch {
      if @tracks.at(patch) is some(track) { @has_days(patch) and sea.currents.at(patch) == track }
    }
}

spec fn has_ends(sea: Sea, ends: Halts) -> Bool {
  every patch: Patch {
    if ends.at(patch) is some(end) { end_of(sea, patch) == end }
  }
}

spec fn Sketch.is_fresh(self, pen: Pen) -> Bool {
  @halts.at(pen.tip) == pen.halt and every patch: Patch { not pen.passed.at(patch) }
}

// How many more days the drift would take if it moved onto this patch, or none if its halt would
// change.
spec fn days_from(sea: Sea, stops: Stops, halt: Halt, patch: Patch) -> Int? {
  if stops.at(patch) {
    return if halt == :at(patch) { 0 } else { none }
  }

  if halt_of(sea, stops, patch) == halt { days_to_halt(sea, stops, patch) } else { none }
}

// No patch that the pen has passed is nearer to its halt than its tip is.
spec fn is_open(sea: Sea, stops: Stops, pen: Pen) -> Bool {
  halt_of(sea, stops, pen.tip) == pen.halt and every patch: Patch {
    if pen.passed.at(patch) {
      pen.halt is not :circles
        and if days_from(sea, stops, pen.halt, patch) is some(days) {
          days >= days_to_halt(sea, stops, pen.tip)
        }
    }
  }
}

spec fn Sketch.leads(self, sea: Sea, pen: Pen) -> Bool {
  @allows(sea) and is_open(sea, @stops, pen)
}

// What follows from this current is true of the sea.
spec fn Sketch.bears(self, sea: Sea, patch: Patch, current: Direction) -> Bool {
  (if @has_days(patch) { sea.currents.at(patch) == current })
    and match @consequence(patch, current) {
      :impossible => false
      :nothing_new => true
      :spreads(next, later) => @fates.at(next) is none and has_fate(sea, next, later)
    }
}

proof fn bears_its_current(sketch: Sketch, sea: Sea, patch: Patch) {
  require sketch.allows(sea)
  claim sketch.bears(sea, patch, sea.currents.at(patch))

  if sketch.fates.at(patch) is some(fate) {
    consequence_holds(sketch.search, sea, sketch.fates, patch, fate)
  }
}

proof fn has_a_last_day(sea: Sea, from: Patch, beach: Beach, days: Int) {
  require lands(sea, from, beach, days)
  claim lands(sea, beach.patch, beach, 1)
  decreases days

  if sea.downstream(from) is some(next) { has_a_last_day(sea, next, beach, days - 1) }
}

proof fn detour_takes_time(
  sea: Sea,
  stops: Stops,
  from: Patch,
  stop: Patch,
  beach: Beach,
  days: Int,
) {
  require lands(sea, from, beach, days), halt_of(sea, stops, from) == :at(stop)
  claim sea.downstream(from) is some(next)
    and days > 1 + next.distance_to(stop) + stop.distance_to(beach.patch)
  decreases days

  drifts_on(sea, stops, from)
  if sea.downstream(from) is some(next) {
    if stops.at(next) {
      landing_takes_time(sea, next, beach, days - 1)
    } else {
      detour_takes_time(sea, stops, next, stop, beach, days - 1)
    }
  }
}

// A cork has the days for the stop that it really comes to.
proof fn has_days_enough(sketch: Sketch, sea: Sea, from: Patch) {
  require sketch.allows(sea)
  claim if halt_of(sea, sketch.stops, from) is :at(stop) and sea.downstream(from) is some(next) {
    not sketch.is_out_of_days(from, next, stop)
  }

  if halt_of(sea, sketch.stops, from) is :at(stop)
      and sketch.fates.at(from) is some(:lands(beach, days)) {
    detour_takes_time(sea, sketch.stops, from, stop, beach, days)
  }
}

spec fn days_toward(sea: Sea, stops: Stops, pen: Pen, side: Direction) -> Int? {
  next = pen.tip.neighbor(side, sea.width)
    else return if pen.halt == :ashore(Beach { patch: pen.tip, side }) { 0 } else { none }
  days_from(sea, stops, pen.halt, next)
}

spec fn quicker(sea: Sea, stops: Stops, pen: Pen, best: Direction, other: Direction) -> Direction {
  if days_toward(sea, stops, pen, other) is some(days)
      and days_toward(sea, stops, pen, best) is some(fewest)
      and days < fewest {
    other
  } else {
    best
  }
}

// A route that always moves to the neighbor that's nearest to its halt never passes beside itself.
spec fn Sketch.best_arrow(self, sea: Sea, pen: Pen) -> Direction {
  opaque
  var best = sea.currents.at(pen.tip)
  if @has_days(pen.tip) or pen.halt is :circles { return best }
  best = quicker(sea, @stops, pen, best, :north)
  best = quicker(sea, @stops, pen, best, :east)
  best = quicker(sea, @stops, pen, best, :south)
  quicker(sea, @stops, pen, best, :west)
}

spec fn Sketch.may_be_passed(self, pen: Pen, patch: Patch) -> Bool {
  pen.passed.at(patch)
    or (not @has_days(pen.tip)
      and pen.halt is not :circles
      and ((patch == pen.tip and not @stops.at(patch))
        or any side: Direction { pen.tip.neighbor(side, @search.width) == patch }))
}

spec fn Sketch.is_good_arrow(self, sea: Sea, pen: Pen, arrow: Direction) -> Bool {
  @bears(sea, pen.tip, arrow) and match @step(pen, pen.tip, arrow) {
    :blocked => false
    :arrives => true
    :enters(next) => halt_of(sea, @stops, next) == pen.halt and every patch: Patch {
      if @may_be_passed(pen, patch) {
        pen.halt is not :circles
          and if days_from(sea, @stops, pen.halt, patch) is some(days) {
            days >= days_to_halt(sea, @stops, next)
          }
      }
    }
  }
}

proof fn best_arrow_is_quickest(sketch: Sketch, sea: Sea, pen: Pen) {
  require halt_of(sea, sketch.stops, pen.tip) == pen.halt

  spec best = sketch.best_arrow(sea, pen)
  claim if sketch.has_days(pen.tip) or pen.halt is :circles { best == sea.currents.at(pen.tip) }
  claim days_toward(sea, sketch.stops, pen, best) is some(fewest)
    and (pen.halt is :circles or fewest < days_to_halt(sea, sketch.stops, pen.tip))
    and (sketch.has_days(pen.tip) or pen.halt is :circles or every side: Direction {
      if days_toward(sea, sketch.stops, pen, side) is some(days) { fewest <= days }
    })

  drifts_on(sea, sketch.stops, pen.tip)
}

// A patch with the same halt as one that circles has to circle too.
proof fn bears_a_shortcut(sketch: Sketch, sea: Sea, pen: Pen, side: Direction) {
  require sketch.allows(sea), halt_of(sea, sketch.stops, pen.tip) == pen.halt
  require not sketch.has_days(pen.tip), days_toward(sea, sketch.stops, pen, side) is not none
  claim sketch.bears(sea, pen.tip, side)

  if sketch.fates.at(pen.tip) is some(:circles) {
    circles_to_the_end(sea, pen.tip)
    ends_as_its_halt(sea, sketch.stops, pen.tip)
    if pen.tip.neighbor(side, sea.width) is some(next) {
      ends_as_its_halt(sea, sketch.stops, next)
      circles_to_the_end(sea, next)
      if sketch.fates.at(next) is some(known) { has_one_fate(sea, next, known, :circles) }
    }
  }
}

proof fn best_arrow_is_good(sketch: Sketch, sea: Sea, pen: Pen) {
  require sketch.leads(sea, pen)
  claim sketch.is_good_arrow(sea, pen, sketch.best_arrow(sea, pen))

  spec best = sketch.best_arrow(sea, pen)
  best_arrow_is_quickest(sketch, sea, pen)
  if sketch.has_days(pen.tip) {
    bears_its_current(sketch, sea, pen.tip)
    has_days_enough(sketch, sea, pen.tip)
  } else {
    bears_a_shortcut(sketch, sea, pen, best)
  }
}

spec fn Sketch.is_on_route(self, sea: Sea, pen: Pen, patch: Patch) -> Bool {
  halt_of(sea, @stops, patch) == pen.halt
    and (pen.halt is :circles
      or days_to_halt(sea, @stops, patch) <= days_to_halt(sea, @stops, pen.tip))
}

// Nothing blocks the sea's own route.
proof fn current_is_open(sketch: Sketch, sea: Sea, pen: Pen, ends: Halts, from: Patch) {
  require sketch.leads(sea, pen), has_ends(sea, ends), sketch.is_on_route(sea, pen, from)
  claim match sketch.open_step(pen, ends, from, sea.currents.at(from)) {
    :blocked => false
    :arrives => pen.halt is not :circles
    :enters(next) => sketch.is_on_route(sea, pen, next)
      and (pen.halt is :circles
        or days_to_halt(sea, sketch.stops, next) < days_to_halt(sea, sketch.stops, from))
  }

  drifts_on(sea, sketch.stops, from)
  bears_its_current(sketch, sea, from)
  has_days_enough(sketch, sea, from)
  if sea.downstream(from) is some(next) { ends_as_its_halt(sea, sketch.stops, pen.tip) }
}

spec fn Sketch.has_room(self, sea: Sea, pen: Pen, ends: Halts) -> Bool {
  @open_step(pen, ends, pen.tip, sea.currents.at(pen.tip)) is :enters(next)
    and @open_step(pen, ends, next, sea.currents.at(next)) is :enters(_)
}

proof fn loop_has_room(sketch: Sketch, sea: Sea, pen: Pen, ends: Halts) {
  require sketch.leads(sea, pen), has_ends(sea, ends), pen.halt is :circles
  claim sketch.has_room(sea, pen, ends)

  current_is_open(sketch, sea, pen, ends, pen.tip)
  if sketch.open_step(pen, ends, pen.tip, sea.currents.at(pen.tip)) is :enters(next) {
    current_is_open(sketch, sea, pen, ends, next)
  }
}

spec fn stays_in(step: Step, region: Grid<Bool>) -> Bool {
  step is :blocked or (step is :enters(next) and region.at(next))
}

proof fn breaks_out(
  sketch: Sketch,
  sea: Sea,
  pen: Pen,
  ends: Halts,
  region: Grid<Bool>,
  from: Patch,
) {
  require sketch.leads(sea, pen), has_ends(sea, ends), sketch.is_on_route(sea, pen, from)
  require pen.halt is not :circles, region.at(from)
  claim any patch: Patch, side: Direction {
    region.at(patch) and not stays_in(sketch.open_step(pen, ends, patch, side), region)
  }

  decreases days_to_halt(sea, sketch.stops, from)

  current_is_open(sketch, sea, pen, ends, from)
  if sketch.open_step(pen, ends, from, sea.currents.at(from)) is :enters(next) and region.at(next) {
    breaks_out(sketch, sea, pen, ends, region, next)
  }
}
