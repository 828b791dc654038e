// Draws a drift's route to its halt.
//
// The ocean has millions of routes between two patches, so the pen tries few of them. Unless a
// report counts its days, a route never passes beside itself, since the shortcut would do as well.
part of sketch

// The route that's being drawn: where it has got to, and the patches that it may no longer enter.
data Pen { tip: Patch, halt: Halt, passed: Grid<Bool> = Grid.filled(false) }

fn Sketch.unfinished_route(self, patch: Patch) -> Pen? {
  if @arrows.at(patch) is none { Pen { tip: patch, halt: try @halts.at(patch) } } else { none }
}

fn Sketch.next_route(self) -> Pen? {
  claim if result is some(pen) { @is_fresh(pen) }

  all_patches
    .filter_map(patch => @unfinished_route(patch))
    .min_by(pen => (not @has_days(pen.tip), pen.halt is :circles, pen.halt.distance_from(pen.tip)))
}

// Tries each way in which a route could go on, until it halts or joins one that's drawn.
fn Sketch.draw(self, pen: Pen) -> Sea? {
  claim if result is none {
    every sea: Sea { not @leads(sea, pen) }
  }

  if @has_choice(pen.tip) and @is_hopeless(pen) { return none }
  for tried, arrow in Direction.all {
    // Each sea that's still possible has a best arrow that's yet to be tried.
    invariant every sea: Sea {
      if @leads(sea, pen) { Int(@best_arrow(sea, pen)) >= tried }
    }

    if @draw_toward(pen, arrow) is some(sea) { return sea }
  }

  none
}

fn Sketch.draw_toward(self, pen: Pen, arrow: Direction) -> Sea? {
  claim if result is none {
    every sea: Sea { not (@leads(sea, pen) and @best_arrow(sea, pen) == arrow) }
  }

  prove every sea: Sea {
    if @leads(sea, pen) and @best_arrow(sea, pen) == arrow { @is_good_arrow(sea, pen, arrow) }
  } by {
    best_arrow_is_good(self, sea, pen)
  }

  step = @step(pen, pen.tip, arrow)
  if step is :blocked { return none }

  var more = try @with_current(pen.tip, arrow)
  more.arrows.set(pen.tip, arrow)
  :enters(tip) = step else return more.finish()
  more.halts.set(tip, pen.halt)
  if more.arrows.at(tip) is not none { return more.finish() }
  more.draw(Pen { tip, halt: pen.halt, passed: @passed_after(pen) })
}

type Step = blocked | arrives | enters(Patch)

inline fn Sketch.step(self, pen: Pen, from: Patch, side: Direction) -> Step {
  if @consequence(from, side) is :impossible { return :blocked }
  next = from.neighbor(side, @search.width) else {
    return if pen.halt == :ashore(Beach { patch: from, side }) { :arrives } else { :blocked }
  }

  if pen.passed.at(next) { return :blocked }
  if @stops.at(next) {
    return if pen.halt == :at(next) { :arrives } else { :blocked }
  }

  if pen.halt is :at(stop) and @is_out_of_days(from, next, stop) { return :blocked }
  if @halts.at(next) is some(other) and other != pen.halt { :blocked } else { :enters(next) }
}

// A cork that takes this step would be too late for its beach, if it went by way of the stop.
fn Sketch.is_out_of_days(self, from: Patch, next: Patch, stop: Patch) -> Bool {
  @fates.at(from) is some(:lands(beach, days))
    and days <= 1 + next.distance_to(stop) + stop.distance_to(beach.patch)
}

// Once a route leaves a patch, it has no need of that patch's neighbors, unless it has days to fill
// or a loop to close.
fn Sketch.passed_after(self, pen: Pen) -> Grid<Bool> {
  claim every patch: Patch {
    if result.at(patch) { @may_be_passed(pen, patch) }
  }

  var passed = pen.passed
  if @has_days(pen.tip) or pen.halt is :circles { return passed }
  if not @stops.at(pen.tip) { passed.set(pen.tip, true) }
  for side in Direction.all {
    if pen.tip.neighbor(side, @search.width) is some(next) { passed.set(next, true) }
  }

  passed
}
