// Looks for a sea that fits the reports, and in which some drifts halt where they're wanted to.
//
// The ocean has millions of routes between two patches, so the search tries few of them. Unless a
// report counts its days, a route never passes beside itself, since the shortcut would do as well.
// And a sketch is dropped as soon as any of its drifts is walled off from its halt.
import ./fates { Fates, fits }
import ./geometry { Beach, Direction, Grid, Patch, Width, all_patches }
import ./halts {
  Halt, Halts, Stops, all_halts, circles_to_the_end, days_to_halt, destination, drifts_on, end_of,
  ends_as_fated, ends_as_its_halt, halt_of, halts_within, has_halts, no_stops,
}
import ./sea { Fate, Sea, has_fate, has_one_fate, landing_takes_time, lands }
import ./search { Consequence, Search, can_wait, consequence_holds }

part proofs/sketch

// A sea that's partly drawn. A patch is unfinished if it has a halt, but no arrow toward it yet.
type Sketch {
  search: Search,
  stops: Stops,
  fates: Fates,
  halts: Halts,
  arrows: Grid<Direction?> = Grid.filled(none),
  tracks: Grid<Direction?> = Grid.filled(none),  // the currents that corks take toward a beach
}

// The route that's being drawn: where it has got to, and the patches that it may no longer enter.
data Pen { tip: Patch, halt: Halt, passed: Grid<Bool> = Grid.filled(false) }

pub fn sea_with_halts(width: Width, reports: Fates, stops: Stops, halts: Halts) -> Sea? {
  // It overlooks no sea.
  claim if result is none {
    every sea: Sea {
      not (fits(sea, width, reports) and has_halts(sea, stops, halts))
    }
  }

  sketch = Sketch { search: Search { width }, stops, fates: with_last_days(reports), halts }
  if sketch.is_hopeless(none) { return none }

  // If one cork is enough to rule the halts out, there's no need to try each of its routes with
  // each of the other corks'.
  for patch in all_patches {
    some(:lands(beach, days)) = reports.at(patch) else continue
    alone = with_last_days(Grid.filled<Fate?>(none).updated(patch, :lands(beach, days)))
    if days > 1 and alone != sketch.fates and Sketch { ..sketch, fates: alone }.finish() is none {
      return none
    }
  }

  sketch.finish()
}

// A cork spends its last day beside its beach. Writing that down first rules out many a route.
fn with_last_days(reports: Fates) -> Fates {
  claim every sea: Sea {
    if fits(sea, sea.width, reports) { fits(sea, sea.width, result) }
  }

  var fates = copy reports
  for patch in all_patches {
    some(:lands(beach, days)) = reports.at(patch) else continue
    prove every sea: Sea {
      if fits(sea, sea.width, reports) { lands(sea, beach.patch, beach, 1) }
    } by {
      has_a_last_day(sea, patch, beach, days)
    }

    fates.set(beach.patch, :lands(beach, 1))
  }

  fates
}

// Looks for the halts only in seas whose corks reach their beaches just as the example's do. That's
// quick, but none doesn't mean that there's no such sea. The example has to fit the reports.
pub fn sea_like(example: Sea, reports: Fates, stops: Stops, halts: Halts) -> Sea? {
  var sketch = Sketch { search: Search { width: example.width }, stops, fates: reports, halts }
  for start in all_patches {
    some(:lands(beach, days)) = reports.at(start) else continue
    var here = start
    for left in reverse 1..=days {
      sketch.fates.set(here, :lands(beach, left))
      sketch.tracks.set(here, example.currents.at(here))
      here = example.downstream(here) else break
    }
  }

  sketch.finish()
}

// Looks for a sea in which one drift halts anywhere else. The nearest halts are the likeliest.
pub fn sea_with_other_halt(
  width: Width,
  reports: Fates,
  stops: Stops,
  from: Patch,
  halt: Halt,
) -> Sea? {
  claim if result is none and from.is_within(width) {
    every sea: Sea {
      if fits(sea, width, reports) { halt_of(sea, stops, from) == halt }
    }
  }

  others = all_halts(width, stops).sorted_by(each => each.distance_from(from))
  prove every sea: Sea {
    if sea.width == width and from.is_within(width) { others.has(halt_of(sea, stops, from)) }
  } by {
    halts_within(sea, stops, from)
  }

  for tried, other in others {
    invariant every sea: Sea {
      if fits(sea, width, reports) and others[..tried].has(halt_of(sea, stops, from)) {
        halt_of(sea, stops, from) == halt
      }
    }

    halts = Grid.filled<Halt?>(none).updated(from, other)
    if other != halt and sea_with_halts(width, reports, stops, halts) is some(sea) { return sea }
  }

  none
}

// Whatever has its days counted has the least freedom, so it's drawn first.
fn Sketch.finish(self) -> Sea? {
  claim if result is none {
    every sea: Sea { not @allows(sea) }
  }

  pen = @next_route()
  if pen is some(counted) and @has_days(counted.tip) { return @draw(counted) }
  if @search.loose_end(@fates) is some((patch, fate))
      and (pen is none or pen?.halt == :circles or @search.rank(@fates, patch, fate) < can_wait) {
    return @lead_on(patch)
  }

  if pen is some(free) {
    return if @fork() is some(patch) { @lead_on(patch) } else { @draw(free) }
  }

  var sea = @search.chosen_sea(@fates)
  for patch in all_patches {
    if (@arrows.at(patch) else @tracks.at(patch)) is some(arrow) { sea.currents.set(patch, arrow) }
  }

  sea
}

fn Sketch.has_days(self, patch: Patch) -> Bool { @fates.at(patch) is some(:lands(_, _)) }

fn Sketch.unfinished_route(self, patch: Patch) -> Pen? {
  if @arrows.at(patch) is none { Pen { tip: patch, halt: try @halts.at(patch) } } else { none }
}

fn Sketch.next_route(self) -> Pen? {
  claim if result is some(pen) { @is_fresh(pen) }

  all_patches
    .filter_map(patch => @unfinished_route(patch))
    .min_by(pen => (not @has_days(pen.tip), pen.halt is :circles, pen.halt.distance_from(pen.tip)))
}

// Returns a patch from which a cork could still take another way to its beach. Until there's none,
// corks make no walls, since a route could join one and leave by that way.
fn Sketch.fork(self) -> Patch? {
  all_patches.first_where(patch => {
    @tracks.at(patch) is none
      and @has_days(patch)
      and Direction.all.any(current => @consequence(patch, current) is :spreads(_, _))
  })
}

// Tries each way in which a cork could go on from a patch.
fn Sketch.lead_on(self, patch: Patch) -> Sea? {
  claim if result is none {
    every sea: Sea { not @allows(sea) }
  }

  if @has_choice(patch) and @is_hopeless(none) { return none }
  for tried, current in Direction.all {
    invariant every sea: Sea {
      if @allows(sea) { Int(sea.currents.at(patch)) >= tried }
    }

    prove every sea: Sea {
      if @allows(sea) and sea.currents.at(patch) == current { @bears(sea, patch, current) }
    } by {
      bears_its_current(self, sea, patch)
    }

    if @with_current(patch, current) is some(more) and more.finish() is some(sea) { return sea }
  }

  none
}

fn Sketch.consequence(self, patch: Patch, current: Direction) -> Consequence {
  if @tracks.at(patch) is some(track) and track != current { return :impossible }
  fate = @fates.at(patch) else return :nothing_new
  @search.consequence(@fates, patch, fate, current)
}

// Looking for walls costs more than a forced step does, so that waits for the next choice.
fn Sketch.has_choice(self, patch: Patch) -> Bool {
  Direction.all.count(current => @consequence(patch, current) is not :impossible) > 1
}

fn Sketch.with_current(self, patch: Patch, current: Direction) -> Sketch? {
  claim if result is some(more) { more.stops == @stops and more.search == @search }
  claim every sea: Sea {
    if @allows(sea) and @bears(sea, patch, current) { result is some(more) and more.allows(sea) }
  }

  consequence = @consequence(patch, current)
  if consequence is :impossible { return none }

  var more = copy self
  if @has_days(patch) { more.tracks.set(patch, current) }
  if consequence is :spreads(next, later) {
    more.fates.set(next, later)

    // A route that's already drawn from there may not give this fate, so it has to be drawn again.
    more.arrows.set(next, none)
  }

  more
}

// Tries each way in which a route could go on, until it halts or joins one that's drawn.
fn Sketch.draw(self, pen: Pen) -> Sea? {
  claim if result is none {
    every sea: Sea { not @leads(sea, pen) }
  }

  if @has_choice(pen.tip) and @is_hopeless(pen) { return none }
  for tried, arrow in Direction.all {
    // Each sea that's still possible has a best arrow that's yet to be tried.
    invariant every sea: Sea {
      if @leads(sea, pen) { Int(@best_arrow(sea, pen)) >= tried }
    }

    if @draw_toward(pen, arrow) is some(sea) { return sea }
  }

  none
}

fn Sketch.draw_toward(self, pen: Pen, arrow: Direction) -> Sea? {
  claim if result is none {
    every sea: Sea { not (@leads(sea, pen) and @best_arrow(sea, pen) == arrow) }
  }

  prove every sea: Sea {
    if @leads(sea, pen) and @best_arrow(sea, pen) == arrow { @is_good_arrow(sea, pen, arrow) }
  } by {
    best_arrow_is_good(self, sea, pen)
  }

  step = @step(pen, pen.tip, arrow)
  if step is :blocked { return none }

  var more = try @with_current(pen.tip, arrow)
  more.arrows.set(pen.tip, arrow)
  :enters(tip) = step else return more.finish()
  more.halts.set(tip, pen.halt)
  if more.arrows.at(tip) is not none { return more.finish() }
  more.draw(Pen { tip, halt: pen.halt, passed: @passed_after(pen) })
}

type Step = blocked | arrives | enters(Patch)

inline fn Sketch.step(self, pen: Pen, from: Patch, side: Direction) -> Step {
  if @consequence(from, side) is :impossible { return :blocked }
  next = from.neighbor(side, @search.width) else {
    return if pen.halt == :ashore(Beach { patch: from, side }) { :arrives } else { :blocked }
  }

  if pen.passed.at(next) { return :blocked }
  if @stops.at(next) {
    return if pen.halt == :at(next) { :arrives } else { :blocked }
  }

  if pen.halt is :at(stop) and @is_out_of_days(from, next, stop) { return :blocked }
  if @halts.at(next) is some(other) and other != pen.halt { :blocked } else { :enters(next) }
}

// A cork that takes this step would be too late for its beach, if it went by way of the stop.
fn Sketch.is_out_of_days(self, from: Patch, next: Patch, stop: Patch) -> Bool {
  @fates.at(from) is some(:lands(beach, days))
    and days <= 1 + next.distance_to(stop) + stop.distance_to(beach.patch)
}

// Once a route leaves a patch, it has no need of that patch's neighbors, unless it has days to fill
// or a loop to close.
fn Sketch.passed_after(self, pen: Pen) -> Grid<Bool> {
  claim every patch: Patch {
    if result.at(patch) { @may_be_passed(pen, patch) }
  }

  var passed = pen.passed
  if @has_days(pen.tip) or pen.halt is :circles { return passed }
  if not @stops.at(pen.tip) { passed.set(pen.tip, true) }
  for side in Direction.all {
    if pen.tip.neighbor(side, @search.width) is some(next) { passed.set(next, true) }
  }

  passed
}

fn Sketch.is_hopeless(self, drawing: Pen?) -> Bool {
  claim if result {
    every sea: Sea {
      if drawing is some(pen) { not @leads(sea, pen) } else { not @allows(sea) }
    }
  }

  ends = @destinations() else return true
  if all_patches.any(patch => is_cornered(@search.width, ends, patch)) { return true }
  if drawing is some(pen) and @is_walled_off(pen, ends) { return true }
  all_patches.any(patch => {
    patch != drawing?.tip and @unfinished_route(patch) is some(pen) and @is_walled_off(pen, ends)
  })
}

// A cork can't circle if all of its neighbors go ashore.
fn is_cornered(width: Width, ends: Halts, patch: Patch) -> Bool {
  claim if result {
    every sea: Sea { not (sea.width == width and has_ends(sea, ends)) }
  }

  prove every sea: Sea {
    if end_of(sea, patch) is :circles {
      sea.downstream(patch) is some(next) and end_of(sea, next) is :circles
    }
  } by {
    drifts_on(sea, no_stops, patch)
  }

  ends.at(patch) == :circles and Direction.all.all(side => {
    next = patch.neighbor(side, width) else return true
    ends.at(next) is some(:ashore(_))
  })
}

// Works out where corks end up, past any stops: a patch and its halt have the same destination.
// Returns none if some patch would need two.
fn Sketch.destinations(self) -> Halts? {
  claim every sea: Sea {
    if @allows(sea) { result is some(ends) and has_ends(sea, ends) }
  }

  var ends = Grid.filled<Halt?>(none)
  for patch in all_patches {
    fate = @fates.at(patch) else continue
    prove every sea: Sea {
      if @allows(sea) { end_of(sea, patch) == destination(fate) }
    } by {
      ends_as_fated(sea, patch, fate)
    }

    ends.set(patch, destination(fate))
  }

  loop {
    invariant every sea: Sea {
      if @allows(sea) { has_ends(sea, ends) }
    }

    var is_settled = true
    for patch in all_patches {
      halt = @halts.at(patch) else continue
      prove every sea: Sea {
        if @allows(sea) {
          end_of(sea, patch) == if halt is :at(stop) { end_of(sea, stop) } else { halt }
        }
      } by {
        ends_as_its_halt(sea, @stops, patch)
      }

      own = ends.at(patch)
      onward: Halt? = if halt is :at(stop) { ends.at(stop) } else { halt }
      if own == onward { continue }
      if own is none {
        ends.set(patch, onward)
      } else if onward is none and halt is :at(stop) {
        ends.set(stop, own)
      } else {
        return none
      }

      is_settled = false
    }

    if is_settled { return ends }
  }
}

// A loop needs room for two moves, and any other halt has to be within reach.
fn Sketch.is_walled_off(self, pen: Pen, ends: Halts) -> Bool {
  claim if result {
    every sea: Sea { not (@leads(sea, pen) and has_ends(sea, ends)) }
  }

  if pen.halt is not :circles { return not @can_arrive(pen, ends) }
  prove every sea: Sea {
    if @leads(sea, pen) and has_ends(sea, ends) { @has_room(sea, pen, ends) }
  } by {
    loop_has_room(self, sea, pen, ends)
  }

  not Direction.all.any(first => {
    @open_step(pen, ends, pen.tip, first) is :enters(next)
      and Direction.all.any(second => @open_step(pen, ends, next, second) is :enters(_))
  })
}

// Floods the patches that the route could still enter.
fn Sketch.can_arrive(self, pen: Pen, ends: Halts) -> Bool {
  claim if not result and pen.halt is not :circles {
    every sea: Sea { not (@leads(sea, pen) and has_ends(sea, ends)) }
  }

  var seen = Grid.filled(false), waiting: List<Patch> = [pen.tip]
  seen.set(pen.tip, true)
  while waiting.pop() is some(patch) {
    invariant every other: Patch, side: Direction {
      if seen.at(other) and not waiting.has(other) {
        stays_in(@open_step(pen, ends, other, side), seen)
      }
    }

    for tried, side in Direction.all {
      invariant every other: Patch, way: Direction {
        if seen.at(other) and not waiting.has(other) and (other != patch or Int(way) < tried) {
          stays_in(@open_step(pen, ends, other, way), seen)
        }
      }

      step = @open_step(pen, ends, patch, side)
      if step is :arrives { return true }
      if step is :enters(next) and not seen.at(next) {
        seen.set(next, true)
        waiting.push(next)
      }
    }
  }

  prove every sea: Sea {
    if @leads(sea, pen) and has_ends(sea, ends) { pen.halt is :circles }
  } by {
    if pen.halt is not :circles { breaks_out(self, sea, pen, ends, seen, pen.tip) }
  }

  false
}

// A route can't enter a patch that has another destination.
inline fn Sketch.open_step(self, pen: Pen, ends: Halts, from: Patch, side: Direction) -> Step {
  step = @step(pen, from, side)
  if step is :enters(next)
      and ends.at(pen.tip) is some(own)
      and ends.at(next) is some(other)
      and own != other {
    return :blocked
  }

  step
}
