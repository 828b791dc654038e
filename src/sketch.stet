// Looks for a sea that fits the reports, and in which some drifts halt where they're wanted to.
//
// The ocean has millions of routes between two patches, so the search tries few of them. Unless a
// report counts its days, a route never passes beside itself, since the shortcut would do as well.
// And a sketch is dropped as soon as any of its drifts is walled off from its halt.
import ./geometry { Beach, Direction, Grid, Patch, Width, all_patches }
import ./halts { Halt, Halts, Stops, all_halts, destination }
import ./hints { Consequence, Fates, Search, can_wait }
import ./sea { Fate, Sea }

// A sea that's partly drawn. A patch is unfinished if it has a halt, but no arrow toward it yet.
type Sketch {
  search: Search,
  stops: Stops,
  fates: Fates,
  halts: Halts,
  arrows: Grid<Direction?> = Grid.filled(none),
  tracks: Grid<Direction?> = Grid.filled(none),  // the currents that corks take toward a beach
}

// The route that's being drawn: where it has got to, and the patches that it may no longer enter.
data Pen { tip: Patch, halt: Halt, passed: Grid<Bool> = Grid.filled(false) }

pub fn sea_with_halts(width: Width, reports: Fates, stops: Stops, halts: Halts) -> Sea? {
  Sketch { search: Search { width }, stops, fates: with_last_days(reports), halts }.finish()
}

// A cork spends its last day beside its beach. Writing that down first rules out many a route.
fn with_last_days(reports: Fates) -> Fates {
  var fates = copy reports
  for patch in all_patches {
    if reports.at(patch) is some(:lands(beach, _)) { fates.set(beach.patch, :lands(beach, 1)) }
  }

  fates
}

// Looks for a sea in which one drift halts anywhere else. The nearest halts are the likeliest.
pub fn sea_with_other_halt(
  width: Width,
  reports: Fates,
  stops: Stops,
  from: Patch,
  halt: Halt,
) -> Sea? {
  for other in all_halts(width, stops).sorted_by(each => each.distance_from(from)) {
    var halts = Grid.filled<Halt?>(none)
    halts.set(from, other)
    if other != halt and sea_with_halts(width, reports, stops, halts) is some(sea) { return sea }
  }

  none
}

// Whatever has its days counted has the least freedom, so it's drawn first.
fn Sketch.finish(self) -> Sea? {
  pen = @next_route()
  if pen is some(counted) and @has_days(counted.tip) { return @draw(counted) }
  if @search.loose_end(@fates) is some((patch, fate))
      and (pen is none or pen?.halt == :circles or @search.rank(@fates, patch, fate) < can_wait) {
    return @lead_on(patch)
  }

  if pen is some(free) {
    return if @fork() is some(patch) { @lead_on(patch) } else { @draw(free) }
  }

  var sea = @search.chosen_sea(@fates)
  for patch in all_patches {
    if @arrows.at(patch) is some(arrow) { sea.currents.set(patch, arrow) }
  }

  sea
}

fn Sketch.has_days(self, patch: Patch) -> Bool { @fates.at(patch) is some(:lands(_, _)) }

fn Sketch.unfinished_route(self, patch: Patch) -> Pen? {
  if @arrows.at(patch) is none { Pen { tip: patch, halt: try @halts.at(patch) } } else { none }
}

fn Sketch.next_route(self) -> Pen? {
  all_patches
    .filter_map(patch => @unfinished_route(patch))
    .min_by(pen => (not @has_days(pen.tip), pen.halt is :circles, pen.halt.distance_from(pen.tip)))
}

// Returns a patch from which a cork could still take another way to its beach. Until there's none,
// corks make no walls, since a route could join one and leave by that way.
fn Sketch.fork(self) -> Patch? {
  all_patches.first_where(patch => {
    @tracks.at(patch) is none
      and @has_days(patch)
      and Direction.all.any(current => @consequence(patch, current) is :spreads(_, _))
  })
}

// Tries each way in which a cork could go on from a patch.
fn Sketch.lead_on(self, patch: Patch) -> Sea? {
  if @is_hopeless(none) { return none }
  for current in Direction.all {
    if @with_current(patch, current) is some(more) and more.finish() is some(sea) { return sea }
  }

  none
}

fn Sketch.consequence(self, patch: Patch, current: Direction) -> Consequence {
  if @tracks.at(patch) is some(track) and track != current { return :impossible }
  fate = @fates.at(patch) else return :nothing_new
  @search.consequence(@fates, patch, fate, current)
}

fn Sketch.with_current(self, patch: Patch, current: Direction) -> Sketch? {
  consequence = @consequence(patch, current)
  if consequence is :impossible { return none }

  var more = copy self
  if @has_days(patch) { more.tracks.set(patch, current) }
  if consequence is :spreads(next, later) {
    more.fates.set(next, later)

    // A route that's already drawn from there may not give this fate, so it has to be drawn again.
    more.arrows.set(next, none)
  }

  more
}

// Tries each way in which a route could go on, until it halts or joins one that's drawn.
fn Sketch.draw(self, pen: Pen) -> Sea? {
  if @is_hopeless(pen) { return none }
  for arrow in Direction.all {
    if @draw_toward(pen, arrow) is some(sea) { return sea }
  }

  none
}

fn Sketch.draw_toward(self, pen: Pen, arrow: Direction) -> Sea? {
  step = @step(pen, pen.tip, arrow)
  if step is :blocked { return none }

  var more = try @with_current(pen.tip, arrow)
  more.arrows.set(pen.tip, arrow)
  :enters(tip) = step else return more.finish()
  more.halts.set(tip, pen.halt)
  if more.arrows.at(tip) is not none { return more.finish() }
  more.draw(Pen { tip, halt: pen.halt, passed: @passed_after(pen) })
}

type Step = blocked | arrives | enters(Patch)

fn Sketch.step(self, pen: Pen, from: Patch, side: Direction) -> Step {
  if @consequence(from, side) is :impossible { return :blocked }
  next = from.neighbor(side, @search.width) else {
    return if pen.halt == :ashore(Beach { patch: from, side }) { :arrives } else { :blocked }
  }

  if pen.passed.at(next) { return :blocked }
  if @stops.at(next) {
    return if pen.halt == :at(next) { :arrives } else { :blocked }
  }

  if @halts.at(next) is some(other) and other != pen.halt { :blocked } else { :enters(next) }
}

// Once a route leaves a patch, it has no need of that patch's neighbors, unless it has days to fill
// or a loop to close.
fn Sketch.passed_after(self, pen: Pen) -> Grid<Bool> {
  var passed = pen.passed
  if @has_days(pen.tip) or pen.halt is :circles { return passed }
  if not @stops.at(pen.tip) { passed.set(pen.tip, true) }
  for side in Direction.all {
    if pen.tip.neighbor(side, @search.width) is some(next) { passed.set(next, true) }
  }

  passed
}

fn Sketch.is_hopeless(self, drawing: Pen?) -> Bool {
  ends = @destinations() else return true
  if drawing is some(pen) and @is_walled_off(pen, ends) { return true }
  all_patches.any(patch => {
    patch != drawing?.tip and @unfinished_route(patch) is some(pen) and @is_walled_off(pen, ends)
  })
}

// Works out where corks end up, past any stops: a patch and its halt have the same destination.
// Returns none if some patch would need two.
fn Sketch.destinations(self) -> Halts? {
  var ends = Grid.filled<Halt?>(none)
  for patch in all_patches { ends.set(patch, @fates.at(patch).map(destination)) }

  loop {
    var is_settled = true
    for patch in all_patches {
      halt = @halts.at(patch) else continue
      own = ends.at(patch)
      onward: Halt? = if halt is :at(stop) { ends.at(stop) } else { halt }
      if own == onward { continue }
      if own is none {
        ends.set(patch, onward)
      } else if onward is none and halt is :at(stop) {
        ends.set(stop, own)
      } else {
        return none
      }

      is_settled = false
    }

    if is_settled { return ends }
  }
}

// A loop needs room for two moves, and any other halt has to be within reach.
fn Sketch.is_walled_off(self, pen: Pen, ends: Halts) -> Bool {
  if pen.halt is not :circles { return not @can_arrive(pen, ends) }
  not Direction.all.any(first => {
    @open_step(pen, ends, pen.tip, first) is :enters(next)
      and Direction.all.any(second => @open_step(pen, ends, next, second) is :enters(_))
  })
}

// Floods the patches that the route could still enter.
fn Sketch.can_arrive(self, pen: Pen, ends: Halts) -> Bool {
  var seen = Grid.filled(false), waiting: List<Patch> = [pen.tip]
  seen.set(pen.tip, true)
  while waiting.pop() is some(patch) {
    for side in Direction.all {
      step = @open_step(pen, ends, patch, side)
      if step is :arrives { return true }
      if step is :enters(next) and not seen.at(next) {
        seen.set(next, true)
        waiting.push(next)
      }
    }
  }

  false
}

// A route can't enter a patch that has another destination.
fn Sketch.open_step(self, pen: Pen, ends: Halts, from: Patch, side: Direction) -> Step {
  step = @step(pen, from, side)
  if step is :enters(next)
      and ends.at(pen.tip) is some(own)
      and ends.at(next) is some(other)
      and own != other {
    return :blocked
  }

  step
}
