// Finishes a sketch one choice at a time, and backs out of each choice that leads to no sea.
part of sketch

// A sea that's partly drawn. A patch is unfinished if it has a halt, but no arrow toward it yet.
//
// Currents are kept in two grids, since they promise different things. A *track* is the exact
// current that a cork takes toward its beach. Its days are counted, so a track is never redrawn,
// and rules out the patch's other currents. An *arrow* only says that a route toward the patch's
// halt has been drawn. It may be a shortcut, and is rubbed out if a cork's fate spreads there. A
// patch with a track still needs an arrow, to carry its halt on to the next patch.
type Sketch {
  search: Search,
  stops: Stops,
  fates: Fates,
  halts: Halts,
  arrows: Grid<Direction?> = Grid.filled(none),
  tracks: Grid<Direction?> = Grid.filled(none),
}

// Whatever has its days counted has the least freedom, so it's drawn first.
fn Sketch.finish(self) -> Sea? {
  claim if result is none {
    every sea: Sea { not @allows(sea) }
  }

  pen = @next_route()
  if pen is some(counted) and @has_days(counted.tip) { return @draw(counted) }
  if @search.loose_end(@fates) is some((patch, fate))
      and (pen is none or pen?.halt == :circles or @search.rank(@fates, patch, fate) < can_wait) {
    return @lead_on(patch)
  }

  if pen is some(free) {
    return if @fork() is some(patch) { @lead_on(patch) } else { @draw(free) }
  }

  var sea = @search.chosen_sea(@fates)
  for patch in all_patches {
    if (@arrows.at(patch) else @tracks.at(patch)) is some(arrow) { sea.currents.set(patch, arrow) }
  }

  sea
}

fn Sketch.has_days(self, patch: Patch) -> Bool { @fates.at(patch) is some(:lands(_, _)) }

// Returns a patch from which a cork could still take another way to its beach. Until there's none,
// corks make no walls, since a route could join one and leave by that way.
fn Sketch.fork(self) -> Patch? {
  all_patches.first_where(patch => {
    @tracks.at(patch) is none
      and @has_days(patch)
      and Direction.all.any(current => @consequence(patch, current) is :spreads(_, _))
  })
}

// Tries each way in which a cork could go on from a patch.
fn Sketch.lead_on(self, patch: Patch) -> Sea? {
  claim if result is none {
    every sea: Sea { not @allows(sea) }
  }

  if @has_choice(patch) and @is_hopeless(none) { return none }
  for tried, current in Direction.all {
    invariant every sea: Sea {
      if @allows(sea) { Int(sea.currents.at(patch)) >= tried }
    }

    prove every sea: Sea {
      if @allows(sea) and sea.currents.at(patch) == current { @bears(sea, patch, current) }
    } by {
      bears_its_current(self, sea, patch)
    }

    if @with_current(patch, current) is some(more) and more.finish() is some(sea) { return sea }
  }

  none
}

fn Sketch.consequence(self, patch: Patch, current: Direction) -> Consequence {
  if @tracks.at(patch) is some(track) and track != current { return :impossible }
  fate = @fates.at(patch) else return :nothing_new
  @search.consequence(@fates, patch, fate, current)
}

// Looking for walls costs more than a forced step does, so that waits for the next choice.
fn Sketch.has_choice(self, patch: Patch) -> Bool {
  Direction.all.count(current => @consequence(patch, current) is not :impossible) > 1
}

fn Sketch.with_current(self, patch: Patch, current: Direction) -> Sketch? {
  claim if result is some(more) { more.stops == @stops and more.search == @search }
  claim every sea: Sea {
    if @allows(sea) and @bears(sea, patch, current) { result is some(more) and more.allows(sea) }
  }

  consequence = @consequence(patch, current)
  if consequence is :impossible { return none }

  var more = copy self
  if @has_days(patch) { more.tracks.set(patch, current) }
  if consequence is :spreads(next, later) {
    more.fates.set(next, later)

    // A route that's already drawn from there may not give this fate, so it has to be drawn again.
    more.arrows.set(next, none)
  }

  more
}
