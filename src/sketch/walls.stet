// Tells when a sketch is hopeless, so that it's dropped early. Corks with different ends never
// cross each other's patches, so they make walls, and a drift may be walled off from its halt.
part of sketch

fn Sketch.is_hopeless(self, drawing: Pen?) -> Bool {
  claim if result {
    every sea: Sea {
      if drawing is some(pen) { not @leads(sea, pen) } else { not @allows(sea) }
    }
  }

  ends = @known_ends() else return true
  if all_patches.any(patch => is_cornered(@search.width, ends, patch)) { return true }
  if drawing is some(pen) and @is_walled_off(pen, ends) { return true }
  all_patches.any(patch => {
    patch != drawing?.tip and @unfinished_route(patch) is some(pen) and @is_walled_off(pen, ends)
  })
}

// A cork can't circle if all of its neighbors go ashore.
fn is_cornered(width: Width, ends: Halts, patch: Patch) -> Bool {
  claim if result {
    every sea: Sea { not (sea.width == width and has_ends(sea, ends)) }
  }

  prove every sea: Sea {
    if end_of(sea, patch) is :circles {
      sea.downstream(patch) is some(next) and end_of(sea, next) is :circles
    }
  } by {
    drifts_on(sea, no_stops, patch)
  }

  ends.at(patch) == :circles and Direction.all.all(side => {
    next = patch.neighbor(side, width) else return true
    ends.at(next) is some(:ashore(_))
  })
}

// Works out the ends that the sketch settles, since a patch and its halt have the same end. Returns
// none if some patch would need two.
fn Sketch.known_ends(self) -> Halts? {
  claim every sea: Sea {
    if @allows(sea) { result is some(ends) and has_ends(sea, ends) }
  }

  var ends = Grid.filled<Halt?>(none)
  for patch in all_patches {
    fate = @fates.at(patch) else continue
    prove every sea: Sea {
      if @allows(sea) { end_of(sea, patch) == end_for(fate) }
    } by {
      ends_as_fated(sea, patch, fate)
    }

    ends.set(patch, end_for(fate))
  }

  loop {
    invariant every sea: Sea {
      if @allows(sea) { has_ends(sea, ends) }
    }

    var is_settled = true
    for patch in all_patches {
      halt = @halts.at(patch) else continue
      prove every sea: Sea {
        if @allows(sea) {
          end_of(sea, patch) == if halt is :at(stop) { end_of(sea, stop) } else { halt }
        }
      } by {
        ends_as_its_halt(sea, @stops, patch)
      }

      own = ends.at(patch)
      onward: Halt? = if halt is :at(stop) { ends.at(stop) } else { halt }
      if own == onward { continue }
      if own is none {
        ends.set(patch, onward)
      } else if onward is none and halt is :at(stop) {
        ends.set(stop, own)
      } else {
        return none
      }

      is_settled = false
    }

    if is_settled { return ends }
  }
}

// A loop needs room for two moves, and any other halt has to be within reach.
fn Sketch.is_walled_off(self, pen: Pen, ends: Halts) -> Bool {
  claim if result {
    every sea: Sea { not (@leads(sea, pen) and has_ends(sea, ends)) }
  }

  if pen.halt is not :circles { return not @can_arrive(pen, ends) }
  prove every sea: Sea {
    if @leads(sea, pen) and has_ends(sea, ends) { @has_room(sea, pen, ends) }
  } by {
    loop_has_room(self, sea, pen, ends)
  }

  not Direction.all.any(first => {
    @open_step(pen, ends, pen.tip, first) is :enters(next)
      and Direction.all.any(second => @open_step(pen, ends, next, second) is :enters(_))
  })
}

// Floods the patches that the route could still enter.
fn Sketch.can_arrive(self, pen: Pen, ends: Halts) -> Bool {
  claim if not result and pen.halt is not :circles {
    every sea: Sea { not (@leads(sea, pen) and has_ends(sea, ends)) }
  }

  var seen = Grid.filled(false), waiting: List<Patch> = [pen.tip]
  seen.set(pen.tip, true)
  while waiting.pop() is some(patch) {
    invariant every other: Patch, side: Direction {
      if seen.at(other) and not waiting.has(other) {
        stays_in(@open_step(pen, ends, other, side), seen)
      }
    }

    for tried, side in Direction.all {
      invariant every other: Patch, way: Direction {
        if seen.at(other) and not waiting.has(other) and (other != patch or Int(way) < tried) {
          stays_in(@open_step(pen, ends, other, way), seen)
        }
      }

      step = @open_step(pen, ends, patch, side)
      if step is :arrives { return true }
      if step is :enters(next) and not seen.at(next) {
        seen.set(next, true)
        waiting.push(next)
      }
    }
  }

  prove every sea: Sea {
    if @leads(sea, pen) and has_ends(sea, ends) { pen.halt is :circles }
  } by {
    if pen.halt is not :circles { breaks_out(self, sea, pen, ends, seen, pen.tip) }
  }

  false
}

// A route can't enter a patch that has another end.
inline fn Sketch.open_step(self, pen: Pen, ends: Halts, from: Patch, side: Direction) -> Step {
  step = @step(pen, from, side)
  if step is :enters(next)
      and ends.at(pen.tip) is some(own)
      and ends.at(next) is some(other)
      and own != other {
    return :blocked
  }

  step
}
