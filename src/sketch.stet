// Looks for a sea that fits the reports, and in which some drifts halt where they're wanted to.
//
// This file has the three ways in. Each starts a Sketch, which the other parts try to finish:
// - sketch/choices.stet has the Sketch, chooses what to try next, and leads the corks on.
// - sketch/pen.stet draws a drift's route to its halt.
// - sketch/walls.stet tells when a sketch is hopeless.
import ./fates { Fates, fits }
import ./geometry { Beach, Direction, Grid, Patch, Width, all_patches }
import ./halts {
  Halt, Halts, Stops, all_halts, circles_to_the_end, days_to_halt, drifts_on, end_for, end_of,
  ends_as_fated, ends_as_its_halt, halt_of, halts_within, has_halts, no_stops,
}
import ./sea { Fate, Sea, has_fate, has_one_fate, landing_takes_time, lands }
import ./search { Consequence, Search, can_wait, consequence_holds }

part sketch/choices, sketch/pen, sketch/walls, proofs/sketch

// The full search, which returns none only if there is no such sea.
pub fn sea_with_halts(width: Width, reports: Fates, stops: Stops, halts: Halts) -> Sea? {
  // It overlooks no sea.
  claim if result is none {
    every sea: Sea {
      not (fits(sea, width, reports) and has_halts(sea, stops, halts))
    }
  }

  sketch = Sketch { search: Search { width }, stops, fates: with_last_days(reports), halts }
  if sketch.is_hopeless(none) { return none }

  // If one cork is enough to rule the halts out, there's no need to try each of its routes with
  // each of the other corks'.
  for patch in all_patches {
    some(:lands(beach, days)) = reports.at(patch) else continue
    alone = with_last_days(Grid.filled<Fate?>(none).updated(patch, :lands(beach, days)))

    // Two trials could save nothing. A cork that lands in a day has only one route, and if this
    // cork is all that's known, its trial would be the very search that follows.
    if days <= 1 or alone == sketch.fates { continue }
    if Sketch { ..sketch, fates: alone }.finish() is none { return none }
  }

  sketch.finish()
}

// A cork spends its last day beside its beach. Writing that down first rules out many a route.
fn with_last_days(reports: Fates) -> Fates {
  claim every sea: Sea {
    if fits(sea, sea.width, reports) { fits(sea, sea.width, result) }
  }

  var fates = copy reports
  for patch in all_patches {
    some(:lands(beach, days)) = reports.at(patch) else continue
    prove every sea: Sea {
      if fits(sea, sea.width, reports) { lands(sea, beach.patch, beach, 1) }
    } by {
      has_a_last_day(sea, patch, beach, days)
    }

    fates.set(beach.patch, :lands(beach, 1))
  }

  fates
}

// Looks for the halts only in seas whose corks reach their beaches just as the example's do. That's
// quick, but none doesn't mean that there's no such sea. The example has to fit the reports.
pub fn sea_like(example: Sea, reports: Fates, stops: Stops, halts: Halts) -> Sea? {
  var sketch = Sketch { search: Search { width: example.width }, stops, fates: reports, halts }
  for start in all_patches {
    some(:lands(beach, days)) = reports.at(start) else continue
    var here = start
    for left in reverse 1..=days {
      sketch.fates.set(here, :lands(beach, left))
      sketch.tracks.set(here, example.currents.at(here))
      here = example.downstream(here) else break
    }
  }

  sketch.finish()
}

// Looks for a sea in which one drift halts anywhere else. The nearest halts are the likeliest.
pub fn sea_with_other_halt(
  width: Width,
  reports: Fates,
  stops: Stops,
  from: Patch,
  halt: Halt,
) -> Sea? {
  claim if result is none and from.is_within(width) {
    every sea: Sea {
      if fits(sea, width, reports) { halt_of(sea, stops, from) == halt }
    }
  }

  others = all_halts(width, stops).sorted_by(each => each.distance_from(from))
  prove every sea: Sea {
    if sea.width == width and from.is_within(width) { others.has(halt_of(sea, stops, from)) }
  } by {
    halts_within(sea, stops, from)
  }

  for tried, other in others {
    invariant every sea: Sea {
      if fits(sea, width, reports) and others[..tried].has(halt_of(sea, stops, from)) {
        halt_of(sea, stops, from) == halt
      }
    }

    halts = Grid.filled<Halt?>(none).updated(from, other)
    if other != halt and sea_with_halts(width, reports, stops, halts) is some(sea) { return sea }
  }

  none
}
