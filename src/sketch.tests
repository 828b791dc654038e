import ./halts { stops_at }
import ./puzzle { deal }
import ./samples { all_at, at, beach, reports_of, sea_of }
import ./voyage { Plan, sail }

fn watched_halt(sea: Sea, stops: Stops, from: Patch) -> Halt {
  var here = from
  for _ in 0..=36 {
    here =
      sea.downstream(here) else return :ashore(Beach { patch: here, side: sea.currents.at(here) })
    if stops.at(here) { return :at(here) }
  }

  :circles
}

test "two drifts can cross only if they have the same halt" {
  var halts = Grid.filled<Halt?>(none)
  halts.set(at("A3"), :ashore(beach("F3", :east)))
  halts.set(at("C1"), :ashore(beach("C6", :south)))
  expect sea_with_halts(6, Grid.filled(none), stops_at([]), halts) is none

  halts.set(at("C1"), :ashore(beach("F3", :east)))
  expect sea_with_halts(6, Grid.filled(none), stops_at([]), halts) is not none
}

test "a cork can halt only at the stops that it has the days to reach" {
  reports = reports_of(sea_of(">v^ <>> ^^^"), [at("A1")])
  stops = stops_at(all_at("B1 B2 A3"))
  possible = all_halts(3, stops).filter(halt => {
    halts = Grid.filled<Halt?>(none).updated(at("A1"), halt)
    sea_with_halts(3, reports, stops, halts) is not none
  })

  expect possible == [:at(at("B1")), :at(at("B2"))]
}

test "a cork can go by way of a distant stop if it has just the days" {
  halts = Grid.filled<Halt?>(none).updated(at("A1"), :at(at("B3")))
  (picture, has_days) = each(("v>> v^< >^^", true), ("v>> >^< ^^^", false))
  reports = reports_of(sea_of(picture), [at("A1")])
  expect (sea_with_halts(3, reports, stops_at([at("B3")]), halts) is not none) == has_days
}

test "the reports and halts of a real sea lead to a sea that has them all" (
  currents: Grid<Direction>,
  seed: u8?,
  corks: List<Patch>,
  strokes: [Patch; 3],
  starts: [Patch; 4],
) {
  real = seed.map(number => deal(:ocean, number).sea) else Sea { width: 6, currents }
  stops = stops_at(strokes)
  var halts = Grid.filled<Halt?>(none)
  for patch in strokes[..] + starts[..] { halts.set(patch, watched_halt(real, stops, patch)) }

  found = sea_with_halts(6, reports_of(real, corks), stops, halts) else panic("the real one fits")
  expect reports_of(found, corks) == reports_of(real, corks)
  for patch in all_patches {
    if halts.at(patch) is some(halt) { expect watched_halt(found, stops, patch) == halt }
  }
}

test "a sea like an example keeps a cork's route where it could join another's" {
  example = sea_of(">>> >>^ ^^^")
  reports = reports_of(example, all_at("A1 A2 B2"))
  found = sea_like(example, reports, stops_at([]), Grid.filled(none)) else panic("the example fits")
  expect found.currents.at(at(each("A2", "B2"))) == :east
}

test "a sea like an example keeps its corks' routes, and has the halts of any sea that does" (
  currents: Grid<Direction>,
  seed: u8?,
  corks: List<Patch>,
  others: Grid<Direction>,
  strokes: [Patch; 3],
  starts: [Patch; 4],
) {
  example = seed.map(number => deal(:ocean, number).sea) else Sea { width: 6, currents }
  crossed = corks.flat_map(cork => sail(example, Plan { start: cork, strokes: [] }).legs)
  var real = Sea { width: 6, currents: others }
  for leg in crossed { real.currents.set(leg.from, leg.direction) }

  stops = stops_at(strokes)
  var halts = Grid.filled<Halt?>(none)
  for patch in strokes[..] + starts[..] { halts.set(patch, watched_halt(real, stops, patch)) }

  found = sea_like(example, reports_of(real, corks), stops, halts) else panic("the real one does")
  expect reports_of(found, corks) == reports_of(real, corks)
  for leg in crossed {
    expect example.drift(leg.from) is :circles or found.currents.at(leg.from) == leg.direction
  }

  for patch in all_patches {
    if halts.at(patch) is some(halt) { expect watched_halt(found, stops, patch) == halt }
  }
}
