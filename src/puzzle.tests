import ./geometry { patches }
import ./samples { reports_of }

test "a seed always deals the same puzzle, and another deals a different one" {
  expect deal(:bay, 1) == deal(:bay, 1)
  expect deal(:bay, 1).sea != deal(:bay, 2).sea
}

test "the right corks make a winning route certain" {
  puzzle = deal(each(Level.all), u64(each(0..10)))
  sea = puzzle.sea
  corks = survey(sea, sail(sea, puzzle.solution).legs, puzzle.level.corks) else panic("no survey")
  expect corks.size <= puzzle.level.corks

  certain = certain_arrows(sea.width, reports_of(sea, corks))

  // The plan still wins if all the currents that aren't certain are changed.
  for filler in Direction.all {
    var other = copy sea
    for patch in patches(sea.width) { other.currents.set(patch, certain.at(patch) else filler) }
    expect sail(other, puzzle.solution).ending == :ashore(puzzle.harbor)
  }
}

// The plain way to find an eddy: some patch's current leads back to it in four days, and not in
// two.
fn has_eddy(sea: Sea) -> Bool {
  patches(sea.width)
    .any(patch => carried(sea, patch, 4) == patch and carried(sea, patch, 2) != patch)
}

fn carried(sea: Sea, from: Patch, days: Int) -> Patch? {
  var here = from
  for _ in 0..days { here = try sea.downstream(here) }
  here
}

test "any seed deals a sea with an eddy, whose last patch flows to the harbor" (
  level: Level,
  seed: u64,
) {
  puzzle = deal(level, seed)
  expect has_eddy(puzzle.sea)
  expect puzzle.sea.drift(puzzle.harbor.patch) == :lands(puzzle.harbor, 1)
}

test "the levels are as README.md lists them" {
  expect Level.all.map(level => "{level} {level.width} {level.corks} {level.strokes}").join(", ")
    == "bath 4 6 1, bay 5 10 2, ocean 6 15 3"
}
