import ./geometry { patches }

test "a seed always deals the same puzzle, and another deals a different one" {
  expect deal(:bay, 1) == deal(:bay, 1)
  expect deal(:bay, 1).sea != deal(:bay, 2).sea
}

test "the right corks make a winning route certain" {
  puzzle = deal(each(Level.all), u64(each(0..10)))
  sea = puzzle.sea
  corks = survey(sea, sail(sea, puzzle.solution).legs, puzzle.level.corks) else panic("no survey")
  expect corks.size <= puzzle.level.corks

  var reports = Grid.filled<Fate?>(none)
  for patch in corks { reports.set(patch, sea.drift(patch)) }
  certain = certain_arrows(sea.width, reports)

  // The plan still wins if all the currents that aren't certain are changed.
  for filler in Direction.all {
    var other = copy sea
    for patch in patches(sea.width) { other.currents.set(patch, certain.at(patch) else filler) }
    expect sail(other, puzzle.solution).ending == :ashore(puzzle.harbor)
  }
}
