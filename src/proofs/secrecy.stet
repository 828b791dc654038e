// Until the launch, the player sees nothing of the currents but what their corks reported. Nothing
// calls this code. It plays two games side by side, whose seas, seeds and solutions may all differ.
part of session

// Two games with the same level and harbor start with the same chart, past and welcome.
pub fn start_alike(first: Puzzle, second: Puzzle) -> ProofOnly<Bool> fails nothing {
  require first.sea.width == first.level.width, second.sea.width == second.level.width
  require first.level == second.level, first.harbor == second.harbor
  claim result

  (one, other) = (Game(first), Game(second))
  is_same_welcome = welcome(one.chart) == welcome(other.chart)
  proof_only(
    is_same_welcome and identical(one.chart, other.chart) and identical(one.past, other.past)
  )
}

// Any line gets the same reply in both, and leaves their charts and pasts the same for the next
// line, unless it launches the duck, or releases a cork whose two reports differ.
pub fn stay_alike(edit first: Game, edit second: Game, line: Str) -> ProofOnly<Bool> fails nothing {
  proved require identical(first.chart, second.chart), identical(first.past, second.past)
  claim result

  command = parse(line, first.chart.level.width) catch _ { none }
  if command is some(:launch) and first.chart.plan is not none { return proof_only(true) }

  one = respond(edit first, line)
  other = respond(edit second, line)
  if command is some(:cork(patch))
      and first.chart.reports.at(patch) != second.chart.reports.at(patch) {
    return proof_only(true)
  }

  proof grids_are_identical(first.chart.pencil, second.chart.pencil)

  // Comparing the charts a part at a time keeps the search short.
  prove first.chart.corks == second.chart.corks and first.chart.plan == second.chart.plan
  prove first.chart.ink == second.chart.ink
  proof grids_are_identical(first.chart.reports, second.chart.reports)
  prove identical(first.chart, second.chart)
  proof_only(
    identical(one, other)
      and identical(first.chart, second.chart)
      and identical(first.past, second.past)
  )
}
