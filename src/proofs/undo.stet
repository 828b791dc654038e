// What undo promises. Nothing calls this code. Each rule ends with the whole game as it was, past
// and all, so no later line can tell the difference, and undo can go back any number of moves.
part of session

// Undo takes back any move but a cork, and leaves the game as it was just before that move.
pub fn undo_reverses_a_move(edit game: Game, line: Str, undo: Str) -> ProofOnly<Bool>
    fails nothing {
  claim result

  width = game.chart.level.width
  command = parse(line, width) catch _ { none }
  next = parse(undo, width) catch _ { none }
  if command is some(:cork(_) | :undo) or next is not some(:undo) { return proof_only(true) }

  spec before = game
  _ = respond(edit game, line)
  spec is_move = game.chart != before.chart
  _ = respond(edit game, undo)
  proof_only(if is_move { identical(game, before) })
}

// A line that changes nothing on the chart leaves the game as it was.
pub fn idle_line_is_forgotten(edit game: Game, line: Str) -> ProofOnly<Bool> fails nothing {
  claim result

  command = parse(line, game.chart.level.width) catch _ { none }
  if command is some(:undo) and not game.past.is_empty() { return proof_only(true) }

  spec before = game
  _ = respond(edit game, line)
  proof_only(if game.chart == before.chart { identical(game, before) })
}
