// Tells the story of the voyage, and reveals the sea.
import ./drawing { draw_sea }
import ./game { Outcome }
import ./geometry { Width }
import ./notation { beach_name, patch_name, plan_command }
import ./voyage { Leg }

pub fn replay(outcome: Outcome) -> Text {
  puzzle = outcome.puzzle
  legs = outcome.voyage.legs
  var lines: List<Text> = ["Splash! The duck sets out from {patch_name(legs[0].from)}."]
  for day, leg in legs {
    lines.push("  Day {day + 1}: {describe_leg(leg, puzzle.sea.width)}")
  }

  lines.push(describe_ending(outcome))
  lines.push("\nThe true currents, and the duck's track (* marks a stroke):\n")
  lines.push(draw_sea(puzzle.sea, puzzle.harbor, legs))
  lines.push("")
  if not outcome.is_won() {
    lines.push("One way to the harbor was: {plan_command(puzzle.solution)}")
  }

  lines.push("To play this sea again: --level {puzzle.level} --seed {puzzle.seed}")
  lines.join("\n")
}

fn describe_leg(leg: Leg, width: Width) -> Text {
  verb = if leg.is_paddled { "paddles" } else { "drifts" }
  match leg.next_patch(width) {
    some(next) => "{verb} {leg.direction} to {patch_name(next)}"
    none => "{verb} {leg.direction} to the shore"
  }
}

fn describe_ending(outcome: Outcome) -> Text {
  legs = outcome.voyage.legs
  days = legs.size.with_noun("day", "days")
  if outcome.is_won() {
    return "After {days}, the duck bobs into the harbor of its dreams. Squeak! You win."
  }

  match outcome.voyage.ending {
    :ashore(beach) => "After {days}, the duck washes up on beach {beach_name(beach, outcome.puzzle.sea.width)}, still dreaming. You lose."
    :circles(first) => "The duck circles {legs[first..].map(leg => patch_name(leg.from)).join(", ")} forever, still dreaming. You lose."
  }
}
