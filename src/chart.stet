// All that the player knows or has written down. It holds nothing of the hidden currents, so
// whatever is drawn from it gives nothing away.
import ./fates { Fates }
import ./geometry { Beach, Direction, Grid, Patch }
import ./puzzle { Level }
import ./voyage { Plan }

pub data Chart {
  level: Level,
  harbor: Beach,
  corks: List<Patch> = [],  // where each was released, in order
  reports: Fates = Grid.filled(none),
  ink: Grid<Direction?> = Grid.filled(none),  // arrows that a hint has marked as certain
  pencil: Grid<Direction?> = Grid.filled(none),
  plan: Plan? = none,
}

pub fn Chart.corks_left(self) -> Int { @level.corks - @corks.size }

// Ink covers a pencil mark on the same patch.
pub fn Chart.arrow_at(self, patch: Patch) -> Direction? { @ink.at(patch) else @pencil.at(patch) }

// An arrow to pencil in.
pub data Mark { patch: Patch, arrow: Direction }

// The parts of a chart that a player can take back. Corks and their reports aren't among them.
pub data Markings { ink: Grid<Direction?>, pencil: Grid<Direction?>, plan: Plan? }

pub fn Chart.markings(self) -> Markings { Markings { ink: @ink, pencil: @pencil, plan: @plan } }

pub fn Chart.set_markings(edit self, take markings: Markings) {
  @ink = markings.ink
  @pencil = markings.pencil
  @plan = take markings.plan
}
