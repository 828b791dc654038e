// Makes up currents that look like a sea's: a few long streams and an eddy. Arrows chosen one by
// one at random would wash most corks up in a day or two, which tells the player little.
import random { Rng }
import ./geometry { Beach, Direction, Grid, Patch, Width, patches }
import ./sea { Sea }

// How much likelier a stream is to run straight than to bend.
const straight_odds = 3

type Draft { width: Width, arrows: Grid<Direction?> }

// Returns a sea that drains into the harbor, an eddy and up to `outlets` other beaches.
pub fn grow_sea(edit rng: Rng, width: Width, harbor: Beach, outlets: Size) -> Sea {
  require width >= 3

  var draft = Draft { width, arrows: Grid.filled<Direction?>(none) }
  draft.add_eddy(edit rng)
  draft.arrows.set(harbor.patch, harbor.side)
  for beach in rng.sample(draft.free_beaches(), outlets) {
    draft.arrows.set(beach.patch, beach.side)
  }

  while rng.choice(draft.tributaries()) is some((patch, current)) {
    draft.arrows.set(patch, current)
  }

  var currents = Grid.filled(Direction.north)
  for patch in patches(width) {
    currents.set(patch, draft.arrows.at(patch) else panic("the streams reach every patch"))
  }

  Sea { width, currents }
}

// Adds a ring of four patches, clear of the east coast, where the harbor is.
fn Draft.add_eddy(edit self, edit rng: Rng) {
  var patch = Patch { column: rng.below(@width - 2), row: rng.below(@width - 1) }
  ring: [Direction; 4] = if rng.below(2) == 0 {
    [:east, :south, :west, :north]
  } else {
    [:south, :east, :north, :west]
  }

  for current in ring {
    @arrows.set(patch, current)
    patch = patch.neighbor(current, @width) else panic("the eddy is inside the sea")
  }
}

fn Draft.blank_patches(self) -> List<Patch> {
  patches(@width).filter(patch => @arrows.at(patch) is none)
}

fn Draft.free_beaches(self) -> List<Beach> {
  @blank_patches().flat_map(patch => {
    Direction.all
      .filter(side => patch.neighbor(side, @width) is none)
      .map(side => Beach { patch, side })
  })
}

// Lists the ways in which a blank patch could flow into a stream, with the likelier ones repeated.
fn Draft.tributaries(self) -> List<(Patch, Direction)> {
  var found = List<(Patch, Direction)>()
  for patch in @blank_patches() {
    for current in Direction.all {
      if patch.neighbor(current, @width) is some(next) and @arrows.at(next) is some(onward) {
        found.grow_by(if onward == current { straight_odds } else { 1 }, (patch, current))
      }
    }
  }

  found
}
