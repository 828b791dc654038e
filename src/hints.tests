import ./samples { all_at, arrows_picture, reports_of, sea_of }

// Releases corks on the sea, and draws the arrows that their reports force.
fn hint_for(picture: Str, corks: Str) -> Text {
  sea = sea_of(picture)
  arrows_picture(certain_arrows(sea.width, reports_of(sea, all_at(corks))), sea.width)
}

test "nothing is certain without reports" { expect hint_for(">>> >>> >>>", "") == "... ... ..." }

test "a straight run is certain" { expect hint_for("^^^ >>> ^^^", "A2") == "... >>> ..." }

test "a bend is uncertain until another cork rules out the other way round" {
  expect hint_for(">v^ <>> ^^^", "A1") == "... ..> ..."
  expect hint_for(">v^ <>> ^^^", "A1 A2") == ">.. <.> ..."
  expect hint_for(">v^ <>> ^^^", "A1 A2 C1") == ">v^ <>> ..."
}

test "a circling cork that's hemmed in has one way to go" {
  expect hint_for(">< <>", "A1") == ".. .."
  expect hint_for(">< <>", "A1 A2") == ">. <."
  expect hint_for(">< <>", "A1 A2 B2") == ">< <>"
}

// The plain way: list all 256 seas of four patches, and see what those that fit have in common.
test "agrees with trying every small sea" (currents: [Direction; 4], is_probed: [Bool; 4]) {
  corners = patches(2)
  var real = Sea { width: 2, currents: Grid.filled(Direction.north) }
  for i, patch in corners { real.currents.set(patch, currents[i]) }
  reports = reports_of(real, corners.filter(patch => is_probed[2 * patch.row + patch.column]))

  var expected = Grid.filled<Direction?>(none)
  for patch in corners { expected.set(patch, real.currents.at(patch)) }
  for number in 0..256 {
    var other = copy real
    for i, patch in corners {
      other.currents.set(patch, Direction.all[(number >> (2 * i)) & 3])
    }

    if corners.all(patch => reports.at(patch) is none or reports.at(patch) == other.drift(patch)) {
      for patch in corners {
        if other.currents.at(patch) != real.currents.at(patch) { expected.set(patch, none) }
      }
    }
  }

  expect certain_arrows(2, reports) == expected
}
