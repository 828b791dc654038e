import ./geometry { Grid, patches }
import ./plain { Place, only_fate, tiny_patch, tiny_width }
import ./puzzle { Level, deal }
import ./samples { all_at, at, beach, reports_of, sea_of }

fn foretold(picture: Str, corks: Str, name: Str) -> Fate? {
  sea = sea_of(picture)
  foretold_fate(sea.width, reports_of(sea, all_at(corks)), at(name))
}

test "a patch is foretold if every route of a cork crosses it" {
  expect foretold(">v^ <>> ^^^", "A1", "C2") == :lands(beach("C2", :east), 1)
  expect foretold(">v^ <>> ^^^", "A1", each("B1", "B2", "A3")) is none
  expect foretold(">v^ <>> ^^^", "A1 A2", "B1") == :lands(beach("C2", :east), 3)
}

test "a patch that no cork need cross is foretold if it's ringed by corks that circle" {
  expect foretold("^v^ >^< ^^^", "B1 A2 C2 B3", "B2") == :circles
  expect foretold("^><^ v^^v ^^^^ ^><^", "B1 C1 A2 A3 D2 D3 B4 C4", "B2") == :circles
  expect foretold("^><^ v^^v ^^^^ ^><^", "B1 C1 A2 A3 D2 D3 B4", "B2") is none
}

test "a patch that no cork need cross is foretold if its four neighbors have the same landing" {
  expect foretold("^v^^<> v<<v>> v^vv^^ >v>vv> <v<v>< v<^<^v", "C2 B3 D3 C4", "C3")
    == :lands(beach("A6", :south), 10)
}

test "agrees with trying every tiny sea" (
  currents: Grid<Direction>,
  corks: List<Place>,
  place: Place,
) {
  reports = reports_of(Sea { width: tiny_width, currents }, corks.map(tiny_patch))
  patch = tiny_patch(place)
  expect foretold_fate(tiny_width, reports, patch) == only_fate(tiny_width, reports, patch)
}

test "on a dealt sea, a foretold fate is the true one, and each report is foretold" (
  level: Level,
  seed: u64,
  corks: List<Patch>,
) {
  sea = deal(level, seed).sea
  for patch in patches(sea.width) {
    match foretold_fate(sea.width, reports_of(sea, corks), patch) {
      some(fate) => expect fate == sea.drift(patch)
      none => expect not corks.has(patch)
    }
  }
}
