import ./samples { at, beach, sea_of }

test "a cork lands on the side that its last current points to" {
  sea = sea_of("^> <v")
  expect sea.drift(at("A1")) == :lands(beach("A1", :north), 1)
  expect sea.drift(at("B1")) == :lands(beach("B1", :east), 1)
  expect sea.drift(at("A2")) == :lands(beach("A2", :west), 1)
  expect sea.drift(at("B2")) == :lands(beach("B2", :south), 1)
}

test "a cork circles in an eddy, upstream of one, and between currents that meet head on" {
  sea = sea_of(">v< ^<^ ><v")
  expect sea.drift(at(each("A1", "C2", "A3"))) == :circles
  expect sea.drift(at("C3")) == :lands(beach("C3", :south), 1)
}

test "a cork that crosses every patch of the largest sea still lands" {
  sea = sea_of(">>>>>v v<<<<< >>>>>v v<<<<< >>>>>v <<<<<<")
  expect sea.drift(at("A1")) == :lands(beach("A6", :west), 36)
}
