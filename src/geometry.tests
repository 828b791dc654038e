import ./samples { at }

test "north is toward row 1, and west is toward column A" {
  expect at("B3").neighbor(:north, 4) == at("B2")
  expect at("B3").neighbor(:east, 4) == at("C3")
  expect at("B3").neighbor(:south, 4) == at("B4")
  expect at("B3").neighbor(:west, 4) == at("A3")
}

test "a small sea's coast is open water on a larger one" {
  direction = each(Direction.east, Direction.south)
  expect at("D4").neighbor(direction, 4) is none
  expect at("D4").neighbor(direction, 5) is not none
}
