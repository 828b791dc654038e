import ./samples { at, beach, sea_of }

fn route(voyage: Voyage) -> Text {
  voyage.legs
    .map(leg => if leg.is_paddled { leg.direction.name.upper_ascii() } else { "{leg.direction}" })
    .join(" ")
}

test "a stroke carries the duck into another current" {
  plan = Plan { start: at("A1"), strokes: [Stroke { patch: at("B1"), direction: :south }] }
  voyage = sail(sea_of(">^^ <>> ^^^"), plan)
  expect route(voyage) == "east SOUTH east east"
  expect voyage.ending == :ashore(beach("C2", :east))
}

test "a stroke is spent once, so a duck that comes back follows the current" {
  plan = Plan { start: at("A1"), strokes: [Stroke { patch: at("A1"), direction: :east }] }
  voyage = sail(sea_of("^< <<"), plan)
  expect route(voyage) == "EAST west north"
  expect voyage.ending == :ashore(beach("A1", :north))
}

test "a stroke that the duck never reaches doesn't save it from an eddy" {
  plan = Plan { start: at("A1"), strokes: [Stroke { patch: at("C3"), direction: :east }] }
  voyage = sail(sea_of(">>v ^^< ^^^"), plan)
  expect route(voyage) == "east east south west north"
  expect voyage.ending == :circles(1)
}

test "a duck without strokes ends as a cork would" (sea: Sea, start: Patch) {
  voyage = sail(sea, Plan { start, strokes: [] })
  match voyage.ending {
    :ashore(shore) => expect sea.drift(start) == :lands(shore, voyage.legs.size)
    :circles(_) => expect sea.drift(start) == :circles
  }
}

test "every voyage ends, with no more strokes than were planned" (sea: Sea, plan: Plan) {
  expect sail(sea, plan).legs.count(leg => leg.is_paddled) <= plan.strokes.size
}
