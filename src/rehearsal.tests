import ./samples { at, beach }
import ./voyage { Stroke }

fn blank_chart() -> Chart { Chart { level: :bath, harbor: beach("D2", :east) } }

fn paddling(name: Str, direction: Direction) -> Plan {
  Plan { start: at("A2"), strokes: [Stroke { patch: at(name), direction }] }
}

test "a rehearsal stops where the chart is blank" {
  expect rehearse(blank_chart(), paddling("A2", :east))
    == "By your chart: A2 paddle→ B2, which has no arrow yet."
}

test "a rehearsal follows ink before pencil, and names the guesses" {
  var chart = blank_chart()
  for name in ["B2", "C2"] { chart.pencil.set(at(name), :east) }
  chart.pencil.set(at("D2"), :north)
  chart.ink.set(at("D2"), :east)
  route = "By your chart: A2 paddle→ B2 → C2 → D2 → the harbor."
  expect rehearse(chart, paddling("A2", :east)) == "{route}\nThat relies on your pencil at B2, C2."

  for name in ["B2", "C2"] { chart.ink.set(at(name), :east) }
  expect rehearse(chart, paddling("A2", :east)) == "{route}\nEvery current on the way is certain."
}

test "a rehearsal warns of a wrong beach, a loop and a stroke that's out of reach" {
  var chart = blank_chart()
  expect rehearse(chart, paddling("A2", :west)).starts_with("By your chart: A2 paddle← beach #15.")

  chart.pencil.set(at("A2"), :east)
  chart.pencil.set(at("B2"), :west)
  expect rehearse(chart, paddling("C3", :east)) == """
    By your chart: A2 → B2 ← A2 again, forever.
    That relies on your pencil at A2, B2.
    The duck wouldn't get to paddle at C3.
    """
}
