import ./samples { at, beach }
import ./voyage { Stroke }

fn blank_chart() -> Chart { Chart { level: :bath, harbor: beach("D2", :east) } }

fn paddling(name: Str, direction: Direction) -> Plan {
  Plan { start: at("A2"), strokes: [Stroke { patch: at(name), direction }] }
}

test "a rehearsal stops where the chart is blank" {
  expect rehearse(blank_chart(), paddling("A2", :east))
    == "By your chart: A2 paddle→ B2, which has no arrow yet."
}

test "a rehearsal follows ink before pencil, and names the guesses" {
  var chart = blank_chart()
  for name in ["B2", "C2"] { chart.pencil.set(at(name), :east) }
  chart.pencil.set(at("D2"), :north)
  chart.ink.set(at("D2"), :east)
  route = "By your chart: A2 paddle→ B2 → C2 → D2 → the harbor."
  expect rehearse(chart, paddling("A2", :east)) == "{route}\nThat relies on your pencil at B2, C2."

  for name in ["B2", "C2"] { chart.ink.set(at(name), :east) }
  expect rehearse(chart, paddling("A2", :east)) == "{route}\nEvery current on the way is certain."
}

test "a rehearsal warns of a wrong beach, a loop and a stroke that's out of reach" {
  var chart = blank_chart()
  expect rehearse(chart, paddling("A2", :west)).starts_with("By your chart: A2 paddle← beach #15.")

  chart.pencil.set(at("A2"), :east)
  chart.pencil.set(at("B2"), :west)
  expect rehearse(chart, paddling("C3", :east)) == """
    By your chart: A2 → B2 ← A2 again, forever.
    That relies on your pencil at A2, B2.
    The duck wouldn't get to paddle at C3.
    """
}

// What the chart has on a patch. Under ink, the pencil may point any way.
type Marking = inked(pencil: Direction?) | penciled

// Tells the real voyage a day at a time, as far as the chart can know it.
fn expected_story(chart: Chart, plan: Plan, voyage: Voyage) -> Text {
  var story = "By your chart: ", guesses = List<Text>()
  for leg in voyage.legs {
    name = patch_name(leg.from)
    if not leg.is_paddled and chart.ink.at(leg.from) is none {
      if chart.pencil.at(leg.from) is none { return "{story}{name}, which has no arrow yet." }
      guesses.push_unique(name)
    }

    story.add("{name} {if leg.is_paddled { "paddle" } else { "" }}{arrow(leg.direction)} ")
  }

  story.add(match voyage.ending {
    :ashore(shore) => if shore == chart.harbor {
      "the harbor."
    } else {
      "beach {beach_name(shore, 6)}."
    }
    :circles(first) => "{patch_name(voyage.legs[first].from)} again, forever."
  })

  story.add(
    if guesses.is_empty() {
      "\nEvery current on the way is certain."
    } else {
      "\nThat relies on your pencil at {guesses.join(", ")}."
    }
  )

  var missed = List<Text>()
  for stroke in plan.strokes {
    if not voyage.legs.any(leg => leg.is_paddled and leg.from == stroke.patch) {
      missed.push_unique(patch_name(stroke.patch))
    }
  }

  if not missed.is_empty() {
    story.add("\nThe duck wouldn't get to paddle at {missed.join(", ")}.")
  }

  story
}

test "a rehearsal on a true chart tells the real voyage" (
  currents: Grid<Direction>,
  markings: Grid<Marking?>,
  plan: Plan,
) {
  var chart = Chart { level: :ocean, harbor: beach("F1", :east) }
  for patch in all_patches {
    match markings.at(patch) {
      some(:inked(pencil)) => {
        chart.ink.set(patch, currents.at(patch))
        chart.pencil.set(patch, pencil)
      }
      some(:penciled) => chart.pencil.set(patch, currents.at(patch))
      none => {}
    }
  }

  expect rehearse(chart, plan)
    == expected_story(chart, plan, sail(Sea { width: 6, currents }, plan))
}
