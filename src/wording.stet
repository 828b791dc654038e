// Words the replies. Nothing here is given the hidden sea.
import ./chart { Chart }
import ./drawing { draw_chart }
import ./game { MoveKind, Refusal, Report }
import ./geometry { Patch, Width, patches }
import ./notation { arrow, beach_label, beach_name, patch_name, plan_command }
import ./sea { Fate }

pub data Reply { text: Text, is_last: Bool = false }

pub fn overview(chart: Chart) -> Text {
  course = chart.plan.map(plan => plan_command(plan)) else "no plan yet"
  "{draw_chart(chart)}\n\n{corks_left(chart)} left | {strokes(chart)} | {course}"
}

pub fn corks_left(chart: Chart) -> Text { chart.corks_left().with_noun("cork", "corks") }

pub fn strokes(chart: Chart) -> Text {
  chart.level.strokes.with_noun("paddle stroke", "paddle strokes")
}

// The text ends by telling this fate, and calls the beach by the label that's drawn beside it.
pub spec fn tells(text: [u8], fate: Fate, width: Width) -> Bool {
  words: [u8] = match fate {
    :lands(beach, days) => " on beach "
      + beach_label(beach, width)
      + " after "
      + decimal_with_commas(days)
      + if days == 1 { " day." } else { " days." }
    :circles => " circles forever."
  }

  ends_with(text, words)
}

pub spec fn predicts(text: [u8], fate: Fate, width: Width) -> Bool {
  if fate is :circles {
    ends_with(text, " would circle forever.")
  } else {
    tells(text, fate, width)
  }
}

pub spec fn ends_with(text: [u8], end: [u8]) -> Bool { appears_at(text, end, text.size - end.size) }

pub fn describe_cork(chart: Chart, patch: Patch, report: Report) -> Text {
  claim if report.source is :foretold {
    predicts(result, report.fate, chart.level.width)
  } else {
    tells(result, report.fate, chart.level.width)
  }

  opening: Text = match report.source {
    :released => "{overview(chart)}\n"
    :repeated => "You tried that patch, so keep your cork. "
    :foretold => "Your reports already settle that, so no cork is spent.\n"
  }

  (cork, washes_up, circles) = if report.source is :foretold {
    ("A cork", "would wash up", "would circle")
  } else {
    ("The cork", "washed up", "circles")
  }

  ending: Text = match report.fate {
    :lands(beach, days) => "{washes_up} on beach {beach_name(beach, chart.level.width)} after {days.with_noun("day", "days")}."
    :circles => "{circles} forever."
  }

  "{opening}{cork} from {patch_name(patch)} {ending}"
}

pub fn undo_answer(chart: Chart, kind: MoveKind) -> Text {
  "{overview(chart)}\nTook back your last move: {kind}."
}

pub fn inked(chart: Chart) -> List<Patch> {
  patches(chart.level.width).filter(patch => chart.ink.at(patch) is not none)
}

pub fn describe_hint(news: [Patch]) -> Text {
  if news.is_empty() { return "Your reports force no new arrows." }
  "Now certain: {news.map(patch => patch_name(patch)).join(", ")}."
}

// Returns a line for each of these patches whose pencil mark disagrees with the ink that covers it.
pub fn corrections(chart: Chart, places: [Patch]) -> Text {
  var lines = ""
  for patch in Set.of(places) {
    if chart.ink.at(patch) is some(certain)
        and chart.pencil.at(patch) is some(guess)
        and guess != certain {
      lines.add(
        "\nYou penciled {arrow(guess)} at {patch_name(patch)}, but it's certainly {arrow(certain)}."
      )
    }
  }

  lines
}

pub fn describe_refusal(chart: Chart, reason: Refusal) -> Text {
  match reason {
    :no_corks_left => "You have no corks left. Make a plan, and launch."
    :not_a_launch_point => "The duck has to start on the west coast, in column A."
    :too_many_strokes => "The duck has only {strokes(chart)}."
    :two_strokes_at(patch) => "Give {patch_name(patch)} only one stroke."
    :no_plan => "The duck needs a plan first, as in: plan A3 B3 e"
    :nothing_to_undo => "There's nothing to undo."
    :cork_is_final => "A cork can't be taken back, and neither can the moves before it."
  }
}

// Returns a line that names the plan, if there is one. Any refused line may have been meant to
// replace it.
pub fn plan_reminder(chart: Chart) -> Text {
  chart.plan.map(plan => "\nYour plan is still: {plan_command(plan)}") else ""
}
