// Answers `check`: the verdict on a plan, where a gamble's doubt begins, and where a cork might
// help. It's given the chart, and never the real sea.
import ./chart { Chart }
import ./courses { stroke_patches }
import ./foretelling { foretold_fate, is_foretold }
import ./geometry { Patch, Width, patches }
import ./halts { Stops }
import ./hints { Fates, certain_arrows, fits }
import ./notation { patch_name, plan_command }
import ./sea { Sea }
import ./sketch { sea_with_other_halt }
import ./verdict { judge }
import ./voyage { Plan, Stroke }

pub fn check_plan(chart: Chart, plan: Plan) -> Text {
  proved require any sea: Sea { fits(sea, chart.level.width, chart.reports) }

  finding: Text = match judge(chart.level.width, chart.reports, chart.harbor, plan) {
    :sure_win => "This plan is sure to win."
    :no_win => "This plan can't win."
    :gamble => "This plan is a gamble. {advise(chart, plan)}"
  }

  "Checking: {plan_command(plan)}\n{finding}"
}

fn advise(chart: Chart, gamble: Plan) -> Text {
  proved require any sea: Sea { fits(sea, chart.level.width, chart.reports) }

  doubt = first_doubt(chart.level.width, chart.reports, gamble)
  var advice = "The first doubt is at {patch_name(doubt)}."
  if chart.corks_left() > 0
      and nearest_unsettled(chart.level.width, chart.reports, doubt) is some(patch) {
    advice.add("\nTry a cork on {patch_name(patch)}.")
  }

  advice
}

// Skips the strokes that the duck is sure to use, and then follows the forced currents. The plan
// has to be a gamble.
fn first_doubt(width: Width, reports: Fates, plan: Plan) -> Patch {
  proved require any sea: Sea { fits(sea, width, reports) }

  var here = plan.start, unspent = stroke_patches(plan)
  while sure_stroke(width, reports, plan, unspent, here) is some(stroke) {
    unspent.set(stroke.patch, false)
    here = stroke.patch.neighbor(stroke.direction, width) else panic("a gamble has no sure landing")
  }

  certain = certain_arrows(width, reports)
  for _ in patches(width) {
    current = certain.at(here) else return here
    here = here.neighbor(current, width) else panic("a gamble has no sure landing")
  }

  panic("a gamble has no sure loop")
}

// Returns the stroke that a duck on this patch uses next in every sea that fits, if there is one.
fn sure_stroke(width: Width, reports: Fates, plan: Plan, unspent: Stops, here: Patch) -> Stroke? {
  plan.strokes.first_where(stroke => if unspent.at(here) {
    stroke.patch == here
  } else {
    unspent.at(stroke.patch)
      and sea_with_other_halt(width, reports, unspent, here, :at(stroke.patch)) is none
  })
}

// Returns the nearest patch that isn't foretold. A tie goes to the first in reading order.
fn nearest_unsettled(width: Width, reports: Fates, doubt: Patch) -> Patch? {
  claim if result is some(patch) {
    patch.is_within(width) and not is_foretold(width, reports, patch)
  }

  claim every other: Patch {
    if other.is_within(width) and not is_foretold(width, reports, other) {
      result is some(patch)
        and (patch.distance_to(doubt), patch.row, patch.column)
          <= (other.distance_to(doubt), other.row, other.column)
    }
  }

  patches(width)
    .sorted_by(patch => (patch.distance_to(doubt), patch.row, patch.column))
    .first_where(patch => foretold_fate(width, reports, patch) is none)
}
