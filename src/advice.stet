// Answers `check`: the verdict on a plan, where a gamble's doubt begins, and where a cork might
// help. It's given the chart, and never the real sea.
import ./chart { Chart }
import ./courses { stroke_patches }
import ./fates { Fates, fits }
import ./foretelling { foretold_fate, is_foretold }
import ./geometry { Patch, Width, patches }
import ./halts { Stops }
import ./hints { certain_arrows }
import ./notation { patch_name, plan_command }
import ./sea { Sea }
import ./sketch { sea_with_other_halt }
import ./verdict { judge, may_end }
import ./voyage { Plan, Stroke }

pub const sure_to_win = "This plan is sure to win."
pub const cannot_win = "This plan can't win."

pub fn check_lines(chart: Chart, plan: Plan) -> List<Text> {
  proved require any sea: Sea { fits(sea, chart.level.width, chart.reports) }
  proved require plan.start.is_within(chart.level.width)

  spec may_win = may_end(chart.level.width, chart.reports, chart.harbor, plan, true)
  spec may_lose = may_end(chart.level.width, chart.reports, chart.harbor, plan, false)
  claim 2 <= result.size <= 3
  claim (result[1] == sure_to_win) == (may_win and not may_lose)
  claim (result[1] == cannot_win) == not may_win
  claim result[1].starts_with("This plan is a gamble.") == (may_win and may_lose)

  // It advises no cork that the player couldn't spend.
  claim if result.get(2) is some(advice) {
    chart.corks_left() > 0 and any patch: Patch {
      advice == suggestion(patch) and not is_foretold(chart.level.width, chart.reports, patch)
    }
  }

  heading = "Checking: {plan_command(plan)}"
  verdict = judge(chart.level.width, chart.reports, chart.harbor, plan)
  if verdict is :sure_win { return [heading, sure_to_win] }
  if verdict is :no_win { return [heading, cannot_win] }

  doubt = first_doubt(chart.level.width, chart.reports, plan)
  var lines: List<Text> = [
    heading,
    "This plan is a gamble. The first doubt is at {patch_name(doubt)}.",
  ]
  if chart.corks_left() > 0
      and nearest_unsettled(chart.level.width, chart.reports, doubt) is some(patch) {
    lines.push(suggestion(patch))
  }

  lines
}

fn suggestion(patch: Patch) -> Text { "Try a cork on {patch_name(patch)}." }

// Skips the strokes that the duck is sure to use, and then follows the forced currents. The plan
// has to be a gamble.
fn first_doubt(width: Width, reports: Fates, plan: Plan) -> Patch {
  proved require any sea: Sea { fits(sea, width, reports) }

  var here = plan.start, unspent = stroke_patches(plan)
  while sure_stroke(width, reports, plan, unspent, here) is some(stroke) {
    unspent.set(stroke.patch, false)
    here = stroke.patch.neighbor(stroke.direction, width) else panic("a gamble has no sure landing")
  }

  certain = certain_arrows(width, reports)
  for _ in patches(width) {
    current = certain.at(here) else return here
    here = here.neighbor(current, width) else panic("a gamble has no sure landing")
  }

  panic("a gamble has no sure loop")
}

// Returns the stroke that a duck on this patch uses next in every sea that fits, if there is one.
fn sure_stroke(width: Width, reports: Fates, plan: Plan, unspent: Stops, here: Patch) -> Stroke? {
  plan.strokes.first_where(stroke => if unspent.at(here) {
    stroke.patch == here
  } else {
    unspent.at(stroke.patch)
      and sea_with_other_halt(width, reports, unspent, here, :at(stroke.patch)) is none
  })
}

// Returns the nearest patch that isn't foretold. A tie goes to the first in reading order.
fn nearest_unsettled(width: Width, reports: Fates, doubt: Patch) -> Patch? {
  claim if result is some(patch) {
    patch.is_within(width) and not is_foretold(width, reports, patch)
  }

  claim every other: Patch {
    if other.is_within(width) and not is_foretold(width, reports, other) {
      result is some(patch)
        and (patch.distance_to(doubt), patch.row, patch.column)
          <= (other.distance_to(doubt), other.row, other.column)
    }
  }

  patches(width)
    .sorted_by(patch => (patch.distance_to(doubt), patch.row, patch.column))
    .first_where(patch => foretold_fate(width, reports, patch) is none)
}
