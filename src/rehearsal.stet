// Tries a plan on the player's own arrows, so that a slip shows before the only duck is launched.
import ./chart { Chart }
import ./geometry { Direction, Grid, Patch, all_patches }
import ./notation { arrow, beach_name, patch_name }
import ./sea { Sea }
import ./voyage { Leg, Plan, Voyage, follows, is_true_voyage, sail }

pub const all_certain = "Every current on the way is certain."

// What the chart says that a plan will do. `guesses` are where the duck drifts on a pencil mark.
pub type Forecast =
  | partial(legs: List<Leg>, blank: Patch)
  | whole(voyage: Voyage, guesses: List<Patch>)

// The sea has every inked arrow, and the penciled ones on these patches.
spec fn bears_out(sea: Sea, chart: Chart, guesses: [Patch]) -> Bool {
  sea.width == chart.level.width and every patch: Patch {
    if chart.ink.at(patch) is some(certain) {
      sea.currents.at(patch) == certain
    } else if guesses.has(patch) {
      sea.currents.at(patch) == chart.pencil.at(patch)
    }
  }
}

spec fn has_every_arrow(sea: Sea, chart: Chart) -> Bool {
  sea.width == chart.level.width and every patch: Patch {
    if chart.arrow_at(patch) is some(current) { sea.currents.at(patch) == current }
  }
}

pub fn forecast(chart: Chart, plan: Plan) -> Forecast {
  // Unless one of the guesses that it names is wrong, this is what will happen.
  claim if result is :whole(voyage, guesses) {
    every sea: Sea {
      if bears_out(sea, chart, guesses) { is_true_voyage(sea, plan, voyage) }
    }
  }

  // If the chart is right, the duck gets as far as the blank patch in just this way.
  claim if result is :partial(legs, blank) {
    (if legs.last() is some(last) {
      last.next_patch(chart.level.width) == blank
    } else {
      plan.start == blank
    })
      and every sea: Sea {
        if has_every_arrow(sea, chart) { follows(sea, plan, legs) }
      }
  }

  // It raises no needless doubt.
  claim match result {
    :partial(_, blank) => chart.ink.at(blank) is none and chart.pencil.at(blank) is none
    :whole(voyage, guesses) => every patch in guesses {
      chart.ink.at(patch) is none
        and chart.pencil.at(patch) is not none
        and any leg in voyage.legs { leg.from == patch and not leg.is_paddled }
    }
  }

  voyage = sail(imagined_sea(chart), plan)
  legs = voyage.legs
  if legs.find_where(leg => not leg.is_paddled and chart.arrow_at(leg.from) is none) is some(day) {
    return :partial(legs[..day], legs[day].from)
  }

  guesses =
    legs.filter(leg => not leg.is_paddled and chart.ink.at(leg.from) is none).map(leg => leg.from)
  :whole(voyage, guesses)
}

// A blank patch can be given any current, since a forecast stops where the duck drifts on one.
fn imagined_sea(chart: Chart) -> Sea {
  claim has_every_arrow(result, chart)

  var currents = Grid.filled(Direction.north)
  for done, patch in all_patches {
    invariant every earlier in all_patches[..done] {
      if chart.arrow_at(earlier) is some(current) { currents.at(earlier) == current }
    }

    if chart.arrow_at(patch) is some(current) { currents.set(patch, current) }
  }

  Sea { width: chart.level.width, currents }
}

pub fn rehearse(chart: Chart, plan: Plan) -> Text { rehearsal_lines(chart, plan).join("\n") }

pub fn rehearsal_lines(chart: Chart, plan: Plan) -> List<Text> {
  claim result.has(all_certain)
    == (forecast(chart, plan) is :whole(_, guesses) and guesses.is_empty())

  match forecast(chart, plan) {
    :partial(legs, blank) => [
      "By your chart: {track(legs)}{patch_name(blank)}, which has no arrow yet.",
    ]
    :whole(voyage, guesses) => {
      var lines: List<Text> = [
        "By your chart: {track(voyage.legs)}{describe_ending(chart, voyage)}.",
        if guesses.is_empty() {
          all_certain
        } else {
          "That relies on your pencil at {names(guesses)}."
        },
      ]
      missed = plan.strokes
        .map(stroke => stroke.patch)
        .filter(patch => not voyage.legs.any(leg => leg.from == patch))
      if not missed.is_empty() {
        lines.push("The duck wouldn't get to paddle at {names(missed)}.")
      }

      lines
    }
  }
}

fn describe_ending(chart: Chart, voyage: Voyage) -> Text {
  match voyage.ending {
    :ashore(beach) if beach == chart.harbor => "the harbor"
    :ashore(beach) => "beach {beach_name(beach, chart.level.width)}"
    :circles(first) => "{patch_name(voyage.legs[first].from)} again, forever"
  }
}

fn track(legs: [Leg]) -> Text {
  legs
    .map(
      leg => "{patch_name(leg.from)} {if leg.is_paddled { "paddle" } else { "" }}{arrow(leg.direction)} "
    )
    .join("")
}

fn names(places: [Patch]) -> Text { Set.of(places).map(patch => patch_name(patch)).join(", ") }
