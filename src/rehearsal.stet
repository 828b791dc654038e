// Tries a plan on the player's own arrows, so that a slip shows before the only duck is launched.
import ./chart { Chart }
import ./geometry { Direction, Grid, Patch, patches }
import ./notation { arrow, beach_name, patch_name }
import ./sea { Sea }
import ./voyage { Leg, Plan, sail }

pub fn rehearse(chart: Chart, plan: Plan) -> Text {
  // A blank patch can be given any current, since the story stops where the duck drifts on one.
  var imagined = Sea { width: chart.level.width, currents: Grid.filled(Direction.north) }
  for patch in patches(imagined.width) {
    if chart.arrow_at(patch) is some(current) { imagined.currents.set(patch, current) }
  }

  voyage = sail(imagined, plan)
  legs = voyage.legs
  if legs.find_where(leg => not leg.is_paddled and chart.arrow_at(leg.from) is none) is some(day) {
    return "By your chart: {track(legs[..day])}{patch_name(legs[day].from)}, which has no arrow yet."
  }

  ending: Text = match voyage.ending {
    :ashore(beach) if beach == chart.harbor => "the harbor"
    :ashore(beach) => "beach {beach_name(beach, imagined.width)}"
    :circles(first) => "{patch_name(legs[first].from)} again, forever"
  }

  var lines: List<Text> = ["By your chart: {track(legs)}{ending}."]
  guesses =
    legs.filter(leg => not leg.is_paddled and chart.ink.at(leg.from) is none).map(leg => leg.from)
  lines.push(
    if guesses.is_empty() {
      "Every current on the way is certain."
    } else {
      "That relies on your pencil at {names(guesses)}."
    }
  )

  missed =
    plan.strokes.map(stroke => stroke.patch).filter(patch => not legs.any(leg => leg.from == patch))
  if not missed.is_empty() {
    lines.push("The duck wouldn't get to paddle at {names(missed)}.")
  }

  lines.join("\n")
}

fn track(legs: [Leg]) -> Text {
  legs
    .map(
      leg => "{patch_name(leg.from)} {if leg.is_paddled { "paddle" } else { "" }}{arrow(leg.direction)} "
    )
    .join("")
}

fn names(places: [Patch]) -> Text { Set.of(places).map(patch => patch_name(patch)).join(", ") }
