// The welcome and the help, which tell the player the rules.
import ./chart { Chart }
import ./notation { beach_name }
import ./wording { corks_left, overview, strokes }

const commands = """
  cork B3         release a cork on a patch, and hear where and when it lands
  pencil B3 e s   pencil in an arrow (n, e, s or w), or a trail of them
  erase B3 C3     rub out pencil marks, or erase all
  hint            ink in every arrow that your reports force
  plan A3 B3 e    launch from A3 and paddle east at B3, but only on paper
  check           ask whether your reports make the plan sure to win
  launch          commit your only duck to the plan
  undo            take back your last move, but not a cork or any move before it
  chart, help, quit
  """

const legend = """
  On the chart, → is pencil and [→] is certain. "#6 3d" means that a cork from
  that patch landed on beach #6 after 3 days.
  """

pub fn welcome(chart: Chart) -> Text {
  "THE BATH DUCK'S CHART\n\n{help(chart)}\n\n{overview(chart)}"
}

pub fn help(chart: Chart) -> Text {
  """
    A bath duck dreams of the harbor at {beach_name(chart.harbor, chart.level.width)}, but its chart is blank.
    Each patch of water has one fixed current: north, east, south or west. It moves
    whatever floats there one patch a day. The move onto a beach takes a day too.

    You have {corks_left(chart)} with which to work out the currents. Then the duck starts
    in column A, with {strokes(chart)}. A stroke moves it one patch in any
    direction, in place of that day's drift.

    {commands}

    {legend}
    """
}
