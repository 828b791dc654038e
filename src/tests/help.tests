// The welcome and the help.
import server/scenarios { run_command }
import /src/game { Game }
import /src/help { help }
import /src/samples { small_puzzle }
import ./helpers { answers, with_tool }

// undo.tests holds undo to what its line here promises.
fn expected_help(harbor: Str, corks: Str, strokes: Str) -> Text {
  """
    A bath duck dreams of the harbor at {harbor}, but its chart is blank.
    Each patch of water has one fixed current: north, east, south or west. It moves
    whatever floats there one patch a day. The move onto a beach takes a day too.

    You have {corks} with which to work out the currents. Then the duck starts
    in column A, with {strokes}. A stroke moves it one patch in any
    direction, in place of that day's drift.

    cork B3         release a cork on a patch, and hear where and when it lands
    pencil B3 e s   pencil in an arrow (n, e, s or w), or a trail of them
    erase B3 C3     rub out pencil marks, or erase all
    hint            ink in every arrow that your reports force
    plan A3 B3 e    launch from A3 and paddle east at B3, but only on paper
    check           ask whether your reports make the plan sure to win
    launch          commit your only duck to the plan
    undo            take back your last move, but not a cork or any move before it
    chart, help, quit

    On the chart, → is pencil and [→] is certain. "#6 3d" means that a cork from
    that patch landed on beach #6 after 3 days.
    """
}

test "the help gives this game's harbor, corks and strokes" {
  expect help(Game(small_puzzle()).chart) == expected_help("#6", "6 corks", "1 paddle stroke")
}

test "the welcome and the help are the same, but that the help counts the corks that are left"
    with scenarios {
  bath = ("--level bath --seed 77", "#5", "6 corks", "1 paddle stroke")
  default = ("--seed 1", "#10", "10 corks", "2 paddle strokes")
  bay = ("--level bay --seed 5", "#8", "10 corks", "2 paddle strokes")
  ocean = ("--level ocean --seed 1", "#12", "15 corks", "3 paddle strokes")
  five_corks = "plan A1 C1 e\nc C2\nc A1\nc A2\nc D1\nc B3\nc C2\n"
  ((options, harbor, supply, strokes), input, left) = each(
    (bath, "cork C2\ncork A1\ncork A2\nhelp\n", "3 corks"),
    (bath, "{five_corks}help\n", "1 cork"),
    (bath, "{five_corks}c D4\nc B4\nc A2\n?\n", "0 corks"),
    (bath, "pencil A1 e e\nerase all\ncork C2\nundo\nhelp\n", "5 corks"),
    (default, "help\n", "10 corks"),
    (bay, "pencil A2 e\ncork A1\npencil B2 s\nundo\nundo\n?\n", "9 corks"),
    (ocean, "help\n", "15 corks"),
    (ocean, "help\ncork F6\ncork G1\nhelp\n", "14 corks"),
  )
  with_tool(() => {
    welcome = "THE BATH DUCK'S CHART\n\n{expected_help(harbor, supply, strokes)}\n\n"
    expect run_command(options).stdout.starts_with(welcome)
    expect answers(options, input).last() == expected_help(harbor, left, strokes)
  })
}
