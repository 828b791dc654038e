# The Bath Duck's Chart

A puzzle for the terminal. A bath duck dreams of a distant harbor, but its chart is blank. Each
patch of water has one hidden current. Release your few corks, learn where and when each one lands,
and pencil in the arrows. Then commit your only duck to a launch point and a few paddle strokes.

    stet build
    tmp/main                          # a random sea
    tmp/main --level bath --seed 77   # a small one to learn on

| Level | Sea | Corks | Strokes |
|-|-|-|-|
| bath | 4 by 4 | 6 | 1 |
| bay (the default) | 5 by 5 | 10 | 2 |
| ocean | 6 by 6 | 15 | 3 |

## Playing

Type one command on each line. The chart needs a terminal that shows UTF-8.

| Command | What it does |
|-|-|
| `cork B3` or `c B3` | Releases a cork, and reports its beach and days, or that it circles forever |
| `pencil B3 e s` or `p B3 e s` | Pencils in an arrow (n, e, s or w), or a trail of them |
| `erase B3 C3`, `erase all` | Rubs out pencil marks |
| `hint` | Inks in every arrow that your reports force, as `[→]`. It's free |
| `plan A3 B3 e` | Plans to start at A3 and paddle east at B3, and tries that on your own arrows |
| `check` | Says whether your reports make the plan sure to win, hopeless or a gamble. It's free |
| `launch` | Commits the duck to the plan, replays the voyage and reveals the currents |
| `undo` | Takes back your last move, but not a cork or any move before it |
| `chart`, `help`, `quit` | Show the chart, show the rules, and leave |

Each step from a patch takes a day, including the last one, onto the beach. The duck starts in
column A. A stroke moves it one patch in any direction, in place of that day's drift.

A line that's refused or isn't understood costs you nothing. Your last accepted plan still stands,
and the answer names it, unless it's repeating or foretelling a cork's report.

The right corks always make a win certain, but other choices may leave you with a guess.

This wins the small sea above, with a guess at the last patch:

    cork C2
    cork A1
    cork A2
    hint
    pencil D1 e
    plan A1 C1 e
    launch

## Taking back a slip

A *move* is a line that changes something on the chart or in the line below it. Changing or erasing
a pencil mark counts, even where ink covers it. A line that changes nothing isn't a move, such as
`check`, a refused line, a free cork, the same plan again, or a hint that inks nothing new.

`undo` takes back your latest move, whole, and the game goes on as if you had never made it. It
shows the chart, and names the command below it:

    Took back your last move: erase.

Type it again to take back the move before that, and so on. An undo isn't itself a move, and there's
no redo.

**A cork that you've released is final.** You've read its report, so getting it back would give you
more corks than the level allows. `undo` goes back through any number of moves, but stops at your
latest cork:

    A cork can't be taken back, and neither can the moves before it.

## Free corks, and checking a plan

A sea *fits* if it gives all of your reports. Both features go by every sea that fits, and assume
nothing about how seas are dealt. Pencil marks and hints make no difference to them.

A patch is *foretold* if a cork from it would give the same report in every sea that fits. Such a
cork is free, even with none left, and changes nothing. Your count of corks is how many more you may
release on other patches. With `--level bath --seed 2`, after `cork B1`, the answer to `cork C2` is:

    Your reports already settle that, so no cork is spent.
    A cork from C2 would wash up on beach #5 after 3 days.

`check` judges the plan that stands, and changes nothing. The plan is sure to win if it reaches the
harbor in every sea that fits, by whatever route, and can't win if it does in none. Otherwise:

    Checking: plan A1 C1 east
    This plan is a gamble. The first doubt is at D1.
    Try a cork on D1.

To find the first doubt, it skips each stroke that the duck is sure to use next, and then follows
the forced currents to the first patch whose current isn't forced. The advice names the nearest
patch to that one that isn't foretold, with ties going to the first in reading order. It's left out
if you have no corks left, or every patch is foretold.

Most answers take a few thousandths of a second. The slowest that was found takes about 0.3 s on an
idle AMD EPYC server, and a slower machine may take two or three times as long. With
`--level ocean --seed 169523`, it's the last of these:

    cork B6
    cork F6
    cork C6
    cork D3
    cork A5
    cork B3
    cork A4
    cork B4
    cork C3
    cork D2
    plan A6 D6 e D5 n F3 w
    check

It came from hunts that varied the corks and plans on the oceans with the longest drifts, of the
million that a random game can deal. They weren't exhaustive, so there may be slower answers. After
a change to a search, hunt again. This fails if an answer takes over half a second:

    stet build slow/hunt.stet -o tmp/hunt && tmp/hunt --time 10m

## What's proved, and what isn't

The rules below are proved, unless they're called only tested. Three limits apply to all of them:
- **Reading and wording are only tested,** except where a rule says what a reply contains. That
  covers turning your line into a command, the names of patches, drawing the chart, the count of
  corks that you're shown, and the words of each reply, down to "You win" and "You lose".
- **The proofs are about the answers that you get.** Following a cork, sailing and working out a hint
  are proved to finish. That everything else finishes, and that the game never crashes, is only
  tested. Nothing has a proved limit on its time.
- **Some rules are *checked on every call*.** The game tests its own result before it uses it, and
  the proof is that this test is enough.

**The sea.** Each step goes one patch in the named direction, and reaches a beach exactly at the
coast. No line that you type changes the sea.

**Corks.** A report has the exact beach and days that the currents give, and says that a cork
circles only if it would never land. The reply to `cork` ends with that report. Each beach has a
number of its own, and the report uses the one that's laid out beside that beach. Printing that
layout, at the level's size, is only tested.

**Foretold corks.** A cork on a foretold patch is free, even with none left, and its answer ends
with the true report. That a cork is spent or advised only on a patch that isn't foretold is checked
on every call, by finding two seas that fit and give it different reports.

**Checks.** A plan is called sure to win only if it wins in every sea that fits, and you're told that
it can't win only if it wins in none. So the launch bears out either verdict. A plan is called a
gamble only if it could both win and lose, which is checked on every call. A cork is advised only if
you have one left. It's only tested that the first doubt is the right patch, and that you're advised
the nearest cork to it whenever there is one.

**Hints.** A hint inks exactly the arrows that every sea that fits has. So whatever moves you've
made, ink is always the true current.

**Commands.**
- A cork is released unless its patch is foretold or has a report, or the supply is spent. You never
  get more than the level allows.
- A plan is accepted exactly when it starts in column A and has no more strokes than the level
  allows, each on a patch of its own.
- Penciling and erasing set just the marks that they're given.
- Each command changes only its own part of the chart. One that's refused or isn't understood
  changes nothing.
- Only `quit` and the launch of a plan end the game. That the program then stops is only tested.

**Undo.** `undo` takes back the moves that you've made since your last spent cork, latest first. Each
time, the whole game is as it was just before that move, including what the next `undo` would take
back. A line that changes nothing makes no difference to `undo`. No line gives back a cork or
removes a report.

**Plans.** The answer to `plan` tries it on your own arrows. Once that says "Every current on the way
is certain", launching the plan sails that very voyage, whatever you do in between. If it relies on
your pencil, it's right as long as those marks are. Listing the route, those marks and any unused
strokes is only tested.

**The plan that stands.** While you have a plan, the answer to any line that's refused or isn't
understood ends by naming it, except for a repeated or foretold cork. `check` judges that very plan,
and `launch` sails it. It's only tested that the plan is spelled correctly, and that no other answer
has that line.

**The voyage.** Each day follows your stroke, on the duck's first visit to that patch, or else the
current. The voyage ends on the beach that the duck reaches, or in a loop that it would never leave.
How the replay tells and draws it is only tested.

**Fair seas.** Every sea can be won within the level's rules. Every win takes all of the strokes, and
at least two days more than the sea is wide. Some choice of corks from the supply makes every
current on a winning route certain, though finding it is up to you. These rules are checked on every
deal, which makes seas until one passes. It's only tested that each sea has an eddy and a current
into the harbor, and that the right corks still work when some of them turn out to be foretold. In
trials on 50,000 seas of each level, the slowest deal took about 50 ms.

**The secret.** Until you launch, you see nothing of the currents but what your corks report. Two
games with the same level and harbor get the same welcome, and the same reply to every line, until a
cork's report differs. That leaves out how long a reply takes, and the seed, which is printed so
that you can play a sea again. That the program prints nothing else is only tested.

**The tests.** src/model.tests plays generated games on every level beside a plain model of the
rules, and compares the replay, each chart and the lines below it. Other tests compare `check`'s
verdict, first doubt and advice with trying every current on a 3 by 3 sea. test/run.sh times
some hard checks on the ocean.
