# The Bath Duck's Chart

This is a puzzle that you play in a terminal. A bath duck dreams of a distant harbor, but its chart
is blank. Each patch of water has one hidden current, which moves whatever floats there one patch a
day. You have a few corks to release, and you learn only where and when each one lands. From those
reports you work out the currents. Then you choose a launch point and a few paddle strokes for your
only duck, and you win if it reaches the harbor.

## Building and starting it

You need Stet's compiler, and a terminal that shows UTF-8. In this folder, run:

    stet build
    tmp/main

That deals a random sea. You can choose its size with `--level`, and play a particular sea, or share
one with a friend, with `--seed`.

| Level | Sea | Corks | Strokes |
|-|-|-|-|
| bath | 4 by 4 | 6 | 1 |
| bay (the default) | 5 by 5 | 10 | 2 |
| ocean | 6 by 6 | 15 | 3 |

## A first game

Start this small sea, and type one command on each line. Below, a line that begins with `>` is one
that you type, without the `>`. Most of the charts that the game prints are left out.

    tmp/main --level bath --seed 77

Begin by releasing three corks. A patch is named by its column's letter and its row's number.

    > cork C2
    The cork from C2 washed up on beach #3 after 2 days.
    > cork A1
    The cork from A1 washed up on beach #3 after 5 days.
    > cork A2
    The cork from A2 circles forever.

Beach #3 is just north of C1. Each step takes a day, including the last one, onto the beach, so the
first cork must have gone north from C2, and north again from C1. You can reason out the rest, or
ask for a hint, which inks in every arrow that your reports force.

    > hint
    Now certain: A1, B1, C1, A2, B2, C2.

D1 is still blank, but it's beside the harbor, so pencil in a guess that it flows east.

    > pencil D1 e
               A       B       C       D
              #1      #2      #3      #4
           ┌───────┬───────┬───────┬───────┐
    1  #16 │  [→]  │  [↓]  │  [↑]  │   →   │ #5 HARBOR
           │ #3 5d │       │       │       │
           ├───────┼───────┼───────┼───────┤
    2  #15 │  [↓]  │  [→]  │  [↑]  │       │ #6
           │circles│       │ #3 2d │       │
           ├───────┼───────┼───────┼───────┤
    3  #14 │       │       │       │       │ #7
           │       │       │       │       │
           ├───────┼───────┼───────┼───────┤
    4  #13 │       │       │       │       │ #8
           │       │       │       │       │
           └───────┴───────┴───────┴───────┘
              #12     #11     #10     #9

    3 corks left | 1 paddle stroke | no plan yet

This is how to read the chart:
- The numbers around the edge, from `#1` to `#16`, are the beaches. The duck has to reach the one
  that's marked `HARBOR`.
- An arrow in brackets, such as `[→]`, is ink, and is certain. A bare arrow is your own pencil mark,
  which may be wrong and never affects the sea.
- The lower line of a patch is the report of a cork that started there. `#3 5d` means that it landed
  on beach #3 after 5 days, and `circles` means that it never lands.
- The line below the chart gives the corks that you have left, the strokes that a plan may use, and
  your plan.

The duck starts in column A. From A1, the currents would carry it round to C1 and onto the wrong
beach, so plan to paddle east at C1. The game tries the plan on your arrows, and `check` says what
your reports make of it.

    > plan A1 C1 e
    By your chart: A1 → B1 ↓ B2 → C2 ↑ C1 paddle→ D1 → the harbor.
    That relies on your pencil at D1.
    Type launch to commit to this plan.
    > check
    Checking: plan A1 C1 east
    This plan is a gamble. The first doubt is at D1.
    Try a cork on D1.

You have corks to spare, so settle the doubt.

    > cork D1
    The cork from D1 washed up on beach #5 after 1 day.
    > check
    Checking: plan A1 C1 east
    This plan is sure to win.

Now launch the duck. The game replays the voyage, reveals the currents and ends.

    > launch
    Splash! The duck sets out from A1.
      Day 1: drifts east to B1
      Day 2: drifts south to B2
      Day 3: drifts east to C2
      Day 4: drifts north to C1
      Day 5: paddles east to D1
      Day 6: drifts east to the shore
    After 6 days, the duck bobs into the harbor of its dreams. Squeak! You win.

    The true currents, and the duck's track (* marks a stroke):

               A       B       C       D
              #1      #2      #3      #4
           ┌───────┬───────┬───────┬───────┐
    1  #16 │   →   │   ↓   │   ↑   │   →   │ #5 HARBOR
           │ day 1 │ day 2 │day 5* │ day 6 │
           ├───────┼───────┼───────┼───────┤
    2  #15 │   ↓   │   →   │   ↑   │   ←   │ #6
           │       │ day 3 │ day 4 │       │
           ├───────┼───────┼───────┼───────┤
    3  #14 │   →   │   →   │   ↓   │   ↓   │ #7
           │       │       │       │       │
           ├───────┼───────┼───────┼───────┤
    4  #13 │   ←   │   ↑   │   ←   │   ←   │ #8
           │       │       │       │       │
           └───────┴───────┴───────┴───────┘
              #12     #11     #10     #9

    To play this sea again: --level bath --seed 77

## The commands

| Command | What it does |
|-|-|
| `cork B3` or `c B3` | Releases a cork, and reports its beach and days, or that it circles forever |
| `pencil B3 e s` or `p B3 e s` | Pencils in an arrow (n, e, s or w), or a trail of them |
| `erase B3 C3`, `erase all` | Rubs out pencil marks |
| `hint` | Inks in every arrow that your reports force. It's free |
| `plan A3 B3 e` | Plans to start at A3 and paddle east at B3, and tries that on your own arrows |
| `check` | Says whether your reports make the plan sure to win, hopeless or a gamble. It's free |
| `launch` | Commits the duck to the plan, replays the voyage and reveals the currents |
| `undo` | Takes back your last move, but not a cork or any move before it |
| `chart`, `help`, `quit` | Show the chart, show the rules, and leave without seeing the currents |

A line that's refused or isn't understood costs you nothing. Your last accepted plan still stands,
and the answer ends by naming it, as in "Your plan is still: plan A1 C1 east".

### Corks

A cork may start on any patch. The right corks always make a win certain, but other choices may
leave you with a guess.

You never spend a cork on what your reports already settle. If a patch has a report, it's repeated
for free. A patch is also *foretold* if a cork from it would give the same report in every sea that
*fits*, which is every sea that gives all of your reports. Such a cork is free, even with none left,
and its report doesn't go on the chart. In the game above, C1 is foretold after the first cork:

    Your reports already settle that, so no cork is spent.
    A cork from C1 would wash up on beach #3 after 1 day.

So your count of corks is how many more you may release on patches that aren't foretold.

### Plans

A stroke moves the duck one patch in any direction, in place of that day's drift. A plan may have
one stroke on each patch, up to the level's number. The duck takes it on its first visit there, and
it's wasted if the duck never comes. A new plan replaces the old one.

You may launch any plan, however uncertain, and `launch` doesn't ask first. If you lose, you're
shown a plan that would have won.

### Checking a plan

`check` judges the plan that stands, and changes nothing. The plan is sure to win if it reaches the
harbor in every sea that fits, by whatever route, and can't win if it does in none. Otherwise it's a
gamble. Pencil marks and hints make no difference to a check, or to which patches are foretold.

To find a gamble's first doubt, it skips each stroke that the duck is sure to use next, and then
follows the forced currents to the first patch whose current isn't forced. The advice names the
nearest patch to that one that isn't foretold, with ties going to the first in reading order. It's
left out if you have no corks left, or every patch is foretold.

### Taking back a slip

`undo` takes back your latest move, whole, and the game goes on as if you had never made it. Type it
again to take back the move before that, and so on. It passes over any line that changed nothing,
and there's no redo.

**A cork that you've spent is final.** You've read its report, so getting it back would give you
more corks than the level allows. `undo` goes back through any number of moves, but stops at your
latest spent cork.

## What's proved, and what's only tested

The rules below are proved, unless they're called only tested. Three limits apply to all of them:
- **Reading and wording are only tested,** except where a rule says what a reply contains. That
  covers turning your line into a command, the names of patches, drawing the chart, the count of
  corks that you're shown, and the words of each reply, down to "You win" and "You lose".
- **The proofs are about the answers that you get.** Following a cork, sailing and working out a hint
  are proved to finish. That everything else finishes, and that the game never crashes, is only
  tested. Nothing has a proved limit on its time.
- **Some rules are *checked on every call*.** The game tests its own result before it uses it, and
  the proof is that this test is enough.

**The sea.** Each step goes one patch in the named direction, and reaches a beach exactly at the
coast. No line that you type changes the sea.

**Corks.** A report has the exact beach and days that the currents give, and says that a cork
circles only if it would never land. The reply to `cork` ends with that report. Each beach has a
number of its own, and the report uses the one that's laid out beside that beach. Printing that
layout, at the level's size, is only tested.

**Foretold corks.** A cork on a foretold patch is free, even with none left, and its answer ends
with the true report. That a cork is spent or advised only on a patch that isn't foretold is checked
on every call, by finding two seas that fit and give it different reports.

**Checks.** A plan is called sure to win only if it wins in every sea that fits, and you're told that
it can't win only if it wins in none. So the launch bears out either verdict. A plan is called a
gamble only if it could both win and lose, which is checked on every call. A cork is advised only if
you have one left. It's only tested that the first doubt is the right patch, and that you're advised
the nearest cork to it whenever there is one.

**Hints.** A hint inks exactly the arrows that every sea that fits has. So whatever moves you've
made, ink is always the true current.

**Commands.**
- A cork is released unless its patch is foretold or has a report, or the supply is spent. You never
  get more than the level allows.
- A plan is accepted exactly when it starts in column A and has no more strokes than the level
  allows, each on a patch of its own.
- Penciling and erasing set just the marks that they're given.
- Each command changes only its own part of the chart. One that's refused or isn't understood
  changes nothing.
- Only `quit` and the launch of a plan end the game. That the program then stops is only tested.

**Undo.** `undo` takes back the moves that you've made since your last spent cork, latest first. Each
time, the whole game is as it was just before that move, including what the next `undo` would take
back. A line that changes nothing makes no difference to `undo`. No line gives back a cork or
removes a report.

**Plans.** The answer to `plan` tries it on your own arrows. Once that says "Every current on the way
is certain", launching the plan sails that very voyage, whatever you do in between. If it relies on
your pencil, it's right as long as those marks are. Listing the route, those marks and any unused
strokes is only tested.

**The plan that stands.** While you have a plan, the answer to any line that's refused or isn't
understood ends by naming it. `check` judges that very plan, and `launch` sails it. It's only tested
that the plan is spelled correctly, and that no other answer has that line.

**The voyage.** Each day follows your stroke, on the duck's first visit to that patch, or else the
current. The voyage ends on the beach that the duck reaches, or in a loop that it would never leave.
How the replay tells and draws it is only tested.

**Fair seas.** Every sea can be won within the level's rules. Every win takes all of the strokes, and
at least two days more than the sea is wide. Some choice of corks from the supply makes every
current on a winning route certain, though finding it is up to you. These rules are checked on every
deal, which makes seas until one passes. It's only tested that each sea has an eddy and a current
into the harbor, and that the right corks still work when some of them turn out to be foretold. In
trials on 50,000 seas of each level, the slowest deal took about 50 ms.

**The secret.** Until you launch, you see nothing of the currents but what your corks report. Two
games with the same level and harbor get the same welcome, and the same reply to every line, until a
cork's report differs. That leaves out how long a reply takes, and the seed, which is printed so
that you can play a sea again. That the program prints nothing else is only tested.

## For programmers

NOTES.md has the rules that a change has to keep. Before a change lands, both of these have to pass:

    stet prove --thorough
    stet test --thorough --scripts

### The code

| Files in src/ | What they do |
|-|-|
| main.stet, session.stet | They read each line, and carry out its command |
| command.stet, notation.stet | They parse a line, and spell patches, beaches and plans |
| rules.stet | It states the rules that session.stet is proved to keep |
| game.stet, chart.stet | They hold the hidden sea, what the player knows, and undo's history |
| help.stet, wording.stet, drawing.stet | They word the replies, and draw the chart |
| rehearsal.stet, advice.stet, replay.stet | They answer `plan`, `check` and `launch` |
| geometry.stet, sea.stet, voyage.stet | They say how corks and the duck move |
| puzzle.stet, currents.stet, routes.stet | They deal a fair sea |
| proofs/ | It has the lemmas, and the proofs about undo and the secret |

The searches are given the reports, and never the real sea. Read them in this order:
1. fates.stet says what it means for a sea to fit, and search.stet finds one that does.
2. hints.stet asks that search for a sea without each arrow.
3. halts.stet says where a drift halts, if some patches are stops. sketch.stet, with its parts in
   sketch/, finds a sea that fits and has the wanted halts.
4. foretelling.stet uses both searches to look for a sea that gives a cork another fate.
5. courses.stet lists the halts that a plan's voyage could have, and verdict.stet looks for a sea
   with a winning course and for one with a losing course.

### The tests

A module's own tests are beside it. Those that play the game are in src/tests/, with a file for each
subject, and one of them plays the first game above. src/model.tests plays generated games on every
level beside a plain model of the rules, and compares the replay, each chart and the lines below it.
src/plain.tests tries every current on a 3 by 3 sea, and `check`'s verdict, first doubt and advice
are compared with that. test/run.sh times some hard checks on the ocean.

The spec functions and the plain models look like copies of the code that they check. Keep them
apart from it, so that one slip can't change both.

### Speed

Most answers take a few thousandths of a second. The slowest that was found takes about 0.3 s on an
idle AMD EPYC server, and a slower machine may take two or three times as long. With
`--level ocean --seed 169523`, it's the last of these:

    cork B6
    cork F6
    cork C6
    cork D3
    cork A5
    cork B3
    cork A4
    cork B4
    cork C3
    cork D2
    plan A6 D6 e D5 n F3 w
    check

It came from hunts that varied the corks and plans on the oceans with the longest drifts, of the
million that a random game can deal. They weren't exhaustive, so there may be slower answers. After
a change to a search, hunt again. This fails if an answer takes over half a second:

    stet build slow/hunt.stet -o tmp/hunt && tmp/hunt --time 10m
