# The Bath Duck's Chart

A puzzle for the terminal. A bath duck dreams of a distant harbor, but its chart is blank. Each
patch of water has one hidden current. Release your few corks, learn where and when each one lands,
and pencil in the arrows. Then commit your only duck to a launch point and a few paddle strokes.

    stet build
    tmp/main                          # a random sea
    tmp/main --level bath --seed 77   # a small one to learn on

| Level | Sea | Corks | Strokes |
|-|-|-|-|
| bath | 4 by 4 | 6 | 1 |
| bay (the default) | 5 by 5 | 10 | 2 |
| ocean | 6 by 6 | 15 | 3 |

## Playing

Type one command on each line. The chart needs a terminal that shows UTF-8.

| Command | What it does |
|-|-|
| `cork B3` or `c B3` | Releases a cork, and reports its beach and days, or that it circles forever |
| `pencil B3 e s` or `p B3 e s` | Pencils in an arrow (n, e, s or w), or a trail of them |
| `erase B3 C3`, `erase all` | Rubs out pencil marks |
| `hint` | Inks in every arrow that your reports force, as `[→]`. It's free |
| `plan A3 B3 e` | Plans to start at A3 and paddle east at B3, and tries that on your own arrows |
| `check` | Says whether your reports make the plan sure to win, hopeless or a gamble. It's free |
| `launch` | Commits the duck to the plan, replays the voyage and reveals the currents |
| `undo` | Takes back your last move, unless it released a cork |
| `chart`, `help`, `quit` | Show the chart, show the rules, and leave |

Each step from a patch takes a day, including the last one, onto the beach. The duck starts in
column A. A stroke moves it one patch in any direction, in place of that day's drift.

A line that's refused or isn't understood costs you nothing. Your last accepted plan still stands,
and the answer names it, unless it's repeating or foretelling a cork's report.

The right corks always make a win certain, but other choices may leave you with a guess.

This wins the small sea above, with a guess at the last patch:

    cork C2
    cork A1
    cork A2
    hint
    pencil D1 e
    plan A1 C1 e
    launch

## Taking back a slip

A *move* is a line that changes something on the chart or in the line below it. Changing or erasing
a pencil mark counts, even where ink covers it. A line that changes nothing isn't a move, such as
`check`, a refused line, a free cork, the same plan again, or a hint that inks nothing new.

`undo` takes back your latest move, whole, and the game goes on as if you had never made it. It
shows the chart, and names the command below it:

    Took back your last move: erase.

Type it again to take back the move before that, and so on. An undo isn't itself a move, and there's
no redo.

**A cork that you've released is final.** You've read its report, so getting it back would give you
more corks than the level allows. `undo` goes back through any number of moves, but stops at your
latest cork:

    A cork can't be taken back, and neither can the moves before it.

## Free corks, and checking a plan

A sea *fits* if it gives all of your reports. Both features go by every sea that fits, and assume
nothing about how seas are dealt. Pencil marks and hints make no difference to them.

A patch is *foretold* if a cork from it would give the same report in every sea that fits. Such a
cork is free, even with none left, and changes nothing. Your count of corks is how many more you may
release on other patches. With `--level bath --seed 2`, after `cork B1`, the answer to `cork C2` is:

    Your reports already settle that, so no cork is spent.
    A cork from C2 would wash up on beach #5 after 3 days.

`check` judges the plan that stands, and changes nothing. The plan is sure to win if it reaches the
harbor in every sea that fits, by whatever route, and can't win if it does in none. Otherwise:

    Checking: plan A1 C1 east
    This plan is a gamble. The first doubt is at D1.
    Try a cork on D1.

To find the first doubt, it skips each stroke that the duck is sure to use next, and then follows
the forced currents to the first patch whose current isn't forced. The advice names the nearest
patch to that one that isn't foretold, with ties going to the first in reading order. It's left out
if you have no corks left, or every patch is foretold.

Most answers take a few hundredths of a second. The slowest that was found took about 0.4 s, or
0.6 s on a busy machine. It came from a hunt that varied the corks and plans on the oceans with the
longest drifts. With `--level ocean --seed 892658`, it's the last of these:

    cork A5
    cork E6
    cork C5
    plan A6 E5 w D3 w E2 w
    check

## What's proved, and what isn't

**The sea.** It's proved that a move goes one patch in the named direction, and reaches a beach
exactly at the coast. No line that you type changes the sea.

**Corks.** It's proved that a report has the exact beach and days that the currents give, and says
that a cork circles only if it would never land. The reply to `cork` ends with those words. The
number in it is the one drawn beside that beach, and no other beach has it. That proof stops at the
grid's lines: trimming and joining them, passing them the level's size, and what's written inside
each patch are only tested. That the number of corks you're told you have, by `help` or below the
chart, is how many more you may release is also only tested.

**Foretold corks.** It's proved that a cork is never spent on a foretold patch, and that the answer
ends with the true report, even with no corks left. Before a cork is spent or advised, two seas that
fit and give it different reports are found, and that's checked on every call. The rest of the
answer's words are only tested.

**Checks.** It's proved that a plan is called sure to win only if it wins in every sea that fits,
and is said not to win only if it wins in none, so the launch never belies either. It's called a
gamble only if the seas that fit allow both. That rule is checked on every call, by sailing the plan
in a sea of each kind. It's proved that a cork is advised only if you have one left, and never on a
foretold patch. Finding the first doubt, that the advice is measured from it and isn't left out, and
the line that names the plan, are only tested. The tests compare the verdict, the doubt and the
advised patch with trying every current on a 3 by 3 sea.

**Hints.** It's proved that an arrow is inked only if every sea that fits your reports has it,
whatever moves you've made, so it's always the true current. A hint also misses no such arrow.
Drawing the ink, and the "Now certain" line that names it, are only tested.

**Moves.** It's proved that:
- A cork is released unless its patch is foretold, as any with a report is, or the supply is spent.
  You never get more than the level allows.
- A plan is accepted exactly when it starts in column A and has no more strokes than the level
  allows, each on a patch of its own.
- Penciling and erasing set just the marks that they're given.
- Each command changes only its own part of the chart. One that's refused or isn't understood
  changes nothing.
- No reply is marked as the game's last but those to `quit` and to the launch of a plan.

**Undo.** It's proved that `undo` takes back any move but a cork, and leaves the whole game as it was
just before that move, including what the next `undo` would take back. Any other line that changes
nothing leaves the whole game as it was, and so does an `undo` that's refused. No line gives back a
cork or removes a report. The words of the answer and of the refusals are only tested.

**Plans.** It's proved that once a rehearsal says "Every current on the way is certain", launching
that plan sails the very voyage that was rehearsed, whatever you do in between. A rehearsal that
relies on your pencil is right if the marks that it relies on are. Spelling out the route, its end,
those marks and any unused strokes, and joining those lines into a reply, is only tested.

**The plan that stands.** It's proved that while you have a plan, the answer to any line that's
refused or isn't understood ends by naming it, but for a repeated or foretold cork's, and that
`check` judges and `launch` sails that very plan. How the plan is spelled, the reason above it, and
that no other answer has that line, are only tested.

**The voyage.** It's proved that each day follows your stroke, on the duck's first visit to that
patch, or else the current. It ends on the beach that it reaches, or in a loop that it would never
leave. The replay's words and its arrows are only tested.

**Fair seas.** It's proved that a sea that's dealt can be won within the level's rules, and that
every win takes all of the strokes and at least two days more than the sea is wide. Some choice of
corks from the supply makes every current on a winning route certain, though finding it is up to
you. These rules are checked on every deal, which grows seas until one passes, and the proof is that
those checks are enough. That some sea does pass, and that it has an eddy and a current into the
harbor, is only tested. So is that those corks still do it when some of them are foretold.

**The secret.** It's proved that two games with the same level and harbor get the same welcome, and
the same reply to every line, until a cork's report differs or the duck is launched. That leaves out
how long a reply takes, and the seed, which is printed so that you can play a sea again. That
src/main.stet prints nothing else, and stops at the last reply, is only tested.

**Finishing.** It's proved that following a cork, sailing and working out a hint never loop forever.
The other proofs cover the calls that return. That a deal, a check and the search for a foretold
report finish, and that nothing panics, is only tested. In trials on 50,000 seas of each level, the
slowest deal took about 50 ms. No search has a proved limit on its time, and no hint or cork that
was tried was as slow as the check above.

**Only tested,** besides the above: turning your words into a command and its marks, the names of
patches, and the rest of the wording. src/model.tests plays generated games on every level beside a
plain model of the rules, and compares the replay, each chart and the lines below it with the
model's.
