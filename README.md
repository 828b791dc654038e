# The Bath Duck's Chart

A puzzle for the terminal. A bath duck dreams of a distant harbor, but its chart is blank. Each
patch of water has one hidden current. Release your few corks, learn where and when each one lands,
and pencil in the arrows. Then commit your only duck to a launch point and a few paddle strokes.

    stet build
    tmp/main                          # a random sea
    tmp/main --level bath --seed 77   # a small one to learn on

| Level | Sea | Corks | Strokes |
|-|-|-|-|
| bath | 4 by 4 | 6 | 1 |
| bay (the default) | 5 by 5 | 10 | 2 |
| ocean | 6 by 6 | 15 | 3 |

## Playing

Type one command on each line. The chart needs a terminal that shows UTF-8.

| Command | What it does |
|-|-|
| `cork B3` or `c B3` | Releases a cork, and reports its beach and days, or that it circles forever |
| `pencil B3 e s` or `p B3 e s` | Pencils in an arrow (n, e, s or w), or a trail of them |
| `erase B3 C3`, `erase all` | Rubs out pencil marks |
| `hint` | Inks in every arrow that your reports force, as `[→]`. It's free |
| `plan A3 B3 e` | Plans to start at A3 and paddle east at B3, and tries that on your own arrows |
| `launch` | Commits the duck to the plan, replays the voyage and reveals the currents |
| `chart`, `help`, `quit` | Show the chart, show the rules, and leave |

Every move takes a day, including the last one, onto the beach. The duck starts in column A. A
stroke moves it one patch in any direction, in place of that day's drift.

This wins the small sea above, with a guess at the last patch:

    cork C2
    cork A1
    cork A2
    hint
    pencil D1 e
    plan A1 C1 e
    launch

## What's proved, and what isn't

Proved:
- A cork's report has the exact beach and days that the currents give, and says that it circles
  only if it would never land.
- A hint marks an arrow only if every sea that fits the reports has it, so it's always the true
  current. It also misses no such arrow.
- No move changes the sea, and a pencil mark changes nothing but the pencil marks.
- You never get more corks than the level allows, and a plan never has more strokes, or starts
  outside column A. A refused cork or plan changes nothing.
- Each day of the voyage follows your stroke, on the duck's first visit to that patch, or else the
  current. It ends on the beach that it reaches, or in a loop that it would never leave.
- No two beaches have the same number.

Checked on every deal: the sea can be won within the level's rules, and some choice of corks from
the supply makes every current on a winning route certain. Finding those corks is up to you.

Only tested: which patch lies in which direction, reading commands, the wording and drawing of
reports, charts and replays, trying a plan on your arrows, that nothing shown before the launch gives
the sea away, and that deals, hints and voyages finish. In trials on 20,000 seas of each level, no
deal or hint took more than 50 ms.
