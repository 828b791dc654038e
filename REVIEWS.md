# Reviews

## 2027-01-07, at 594c916 (after `undo`)

**No bug was found.**

### What was tried

All of it was on the built program.

- The 20 cases in ticket.jsonl and turns.jsonl match exactly. The 14 in examples.jsonl match but for
  the help's new `undo` line.
- About 20,000 random games (1.4 million lines, with 198,000 moves undone) were compared with a
  separate model: charts, pencil, rehearsals, refusals, undo and the replay. Hints, free corks,
  verdicts, first doubts and advice were compared with a brute-force search of the seas that fit.
  Most were on the bath, and 600 on the bay or the ocean. The brute force gave up on about 1,000
  questions, nearly all on those two levels. No answer differed.
- 575,000 corks, hints and checks on the bay and the ocean, 60,000 ocean deals, and 74,000 checks
  in a hunt for slow ones gave no panic. The slowest check took 0.5 to 0.8 s, where README.md's
  slowest took 0.4 to 0.6 s. It's `--level ocean --seed 69897`, with `cork A6`, `cork E1`,
  `cork B1`, `plan A2 B5 w D4 w E3 w` and `check`.
- On seeds 0 to 999 of each level, setting the best plan and releasing each cork that `check`
  advised always ended in "sure to win", and then in a win.
- Odd input: CR LF, a byte order mark, NUL, bad UTF-8, invisible characters, no last newline, lines
  of 25 MB, the program's own output, bad options, closed input and a full disk.

### For the owner to decide

These are deliberate, and README.md or NOTES.md says so, but each could hurt a player. The examples
use `--level bath --seed 77`.

1. **A spent cork puts every earlier slip out of `undo`'s reach.** After `pencil A1 e e`,
   `erase all` and `cork C2`, `undo` answers "A cork can't be taken back, and neither can the moves
   before it.", and the marks are lost for good. The ticket counts a cork as a move, and asks for
   undo with no limit. Giving the cork back would make the supply endless, so refusing is fair. But
   the help says only "take back your last move", so a player who hasn't read README.md learns of
   this too late. NOTES.md gives the choices in its open question.
2. **Corks in the wrong places leave a guess.** Corks on A4, B4, C4, D4, D3 and A3 spend the supply,
   and `check` still calls the winning `plan A1 C1 e` a gamble from its first patch.

## 2027-01-07, at 64c6072 (a second look)

**No wrong answer, lost data or panic was found.** One `check` just misses the two seconds that its
ticket asked for. That's too slight to count as a bug, so it's listed for the owner below.

### What was tried

The last review's comparisons were mostly on the bath, so this one looked at the larger seas, at
speed, and at play on a terminal.

- **Slow answers.** All of the million oceans that a random game can deal were dealt, and ranked by
  their longest drift, which is at most 14 days. Corks and plans on those with the longest were then
  varied step by step, keeping whichever was slower. No hint or cork took more than about 0.25 s,
  and no check on the bay more than 0.02 s. Checks on the ocean are below.
- **The first doubt, with two or three strokes.** It relies on seas that the search finds, and that
  the game doesn't test. So that hunt ran on a scratch copy, which tested that each such sea gives
  the reports and has the wanted drifts. None was wrong, and nothing panicked, in 550,000 checks on
  the bay and 59,000 on the ocean (371,000 of them gambles), 4 million corks and 185,000 hints.
- **A terminal,** with the built program: each answer comes before the next line is typed. Backspace,
  an arrow key, Ctrl-D in and between lines, Ctrl-C, stopping and resuming, a resize signal,
  non-blocking input, and lines pasted past `launch` all behaved.
- **Sharing a sea,** with the built program: in 300 games with no `--seed`, the options printed at
  the end replayed the game exactly, and the plan that the loss revealed won.

### For the owner to decide

The last review's two points still stand.

1. **A `check` on the ocean can take over two seconds.** The ticket that added it (TICKET.md at
   d06bca0) says that every answer "should come within two seconds, even on the ocean". SPEC.md,
   README.md and NOTES.md set no limit, but README.md gives 0.4 to 0.6 s as the slowest found, which
   is now out of date. Each row is ten runs of the built program on an idle machine, with
   `--level ocean`, these corks, this plan and then `check`. Each answer is "This plan can't win."

   | Seed | Corks | Plan | Time |
   |-|-|-|-|
   | 169523 | C5, A6, B1, B2 | `plan A1 D5 n E4 n C4 n` | 2.0 to 2.7 s |
   | 923579 | D1, B2, B1 | `plan A1 F2 w C2 s E4 w` | 1.6 to 1.8 s |
   | 335062 | C1, D1 | `plan A4 F3 n F1 w E6 n` | 1.3 to 1.8 s |
   | 892658 (README.md's slowest) | A5, E6, C5 | `plan A6 E5 w D3 w E2 w` | 0.4 to 0.6 s |

   A player would seldom meet this. The first three seas have a drift of 13 or 14 days, as only 26
   of the million do, and the plans were picked to be slow. But the hunt wasn't exhaustive, and a
   seed above 999,999 may have a longer drift. Either the search should be faster, or README.md
   should give the new figure.
