# Reviews

## 2027-01-07, at 594c916 (after `undo`)

**No bug was found.**

### What was tried

All of it was on the built program.

- The 20 cases in ticket.jsonl and turns.jsonl match exactly. The 14 in examples.jsonl match but for
  the help's new `undo` line.
- About 20,000 random games (1.4 million lines, with 198,000 moves undone) were compared with a
  separate model: charts, pencil, rehearsals, refusals, undo and the replay. Hints, free corks,
  verdicts, first doubts and advice were compared with a brute-force search of the seas that fit.
  Most were on the bath, and 600 on the bay or the ocean. The brute force gave up on about 1,000
  questions, nearly all on those two levels. No answer differed.
- 575,000 corks, hints and checks on the bay and the ocean, 60,000 ocean deals, and 74,000 checks
  in a hunt for slow ones gave no panic. The slowest check took 0.5 to 0.8 s, where README.md's
  slowest took 0.4 to 0.6 s. It's `--level ocean --seed 69897`, with `cork A6`, `cork E1`,
  `cork B1`, `plan A2 B5 w D4 w E3 w` and `check`.
- On seeds 0 to 999 of each level, setting the best plan and releasing each cork that `check`
  advised always ended in "sure to win", and then in a win.
- Odd input: CR LF, a byte order mark, NUL, bad UTF-8, invisible characters, no last newline, lines
  of 25 MB, the program's own output, bad options, closed input and a full disk.

### For the owner to decide

These are deliberate, and README.md or NOTES.md says so, but each could hurt a player. The examples
use `--level bath --seed 77`.

1. **A spent cork puts every earlier slip out of `undo`'s reach.** After `pencil A1 e e`,
   `erase all` and `cork C2`, `undo` answers "A cork can't be taken back, and neither can the moves
   before it.", and the marks are lost for good. The ticket counts a cork as a move, and asks for
   undo with no limit. Giving the cork back would make the supply endless, so refusing is fair. But
   the help says only "take back your last move", so a player who hasn't read README.md learns of
   this too late. NOTES.md gives the choices in its open question.
2. **Corks in the wrong places leave a guess.** Corks on A4, B4, C4, D4, D3 and A3 spend the supply,
   and `check` still calls the winning `plan A1 C1 e` a gamble from its first patch.
