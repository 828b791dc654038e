# Notes

## Rules that must always hold

1. A cork's report is the truth, whether it's released, repeated or foretold: the exact beach and
   number of days that the hidden currents give, or "circles forever" only if it would never land.
   The beach's number is the one drawn beside it, and beside no other.
2. A hint calls an arrow certain only if every sea that fits my reports has that arrow.
3. Nothing that I pencil, erase or plan changes the sea.
4. I never get more corks or strokes than the level allows, and a refused command costs me nothing.
5. I never spend a cork, or am advised to, on a report that's already settled. Whenever I'm told how
   many corks I have, that's how many more I may release on patches that aren't foretold.
6. The replay shows what really happens: each day the duck follows the current or one of my strokes.
7. Every sea can be won, and the right corks make a winning route certain.
8. Until I launch, I learn nothing of the currents that doesn't follow from my reports, not even
   from a refused line, a `check` or a foretold cork.
9. The launch bears out what I was told. It sails the very plan that I'm told still stands, and goes
   just as I was told if every current on its way was called certain. A plan that's called sure to
   win does win, and one that I'm told can't win doesn't. It's called a gamble only if the seas that
   fit allow both.
10. The game goes on as if I had never made a move that I'm told was taken back, or typed a line that
    changed nothing. That includes what `undo` takes back next.
11. A quicker answer is the same answer. No search gives up on a hard question, or guesses at it.

README.md says what *fits* and *foretold* mean.

## Other rules

- A *move* is a line, other than `undo`, that changes the chart or the line below it, or a pencil
  mark that ink covers. So a plan with the same strokes in another order is one, since it's spelled
  differently below the chart. The same plan again, a free cork and a hint that inks nothing new
  aren't. `undo` shows the chart, and names the move's command below it.
- Ink appears only when a hint is asked for. It covers a pencil mark on the same patch, and the
  player is told once if the two disagree, and again if that hint is taken back and asked for anew.
- The line that names the plan that stands comes directly below a refusal, and spells the plan as it
  is below the chart. The answer to a free cork doesn't have it.
- Hints, `check` and foretold corks assume nothing about how seas are dealt. They allow any current
  on any patch, even two that meet head on, and the game doesn't say that every sea has an eddy and
  a current into the harbor.
- Every answer should come well inside two seconds, even on the ocean.
- Commas and any of Unicode's spaces part a line's words, and invisible characters (Unicode's
  default ignorable ones) are skipped. A line with no words gets no answer.
- A run is one game, and nothing is saved. The end of input ends it, and reveals nothing. It exits
  with 0 however the game ends, with 2 for a bad option or input that can't be read, with 101 if
  output can't be written, and with 141 if its pipe is closed.
