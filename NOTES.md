# Notes

## Rules that must always hold

1. A cork's report is the truth: the exact beach and number of days that the hidden currents give,
   or "circles forever" only if it would never land.
2. A hint calls an arrow certain only if every sea that fits my reports has that arrow.
3. Nothing that I pencil, erase or plan changes the sea.
4. I never get more corks or strokes than the level allows, and a refused command costs me nothing.
5. The replay shows what really happens: each day the duck follows the current or one of my strokes.
6. Every sea can be won, and the right corks make a winning route certain.
7. Until I launch, I see nothing of the currents but what my corks reported. A refused line tells me
   nothing new about them.
8. If I'm told that every current on my plan's way is certain, its launch goes just as I was told.
9. The number in a report is the one drawn beside that beach, and beside no other.
10. The plan that I'm told still stands is the very one that `launch` would sail.
11. Whenever I'm told how many corks I have, that's how many more I may release on patches that
    aren't foretold.
12. A plan that's called sure to win does win, and one that I'm told can't win doesn't. It's called
    a gamble only if the seas that fit allow both.
13. I never spend a cork, or am advised to, on a report that's already settled. A foretold report is
    the true one.
14. Neither `check` nor a foretold cork tells me anything that doesn't follow from my reports.
15. Once I'm told that a move was taken back, the game goes on as if I had never made it.
16. A line that changes nothing makes no difference to what `undo` takes back.
17. A quicker answer is the same answer. No search gives up on a hard question, or guesses at it.

A sea *fits* if it gives all of my reports. A patch is *foretold* if a cork from it would give the
same report in every sea that fits. A *move* is a line, other than `undo`, that changes the chart or
the line below it, or a pencil mark that ink covers.

## Other rules

- A cork may start on any patch, and the duck starts in column A.
- A patch that already has a report takes no second cork. The report is repeated for free.
- A foretold cork's answer doesn't go on the chart, and asking again gets the same words.
- Every answer should come well inside two seconds, even on the ocean.
- A stroke names a patch, and not a day.
- A plan may have one stroke on each patch. A stroke is spent on the duck's first visit, and is
  wasted if the duck never gets there.
- A plan that's accepted replaces the old one, and one that's refused or mistyped leaves it standing.
  The duck may be launched on any plan, however uncertain, and `launch` doesn't ask first.
- While a plan stands, the answer to any line that's refused or isn't understood has one more line
  directly below it, such as "Your plan is still: plan A1 C1 east", with the plan spelled as it is
  below the chart. The exceptions are a repeated cork and a foretold one, whose answers end with the
  report.
- Every sea needs all of its level's strokes, and its best voyage takes at least two days more than
  the sea is wide.
- Every sea has an eddy, and the harbor's own patch flows to the harbor. The player isn't told,
  and hints, `check` and foretold corks don't rely on it: they allow any current on any patch, even
  two that meet head on.
- The right corks always make a win certain, but the supply isn't meant to make up for other
  choices, which may leave the player with a guess.
- The seed is shown before the launch, so that a sea can be shared. A player who looks it up in a
  second run spoils only their own game.
- Ink appears only when a hint is asked for. It covers a pencil mark on the same patch, and the
  player is told once if the two disagree, and again if that hint is taken back and asked for anew.
- A released cork is final, and `undo` stops there, as the help and the welcome warn. A repeated,
  foretold or refused cork isn't a move, so it doesn't stop `undo`.
- A plan with the same strokes in another order is a move, since it's spelled differently below the
  chart. So is a new pencil mark under ink.
- A loss shows one winning plan. Quitting, or the end of input, reveals nothing.
- Commas and any of Unicode's spaces part a line's words, and invisible characters (Unicode's
  default ignorable ones) are skipped. A line with no words gets no answer.
- A run is one game, and nothing is saved. It exits with 0 however the game ends, with 2 for a bad
  option or input that can't be read, with 101 if output can't be written, and with 141 if its pipe
  is closed.
