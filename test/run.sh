#!/bin/sh
# Plays the built program, $PROGRAM. It runs in an empty folder.
set -eu

expect_text() {
  grep -qF -- "$1" out || { echo "expected '$1', but got: $(cat out)"; exit 1; }
}

# On the largest sea, spend every cork with a hint after each, lose, and then win by the plan that
# the replay gave away.
for seed in 0 1 2 3 4 5 6 7 8 18446744073709551615; do
  {
    for patch in A1 C1 E1 B2 D2 C3 E3 B4 D4 A5 C5 E5 B6 F6 F2 D6 B1 D1 F1 A2 A3 F3 F4 A6 C6; do
      printf 'cork %s\nhint\n' $patch
    done
    printf 'plan A1\nlaunch\n'
  } | "$PROGRAM" --level ocean --seed $seed > out
  expect_text 'You have no corks left'
  expect_text 'You lose.'

  plan=$(sed -n 's/^One way to the harbor was: //p' out)
  printf '%s\nlaunch\n' "$plan" | "$PROGRAM" --level ocean --seed $seed > out
  expect_text 'You win.'
done

# A check gets two seconds of the processor, even in the unoptimized build that a plain
# `stet test --scripts` makes, which is about four times as slow. Each was slow for some search.
quick_check() {
  { printf 'cork %s\n' $2; printf 'plan %s\ncheck\n' "$3"; } > in
  (ulimit -t 2; "$PROGRAM" --level ocean --seed $1 < in > out) || { echo "sea $1 failed"; exit 1; }
  expect_text "$4"
}

quick_check 417523 'A5 D6' 'A2 E4 w C6 n F5 s' "can't win"
quick_check 755219 'F6 F2 B3' 'A5 F1 e A2 s A1 s' "can't win"
quick_check 805770 'A5 B6' 'A1 E3 s D6 e D1 e' "can't win"
quick_check 431560 'F5 B1 B6 F1' 'A1 B2 e E1 w F3 s' "can't win"
quick_check 683571 'C1 D1 C3 E1 D3' 'A3 D5 w A1 s C1 w' "can't win"
quick_check 536279 'A4' 'A4 F5 s E1 w A1 s' "can't win"
quick_check 69897 'A1 C2 A4 A6 F2 B4 B1 B3' 'A5 F6 w D6 w E4 w' "can't win"
quick_check 158945 'C4 B6 C5 D6 F2 C3 C6' 'A6 A3 e A5 e D1 s' 'The first doubt is at A6.'
quick_check 892658 'A5 E6 C5' 'A6 E5 w D3 w E2 w' "can't win"
quick_check 169523 'C5 A6 B1 B2' 'A1 D5 n E4 n C4 n' "can't win"
quick_check 923579 'D1 B2 B1' 'A1 F2 w C2 s E4 w' "can't win"
quick_check 335062 'C1 D1' 'A4 F3 n F1 w E6 n' "can't win"
quick_check 169523 'C5 A6 B1 B2' 'A1 F1 s F2 s F3 s' 'The first doubt is at A1.'
quick_check 169523 'D2 B6 A4 A6 F1 C6 A3' 'A6 E3 w D5 n F3 w' "can't win"
quick_check 207128 'D1 F1 F2 C5 D5 B5' 'A4 F3 w D4 n F6 w' "can't win"

# There's no limit to how far undo goes back.
moves=20000
{
  yes 'plan A1
plan A2' | head -n $moves
  yes undo | head -n $((moves + 1))
} | "$PROGRAM" --level ocean --seed 1 | grep -e '^Took back' -e 'nothing to undo' | uniq -c > out
expect_text "$moves Took back your last move: plan."
expect_text " 1 There's nothing to undo."

# A folder is input that can't be read.
code=0
"$PROGRAM" --seed 1 < . > /dev/null 2> out || code=$?
[ $code -eq 2 ] || { echo "expected exit code 2, but got $code: $(cat out)"; exit 1; }
expect_text 'bath-duck: '
