#!/bin/sh
# Plays whole games with the built program, $PROGRAM. It runs in an empty folder.
set -eu

fail() { echo "$1"; exit 1; }

# The hardest level beats the easiest from either side, and the route has three landmarks.
"$PROGRAM" --town 1 -x hard -o easy > first
"$PROGRAM" --town 2 -x easy -o hard > second
tail -n 1 first | grep -q '^X wins: \[.*\[.*\[.*\]$' || fail "hard lost as X: $(tail -n 1 first)"
tail -n 1 second | grep -q '^O wins: \[.*\[.*\[.*\]$' || fail "hard lost as O: $(tail -n 1 second)"
cat first second | grep -q '^[XO] folds ' || fail "the computer never folded"

# A very long line, and one that isn't UTF-8, are refused like any other mistake.
{ head -c 10000000 /dev/zero | tr '\0' a; printf '\n\377\376\nc4\n'; } | "$PROGRAM" --town 1 > out
[ "$(grep -c '^Type a square' out)" = 2 ] || fail "bad lines weren't refused"
grep -q '^X draws c4' out || fail "the game didn't go on after bad lines"

# A width of ten million digits is too wide, whether it's made or tried.
for command in 'fold' 'try fold'; do
  { printf '%s left ' "$command"; head -c 10000000 /dev/zero | tr '\0' 9; printf '\nc4\n'; } |
    "$PROGRAM" --town 1 > out
  grep -q "^A flap can't be more than half" out || fail "a huge width wasn't too wide for $command"
  grep -q '^X draws c4' out || fail "a huge width cost a turn for $command"
done

# A number of ten million digits is past the last move.
for command in look back; do
  { printf '%s ' "$command"; head -c 10000000 /dev/zero | tr '\0' 9; } | "$PROGRAM" --town 1 > out
  grep -q "^There's no such move" out || fail "a huge number wasn't past the end for $command"
done

# Input that can't be read, such as a folder, exits with 2.
code=0
"$PROGRAM" --town 1 < . > out 2> errors || code=$?
[ "$code" = 2 ] && grep -q '^streets: ' errors || fail "unreadable input exited with $code"

# Over pipes, the prompt arrives before the program waits for an answer.
mkfifo typed printed
timeout 30 "$PROGRAM" --town 1 < typed > printed &
exec 3> typed 4< printed
while read -r line <&4 && [ "$line" != "X to move:" ]; do :; done
[ "$line" = "X to move:" ] || fail "no prompt arrived"
echo quit >&3
read -r line <&4
[ "$line" = "The game is unfinished." ] || fail "quit got: $line"
wait $!
