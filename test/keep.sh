#!/bin/sh
# Keeps games in real files with the built program, $PROGRAM. It runs in an empty folder.
set -eu

fail() { echo "$1"; exit 1; }

# Without --game, no file is made.
printf 'h3\nundo\n' | "$PROGRAM" --town 1 > /dev/null
[ -z "$(ls -A)" ] || fail "a game without --game left $(ls -A)"

# A game that's killed again and again ends just as one that's left alone.
mkdir games
"$PROGRAM" --game games/whole --town 3 -x medium -o medium > whole
for _ in 1 2 3 4 5 6 7 8; do
  code=0
  timeout -s KILL 0.05 "$PROGRAM" --game games/killed --town 3 -x medium -o medium > out || code=$?
  [ "$code" = 0 ] || [ "$code" = 137 ] || fail "a killed game was carried on with code $code"
done 2> errors
"$PROGRAM" --game games/killed --town 3 -x medium -o medium > out
cmp games/whole games/killed || fail "a killed game went another way"
[ "$(tail -n 1 out)" = "$(tail -n 1 whole)" ] || fail "a killed game had another route"

# Ten million blank lines are counted, and a line of ten million digits is read.
{
  printf 'town 1\nX human\nO human\n'
  head -c 10000000 /dev/zero | tr '\0' '\n'
  printf 'fold left '
  head -c 10000000 /dev/zero | tr '\0' 9
} > large
code=0
"$PROGRAM" --game large < /dev/null > out 2> errors || code=$?
[ "$code" = 2 ] && [ ! -s out ] || fail "a large bad file exited with $code"
grep -q "line 10000004: A flap can't be more than half" errors || fail "it got: $(cat errors)"

# Ten million digits aren't a number of folds, with --folds or without.
{ printf 'town 1\nX human\nO human\nfolds '; head -c 10000000 /dev/zero | tr '\0' 0; } > large
for option in '' '--folds=9'; do
  code=0
  "$PROGRAM" --game large $option < /dev/null > out 2> errors || code=$?
  [ "$code" = 2 ] && [ ! -s out ] || fail "a huge number of folds exited with $code"
  grep -q "line 4: Expected a move" errors || fail "it got: $(cat errors)"
done

# A number of ten million digits is past the last move.
for command in look back; do
  { printf '%s ' "$command"; head -c 10000000 /dev/zero | tr '\0' 9; } | "$PROGRAM" --town 1 > out
  grep -q "^There's no such move" out || fail "a huge number wasn't past the end for $command"
done
