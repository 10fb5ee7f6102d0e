#!/bin/sh
# Keeps games in real files with the built program, $PROGRAM. It runs in an empty folder.
set -eu

fail() { echo "$1"; exit 1; }

# Without --game, no file is made.
printf 'h3\nundo\n' | "$PROGRAM" --town 1 > /dev/null
[ -z "$(ls -A)" ] || fail "a game without --game left $(ls -A)"

# A game that's killed again and again ends just as one that's left alone.
mkdir games
"$PROGRAM" --game games/whole --town 3 -x medium -o medium > whole
for _ in 1 2 3 4 5 6 7 8; do
  code=0
  timeout -s KILL 0.05 "$PROGRAM" --game games/killed --town 3 -x medium -o medium > out || code=$?
  [ "$code" = 0 ] || [ "$code" = 137 ] || fail "a killed game was carried on with code $code"
done 2> errors
"$PROGRAM" --game games/killed --town 3 -x medium -o medium > out
cmp games/whole games/killed || fail "a killed game went another way"
[ "$(tail -n 1 out)" = "$(tail -n 1 whole)" ] || fail "a killed game had another route"

# A new file has the permissions that the umask leaves, and a save keeps any others.
mode() { ls -l games/modes | cut -c 1-10; }
(umask 022; "$PROGRAM" --game games/modes < /dev/null > out)
[ "$(mode)" = -rw-r--r-- ] || fail "a new file is $(mode)"
rm games/modes
cp games/whole games/modes
chmod 640 games/modes
echo 'back 0' | "$PROGRAM" --game games/modes -x human > out
[ "$(mode)" = -rw-r----- ] || fail "a saved file is $(mode)"

# Eight runs open one game, and then all move at once. Just one is shown, and that one is kept.
printf 'town 1\nX human\nO human\n' > start
cp start games/raced
mkdir runs
for column in a b c d e f g h; do
  {
    for _ in $(seq 600); do [ -e go ] && break; sleep 0.05; done
    echo "${column}1"
  } | "$PROGRAM" --game games/raced > "runs/$column" 2>&1 &
done
for _ in $(seq 600); do [ "$(cat runs/* | grep -c '^X to move:')" = 8 ] && break; sleep 0.05; done
touch go
wait
{ cat start; sed -n 's/^X draws \(..\)\.$/draw \1/p' runs/*; } | cmp - games/raced ||
  fail "the file doesn't have just the moves that were shown"
told=$(cat runs/* | grep -c "Something else has changed this file, so it wasn't overwritten.$")
[ "$told" = 7 ] || fail "$told of eight runs were told that the file had changed"

# Ten million blank lines are counted, and a line of ten million digits is read.
{
  printf 'town 1\nX human\nO human\n'
  head -c 10000000 /dev/zero | tr '\0' '\n'
  printf 'fold left '
  head -c 10000000 /dev/zero | tr '\0' 9
} > large
code=0
"$PROGRAM" --game large < /dev/null > out 2> errors || code=$?
[ "$code" = 2 ] && [ ! -s out ] || fail "a large bad file exited with $code"
grep -q "line 10000004: A flap can't be more than half" errors || fail "it got: $(cat errors)"

# Ten million digits aren't a number of folds, with --folds or without.
{ printf 'town 1\nX human\nO human\nfolds '; head -c 10000000 /dev/zero | tr '\0' 0; } > large
for option in '' '--folds=9'; do
  code=0
  "$PROGRAM" --game large $option < /dev/null > out 2> errors || code=$?
  [ "$code" = 2 ] && [ ! -s out ] || fail "a huge number of folds exited with $code"
  grep -q "line 4: Expected a move" errors || fail "it got: $(cat errors)"
done
