# Reviews

## 2027-01-08: an independent review
One bug was found, in the flat map, and fixed. None was found in the rules.

### What was tried
- 2,000 random games with refusals and undos, and 280 between computers, through the built program.
  A separate model of the rules agreed with every square of both maps, every join, count of streets,
  list of folds, refusal and winner, and found each route to be continuous and a shortest one.
- 90 games each at the hard level and at a hint's depth, against a full search for forced wins in
  two moves. The hard level's slowest move took 3 s.
- Odd options and lines, CR LF, a byte-order mark, a 40 MB line, 10,000 undos, the program piped into
  itself, closed input and output, a full disk, and Ctrl-C and Ctrl-D at a terminal.
- `stet test --for 5m`, and the guards that `stet review --guards` lists. None failed.

### The bug
`--town 67 -x medium -o hard` ends with O's win over the shared streets b8 and c8. The link between
them is both players', but it was drawn with X's line, so O's route looked broken. That happened in
71 of O's 112 wins in 200 games between medium computers. Such a link now has a line of its own.

### For the owner to decide
These have since been settled: 1 to 4 as they stood, and 5 to 7 by a change. Moves are typed with
`-o human`.

1. **A winning fold can be refused.** In town 912, after `a4, h3, f1, h2, fold right 4`, O's
   `fold bottom 3` would link O's landmarks, and is refused since it would cut X off. A fold like that
   was there to be tried in 129 of those 200 games, and 177 had a shared street, so both rules shape
   most games. The alternative is to allow a fold that wins at once.
2. **A flap can be drawn on.** In town 1, `fold left 4, a1` is accepted, though a1 is face down. The
   alternative is paper with ink on one side, where only squares that face up are open.
3. **A buried square stays shut when it's on top again.** In town 12, after
   `fold top 1, b4, fold left 1, c4, fold bottom 1`, b8 is on top and is refused. It's marked `░`, so
   the map doesn't mislead. The alternative is to open it again.
4. **The hard level missed a forced result in 3 of 90 games.** With `-x medium -o hard` in town 67, it
   draws b4 on turn 28, where `fold left 2` wins in two moves, and wins later. In towns 55 and 73,
   turns 32 and 34 let X win in two moves, where e1 and h8 wouldn't have. The alternative is to
   follow up every move when a player is nearly linked, which takes longer.
5. **`fold left 5` isn't told why it's refused,** though `fold left 4` on a narrower sheet is.
6. **A move can lose at once, with no warning.** In town 34, after
   `fold right 4, fold right 1, h5, g5, g2, h8, g4, h2, h6, g1, h7`, O's `g3` is shared and wins for X.
   The alternative is for `try` to name the winner, and for `help` to give the rule.
7. **`show` doesn't repeat the allowed folds.** They're printed once, at the start of the turn.

### What the claims permit
- `Game.new` could have started on any board, even one with two landmarks on a square. It now claims
  a flat, empty sheet in the town that it's given.
- `find_route` may return any route, however long, and no claim covers the computer's choice. Each
  now has a test on generated positions.
- `streets_needed` may return any number for a player who has a way, even 0. That would mislead the
  players and the computer, but couldn't change who wins. It's tested against a model, and a proof
  that it equals that model is still open.
- `Town.numbered` isn't proved to end. It ended for each of 825,643 numbers.
- `stet prove` assumes that `Board.folded` returns where a claim calls it. That's no gap, since the
  move makes the same call and is proved to return.

## 2027-01-08: a second review, after `--game` and `--folds`
No bug was found.

### What was tried
- 1,000 random kept games with 0 to 9 folds each, reopened up to six times, often with a new `--folds`.
  That was 131,000 lines of moves, `try`, `show`, `look`, `undo` and `back`. A separate model of the
  rules agreed with both maps, every count, list of folds, refusal and winner, and the file's text,
  and found each route to be continuous.
- 150 games between computers with uneven folds, all legal. The slowest whole game took 12 s. In 400
  late positions, `hint` missed no win in one move, and allowed none that it could stop.
- 362 real kills in 25 games, each carried on to the same end, and a save that fails.
- A file cut at every byte, written by hand, doubled, replaced or removed during play, or reached
  through a link. Odd file names and options, closed or full output, and the program piped into itself.

### For the owner to decide
These have since been settled: 1 and 2 by a change, 3 by a warning in README.md, and 4 as it stood.
NOTES.md or README.md allowed each of them, but the first three could lose moves with no warning.

1. **A save overwrites whatever is in the file by then.** Start `--town 1 -o human --game g` and leave
   it at the prompt. In a second terminal, play `h3, b7, h4, c7` with `--game g`, and quit. Now type
   `a1` in the first: g holds only `draw a1`, and neither run says anything. Any other file that's
   moved to that name is overwritten too. The alternative is to stop with an error if the file has
   changed since this run last read or wrote it.
2. **`back 1` can be taken for "back one move", and can't be undone.** With `--town 1 -o human --game g`,
   after `h3, b7, h4, c7, g4, c6, f4, c5`, it drops seven moves from the game and the file at once,
   and prints only the earlier position. The alternative is to list the moves that were dropped, or to
   keep them until another is made.
3. **A file that's cut short can open as another game.** Saving never cuts one, but a bad copy could.
   Cut at the end of a line, it opens at an earlier move, and the only sign is "Carrying on after
   move N". Cut inside `folds 4,1`, it can give O four folds. The alternative is a closing line, which
   handwritten files would need too.
4. **`--folds` can't go below what's been spent,** which is the open question in NOTES.md. In town 1,
   after X's `fold left 4`, `--folds 0,4` exits with 2 and leaves the file alone, so nothing is lost.
   The ticket could also be read as opening that game, with no folds left for X.

### What the claims permit
These three slips were made together in a copy, and `stet prove` still passed. None is in the program.
- A file that isn't a game is treated as missing, and so is replaced by a new game. The claim protects
  only a file that has been refused.
- `--folds 4,12` is read as `4,1`. The claim is about the function that reads the numbers, and not
  about the text that it's handed.
- The computer panics while it chooses a move. The claim of no panics covers only the rules.

## 2027-01-08: a third review, of what the second left out
No bug was found.

### What was tried
- 4,200 runs and 12 hard games against the program as it was before `--folds`, with damaged files in
  over half of the runs. Output, errors, exit codes and files were the same, but for the line in `help`.
  Every refused file was untouched.
- 10,000 random games with 9 folds each, covering all 1,304 towns, with up to 11 folds and piles of 42.
  A separate model agreed with `layers` and the joins after every move, and with each count in `moves`.
- 3,080 games between computers, to see whether the levels and the handicap work. With three folds
  each, medium beat easy in 185 of 200, and hard beat medium in 61 of 80. Between medium computers, X
  won 88 of 200 with three each, 170 with `--folds 4,1` and 36 with `1,4`.
- Play through a live pipe a byte at a time, non-blocking input and output, and a terminal that's
  suspended, resized or closed during a game.
- Eight runs saving one file at once, while it was opened 805 times and was always whole. A save that's
  cut short by a size limit, a folder renamed during play, a dangling link, a name of 255 bytes, a
  UTF-16 file and the largest town number.
- Not tried: a file or folder that the player may not write, since the review ran as root.

### For the owner to decide
This follows from the rules as written, and has since been settled by a warning in README.md.

1. **With `--folds 0`, O can usually win just by copying X.** O's landmarks are X's turned half way
   around, so O can answer each street with the opposite one: h8 for a1, f5 for c4. With
   `--town 1 -x hard -o human --folds 0`, that wins on move 58, with a shared street that links both
   players. In towns 0 to 99, copying beat the hard level 73 times, always by a move that linked both,
   and beat medium 85 times and easy 90. Between medium computers, X won only 27 of 200 games with no
   folds, against 122 with one each and 110 with two. So `--folds 0` looks even, but favors O. The
   alternatives are to say so in README.md, or to give a move that links both to X when neither player
   started with a fold.
