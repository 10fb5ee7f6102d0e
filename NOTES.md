# Notes

## Rules that must always hold
1. Every square of the map is in the folded sheet exactly once. A fold lays its flap down as a mirror
   image, with its layers in the opposite order, and moves nothing else.
2. No win is named, even in a preview, without a continuous route through the winner's three
   landmarks, and the route is printed. Whoever has such a route is never overlooked, though `look`
   names no winner.
3. No fold, and no other move, breaks a connection that's already made.
4. Nobody draws on a square that's taken or has ever been covered, even if a later fold turns it to
   the top.
5. Nobody folds more often than their own number allows, the computer included. A fold that's taken
   back returns to the player who spent it.
6. Both players always have a way left to link their landmarks, so every game ends with a winner. A
   street is shared just when it would cut the rival off. A fold is refused just when it would cut a
   player off, even if it would win, or its maker has none left, or its flap is more than half of the
   sheet.
7. What `try` says is what the move then does: the same refusal, sharing, winner and route.
8. Only a move that's allowed, `undo` or `back` changes the game, and `back` names exactly the moves
   that it takes back.
9. A saved game opens as exactly the game that was left, and no file leads to a position that legal
   play couldn't reach.
10. A move or a taking back is saved before it's shown. If the program is killed or a save fails, the
    file is whole, from before that change or after it.
11. Only the file that `--game` names is ever read or written. It's written only when a game begins or
    its moves change, and never once it has been refused. A save overwrites nothing but what its run
    last read or wrote, within the limit that README.md gives.

## Other rules
### Playing
- X moves first, and a player can't pass.
- Streets that only lie side by side on the folded sheet, as at a flap's loose edge, don't connect.
- A fold's width is a number above 0, counted from the edge of the sheet as it now lies. One that's
  more than half, by however much, is told so, unless its maker has no folds left and is told that.
- A refused or unreadable line costs no turn. Capitals and extra spaces are ignored.
- `undo` goes back to just before the last move of a side that a person now plays, and can be repeated.
- The N of `look` and `back` may have leading zeros, but no sign.
- After a win, `hint`, `try` and any street or fold are told how to play on, even a move that the
  rules would refuse.
- The computer looks 1, 3 or 6 turns ahead at its three levels, and 4 for a hint. It tries every
  move for its first turn, and follows up the 10 most promising after that. In the same town, the
  same moves get the same replies.
- The program exits with 0 after `quit`, the end of its input or a win between two computers, with 2
  for a wrong option or input that can't be read, and with 101 if its output can't be written.

### The game's file
- A file's first three lines are the town, X and O, in that order. If the file ends before them, the
  error names the line after its last, so an empty file is refused at line 1. A byte-order mark at the
  start is ignored.
- The `folds` line may say `3` or `3,3`, but has no space beside its comma. One in another form or
  place gets the error of any line that isn't a move.
- A file's moves are checked against its own numbers of folds, whatever `--folds` says. A bad line is
  reported ahead of a `--town` that doesn't match, and that ahead of a `--folds` that's too low.
- A save writes the whole file in the exact form, with what `-x`, `-o` and `--folds` gave, and without
  the moves that were taken back.
- A file has changed if any byte has, even if it still reads as the same game, or if it has appeared
  since a new game's run looked for one.
- A save waits for another run's save of the same file, however long that run is suspended.
