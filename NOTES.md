# Notes

## Open questions about the spec
None.

## Rules that must always hold
1. Every square of the map is in the folded sheet exactly once.
2. A fold lays its flap down as a mirror image, with its layers in the opposite order, and moves
   nothing else.
3. No win is named, even in a preview, without a continuous route through the winner's three
   landmarks, and the route is printed. Whoever has such a route is never overlooked, though `look`
   names no winner.
4. No fold, and no other move, breaks a connection that's already made.
5. Nobody draws on a square that's taken, or that has ever been covered. A buried square stays
   buried, even if a later fold turns it to the top.
6. Nobody folds more often than they're allowed, the computer included. Each player has their own
   number, and a fold that's taken back returns to the player who spent it.
7. Both players always have a way left to link their landmarks, so every game ends with a winner.
   Nobody is cut off, even by a fold that would win.
8. A street is shared only if the rival can't do without it. A fold is refused only if its maker has
   none left, its flap is more than half of the sheet, or it would leave a player without a way.
9. What `try` says is what the move then does: the same refusal, sharing, winner and route.
10. `try`, `show`, `moves`, `look` and a refused line never change the game or its file.
11. A saved game opens as exactly the game that was left. A move or a taking back is saved before
    it's shown. If the program is killed or a save fails, the file is whole, from before that change
    or after it.
12. No file leads to a position that legal play couldn't reach. A file that's refused is untouched.
13. Without `--game`, no file is read or written.
14. A save never overwrites anything but what its run last read or wrote, within the limit that
    README.md gives.
15. `back` names exactly the moves that it takes back.

## Other rules
- X moves first. O's landmarks are X's turned half way around the map. A player's own landmarks are
  at least 6 steps apart, and at least 3 from the rival's.
- A player can't pass.
- A flap can be drawn on, though it's face down. A street that's drawn there joins its owner's street
  directly beneath it.
- A losing move is allowed with no question asked, and the list of allowed folds doesn't mark it.
  Only `try` warns of it.
- Streets that only lie side by side on the folded sheet, as at a flap's loose edge, don't connect.
- A fold is counted from the edge of the sheet as it now lies. Any grid line can be creased, and the
  smaller side is the one that moves.
- A fold that's wider than half, by however much, is told so, unless its maker has no folds left and
  is told that instead. A width of 0, a negative one or a word isn't read as a fold at all.
- A refused or unreadable line costs no turn. Capitals and extra spaces are ignored.
- `undo` goes back to just before the last move of a side that a person now plays, and can be
  repeated. Moves that are taken back are gone, from the file too.
- The N of `look` and `back` may have leading zeros, but no sign.
- After a win, a line that isn't understood still gets the general line, and any street or fold that
  is understood is told how to play on, even one that the rules would refuse.
- A file's first three lines are the town, X and O, in that order. If the file ends before them, the
  error names the line after its last, so an empty file is refused at line 1. A bad line is reported
  ahead of a `--town` that doesn't match, and that ahead of a `--folds` that's too low. A byte-order
  mark at the start is ignored.
- A file's `folds` line may have blank lines before it, and may say `3` or `3,3`, but has no space
  beside its comma. One in another form or place gets the error of any line that isn't a move.
- A `--folds` below what a player has already spent in the saved game is refused, with how many they've
  spent. To leave a player with none, give just that number.
- A file's moves are checked against its own numbers of folds, whatever `--folds` says.
- What's given by `-x`, `-o` and `--folds` reaches an existing file only when its moves next change.
  That save also puts a handwritten file in the exact form.
- A file has changed if any byte has, even if it still reads as the same game. A new game's first save
  is refused too, if a file has appeared since the run looked for one.
- A save waits for another run's save of the same file, however long that run is suspended.
- The computer looks 1, 3 or 6 turns ahead at its three levels, and 4 for a hint. It tries every
  move for its first turn, and follows up the 10 most promising after that. So it may now and then
  miss a forced result two moves off. In the same town, the same moves get the same replies.
- The program exits with 0 after `quit`, the end of its input or a win between two computers. It
  exits with 2 for a wrong option, input that can't be read, a file that's refused or has changed,
  or a failed save, and with 101 if its output can't be written.
