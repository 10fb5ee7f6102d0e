# Notes

## Open questions about the spec
The brief leaves these open. Each has the answer that the program follows today.

1. **May a player be cut off for good?** No. With free blocking, three games in four between
   searching players were drawn in a trial, and two folds in half would bury the whole sheet. So a
   street on a square that the rival can't do without is shared by both players, and a fold that
   would leave either player without a way is refused, even one that would win. There are no draws.
2. **Can a flap be drawn on, now that it's face down?** Yes. The paper is thin, and ink shows on both
   sides. A street that's drawn on a flap joins its owner's street directly beneath it.
3. **Is a covered square open again if a later fold turns it to the top?** No. The brief says "no
   longer", so it stays buried.
4. **May the computer miss a forced win or loss that's within its depth?** Yes, rarely, even at the
   hard level, since it follows up only 10 moves after its first turn. Trying all would be slower.
5. **Should `fold left 5` be told that it's more than half?** Today a width above 4 isn't read as a
   move at all, so it gets the general "Type a square such as c4…".
6. **Should the program warn of a move that loses at once?** It doesn't. `try` shows "X needs 0
   streets" and names no winner, the list of allowed folds includes losing ones, and `help` doesn't
   mention them.
7. **Should `show` repeat the list of allowed folds?** It prints just the maps and the counts.

## Rules that must always hold
1. Every square of the map is in the folded sheet exactly once.
2. A fold lays its flap down as a mirror image, with its layers in the opposite order, and moves
   nothing else.
3. Nobody wins without a continuous route through their three landmarks, and the route is printed.
   Whoever has such a route is never overlooked.
4. No fold, and no other move, breaks a connection that's already made.
5. Nobody draws on a square that's taken, or that has ever been covered.
6. Nobody folds more often than they're allowed, the computer included.
7. Both players always have a way left to link their landmarks, so every game ends with a winner.
8. A street is shared only if the rival can't do without it. A fold is refused only if its maker has
   none left, its flap is more than half of the sheet, or it would leave a player without a way.

## Other rules
- X moves first. O's landmarks are X's turned half way around the map. A player's own landmarks are
  at least 6 steps apart, and at least 3 from the rival's.
- A player can't pass.
- If one move links both players' landmarks, whoever made it wins. A move that links only the
  rival's loses.
- Streets that only lie side by side on the folded sheet, as at a flap's loose edge, don't connect.
- A fold is counted from the edge of the sheet as it now lies. Any grid line can be creased, and the
  smaller side is the one that moves.
- A refused or unreadable line costs no turn. Capitals and extra spaces are ignored.
- `undo` goes back to just before the last move that a person made, and can be repeated.
- The computer looks 1, 3 or 6 turns ahead at its three levels, and 4 for a hint. It tries every
  move for its first turn, and follows up the 10 most promising after that. In the same town, the
  same moves get the same replies.
- The program exits with 0 after a win, `quit` or the end of its input, and with 2 for a wrong
  option or input that can't be read. It exits with 101 if its output can't be written.
