# Streets Across the Fold

A connection game on a paper town map, played at the terminal against the computer or a friend.
Link your three landmarks first. On each turn, draw one street or spend one of your three folds.

    stet build                          # writes tmp/main
    tmp/main                            # you're X, against the computer, in a random town
    tmp/main --town 1 -x hard -o human  # each side is human, easy, medium or hard

## Rules
- Your streets connect when they share an edge on the flat map, even under a flap, and when one lies
  directly on the other. A landmark counts as a street.
- A fold turns over up to half of the sheet. What it covers is buried for good. The paper is thin, so
  you can still draw on the flap, by its squares' names.
- Nobody can be cut off. A street that would do that is shared by both players, and a fold that
  would do it is refused, even one that would win. So there are no draws.
- A move that links both players wins for whoever made it. A move that links only your rival loses.
- In a join or a route, `~` is a step through a fold, as in `a4~h4`.

| Type | To |
|-|-|
| `c4` or `draw c4` | draw a street |
| `fold left 2` | fold 2 columns over from the left, or from the `right`, `top` or `bottom` |
| `try fold left 4` | see what a move would do, and whether it would be shared or end the game |
| `layers` | print every layer of the folded sheet |
| `show` | print the maps, the counts and the allowed folds again |
| `hint`, `undo`, `help`, `quit` | |

This game ends with a fold that lays X's landmark a4 on the street at h4:

    printf '%s\n' h3 b7 h4 c7 g4 c6 f4 c5 f5 c4 f6 d6 'fold left 4' | tmp/main --town 1 -o human

```
   FLAT                                  FOLDED
    a   b   c   d   e   f   g   h         e   f   g   h
1   ·   ·   ·   · ┊░░░ ░░░ ░░░ ░░░    1  ·/░ ·/░ ·/░ ·/░
                  ┊                      d1  c1  b1  a1
2   ·   ·  [O]  · ┊░░░ ░░░ ░░░ ░X░    2  ·/░ O/░ ·/░ ·/X
                  ┊             ┃        d2  c2  b2  a2
3   ·   ·   ·   · ┊░░░ ░░░ ░░░ ░x░    3  ·/░ ·/░ ·/░ ·/x
                  ┊             ┃        d3  c3  b3  a3
4  [X]  ·   o   · ┊░░░ ░x░━░x░━░x░    4  ·/░ o/x ·/x X/x
            ║     ┊     ┃                d4  c4  b4  a4
5   ·   ·   o   · ┊░░░ ░x░ ░░░ ░O░    5  ·/░ o/x ·/░ ·/O
            ║     ┊     ┃                d5  c5  b5  a5
6   ·   ·   o═══o ┊░░░ ░x░ ░░░ ░░░    6  o/░ o/x ·/░ ·/░
            ║     ┊     ┃                d6  c6  b6  a6
7  [O]══o═══o   · ┊░░░ ░X░ ░░░ ░░░    7  ·/░ o/X o/░ O/░
                  ┊                      d7  c7  b7  a7
8   ·   ·   ·   · ┊░░░ ░░░ ░░░ ░░░    8  ·/░ ·/░ ·/░ ·/░
                                         d8  c8  b8  a8
X joins: a4~h4
X wins: [h2]-h3-h4~[a4]~h4-g4-f4-f5-f6-[f7]
```

`[X]` is a landmark, `x` a street, `+` a shared street, `·` open and `░` buried. A link is `━` if it's
X's, `═` if it's O's and `─` if both can use it. On the folded sheet, `o/x` is a pile with an `o` on
top of an `x`, and the top square is named below it.

## What's proved
- Every square is in the folded sheet exactly once, and the paper never tears.
- A fold lays its flap down as a mirror image, with its layers reversed, and moves nothing else. It
  buries just what it covers, and a buried square stays buried.
- No move breaks a connection, so a route that exists stays a route. (`undo` goes back to an earlier
  position, and isn't a move.)
- A win is named, even in a preview, only with a continuous route through the winner's three
  landmarks. The check for a winner never misses such a route.
- A line that's read as `try` or `show`, or that's refused, never changes the game. Only `undo`, or
  the move that was read from the line, does.
- A street can be drawn on any square that's blank and not buried, and on no other. It changes only
  that square.
- Each player starts with three folds, each fold costs its maker one, and none is made without one.
- Nobody is ever cut off. After every move, both players have a way to link their landmarks, over
  their streets and the open squares.
- A street is its maker's alone, unless that would cut the rival off. Only then is it shared.
- A fold is refused only if its maker has none left, its flap is more than half of the sheet, or it
  would cut a player off. The reason that the rules give for a refusal is true.
- The words of a fold are read as that fold, for any width above 0 that's written in digits. Splitting
  a line into its words is only tested.
- A move that links both players wins for its maker.
- There are no draws. Every move uses up a square or a fold, and until somebody has won there's a
  square to draw on.
- Making a move and checking for a winner never panic or hang.
- A town's landmarks are at least 6 steps from their owner's others, and at least 3 from the rival's.
  A game starts on a flat sheet, with just those landmarks on it.
- The kind of line that's chosen between two squares says just who can use that link: X, O, both or
  neither. Its look and its place on the map are only tested.

These rest on short definitions of "steps", "share an edge", "face to face", "connect", "open", a
sheet's width and "a way" (src/way.stet), which are checked by examples and against plain models. No
proof covers the printed text, or the loop that takes turns and asks after each one who has won.

## What's checked as it runs
A game panics at its start if its town has two landmarks on one square, or one that's walled in. That
no town does is tested, by starting a game in all 1,304 that keep the distances above.

## What's only tested
- Both maps, the list of joins and `layers`, square by square against a plain model of paper, on
  random boards with up to six folds.
- The printed route. A referee follows random and computer games from their printed text alone, on
  that model, and checks each move, each flat map and each step of the route.
- That `try` says what the move then does: the same refusal, maps, sharing, winner and route, for
  every move of random games. That `show` prints all that began the turn, on every turn of them.
- That `help` states the rule for each way that a random game could end on its last turn.
- The number in "X needs 5 streets", against a plain model, and that it's 0 just when X is linked.
  The computer relies on it, but no rule does.
- That the route is a shortest one, against a search of every walk on random boards.
- The computer's search: that it takes a win that's one move away and, above the easy level, stops the
  rival's if it can. It can miss a win or a loss that's further off. Its moves go through the same
  rules as a person's.
- `undo`, also when it's repeated or the computer moved first, against a game of just the moves that
  still stand.
- That every number gives a town, the rest of reading commands, the turn loop and the other messages.
