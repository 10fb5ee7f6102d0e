# Streets Across the Fold

A connection game on a paper town map, played at the terminal against the computer or a friend.
Link your three landmarks first. On each turn, draw one street or spend one of your folds.

    stet build                          # writes tmp/main
    tmp/main                            # you're X, against the computer, in a random town
    tmp/main --town 1 -x hard -o human  # each side is human, easy, medium or hard
    tmp/main --folds 4,1                # a handicap: X has four folds, and O has one
    tmp/main --game g.txt               # keep the game in g.txt, or carry on the one that's there

## Rules
- Your streets connect when they share an edge on the flat map, even under a flap, and when one lies
  directly on the other. A landmark counts as a street.
- Each player has three folds, unless `--folds` gives X's number and O's, or one for both, as in
  `--folds 2`. Each is one digit, from 0 to 9.
- `--folds 0` looks even, but a game with no folds favors O. O's landmarks are X's turned half way
  around, so O can answer each street with the one opposite, such as h8 for a1, and X has no fold to
  break the pattern. Such a game usually ends with a shared street of O's that links both players, and
  so wins for O. Copying beat the medium level in 85 of towns 0 to 99.
- A fold turns over up to half of the sheet. What it covers is buried for good. The paper is thin, so
  you can still draw on the flap, by its squares' names.
- Nobody can be cut off. A street that would do that is shared by both players, and a fold that
  would do it is refused, even one that would win. So there are no draws.
- A move that links both players wins for whoever made it. A move that links only your rival loses.
- In a join or a route, `~` is a step through a fold, as in `a4~h4`.

| Type | To |
|-|-|
| `c4` or `draw c4` | draw a street |
| `fold left 2` | fold 2 columns over from the left, or from the `right`, `top` or `bottom` |
| `try fold left 4` | see what a move would do, and whether it would be shared or end the game |
| `layers` | print every layer of the folded sheet |
| `show` | print the maps, the counts and the allowed folds again |
| `undo` | take back a person's last move, and the computer's reply |
| `moves` | list the moves so far, with the streets that each player then needed |
| `look 3` | see the game as it stood after move 3. Move 0 is the start |
| `back 3` | take back every move after move 3, with the folds that they spent |
| `hint`, `help`, `quit` | |

This game ends with a fold that lays X's landmark a4 on the street at h4:

    printf '%s\n' h3 b7 h4 c7 g4 c6 f4 c5 f5 c4 f6 d6 'fold left 4' | tmp/main --town 1 -o human

```
   FLAT                                  FOLDED
    a   b   c   d   e   f   g   h         e   f   g   h
1   ·   ·   ·   · ┊░░░ ░░░ ░░░ ░░░    1  ·/░ ·/░ ·/░ ·/░
                  ┊                      d1  c1  b1  a1
2   ·   ·  [O]  · ┊░░░ ░░░ ░░░ ░X░    2  ·/░ O/░ ·/░ ·/X
                  ┊             ┃        d2  c2  b2  a2
3   ·   ·   ·   · ┊░░░ ░░░ ░░░ ░x░    3  ·/░ ·/░ ·/░ ·/x
                  ┊             ┃        d3  c3  b3  a3
4  [X]  ·   o   · ┊░░░ ░x░━░x░━░x░    4  ·/░ o/x ·/x X/x
            ║     ┊     ┃                d4  c4  b4  a4
5   ·   ·   o   · ┊░░░ ░x░ ░░░ ░O░    5  ·/░ o/x ·/░ ·/O
            ║     ┊     ┃                d5  c5  b5  a5
6   ·   ·   o═══o ┊░░░ ░x░ ░░░ ░░░    6  o/░ o/x ·/░ ·/░
            ║     ┊     ┃                d6  c6  b6  a6
7  [O]══o═══o   · ┊░░░ ░X░ ░░░ ░░░    7  ·/░ o/X o/░ O/░
                  ┊                      d7  c7  b7  a7
8   ·   ·   ·   · ┊░░░ ░░░ ░░░ ░░░    8  ·/░ ·/░ ·/░ ·/░
                                         d8  c8  b8  a8
X joins: a4~h4
X wins: [h2]-h3-h4~[a4]~h4-g4-f4-f5-f6-[f7]
The game is over:
```

`[X]` is a landmark, `x` a street, `+` a shared street, `·` open and `░` buried. A link is `━` if it's
X's, `═` if it's O's and `─` if both can use it. On the folded sheet, `o/x` is a pile with an `o` on
top of an `x`, and the top square is named below it.

## Going back over a game
`moves` prints a line for each move that still stands, and `look` and `back` take its number:

    1. X draws h3. Needs: X 9, O 10.
    2. O draws c4. Needs: X 10, O 9.

`back 1` goes back to move 1, and not back by one move. It first prints what it took back, the
computer's moves too, so that you can type them again, one to a line:

    Took back 3 moves: draw c4, draw h4, fold top 2.

Play then goes on from there, even if it's the computer's turn.

If a person plays either side, a win doesn't stop the program. At "The game is over:", `show` repeats
the maps and the route, `moves` and `look` let you study the game, and `undo` or `back N` lets you play
on. `quit` leaves. Two computers stop at the win.

## Keeping a game
`--game FILE` saves a new game at once, and again after every move and every taking back:

    town 1
    X human
    O medium
    folds 4,1
    draw h3
    fold left 4

The `folds` line has the numbers that the players started with, and is left out if both are 3.

If FILE exists, that game goes on, even a finished one, and `undo` reaches back through its moves. `-x`
and `-o` replace the saved players, and `--folds` the saved numbers, so a lopsided game can be evened up
halfway. The moves stand, and the folds that they spent count against the new numbers. The file is
rewritten only when the moves change.

You can write a file by hand. Capitals, extra spaces, blank lines and Windows line ends are ignored,
`folds` may have just one number, and a move may be in any form that the prompt takes. The program exits
with 2, and leaves the file alone, if it can't be read, `--town` names another town, `--folds` gives a
player fewer than they've already spent, or a line is missing, isn't understood, is a refused move or
follows a win:

    streets: g.txt: line 6: e1 is buried, and can't be drawn on.

A file that was cut short, as by a bad copy, can't be told from a handwritten one, so it may open as
another game. Cut at the end of a line, it opens at an earlier move. Cut after `folds 4` in
`folds 4,1`, it has no moves, and gives O four folds. So after copying a file, check that the N in
"Carrying on after move N" is the move that you left it at. If that's 0, check the counts of folds too.

A failed save also stops the program with 2. If that happens or the program is killed, the file is
whole, from before that change or after it.

A save only replaces exactly what its run last read or wrote. If another run or another program has
put anything else there, the file is left alone, the move or the taking back isn't shown, and the
program exits with 2:

    streets: g.txt: Something else has changed this file, so it wasn't overwritten.

Start it again to carry on from what's there now. A file that has been removed is made again, and one
that can no longer be read is a failed save.

Runs on one machine take turns to save, so they can't miss each other. But if another program, or a
run on another machine, writes the file in the instant between a save's last look and its replacing
the file, that write can be lost. The file is still whole.

## What's proved
The proofs cover the rules and the record of a game. They don't cover the printed text, the computer's
choice of move, or the loop that takes turns and asks after each one who has won. Nor do they cover
reading options, commands and a file's text, except as said below. Those jobs are only tested.

### The paper
- Every square is in the folded sheet exactly once, and the paper never tears.
- A fold lays its flap down as a mirror image, with its layers reversed, and moves nothing else. It
  buries just what it covers, and a buried square stays buried.
- A game starts on a flat sheet, with just its town's landmarks on it. Each is at least 6 steps from its
  owner's others, and at least 3 from the rival's.

### Moves
- A street can be drawn on any square that's blank and not buried, and on no other. It changes only
  that square.
- A street is its maker's alone, unless that would cut the rival off. Only then is it shared.
- A fold is refused only if its maker has none left, its flap is more than half of the sheet, or it
  would cut a player off. The reason that the rules give for a refusal is true.
- Nobody is ever cut off. After every move, both players have a way to link their landmarks, over
  their streets and the open squares.
- No move breaks a connection, so a route that exists stays a route. (`undo` and `back` go to an
  earlier position, and aren't moves.)
- Once a line is split into words, a fold such as `fold left 2` is read as that fold, for any width
  above 0 that's written in digits.
- The link that's chosen for two neighbors on the flat map says just who can use it: X, O, both or
  neither.

### Winning
- A win is named, even in a preview, only with a continuous route through the winner's three
  landmarks. The check for a winner never misses such a route.
- A move that links both players wins for its maker.
- There are no draws. Every move uses up a square or a fold, and until somebody has won there's a
  square to draw on.
- The rules never panic or hang when they apply a move or check for a winner.

### Numbers of folds
- A player always has the folds that they were given, less those that they've made so far, and can't
  fold with none left. So a fold that's taken back returns to its maker.
- A game, new or saved, is played with the numbers that were read from `--folds`. The function that
  reads them takes only one digit, or two around a comma. That it's three each by default is only tested.
- Giving a game new numbers of folds changes none of its moves or maps. It's refused if a player has
  already spent more than their new number, and never otherwise.

### Going back, and keeping a game
- Of the lines that you type, only a move that's allowed, `undo` or `back` changes the game or its file.
  So a line that's read as `try`, `show`, `moves` or `look`, or that's refused, never does.
- Going back to a move restores the game just as it stood then, folds included. That `undo` asks for the
  right move is only tested.
- A line that's read as `back N`, and takes anything back, leaves just the first N moves, and prints a
  line made from just the others. That line's wording is only tested.
- No file leads to a position that legal play couldn't reach. Every position in a game comes from its
  town's start by moves that the rules allow, and no move follows a win.
- A town's number, the starting numbers of folds and the moves decide every position. That a saved file
  brings these back, along with the players, is only tested.
- With `--game`, a move is saved before it's reported, and a taking back before the next turn begins.
  Without it, no file is read or written.
- Every save is asked to go ahead only if the file is missing, or holds what that run last read or
  wrote. The comparing is done by Stet's library, and is only tested.
- Once a file has been refused, it isn't written. That a bad or unreadable file is refused, and isn't
  replaced by a new game or let through by `--folds`, is only tested.

The proofs take on trust the short definitions of "steps", "share an edge", "face to face", "connect",
"open", a sheet's width and "a way" (src/way.stet). Those are checked by examples and against plain
models.

## What's checked as it runs
A game panics at its start if its town has two landmarks on one square, or one that's walled in. That
no town does is tested, by starting a game in all 1,304 that keep the distances above.

## What's only tested
- Both maps, the list of joins and `layers`, square by square against a plain model of paper, on
  random boards that are folded as far as the paper goes.
- The printed route. A referee follows random and computer games from their printed text alone, on
  that model, and checks each move, each count of folds, each flat map and each step of the route. The
  players have any numbers of folds.
- That `try` says what the move then does: the same refusal, maps, sharing, winner and route, for
  every move of random games. That `show` prints all that began the turn, on every turn of them.
- That `help` states the rule for each way that a random game could end on its last turn.
- The number in "X needs 5 streets", against a plain model, and that it's 0 just when X is linked.
  The computer relies on it, but no rule does.
- That the route is a shortest one, against a search of every walk on random boards.
- The computer's search: that it takes a win that's one move away and, above the easy level, stops the
  rival's if it can. It can miss a win or a loss that's further off. Its moves go through the same
  rules as a person's.
- `undo`, also when it's repeated or the computer moved first, against a game of just the moves that
  still stand.
- That a saved game opens as the game that was left, after every move of random games, and after random
  takings back and changes of `--folds`. That a bad file's error names its first bad line, and the right
  reason.
- That the file is whole after a kill, a power cut or a failing disk at each step of a save, on a
  simulated machine, and after real kills.
- That a changed file is left alone and an unchanged one is saved, for random mixes of runs, edits and
  removals, and with another run or program writing at each step of a save.
- That the moves that `back` names are those that leave the file, and that typing them again restores
  it, in random games.
- That `moves` and `look` bring back what was printed at the time, for every move of random games.
- What each command does after a win.
- That every number gives a town, the rest of reading commands, the turn loop and the other messages.
