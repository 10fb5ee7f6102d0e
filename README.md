# Streets Across the Fold

This is a connection game that you play at the terminal, against the computer or a friend. Each player
has three landmarks on a paper map of a town, and the first to link theirs with streets wins. On your
turn you either draw one street or fold the map. A fold joins the streets that come face to face, and
buries the squares that it covers.

## Your first game
Build the program, and start a game against the easiest computer:

    stet build
    tmp/main --town 66 -o easy

You are X, and you move first. The program prints the map twice, once flat and once as it lies folded.
Your landmarks are marked `[X]`, and in this town they're on b2, h3 and d6. Under the maps, it says how
many more streets each player needs, and which folds you can make.

At "X to move:", type a square such as `c1` to draw a street there, or `fold top 3` to fold the top
three rows over. The computer then makes its move. Type `hint` if you're stuck, `undo` to take a move
back, `help` for the rules and `quit` to stop.

In the same town, the same moves always get the same replies, so these ten moves will win. You can type
them one at a time, or run this command, in which `tail` keeps just the end of the game:

    printf '%s\n' 'fold top 3' c1 d7 h1 c2 f1 e1 d1 h2 'fold right 2' |
      tmp/main --town 66 -o easy | tail -n 24

```
X folds 2 columns over from the right.

   FLAT                                  FOLDED
    a   b   c   d   e   f   g   h         a   b   c   d   e   f
1   o   ·   x━━━x━━░x░━░x░┊░░░ ░x░
            ┃             ┊     ┃
2   ·  [X]━━x   ·  ░o░ ░░░┊░░░ ░x░
                    ║     ┊     ┃
3   ·   ·   ·   o══░O░ ░░░┊░░░ ░X░
   ┈┈┈ ┈┈┈ ┈┈┈ ┈┈┈ ┈┈┈ ┈┈┈┊┈┈┈ ┈┈┈
4  ░░░ ░░░ ░░░ ░░░ ░░░ ░░░┊░░░ ░░░    4  ·/░ ·/░ ·/░ o/░ ░/X ░/░
                          ┊              a3  b3  c3  d3  h4  g4
5  ░░░ ░░░ ░░░ ░░░ ░░░ ░░░┊░░░ ░░░    5  ·/░ X/░ x/░ ·/░ ░/x ░/░
                          ┊              a2  b2  c2  d2  h5  g5
6  ░O░ ░░░ ░░░ ░X░ ░░░ ░░░┊░░░ ░░░    6  o/O ·/░ x/░ x/X ░/x ░/░
    ║           ┃         ┊              a1  b1  c1  d1  h6  g6
7   o═══o   ·   x  ░░░ ░░░┊[O]  ·     7   o   o   ·   x  ·/░ O/░
        ║                 ┊ ║                            h7  g7
8   ·   o═══o   ·  ░o░ ░░░┊ o   ·     8   ·   o   o   ·  ·/o o/░
                                                         h8  g8
X joins: d1~d6 e1~h1
O joins: a1~a6
X wins: [h3]-h2-h1~e1-d1~[d6]~d1-c1-c2-[b2]
The game is over:
```

The first fold laid d1 on the landmark at d6, and the last laid h1 on e1. The line that names the winner
gives the route, in which `~` is a step through a fold.

On the maps, `[X]` is a landmark, `x` is a street, `+` is a shared street, `·` is open and `░` is
buried. A link is `━` if it's X's, `═` if it's O's and `─` if both can use it. On the folded sheet,
`x/X` is a pile with an `x` on top of an `X`, and the top square is named below it.

## Rules
- A player's landmarks are at least 6 steps apart, and at least 3 from the rival's. O's are X's turned
  half way around the map.
- Your streets connect when they share an edge on the flat map, even under a flap, and when one lies
  directly on the other. A landmark counts as a street.
- Each player has three folds. A fold turns over up to half of the sheet, and what it covers is buried
  for good. The paper is thin, so you can still draw on the flap, by its squares' names.
- Nobody can be cut off. A street that would do that is shared by both players, and a fold that
  would do it is refused, even one that would win. So there are no draws.
- A move that links both players wins for whoever made it. A move that links only your rival loses, and
  only `try` warns you of that.

## Commands and options
| Type | To |
|-|-|
| `c4` or `draw c4` | draw a street |
| `fold left 2` | fold 2 columns over from the left, or from the `right`, `top` or `bottom` |
| `try fold left 4` | see what a move would do, and whether it would be shared or end the game |
| `hint` | ask the computer for a move |
| `layers` | print every layer of the folded sheet |
| `show` | print the maps, the counts and the allowed folds again |
| `undo` | take back a person's last move, and the computer's reply |
| `moves` | list the moves so far, with the streets that each player then needed |
| `look 3` | see the game as it stood after move 3, where move 0 is the start |
| `back 3` | take back every move after move 3, with the folds that they spent |
| `help` | print the rules and the commands |
| `quit` | stop |

With no options, you play X against the medium computer, in a random town.

| Start it with | To |
|-|-|
| `--town 1` | play in the town with that number |
| `-x hard -o human` | choose who plays each side: `human`, `easy`, `medium` or `hard` |
| `--folds 4,1` | give X four folds and O one, or with `--folds 2` two each. A number is one digit |
| `--game g.txt` | keep the game in g.txt, or carry on the one that's there |

`--folds 0` looks even, but a game with no folds favors O. O's landmarks are X's turned half way
around, so O can answer each street with the one opposite, such as h8 for a1, and X has no fold to
break the pattern. Such a game usually ends with a shared street of O's that links both players, and
so wins for O. Copying beat the medium level in 85 of towns 0 to 99.

## Going back over a game
`moves` prints a line for each move that still stands, and `look` and `back` take its number. After
`fold top 3` and `c1` in the game above, it prints this:

    1. X folds 3 rows over from the top. Needs: X 7, O 12.
    2. O draws e2. Needs: X 8, O 11.
    3. X draws c1. Needs: X 7, O 12.
    4. O draws a1. Needs: X 7, O 11.

`back 1` then goes back to move 1, and not back by one move. It first prints what it took back, the
computer's moves too, so that you can type them again, one to a line:

    Took back 3 moves: draw e2, draw c1, draw a1.

Play goes on from there, even if it's the computer's turn.

If a person plays either side, a win doesn't stop the program. At "The game is over:", `show` repeats
the maps and the route, `moves` and `look` let you study the game, and `undo` or `back N` lets you play
on. `quit` leaves. Two computers stop at the win.

## Keeping a game
`--game FILE` saves a new game at once, and again after every move and every taking back:

    town 1
    X human
    O medium
    folds 4,1
    draw h3
    fold left 4

The `folds` line has the numbers that the players started with, and is left out if both are 3.

If FILE exists, that game goes on, even a finished one, and `undo` reaches back through its moves. `-x`
and `-o` replace the saved players, and `--folds` the saved numbers, so a lopsided game can be evened up
halfway. The moves stand, and the folds that they spent count against the new numbers, so to leave
a player with none, give just the number that they've spent. The file is rewritten only when the moves
change.

You can write a file by hand. Capitals, extra spaces, blank lines and Windows line ends are ignored,
`folds` may have just one number, and a move may be in any form that the prompt takes. The program exits
with 2, and leaves the file alone, if it can't be read, `--town` names another town, `--folds` gives a
player fewer than they've already spent, or a line is missing, isn't understood, is a refused move or
follows a win:

    streets: g.txt: line 6: e1 is buried, and can't be drawn on.

A file that was cut short, as by a bad copy, can't be told from a handwritten one, so it may open as
another game. Cut at the end of a line, it opens at an earlier move. Cut after `folds 4` in
`folds 4,1`, it has no moves, and gives O four folds. So after copying a file, check that the N in
"Carrying on after move N" is the move that you left it at. If that's 0, check the counts of folds too.

A failed save also stops the program with 2. If that happens or the program is killed, the file is
whole, from before that change or after it.

A save only replaces exactly what its run last read or wrote. If another run or another program has
put anything else there, the file is left alone, the move or the taking back isn't shown, and the
program exits with 2:

    streets: g.txt: Something else has changed this file, so it wasn't overwritten.

Start it again to carry on from what's there now. A file that has been removed is made again, and one
that can no longer be read is a failed save.

Runs on one machine take turns to save, so they can't miss each other. But if another program, or a
run on another machine, writes the file in the instant between a save's last look and its replacing
the file, that write can be lost. The file is still whole.

## What's proved
Stet's compiler proves these things about the rules and the record of a game, for every input.

- **The paper.** Every square is in the folded sheet exactly once. A fold lays its flap down as a mirror
  image, with its layers reversed, and moves nothing else. It buries just what it covers, for good.
- **The start.** A game begins on a flat sheet with just the landmarks, spaced as the rules say.
- **Moves.** A street can be drawn on just the open squares, and is shared just when it would cut the
  rival off. A fold is refused just when its maker has none left, its flap is more than half of the
  sheet, or it would cut a player off. Nobody is ever cut off, and no move breaks a connection.
- **Winning.** A win is named, even in a preview, only with a continuous route through the winner's
  landmarks, and the check for a winner never misses one. A move that links both players wins for its
  maker. There are no draws, and the rules never panic or hang on a move or on that check.
- **Folds.** A player always has the folds that they were given, less those that they've made. New
  numbers change no move or map, and are refused just when a player has spent more.
- **The record.** Every position, even one from a file, comes from the town's start by moves that the
  rules allow, and no move follows a win. Going back restores the game just as it stood then.
- **Commands.** A line changes the game or its file only if it's read as an allowed move, `undo` or
  `back`.
- **Saving.** With `--game`, a move is saved before it's reported, and a taking back before the next
  turn. Every save asks to go ahead only if the file is missing or holds what that run last read or
  wrote. A file that has been refused isn't written. Without `--game`, no file is read or written.

The proofs take on trust the short definitions of words such as "steps", "face to face", "connect",
"open" and "cut off", which are tested against examples and plain models. `stet prove --list-claims`
lists every claim.

## What's only tested
The rest of the program is only tested, much of it on random games and against plain models.

- **What's printed.** Tests cover the maps, the layers, the counts of streets, the messages and that the
  printed route is a true and shortest one. They check that `try` says what the move then does, and that
  `show`, `moves`, `look` and `back` tell the truth about the game.
- **What's read.** Tests cover reading options, commands and a file's text, the default of three folds,
  which move `undo` goes back to, and the loop that takes turns.
- **The computer.** It takes a win that's one move away and, above the easy level, stops the rival's
  if it can. It can miss a win or a loss that's further off. Its moves go through the same rules as a
  person's.
- **The file.** A saved game opens as the game that was left, and a bad file is refused at its first
  bad line. The file is whole after a kill, a power cut or a failing disk. A save really does leave a
  changed file alone, which depends on a comparison in Stet's library.
- **Towns.** Every number gives a town. The program would panic at the start of a game if a landmark
  were walled in or shared a square, so a test starts one in each of the 1,304 towns.

`stet prove --thorough` checks the proofs, and `stet test --thorough --scripts` runs the tests. A
module's tests are beside it in src/, those of the whole program are in src/scenarios/, and the
scripts that run the built program are in test/.
