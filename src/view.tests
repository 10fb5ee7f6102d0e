import ./examples { corner_board, fold, square }
import ./sheet { Fold }

test "both sheets show streets, creases, piles and what's buried" {
  board = corner_board(x: "b1 c1 d1 d2 f3 a3", o: "b8 c8 c7 f5 g5")
    .with_street(square("c2"), :shared_street)
    .folded(fold(:left, 3))
    .folded(fold(:bottom, 2))

  expect maps(board) == """
       FLAT                                  FOLDED
        a   b   c   d   e   f   g   h         d   e   f   g   h
    1  [X]━━x━━━x━━░x░ ░░░ ░░░  ·  [X]    1  x/x x/░ X/░  ·  [X]
                ┃   ┃                        c1  b1  a1
    2   ·   ·   +━━░x░ ░░░ ░░░  ·   ·     2  +/x ·/░ ·/░  ·   ·
                                             c2  b2  a2
    3   x   ·   · ┊░░░ ░░░ ░x░  ·   ·     3  ·/░ ·/░ x/x  ·   ·
                  ┊                          c3  b3  a3
    4   ·   ·   · ┊░X░ ░░░ ░░░  ·   ·     4  ·/X ·/░ ·/░  ·   ·
                  ┊                          c4  b4  a4
    5  ░░░ ░░░ ░░░┊░░░ ░O░═░o░═░o░ ░░░    5  ░/o ░/o ░/O ·/o O/░
                  ┊                          d8  e8  f8  g8  h8
    6  ░░░ ░░░ ░░░┊░░░ ░░░ ░░░ ░░░ ░░░    6  ░/o ░/░ ░/░ ·/░ ·/░
       ┈┈┈ ┈┈┈ ┈┈┈┊┈┈┈ ┈┈┈ ┈┈┈ ┈┈┈ ┈┈┈       d7  e7  f7  g7  h7
    7  ░░░ ░░░ ░o░┊░░░ ░░░ ░░░  ·   ·
                ║ ┊
    8  ░O░═░o░═░o░┊░░░ ░░░ ░░░  ·  [O]

    X joins: a3~f3
    """
}

test "the folded sheet keeps its rows beside the flat sheet's" {
  lines = maps(corner_board().folded(fold(:top, 2))).lines().map(line => "{line}")
  expect lines[2] == "1  [X]  ·   ·   ·   ·   ·   ·  [X]"
  expect lines[8] == "4  ░░░ ░░░ ░░░ ░X░ ░░░ ░░░ ░░░ ░░░    4  X/░ ·/░ ·/░ ·/X ·/░ ·/░ ·/░ X/░"
}

test "a route marks its landmarks, and its steps through a fold" {
  route = ["a1", "h1", "h2"].map(name => square(name))
  expect route_text(corner_board(), route) == "[a1]~[h1]-h2"
}

test "an upper layer is the mirror image of its part of the map" {
  expect layers(
    corner_board(x: "b8")
      .folded(fold(:top, 4))
      .folded(fold(:left, 4))
      .folded(fold(:top, 2))
      .folded(fold(:top, 1))
  ).starts_with("Layer 1, on the table\n    e   f   g   h\n8  e8░ f8░ g8░ h8O\nLayer 2\n")
  expect layers(corner_board(x: "b2").folded(fold(:left, 2)))
    .contains("Layer 2\n    c   d   e   f   g   h\n1  b1· a1X\n2  b2x a2·\n")
}

test "the layers name every square exactly once" (folds: List<Fold>) {
  var board = corner_board()
  for next in folds {
    if board.sheet.outline.allows(next) { board = board.folded(next) }
  }

  text = layers(board)
  expect all_squares.all(square => text.count(square_name(square)) == 1)
}
