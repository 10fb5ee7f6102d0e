import random
import ./board { Ink }
import ./helpers { NarrowWidth, corner_board, fold, seen_at, square }
import ./paper { Paper, are_neighbors, letter_of, name_of }
import ./sheet { Edge }
import ./town { Town }

test "both sheets show streets, creases, piles and what's buried" {
  board = corner_board(x: "b1 c1 d1 d2 f3 a3", o: "b8 c8 c7 f5 g5")
    .with_street(square("c2"), :shared_street)
    .folded(fold(:left, 3))
    .folded(fold(:bottom, 2))

  expect maps(board) == """
       FLAT                                  FOLDED
        a   b   c   d   e   f   g   h         d   e   f   g   h
    1  [X]━━x━━━x━━░x░ ░░░ ░░░  ·  [X]    1  x/x x/░ X/░  ·  [X]
                ┃   ┃                        c1  b1  a1
    2   ·   ·   +━━░x░ ░░░ ░░░  ·   ·     2  +/x ·/░ ·/░  ·   ·
                                             c2  b2  a2
    3   x   ·   · ┊░░░ ░░░ ░x░  ·   ·     3  ·/░ ·/░ x/x  ·   ·
                  ┊                          c3  b3  a3
    4   ·   ·   · ┊░X░ ░░░ ░░░  ·   ·     4  ·/X ·/░ ·/░  ·   ·
                  ┊                          c4  b4  a4
    5  ░░░ ░░░ ░░░┊░░░ ░O░═░o░═░o░ ░░░    5  ░/o ░/o ░/O ·/o O/░
                  ┊                          d8  e8  f8  g8  h8
    6  ░░░ ░░░ ░░░┊░░░ ░░░ ░░░ ░░░ ░░░    6  ░/o ░/░ ░/░ ·/░ ·/░
       ┈┈┈ ┈┈┈ ┈┈┈┊┈┈┈ ┈┈┈ ┈┈┈ ┈┈┈ ┈┈┈       d7  e7  f7  g7  h7
    7  ░░░ ░░░ ░o░┊░░░ ░░░ ░░░  ·   ·
                ║ ┊
    8  ░O░═░o░═░o░┊░░░ ░░░ ░░░  ·  [O]

    X joins: a3~f3
    """
}

test "the folded sheet keeps its rows beside the flat sheet's" {
  lines = maps(corner_board().folded(fold(:top, 2))).lines().map(line => "{line}")
  expect lines[2] == "1  [X]  ·   ·   ·   ·   ·   ·  [X]"
  expect lines[8] == "4  ░░░ ░░░ ░░░ ░X░ ░░░ ░░░ ░░░ ░░░    4  X/░ ·/░ ·/░ ·/X ·/░ ·/░ ·/░ X/░"
}

test "a route marks its landmarks, and its steps through a fold" {
  route = ["a1", "h1", "h2"].map(name => square(name))
  expect route_text(corner_board(), route) == "[a1]~[h1]-h2"
}

test "an upper layer is the mirror image of its part of the map" {
  expect layers(
    corner_board(x: "b8")
      .folded(fold(:top, 4))
      .folded(fold(:left, 4))
      .folded(fold(:top, 2))
      .folded(fold(:top, 1))
  ).starts_with("Layer 1, on the table\n    e   f   g   h\n8  e8░ f8░ g8░ h8O\nLayer 2\n")
  expect layers(corner_board(x: "b2").folded(fold(:left, 2)))
    .contains("Layer 2\n    c   d   e   f   g   h\n1  b1· a1X\n2  b2x a2·\n")
}

test "the layers name every square exactly once" (folds: List<(Edge, NarrowWidth)>) {
  var board = corner_board()
  for (edge, width) in folds {
    next = fold(edge, width)
    if board.sheet.outline.allows(next) { board = board.folded(next) }
  }

  text = layers(board)
  expect all_squares.all(square => text.count(square_name(square)) == 1)
}

// A board, and a model of what should be seen of it. A blank square's mark is empty.
data Scene { board: Board, paper: Paper, marks: List<Text> }

// One scene after each fold, with more streets drawn on each, until the sheet is a single pile.
// That takes from 6 to 14 folds.
fn random_scenes(seed: u64) -> List<Scene> {
  town = Town.numbered(seed)
  var scene = Scene { board: Board.new(town), paper: Paper.flat(), marks: List.filled(64, "") }
  for landmark in town.landmarks(:x) { scene.marks[landmark] = "X" }
  for landmark in town.landmarks(:o) { scene.marks[landmark] = "O" }

  var rng = random.new(seed), scenes = List<Scene>()
  loop {
    for _ in 0..rng.below(50) { scene.draw_at_random(edit rng) }
    scenes.push(scene)
    if scene.paper.piles().size == 1 { return scenes }
    scene.fold_at_random(edit rng)
  }
}

fn Scene.draw_at_random(edit self, edit rng: random.Rng) {
  pens = [(Ink.street(:x), "x"), (Ink.street(:o), "o"), (Ink.shared_street, "+")]
  (ink, mark) = pens[rng.below(3)]
  at = rng.below(64)
  if not @board.is_open(at) { return }
  @board = @board.with_street(at, ink)
  @marks[at] = mark
}

fn Scene.fold_at_random(edit self, edit rng: random.Rng) {
  loop {
    next = fold(Edge.all[rng.below(4)], 1 + rng.below(4))
    if not @paper.allows(next) { continue }
    @board = @board.folded(next)
    return @paper.fold(next)
  }
}

fn Scene.mark(self, at: Int) -> Text {
  if @marks[at] != "" { @marks[at] } else if @paper.covered.has(at) { "░" } else { "·" }
}

fn Scene.has_streets_on(self, title: Str, a: Int, b: Int) -> Bool {
  [a, b].all(at => @marks[at] == "+" or @marks[at].upper_ascii() == title)
}

test "the flat map shows every square, street and crease where it is" (seed: u64) {
  for scene in random_scenes(seed) {
    text = maps(scene.board)
    lines = text.split('\n').list()
    for at in 0..64 {
      (line, under, x) = (lines[2 + 2 * (at / 8)], lines[3 + 2 * (at / 8)], 4 + 4 * (at % 8))
      expect seen_at(lines[1], x, 1) + seen_at(line, 0, 1) == name_of(at)
      expect seen_at(line, x, 1) == scene.mark(at)

      sides = seen_at(line, x - 1, 1) + seen_at(line, x + 1, 1)
      is_buried = scene.paper.covered.has(at)
      expect (sides == "░░") == is_buried
      expect (sides == "[]") == (scene.marks[at] is "X" | "O" and not is_buried)

      expect seen_at(line, x + 2, 1) == scene.between(at, at + 1, ["━", "═", "─", "┊"])
      expect seen_at(under, x, 1) == scene.between(at, at + 8, ["┃", "║", "│", "┈"])
    }
  }
}

fn Scene.between(self, a: Int, b: Int, strokes: [Str; 4]) -> Text {
  [x_alone, o_alone, both, crease] = strokes
  if b >= 64 or not are_neighbors(a, b) { return " " }
  match (@has_streets_on("X", a, b), @has_streets_on("O", a, b)) {
    (true, true) => both
    (true, false) => x_alone
    (false, true) => o_alone
    (false, false) => if @paper.pile_with(a).has(b) { crease } else { " " }
  }
}

// A spot on the table is named after the square at the bottom of its pile.
fn Scene.column_letters(self) -> Text {
  "    {@paper.rows[0].map(pile => letter_of(pile[0])).join("   ")}"
}

test "the folded map shows the top two squares of every pile, and nothing else" (seed: u64) {
  for scene in random_scenes(seed) {
    var expected: List<Text> = ["   FOLDED", scene.column_letters()]
    expected.grow_by(16, "")
    for row in scene.paper.rows {
      y = row[0][0] / 8
      var marks = "{y + 1} ", names = "  "
      for pile in row {
        top = pile[pile.size - 1]
        marks.add(
          if pile is [.., beneath, _] {
            " {scene.mark(top)}/{scene.mark(beneath)}"
          } else if scene.marks[top] is "X" | "O" {
            " [{scene.mark(top)}]"
          } else {
            "  {scene.mark(top)} "
          }
        )

        names.add(if pile.size > 1 { " {name_of(top)} " } else { "    " })
      }

      (expected[2 + 2 * y], expected[3 + 2 * y]) = (marks, names)
    }

    text = maps(scene.board)
    lines = text.split('\n').list()
    for y, line in expected { expect seen_at(lines[y], 38, 42) == line.pad_end(42) }
  }
}

test "under the maps are all the streets that a fold has joined, and no others" (seed: u64) {
  for scene in random_scenes(seed) {
    var expected = List<Text>()
    for title in ["X", "O"] {
      var pairs = ""
      for a in 0..64 {
        for b in scene.paper.pile_with(a).sorted() {
          if a >= b or are_neighbors(a, b) or not scene.has_streets_on(title, a, b) { continue }
          if scene.paper.face_to_face(a, b) { pairs.add(" {name_of(a)}~{name_of(b)}") }
        }
      }

      if pairs != "" { expected.push("{title} joins:{pairs}") }
    }

    expect maps(scene.board).split('\n').list()[18..].join("\n") == expected.join("\n")
  }
}

test "stacking up the printed layers gives the folded paper" (seed: u64) {
  for scene in random_scenes(seed) {
    var stacked = List.filled(64, List<Text>()), layer = 0, letters = ""
    for line in layers(scene.board).lines() {
      if line.starts_with("Layer") {
        layer += 1
        expect line.cut(',').0 == "Layer {layer}"
      } else if line[..1].to_int() is some(row) {
        for x in 4..letters.size by 4 {
          printed = seen_at(line, x - 1, 3)
          if printed.is_blank() { continue }
          edit pile = stacked[square("{letters[x..x + 1]}{row}")]
          pile.push(printed)
          expect pile.size == layer
        }
      } else {
        letters = line
        expect letters == scene.column_letters()
      }
    }

    var expected = List.filled(64, List<Text>())
    for pile in scene.paper.piles() {
      expected[pile[0]] = pile.map(at => "{name_of(at)}{scene.mark(at)}")
    }

    expect stacked == expected
    expect layer == expected.map(pile => pile.size).max()
  }
}
