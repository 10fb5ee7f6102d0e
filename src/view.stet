// Draws the flat and folded sheets as lines of text.
import ./board { Board }
import ./grid {
  Line, Square, all_squares, column_name, share_an_edge, side, square_at, square_name,
}
import ./town { Player }

// A square takes three characters, and a gap of one.
const map_width = 3 + 4 * side

pub const key = """
  [X] landmark   x street   + shared street   · open   ░ buried   ┊ ┈ crease
  ━ a link of X's   ═ a link of O's   ─ a link that both can use
  x/o on the folded sheet is a pile: x lies on o, and its square is named below.
  """

// The flat sheet, with the folded one beside it.
pub fn maps(board: Board) -> Text {
  var lines = side_by_side([["   FLAT"] + flat_map(board), ["   FOLDED"] + folded_map(board)])
  for player in Player.all {
    pairs = joins(board, player)
    if not pairs.is_empty() { lines.push("{player.title} joins: {pairs.join(" ")}") }
  }

  lines.join("\n")
}

fn side_by_side(blocks: [List<Text>]) -> List<Text> {
  var lines = List<Text>()
  for at, block in blocks {
    lines.grow_to(block.size, "")
    for row, line in block { lines[row] = lines[row].pad_end(at * (map_width + 3)) + line }
  }

  lines.map(line => "{line.trim_end()}")
}

fn is_landmark(board: Board, square: Square) -> Bool {
  Player.all.any(player => board.town.landmarks(player).has(square))
}

fn symbol(board: Board, square: Square) -> Text {
  match board.ink[square] {
    :blank => if board.sheet.buried[square] { "░" } else { "·" }
    :street(player) => if is_landmark(board, square) { player.title } else { player.name }
    :shared_street => "+"
  }
}

// A square's symbol, and what's on each side of it. `left` and `right` show if nothing else has to.
fn cell(board: Board, square: Square, left: Str = " ", right: Str = " ") -> Text {
  middle = symbol(board, square)
  if board.sheet.buried[square] { return "░{middle}░" }
  if is_landmark(board, square) { "[{middle}]" } else { "{left}{middle}{right}" }
}

// What's drawn between two neighbors on the flat sheet.
table Border    | beside: Str | below: Str | links_x: Bool | links_o: Bool {
  plain         | " "         | "   "      | false         | false
  crease        | "┊"         | "┈┈┈"      | false         | false
  x_street      | "━"         | " ┃ "      | true          | false
  o_street      | "═"         | " ║ "      | false         | true
  shared_street | "─"         | " │ "      | true          | true
}

fn Border.is_street(self) -> Bool { @links_x or @links_o }

fn border(board: Board, a: Square, b: Square) -> Border {
  // A border shows each player just the links that they can use.
  claim result.links_x == board.connects(:x, a, b)
  claim result.links_o == board.connects(:o, a, b)

  match (board.connects(:x, a, b), board.connects(:o, a, b)) {
    (true, true) => :shared_street
    (true, false) => :x_street
    (false, true) => :o_street
    (false, false) if board.sheet.places[a].spot == board.sheet.places[b].spot => :crease
    (false, false) => :plain
  }
}

fn heading(first: Line, last: Line) -> Text {
  var text = "   "
  for column in first..=last { text.add(" {column_name(column)}  ") }
  text
}

fn flat_map(board: Board) -> List<Text> {
  var lines: List<Text> = [heading(0, side - 1)]
  for row in 0..side {
    var squares = "{row + 1}  ", under = "   ", from_left = " "
    for column in 0..side {
      square = square_at(column, row)
      right = if column + 1 < side { border(board, square, square + 1) } else { Border.plain }
      below = if row + 1 < side { border(board, square, square + side) } else { Border.plain }
      to_right = if right.is_street() { right.beside } else { " " }
      squares.add("{cell(board, square, from_left, to_right)}{right.beside}")
      under.add(
        "{below.below}{if right is :crease and row + 1 < side { right.beside } else { " " }}"
      )
      from_left = to_right
    }

    lines.extend([squares, under])
  }

  lines
}

// The sheet as it's seen from above. Its rows line up with the flat sheet's.
fn folded_map(board: Board) -> List<Text> {
  outline = board.sheet.outline
  var lines: List<Text> = [heading(outline.left, outline.right)]
  lines.grow_by(2 * outline.top, "")
  for row in outline.top..=outline.bottom {
    var squares = "{row + 1}  ", names = "   "
    for column in outline.left..=outline.right {
      spot = square_at(column, row)
      if board.sheet.piles[spot] is [.., beneath, top] {
        squares.add("{symbol(board, top)}/{symbol(board, beneath)} ")
        names.add("{square_name(top)}  ")
      } else {
        squares.add("{cell(board, spot)} ")
        names.add("    ")
      }
    }

    lines.extend([squares, names])
  }

  lines
}

// Every layer of the folded sheet, from the table upward, with each square's name and symbol.
pub fn layers(board: Board) -> Text {
  (outline, piles) = (board.sheet.outline, board.sheet.piles)
  var lines = List<Text>(), layer = 0
  while piles.any(pile => pile.size > layer) {
    lines.push("Layer {layer + 1}{if layer == 0 { ", on the table" } else { "" }}")
    lines.push(heading(outline.left, outline.right))
    for row in outline.top..=outline.bottom {
      var line = ""
      for column in outline.left..=outline.right {
        square = piles[square_at(column, row)].get(layer)
        line.add(square.map(s => "{square_name(s)}{symbol(board, s)} ") else "    ")
      }

      if not line.is_blank() { lines.push("{row + 1}  {line}") }
    }

    layer += 1
  }

  lines.map(line => line.trim_end()).join("\n")
}

// A player's streets that connect only because they're face to face, as in "a1~h1".
fn joins(board: Board, player: Player) -> List<Text> {
  all_squares.flat_map(a => {
    all_squares[a + 1..]
      .filter(b => board.connects(player, a, b) and not share_an_edge(a, b))
      .map(b => "{square_name(a)}~{square_name(b)}")
  })
}

// A route such as "[a1]~[h1]-h2", with brackets around its landmarks.
pub fn route_text(board: Board, route: [Square]) -> Text {
  var text = ""
  for at, square in route {
    if at > 0 {
      text.add(if share_an_edge(route[at - 1], square) { "-" } else { "~" })
    }

    name = square_name(square)
    text.add(if is_landmark(board, square) { "[{name}]" } else { name })
  }

  text
}
