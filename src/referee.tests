// Follows a whole game from what's printed alone, on the model of paper, as an onlooker would.
import ./allowance { Allowance }
import ./helpers { fold, seen_at }
import ./paper { Paper, are_neighbors, name_of }
import ./sheet { Edge }

type Referee {
  allowance: Allowance,
  paper: Paper = Paper.flat(),
  marks: List<Text> = List.filled(64, ""),  // As on the map, but empty for a blank square.
  turns: Int = 0,
  folders: List<Text> = [],
}

// Expects that every move kept the rules, and that the last line is a true route.
pub fn expect_fair_game(printed: Str, allowance: Allowance) {
  var referee = Referee { allowance }
  lines = printed.lines()
  for line in lines[..lines.size - 1] {
    match line.words().list() {
      [player, "draws", name, ..] => referee.draw(player, name[..2], line.ends_with("shared."))
      [player, "folds", width, .., edge] => referee.fold(player, width, edge.trim_suffix("."))
      ["X", "needs", _, _, _, _, x_folds, .., o_folds, _] => {
        expect x_folds.to_int() == referee.folds_left("X")
        expect o_folds.to_int() == referee.folds_left("O")
      }
      [first, ..] if first.to_int() is some(row) => referee.read_flat_row(row - 1, line)
      else => expect not line.contains(" wins")
    }
  }

  [winner, "wins:", route] = lines[lines.size - 1].words().list() else panic("nobody won")
  referee.follow(winner, route)
}

fn square_named(name: Str) -> Int {
  for square in 0..64 {
    if name_of(square) == name { return square }
  }

  panic("not a square")
}

fn Referee.folds_left(self, player: Str) -> Int {
  given = if player == "X" { @allowance.x } else { @allowance.o }
  given - @folders.count(folder => folder == player)
}

// The first map says where the landmarks are, and each later one has to match the moves.
fn Referee.read_flat_row(edit self, row: Int, line: Str) {
  for column in 0..8 {
    (square, seen) = (8 * row + column, seen_at(line, 4 + 4 * column, 1))
    if @turns == 0 and seen is "X" | "O" { @marks[square] = seen }
    blank = if @paper.covered.has(square) { "░" } else { "·" }
    expect seen == if @marks[square] == "" { blank } else { @marks[square] }
  }
}

fn Referee.take_turn(edit self, player: Str) {
  expect player == ["X", "O"][@turns % 2]
  @turns += 1
}

fn Referee.draw(edit self, player: Str, name: Str, is_shared: Bool) {
  @take_turn(player)
  square = square_named(name)
  expect @marks[square] == "" and not @paper.covered.has(square)
  @marks[square] = if is_shared { "+" } else { player.lower_ascii() }
}

fn Referee.fold(edit self, player: Str, width: Str, edge: Str) {
  @take_turn(player)
  next = fold(Edge.from_name(edge) else panic("no edge"), width.to_int() else panic("no width"))
  expect @paper.allows(next) and @folds_left(player) > 0
  @paper.fold(next)
  @folders.push(player)
}

fn Referee.follow(self, winner: Str, route: Str) {
  var squares = List<Int>()
  for stop in route.replace("~", "-").split('-') {
    square = square_named(stop.trim_prefix("[").trim_suffix("]"))
    if @marks[square] == winner {
      expect stop == "[{name_of(square)}]"
    } else {
      expect stop == name_of(square)
      expect @marks[square] == winner.lower_ascii() or @marks[square] == "+"
    }

    squares.push(square)
  }

  expect Set.of(squares).count(square => @marks[square] == winner) == 3
  for at, link in route.bytes.filter(byte => byte is '-' | '~') {
    (from, to) = (squares[at], squares[at + 1])
    expect are_neighbors(from, to) == (link == '-')
    expect link == '-' or @paper.face_to_face(from, to)
  }
}
