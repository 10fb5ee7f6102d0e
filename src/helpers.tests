// Helpers that let tests write boards, games and files briefly, or make them at random.
import random
import ./allowance { Allowance, three_each }
import ./board { Board, Ink }
import ./command { parse_move }
import ./game { Game, Move, all_moves }
import ./grid { Square, parse_square, square_count }
import ./history { History }
import ./sheet { Edge, FlapWidth, Fold }
import ./town { Player, Town }

pub fn square(name: Str) -> Square { parse_square(name) else panic("not a square") }

// X has a1, h1 and d4, so O has h8, a8 and e5.
pub fn corner_town() -> Town {
  Town { x_landmarks: [square("a1"), square("h1"), square("d4")] }
}

// X has c3, f3 and d4, so O has f6, c6 and e5. A narrow fold strands none of them.
pub fn inland_town() -> Town {
  Town { x_landmarks: [square("c3"), square("f3"), square("d4")] }
}

pub fn with_streets(take board: Board, player: Player, names: Str) -> Board {
  for name in names.words() { board = board.with_street(square(name), :street(player)) }
  board
}

pub fn corner_board(x: Str = "", o: Str = "") -> Board {
  with_streets(with_streets(Board.new(corner_town()), :x, x), :o, o)
}

pub fn fold(edge: Edge, width: FlapWidth) -> Fold { Fold { edge, width } }

// A width that a flat sheet allows. Generated folds use it, or most would be refused.
pub type NarrowWidth = Int where 1 <= it <= 4

// A board with up to 14 folds, which may be anything from empty to full.
pub fn scribbled_board(edit rng: random.Rng) -> Board {
  var board = Board.new(Town.numbered(rng.next()))
  inks: List<Ink> = [:street(:x), :street(:x), :street(:x), :street(:o), :shared_street]
  for _ in 0..rng.below(80) {
    square = rng.below(square_count)
    if board.is_open(square) {
      board = board.with_street(square, inks[rng.below(inks.size)])
    }
  }

  // Half of the boards have three at most, since more leave few squares open.
  for _ in 0..rng.below(if rng.below(2) == 0 { 4 } else { 40 }) {
    next = fold(Edge.all[rng.below(4)], 1 + rng.below(4))
    if board.sheet.outline.allows(next) { board = board.folded(next) }
  }

  board
}

pub fn move(text: Str) -> Move { parse_move(text.words().list()) else panic("not a move") }

// The game after some moves, such as "b1, fold top 2". X goes first.
pub fn played(moves: Str, town: Town = corner_town(), allowance: Allowance = three_each) -> Game {
  var game = Game.new(town, allowance)
  for text in moves.split(',') { game = game.after(move(text)) }
  game
}

// The same, with every move and position kept.
pub fn history_of(moves: Str, town_number: u64 = 1, allowance: Allowance = three_each) -> History {
  var history = History.new(town_number, allowance)
  for text in moves.split(',') { history.play(move(text)) }
  history
}

// A whole game of random moves that the rules allow, in the town with the seed's number. Most folds
// are refused, so a test that wants many can make each `fold_weight` times as likely as a street.
pub fn random_game(seed: u64, allowance: Allowance, fold_weight: Int = 1) -> History {
  var moves = copy all_moves
  for _ in 1..fold_weight { moves.append(all_moves.filter(next => next is :fold(_))) }

  var history = History.new(seed, allowance), rng = random.new(seed)
  while history.game().victory() is none {
    rng.shuffle(edit moves)
    allowed = moves.first_where(next => {
      _ = history.game().after(next) catch _ { return false }
      true
    })

    history.play(allowed else panic("there's always a move"))
  }

  history
}

// Tests write lines with ", " between them, so a line may hold a bare comma, as "folds 4,1" does.
pub fn as_lines(listed: Str) -> Text { listed.replace(", ", "\n") }

// The same with a final newline, as in a file that the program saves.
pub fn file_of(listed: Str) -> Text { as_lines(listed) + "\n" }

// The characters that a player sees at a position in a line, which are blank past its end.
pub fn seen_at(line: Str, from: Int, count: Int) -> Text {
  var text = ""
  for char in line.pad_end(from + count).char_list()[from..from + count] { text.push_char(char) }
  text
}
