// A plain model of the paper, which shares no code with the sheet. Squares are numbered row by row.
import ./sheet { Fold }

// Rows of piles, each from the table upward.
pub type Rows = List<List<List<Int>>>

pub data Paper { rows: Rows, covered: Set<Int> = Set() }

pub fn Paper.flat() -> Paper {
  Paper { rows: List.filled_by(8, row => List.filled_by(8, column => [8 * row + column])) }
}

pub fn Paper.allows(self, fold: Fold) -> Bool {
  span = if fold.edge is :left | :right { @rows[0].size } else { @rows.size }
  fold.width <= span - fold.width
}

fn turned_clockwise(rows: Rows) -> Rows {
  List.filled_by(rows[0].size, column => rows.reversed().map(row => copy row[column]))
}

// It only folds from the left, and turns the table for other edges.
pub fn Paper.fold(edit self, fold: Fold) {
  turns = match fold.edge {
    :left => 0
    :bottom => 1
    :right => 2
    :top => 3
  }

  for _ in 0..turns { @rows = turned_clockwise(@rows) }
  for edit row in @rows {
    flap = copy row[..fold.width]
    row.remove_range(0, fold.width)
    for at, pile in flap.reversed() { row[at].append(pile.reversed()) }
  }

  for _ in turns..4 { @rows = turned_clockwise(@rows) }
  for pile in @piles() { @covered.extend(pile[..pile.size - 1]) }
}

pub fn Paper.piles(self) -> List<List<Int>> { @rows.flat_map(row => copy row) }

pub fn Paper.pile_with(self, square: Int) -> List<Int> {
  for row in @rows {
    if row.first_where(pile => pile.has(square)) is some(pile) { return pile }
  }

  panic("the model has lost a square")
}

pub fn Paper.face_to_face(self, a: Int, b: Int) -> Bool {
  pile = @pile_with(a)
  pile.find(a) is some(i) and pile.find(b) is some(j) and (i - j).abs() == 1
}

pub fn are_neighbors(a: Int, b: Int) -> Bool {
  (a - b).abs() == 8 or ((a - b).abs() == 1 and a / 8 == b / 8)
}

pub fn letter_of(square: Int) -> Str { "abcdefgh"[square % 8..square % 8 + 1] }
pub fn name_of(square: Int) -> Text { "{letter_of(square)}{square / 8 + 1}" }
