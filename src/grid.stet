// The squares of the flat map, and their names, from a1 at the top left to h8 at the bottom right.

pub const side = 8
pub const square_count = side * side

// Squares are numbered row by row.
pub type Square = Int where 0 <= it < square_count

// The number of a column or a row, from 0.
pub type Line = Int where 0 <= it < side

pub const all_squares: List<Square> = List.filled_by(square_count, square => square)

pub fn square_at(column: Line, row: Line) -> Square { row * side + column }
pub fn column_of(square: Square) -> Line { square % side }
pub fn row_of(square: Square) -> Line { square / side }

// The number of steps from one square to another, along rows and columns.
pub fn steps_between(a: Square, b: Square) -> Int {
  (column_of(a) - column_of(b)).abs() + (row_of(a) - row_of(b)).abs()
}

pub fn share_an_edge(a: Square, b: Square) -> Bool { steps_between(a, b) == 1 }

pub fn column_name(column: Line) -> Text { "{Char(u8(column) + 'a')}" }

pub fn square_name(square: Square) -> Text {
  "{column_name(column_of(square))}{row_of(square) + 1}"
}

pub fn parse_square(name: Str) -> Square? {
  [letter, digit] = name.bytes else return none
  square_at(try Line.of(Int(letter) - Int('a')), try Line.of(Int(digit) - Int('1')))
}
