import ./paper { are_neighbors, name_of }

test parse_square {
  "a1"  => 0
  "h1"  => 7
  "c2"  => 10
  "h8"  => 63
  "i1"  => none
  "a0"  => none
  "a9"  => none
  "a10" => none
  "é"   => none
  ""    => none
}

test steps_between {
  0, 0   => 0
  0, 63  => 14
  56, 7  => 14
  7, 8   => 8
  10, 25 => 3
}

test "every square's name reads back" {
  for square in all_squares { expect parse_square(square_name(square)) == square }
}

test "squares share an edge along a row or a column, and not around the map's edge" {
  expect all_squares.filter(square => share_an_edge(9, square)) == [1, 8, 10, 17]
  expect all_squares.filter(square => share_an_edge(7, square)) == [6, 15]
}

test "every name and every edge agrees with the model's" {
  for a in all_squares {
    expect square_name(a) == name_of(a)
    expect all_squares.all(b => share_an_edge(a, b) == are_neighbors(a, b))
  }
}
