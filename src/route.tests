import ./examples { corner_board, fold, with_streets }
import ./grid { square_name }

fn route_text(board: Board, player: Player) -> Text? {
  find_route(board, player).map(route => route.map(square => square_name(square)).join(" "))
}

test "two landmarks out of three aren't a route" {
  expect route_text(corner_board(), :x) is none
  expect route_text(corner_board(x: "b1 c1 d1 e1 f1 g1 d2"), :x) is none
}

test "a route doubles back from a dead end, and picks the shortest one to do it in" {
  board = corner_board(x: "b1 c1 d1 e1 f1 g1 d2 d3")
  expect route_text(board, :x) == "h1 g1 f1 e1 d1 c1 b1 a1 b1 c1 d1 d2 d3 d4"
  expect route_text(board, :o) is none
}

test "a rival's street breaks a route" {
  expect route_text(corner_board(x: "b1 c1 d1 e1 g1 d2 d3", o: "f1"), :x) is none
}

test "a route crosses a fold, and runs on under the flap" {
  board = corner_board(x: "h2 h3 h4 g4 f4 e4")
  expect route_text(board, :x) is none
  expect route_text(board.folded(fold(:left, 4)), :x) == "a1 h1 h2 h3 h4 g4 f4 e4 d4"
}

test "a route can be finished on a flap" {
  board = with_streets(corner_board().folded(fold(:left, 4)), :x, "b1 c1 d1 d2 d3")
  expect route_text(board, :x) == "h1 a1 b1 c1 d1 d2 d3 d4"
}
