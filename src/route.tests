import random
import ./grid { all_squares, square_name }
import ./helpers { corner_board, fold, scribbled_board, with_streets }

// The names of the squares along the route, with spaces between them.
fn route_squares(board: Board, player: Player) -> Text? {
  find_route(board, player).map(route => route.map(square => square_name(square)).join(" "))
}

test "two landmarks out of three aren't a route" {
  expect route_squares(corner_board(), :x) is none
  expect route_squares(corner_board(x: "b1 c1 d1 e1 f1 g1 d2"), :x) is none
}

test "a route doubles back from a dead end, and picks the shortest one to do it in" {
  board = corner_board(x: "b1 c1 d1 e1 f1 g1 d2 d3")
  expect route_squares(board, :x) == "h1 g1 f1 e1 d1 c1 b1 a1 b1 c1 d1 d2 d3 d4"
  expect route_squares(board, :o) is none
}

test "a rival's street breaks a route" {
  expect route_squares(corner_board(x: "b1 c1 d1 e1 g1 d2 d3", o: "f1"), :x) is none
}

test "a route crosses a fold, and runs on under the flap" {
  board = corner_board(x: "h2 h3 h4 g4 f4 e4")
  expect route_squares(board, :x) is none
  expect route_squares(board.folded(fold(:left, 4)), :x) == "a1 h1 h2 h3 h4 g4 f4 e4 d4"
}

test "a route can be finished on a flap" {
  board = with_streets(corner_board().folded(fold(:left, 4)), :x, "b1 c1 d1 d2 d3")
  expect route_squares(board, :x) == "h1 a1 b1 c1 d1 d2 d3 d4"
}

// The fewest squares on a walk past all three landmarks. The model follows every walk from every
// landmark a step at a time, and keeps where it ends and which landmarks it has passed.
fn model_size(board: Board, player: Player) -> Int? {
  landmarks = board.town.landmarks(player)
  var ends = landmarks.map(start => (start, landmarks.map(landmark => landmark == start)))
  var seen = Set.of(ends), size = 1
  while not ends.is_empty() {
    var next = List<(Square, List<Bool>)>()
    for (from, passed) in ends {
      if not passed.has(false) { return size }
      for to in all_squares.filter(other => board.connects(player, from, other)) {
        end = (to, List.filled_by(3, at => passed[at] or landmarks[at] == to))
        if seen.has(end) { continue }
        seen.add(end)
        next.push(end)
      }
    }

    ends = next
    size += 1
  }

  none
}

test "no walk past the three landmarks is shorter than the route" (seed: u64) {
  var rng = random.new(seed)
  for _ in 0..10 {
    board = scribbled_board(edit rng)
    for player in Player.all {
      expect find_route(board, player).map(route => Int(route.size)) == model_size(board, player)
    }
  }
}
