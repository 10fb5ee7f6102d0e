import random
import ./grid { all_squares, share_an_edge }
import ./helpers { corner_board, fold, scribbled_board }
import ./route { find_route }

fn needed(board: Board, player: Player) -> Size? {
  streets_needed(board, Contacts.of(board.sheet), player)
}

test "three ways that meet share their junction" {
  expect needed(corner_board(), :x) == 8
  expect needed(corner_board(x: "d1"), :x) == 7
  expect needed(corner_board(x: "b1 c1 d1 e1 f1 g1 d2 d3"), :x) == 0
}

test "a rival's street forces a detour, or leaves no way" {
  expect needed(corner_board(o: "f1"), :x) == 9
  expect needed(corner_board(o: "b1 a2"), :x) is none
}

test "a way doesn't wrap around the map's edge" {
  expect needed(corner_board(o: "g1 h2"), :x) is none
}

test "a fold can shorten a way, open one or bury one" {
  expect needed(corner_board().folded(fold(:left, 4)), :x) == 5
  expect needed(corner_board(o: "g1 h2").folded(fold(:left, 4)), :x) == 5
  expect needed(corner_board().folded(fold(:left, 4)).folded(fold(:top, 4)), :x) is none
}

// The model grows the cheapest network for each set of landmarks and one more square, by joining
// two networks or adding a square to one, until nothing improves.
fn model_needed(board: Board, player: Player) -> Int? {
  prices = all_squares.map(square => {
    if board.ink[square].serves(player) { 0 } else if board.is_open(square) { 1 } else { 1000 }
  })

  neighbors = all_squares.map(a => {
    all_squares.filter(b => share_an_edge(a, b) or board.sheet.face_to_face(a, b))
  })

  var cheapest = List.filled(8, List.filled(64, 1000))
  for at, landmark in board.town.landmarks(player) { cheapest[1 << at][landmark] = 0 }
  for set in 1..8 {
    var has_improved = true
    while has_improved {
      has_improved = false
      for square in all_squares {
        var best = cheapest[set][square]
        for part in 1..set {
          if (part & set) != part { continue }
          best = min(best, cheapest[part][square] + cheapest[set - part][square] - prices[square])
        }

        for other in neighbors[square] { best = min(best, cheapest[set][other] + prices[square]) }
        if best < cheapest[set][square] { has_improved = true }
        cheapest[set][square] = best
      }
    }
  }

  cheapest[7].filter(cost => cost < 1000).min()
}

test "the count agrees with a plain model, and is 0 just when there's a route" (seed: u64) {
  var rng = random.new(seed)
  for _ in 0..4 {
    board = scribbled_board(edit rng)
    for player in Player.all {
      expect needed(board, player).map(n => Int(n)) == model_needed(board, player)
      expect (needed(board, player) == 0) == (find_route(board, player) is not none)
    }
  }
}
