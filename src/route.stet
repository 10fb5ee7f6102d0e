// Finds the route that wins a game: one walk along a player's streets, past all three landmarks.
import ./board { Board, keeps_connections }
import ./grid { Square, square_count }
import ./town { Player }
import ./way { Trail, could_reach, has_way, leads }

pub spec fn is_walk(board: Board, player: Player, squares: [Square]) -> Bool {
  every i in 1..squares.size { board.connects(player, squares[i - 1], squares[i]) }
}

pub spec fn is_route(board: Board, player: Player, squares: [Square]) -> Bool {
  [a, b, c] = board.town.landmarks(player)
  is_walk(board, player, squares) and squares.has(a) and squares.has(b) and squares.has(c)
}

// Returns the shortest route, or none if the landmarks aren't linked. It doubles back if one of
// them is up a dead end.
pub fn find_route(board: Board, player: Player) -> List<Square>? {
  claim if result is some(route) { is_route(board, player, route) }
  claim if result is none {
    every squares: List<Square> { not is_route(board, player, squares) }
  }

  // With no open square left, a player who has a way has a route.
  claim if board.is_full() and has_way(board, player) { result is not none }

  [a, b, c] = board.town.landmarks(player)
  proof if has_way(board, player) {
    way.reaches_back(board, player, a, b)
    way.reaches_onward(board, player, b, a, c)
  }

  var best = try route_via(board, player, a, b, c)
  if route_via(board, player, b, a, c) is some(route) and route.size < best.size { best = route }
  if route_via(board, player, a, c, b) is some(route) and route.size < best.size { best = route }
  best
}

// A route that exists before a street is drawn or a fold is made is still there after it.
pub proof fn routes_last(before: Board, after: Board, player: Player, route: [Square]) {
  require keeps_connections(before, after), is_route(before, player, route)

  claim is_route(after, player, route)
}

fn route_via(
  board: Board,
  player: Player,
  first: Square,
  middle: Square,
  last: Square,
) -> List<Square>? {
  claim if result is some(route) {
    is_walk(board, player, route) and route.has(first) and route.has(middle) and route.has(last)
  }

  claim if result is none {
    every squares: List<Square> {
      not (is_walk(board, player, squares)
        and squares.has(first)
        and squares.has(middle)
        and squares.has(last))
    }
  }

  claim if board.is_full()
      and could_reach(board, player, middle, first)
      and could_reach(board, player, middle, last) {
    result is not none
  }

  walks = walks_from(board, player, middle)
  prove every trail: Trail, end: Square {
    if board.is_full() and leads(board, player, trail, middle, end) { walks[end] is not none }
  } by {
    walk_stays_within(board, player, walks, trail.squares)
  }

  prove every squares: List<Square> {
    if is_walk(board, player, squares) and squares.has(middle) {
      every square in squares { walks[square] is not none }
    }
  } by {
    walk_stays_within(board, player, walks, squares)
  }

  (try walks[first]).reversed() + (try walks[last])[1..]
}

// For each square, a walk that leads to it, if it has been reached.
type Walks = List<List<Square>?> where it.size == square_count

spec fn all_start_at(board: Board, player: Player, walks: Walks, start: Square) -> Bool {
  every end: Square {
    if walks[end] is some(walk) {
      walk.size > 0
        and walk[0] == start
        and walk[walk.size - 1] == end
        and is_walk(board, player, walk)
    }
  }
}

spec fn is_explored(board: Board, player: Player, walks: Walks, from: Square) -> Bool {
  every to: Square {
    if board.connects(player, from, to) { walks[to] is not none }
  }
}

spec fn is_complete(board: Board, player: Player, walks: Walks) -> Bool {
  every from: Square {
    if walks[from] is not none { is_explored(board, player, walks, from) }
  }
}

// A breadth-first search, so each walk is a shortest one.
fn walks_from(board: Board, player: Player, start: Square) -> Walks {
  claim result[start] is not none
  claim all_start_at(board, player, result, start)
  claim is_complete(board, player, result)
  claim never panics
  claim terminates

  var walks: Walks = List.filled(square_count, none), queue: List<Square> = [start], done = 0
  walks[start] = [start]
  while done < queue.size {
    // All that's reached is queued, and the queue's done part is explored, so nothing is missed.
    invariant every square: Square {
      if walks[square] is not none { queue.has(square) }
    }

    invariant every i in 0..done { is_explored(board, player, walks, queue[i]) }
    invariant every square in queue { walks[square] is not none }
    invariant queue.size + walks.count(walk => walk is none) == square_count
    decreases square_count - done

    from = queue[done]
    walk = walks[from] else panic("a square is reached before it's queued")
    for to in 0..square_count {
      invariant walks[start] is not none and all_start_at(board, player, walks, start)
      invariant queue.size + walks.count(found => found is none) == square_count

      if walks[to] is none and board.connects(player, from, to) {
        walks[to] = walk + [to]
        queue.push(to)
      }
    }

    done += 1
  }

  walks
}

// A walk is either all inside what a complete search reached, or all outside it.
proof fn walk_stays_within(board: Board, player: Player, walks: Walks, squares: [Square]) {
  require is_complete(board, player, walks), is_walk(board, player, squares)

  claim every square in squares { (walks[square] is none) == (walks[squares[0]] is none) }

  if squares.size > 1 {
    walk_stays_within(board, player, walks, squares[..squares.size - 1])
  }
}
