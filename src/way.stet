// What it means for a player to have a way left to link their landmarks. Only claims use this.
import ./board { Board }
import ./grid { Square, share_an_edge }
import ./town { Player }

pub spec fn could_use(board: Board, player: Player, square: Square) -> Bool {
  board.ink[square].serves(player) or board.is_open(square)
}

// Whether two squares would connect if the player drew on every open square.
pub spec fn could_connect(board: Board, player: Player, a: Square, b: Square) -> Bool {
  could_use(board, player, a)
    and could_use(board, player, b)
    and (share_an_edge(a, b) or board.sheet.face_to_face(a, b))
}

// A list of squares with no limit on its size, so that two can always be joined.
pub spec data Trail { squares: List<Square> }

pub spec fn leads(board: Board, player: Player, trail: Trail, from: Square, to: Square) -> Bool {
  squares = trail.squares
  squares.size > 0
    and squares[0] == from
    and squares[squares.size - 1] == to
    and every i in 1..squares.size { could_connect(board, player, squares[i - 1], squares[i]) }
}

pub spec fn could_reach(board: Board, player: Player, from: Square, to: Square) -> Bool {
  opaque
  any trail: Trail { leads(board, player, trail, from, to) }
}

// A player who has no way is cut off.
pub spec fn has_way(board: Board, player: Player) -> Bool {
  [a, b, c] = board.town.landmarks(player)
  could_reach(board, player, a, b) and could_reach(board, player, a, c)
}

pub proof fn reaches_itself(board: Board, player: Player, square: Square) {
  claim could_reach(board, player, square, square)

  prove leads(board, player, Trail { squares: [square] }, square, square)
}

pub proof fn reaches_next(board: Board, player: Player, a: Square, b: Square, c: Square) {
  require could_reach(board, player, a, b), could_connect(board, player, b, c)

  claim could_reach(board, player, a, c)

  prove leads(board, player, Trail { squares: [b, c] }, b, c)

  reaches_onward(board, player, a, b, c)
}

pub proof fn reaches_back(board: Board, player: Player, a: Square, b: Square) {
  require could_reach(board, player, a, b)

  claim could_reach(board, player, b, a)

  prove every trail: Trail {
    if leads(board, player, trail, a, b) { could_reach(board, player, b, a) }
  } by {
    prove leads(board, player, Trail { squares: trail.squares.reversed() }, b, a)
  }
}

pub proof fn reaches_onward(board: Board, player: Player, a: Square, b: Square, c: Square) {
  require could_reach(board, player, a, b), could_reach(board, player, b, c)

  claim could_reach(board, player, a, c)

  prove every first: Trail, second: Trail {
    if leads(board, player, first, a, b) and leads(board, player, second, b, c) {
      could_reach(board, player, a, c)
    }
  } by {
    prove leads(board, player, Trail { squares: first.squares + second.squares[1..] }, a, c)
  }
}

// A player has a way just when some square can be reached from all three landmarks.
pub proof fn ways_meet(board: Board, player: Player) {
  spec landmarks = board.town.landmarks(player)
  claim has_way(board, player) == any junction: Square {
    could_reach(board, player, landmarks[0], junction)
      and could_reach(board, player, landmarks[1], junction)
      and could_reach(board, player, landmarks[2], junction)
  }

  [a, b, c] = landmarks

  // If there's a way, the first landmark is such a square.
  if has_way(board, player) {
    reaches_itself(board, player, a)
    reaches_back(board, player, a, b)
    reaches_back(board, player, a, c)
  }

  // If there's such a square, a way goes out to it and back along another landmark's trail.
  prove every other: Square, junction: Square {
    if could_reach(board, player, a, junction) and could_reach(board, player, other, junction) {
      could_reach(board, player, a, other)
    }
  } by {
    reaches_back(board, player, other, junction)
    reaches_onward(board, player, a, junction, other)
  }
}

// A street that a player can use leaves them their way.
pub proof fn way_lasts(before: Board, after: Board, player: Player) {
  require has_way(before, player), after.town == before.town
  require every a: Square, b: Square {
    if could_connect(before, player, a, b) { could_connect(after, player, a, b) }
  }

  claim has_way(after, player)

  prove every trail: Trail, from: Square, to: Square {
    if leads(before, player, trail, from, to) { could_reach(after, player, from, to) }
  }
}
