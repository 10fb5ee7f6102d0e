// Why the search on bit sets finds just the squares that a player could reach.
part of distance

// The piles before this spot are done, and so is its own below this layer.
spec fn Contacts.are_listed_up_to(self, sheet: Sheet, spot: Int, layer: Int) -> Bool {
  every a: Square, b: Square {
    (at, other) = (sheet.places[a], sheet.places[b])
    is_done = at.spot < spot or (at.spot == spot and at.layer < layer and other.layer < layer)
    has_bit(@faces[a], b) == (sheet.face_to_face(a, b) and is_done)
      and if has_bit(@faces[a], b) { has_bit(@in_contact, a) }
  }
}

spec fn Ground.price(self, square: Square) -> Int {
  if has_bit(@open, square) { 1 } else { 0 }
}

spec fn Ground.is_priced(self, reached: SquareSet, costs: [Int; square_count]) -> Bool {
  every square: Square {
    if has_bit(reached, square) {
      @price(square) <= costs[square] < square_count
    } else {
      costs[square] == unreachable
    }
  }
}

// The search has found only what can be reached, and every step out of `reached` leads into `ring`.
spec fn Ground.is_searched(self, start: Square, reached: SquareSet, ring: SquareSet) -> Bool {
  (has_bit(reached, start) or has_bit(ring, start))
    and (reached & ring) == 0
    and (every square: Square {
      if has_bit(reached, square) or has_bit(ring, square) {
        could_use(@board, @player, square) and could_reach(@board, @player, start, square)
      }
    })
    and every from: Square, to: Square {
      if has_bit(reached, from) and could_connect(@board, @player, from, to) {
        has_bit(reached, to) or has_bit(ring, to)
      }
    }
}

proof fn next_squares_are_reached(
  ground: Ground,
  contacts: Contacts,
  start: Square,
  reached: SquareSet,
  ring: SquareSet,
  near: SquareSet,
) {
  require contacts.are_of(ground.board.sheet), ground.is_searched(start, reached, ring)
  require near == contacts.around(ring)

  claim every to: Square {
    if has_bit(near, to) and could_use(ground.board, ground.player, to) {
      could_reach(ground.board, ground.player, start, to)
    }
  }

  prove every from: Square, to: Square {
    if has_bit(ring, from) and could_connect(ground.board, ground.player, from, to) {
      could_reach(ground.board, ground.player, start, to)
    }
  } by {
    reaches_next(ground.board, ground.player, start, from, to)
  }
}

proof fn search_is_complete(ground: Ground, start: Square, reached: SquareSet) {
  require ground.is_searched(start, reached, 0)

  claim every square: Square {
    has_bit(reached, square) == could_reach(ground.board, ground.player, start, square)
  }

  prove every trail: Trail, end: Square {
    if leads(ground.board, ground.player, trail, start, end) { has_bit(reached, end) }
  } by {
    prove every i in 0..trail.squares.size { has_bit(reached, trail.squares[i]) }
  }
}

// Each ring adds a square, so no real cost can be mistaken for `unreachable`.
proof fn set_grows(set: SquareSet, more: SquareSet) {
  require more != 0, (set & more) == 0

  claim set.count_ones() < (set | more).count_ones() <= square_count
}
