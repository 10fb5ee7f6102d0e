// Counts the streets that a player still has to draw. The computer asks this of every move that it
// considers, so it works on sets of squares, with one bit for each.
part proofs/distance

import ./board { Board }
import ./grid { Square, share_an_edge, side, square_count }
import ./sheet { Sheet }
import ./town { Player }
import ./way {
  Trail, could_connect, could_reach, could_use, has_way, leads, reaches_itself, reaches_next,
  ways_meet,
}

type SquareSet = u64

const first_column: SquareSet = 0x0101_0101_0101_0101
const last_column: SquareSet = 0x8080_8080_8080_8080

// More than any real cost, even of three ways added together.
const unreachable = 3 * square_count

fn only(square: Square) -> SquareSet {
  claim every other: Square { has_bit(result, other) == (other == square) }

  u64(1) << square
}

// The squares that share an edge with any of these.
fn beside(set: SquareSet) -> SquareSet {
  claim every to: Square {
    has_bit(result, to) == any from: Square { has_bit(set, from) and share_an_edge(from, to) }
  }

  (set <<% side) | (set >> side) | ((set & ~last_column) <<% 1) | ((set & ~first_column) >> 1)
}

fn remove_first(edit set: SquareSet) -> Square {
  require set != 0

  claim has_bit(old set, result) and set < old set
  claim every other: Square {
    has_bit(set, other) == (has_bit(old set, other) and other != result)
  }

  first = set.trailing_zeros()
  set &= set - 1
  first
}

// Which squares of a sheet are face to face. It only changes with a fold.
pub type Contacts { faces: [SquareSet; square_count], in_contact: SquareSet }

spec fn Contacts.pairs(self, a: Square, b: Square) -> Bool {
  has_bit(@in_contact, a) and has_bit(@faces[a], b)
}

pub spec fn Contacts.are_of(self, sheet: Sheet) -> Bool {
  every a: Square, b: Square { @pairs(a, b) == sheet.face_to_face(a, b) }
}

pub fn Contacts.of(sheet: Sheet) -> Contacts {
  claim result.are_of(sheet)

  var contacts = Contacts { faces: [0; square_count], in_contact: 0 }
  for spot, pile in sheet.piles {
    invariant contacts.are_listed_up_to(sheet, spot, 0)

    for layer in 1..pile.size {
      invariant contacts.are_listed_up_to(sheet, spot, layer)

      (lower, upper) = (pile[layer - 1], pile[layer])
      contacts.faces[lower] |= only(upper)
      contacts.faces[upper] |= only(lower)
      contacts.in_contact |= only(lower) | only(upper)
    }
  }

  contacts
}

// The squares that are one step from any of these, over an edge or through a fold.
fn Contacts.around(self, set: SquareSet) -> SquareSet {
  claim every to: Square {
    has_bit(result, to) == any from: Square {
      has_bit(set, from) and (share_an_edge(from, to) or @pairs(from, to))
    }
  }

  var near = beside(set), rest = set & @in_contact
  while rest != 0 {
    invariant every from: Square {
      if has_bit(rest, from) { has_bit(set, from) and has_bit(@in_contact, from) }
    }

    invariant every to: Square {
      has_bit(near, to) == any from: Square {
        has_bit(set, from)
          and (share_an_edge(from, to) or (@pairs(from, to) and not has_bit(rest, from)))
      }
    }

    decreases rest

    near |= @faces[remove_first(edit rest)]
  }

  near
}

// The squares that a player can use. The board and the player are only kept for proofs.
type Ground { own: SquareSet, open: SquareSet, board: ProofOnly<Board>, player: ProofOnly<Player> }
  claim every square: Square {
    has_bit(@own, square) == @board.ink[square].serves(@player)
      and has_bit(@open, square) == @board.is_open(square)
  }

fn Ground.of(board: Board, player: Player) -> Ground {
  var own: SquareSet = 0, open: SquareSet = 0
  for square in 0..square_count {
    invariant every other: Square {
      has_bit(own, other) == (other < square and board.ink[other].serves(player))
        and has_bit(open, other) == (other < square and board.is_open(other))
    }

    own |= u64(board.ink[square].serves(player)) << square
    open |= u64(board.is_open(square)) << square
  }

  Ground { own, open, board: proof_only(board), player: proof_only(player) }
}

// The fewest new streets that would link a player's landmarks, with no more folds and no rival in
// the way. It's 0 if they're linked, and none if they can't be.
pub fn streets_needed(board: Board, contacts: Contacts, player: Player) -> Size? {
  proved require contacts.are_of(board.sheet)

  claim (result is not none) == has_way(board, player)
  claim never panics
  claim terminates

  ground = Ground.of(board, player)

  // The cheapest network is three ways that meet at a junction, which may be one of the landmarks.
  [a, b, c] = board.town.landmarks(player)
  from_a = costs_from(a, ground, contacts)
  from_b = costs_from(b, ground, contacts)
  from_c = costs_from(c, ground, contacts)
  var fewest = unreachable
  for junction in 0..square_count {
    invariant (fewest < unreachable) == any met in 0..junction {
      from_a[met] < unreachable and from_b[met] < unreachable and from_c[met] < unreachable
    }

    // All three ways count an open junction, but it's only drawn once.
    counted_again = if (ground.open & only(junction)) != 0 { 2 } else { 0 }
    fewest = min(fewest, from_a[junction] + from_b[junction] + from_c[junction] - counted_again)
  }

  proof ways_meet(board, player)

  if fewest < unreachable { fewest } else { none }
}

// For each square, the fewest open squares on a way to it, including itself.
fn costs_from(start: Square, ground: Ground, contacts: Contacts) -> [Int; square_count] {
  proved require contacts.are_of(ground.board.sheet) and has_bit(ground.own, start)

  claim every square: Square {
    if could_reach(ground.board, ground.player, start, square) {
      ground.price(square) <= result[square] < square_count
    } else {
      result[square] == unreachable
    }
  }

  var costs = [unreachable; square_count], reached: SquareSet = 0, ring = only(start), cost = 0
  proof reaches_itself(ground.board, ground.player, start)
  while ring != 0 {
    invariant ground.is_searched(start, reached, ring)
    invariant ground.is_priced(reached, costs)
    invariant 0 <= cost <= reached.count_ones()
    invariant every square: Square {
      if has_bit(ring, square) { ground.price(square) <= cost }
    }

    decreases square_count - cost

    // The player's own streets are free to follow.
    var near = contacts.around(ring)
    while (near & ground.own & ~reached & ~ring) != 0 {
      invariant ring != 0 and ground.is_searched(start, reached, ring)
      invariant every square: Square {
        if has_bit(ring, square) { ground.price(square) <= cost }
      }

      decreases u64.max_value() - ring

      proof next_squares_are_reached(ground, contacts, start, reached, ring, near)
      ring |= near & ground.own & ~reached
      near = contacts.around(ring)
    }

    proof next_squares_are_reached(ground, contacts, start, reached, ring, near)
    proof set_grows(reached, ring)
    reached |= ring
    while ring != 0 {
      invariant ground.is_priced(reached & ~ring, costs)
      invariant every square: Square {
        if has_bit(ring, square) { has_bit(reached, square) and ground.price(square) <= cost }
      }

      decreases ring

      costs[remove_first(edit ring)] = cost
    }

    ring = near & ground.open & ~reached
    cost += 1
  }

  proof search_is_complete(ground, start, reached)
  costs
}
