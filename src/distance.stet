// Counts the streets that a player still has to draw. The computer asks this of every move that it
// considers, so it works on sets of squares, with one bit for each.
import ./board { Board }
import ./grid { Square, side, square_count }
import ./sheet { Sheet }
import ./town { Player }

type SquareSet = u64

const first_column: SquareSet = 0x0101_0101_0101_0101
const last_column: SquareSet = 0x8080_8080_8080_8080

// More than any real cost, even of three ways added together.
const unreachable = 3 * square_count

fn only(square: Square) -> SquareSet { u64(1) << square }

fn for_each_square(set: SquareSet, visit: fn(Square)) {
  var rest = set
  while rest != 0 {
    visit(rest.trailing_zeros())
    rest &= rest - 1
  }
}

// Which squares of a sheet are face to face. It only changes with a fold.
pub type Contacts { faces: [SquareSet; square_count], in_contact: SquareSet }

pub fn Contacts.of(sheet: Sheet) -> Contacts {
  var contacts = Contacts { faces: [0; square_count], in_contact: 0 }
  for pile in sheet.piles {
    for layer in 1..pile.size {
      (lower, upper) = (pile[layer - 1], pile[layer])
      contacts.faces[lower] |= only(upper)
      contacts.faces[upper] |= only(lower)
      contacts.in_contact |= only(lower) | only(upper)
    }
  }

  contacts
}

// The squares that are one step from any of these, over an edge or through a fold.
fn Contacts.around(self, set: SquareSet) -> SquareSet {
  var near =
    (set <<% side) | (set >> side) | ((set & ~last_column) <<% 1) | ((set & ~first_column) >> 1)
  for_each_square(set & @in_contact, square => near |= @faces[square])
  near
}

// The fewest new streets that would link a player's landmarks, with no more folds and no rival in
// the way. It's 0 if they're linked, and none if they can't be. `contacts` are those of the board's
// sheet.
pub fn streets_needed(board: Board, contacts: Contacts, player: Player) -> Size? {
  var own: SquareSet = 0, open: SquareSet = 0
  for square in 0..square_count {
    own |= u64(board.ink[square].serves(player)) << square
    open |= u64(board.is_open(square)) << square
  }

  // The cheapest network is three ways that meet at a junction, which may be one of the landmarks.
  [a, b, c] = board.town.landmarks(player)
  from_a = costs_from(a, own, open, contacts)
  from_b = costs_from(b, own, open, contacts)
  from_c = costs_from(c, own, open, contacts)
  var fewest = unreachable
  for junction in 0..square_count {
    // All three ways count an open junction, but it's only drawn once.
    counted_again = if (open & only(junction)) != 0 { 2 } else { 0 }
    fewest = min(fewest, from_a[junction] + from_b[junction] + from_c[junction] - counted_again)
  }

  if fewest < unreachable { fewest } else { none }
}

// For each square, the fewest open squares on a way to it, including itself.
fn costs_from(
  start: Square,
  own: SquareSet,
  open: SquareSet,
  contacts: Contacts,
) -> [Int; square_count] {
  var costs = [unreachable; square_count], reached: SquareSet = 0, ring = only(start), cost = 0
  while ring != 0 {
    // The player's own streets are free to follow.
    var near = contacts.around(ring)
    while (near & own & ~reached & ~ring) != 0 {
      ring |= near & own & ~reached
      near = contacts.around(ring)
    }

    for_each_square(ring, square => costs[square] = cost)
    reached |= ring
    ring = near & open & ~reached
    cost += 1
  }

  costs
}
