// The streets on the sheet, and which of them connect.
import ./grid { Square, share_an_edge, square_count }
import ./sheet { Fold, Sheet }
import ./town { Player, Town }

// What's drawn on a square. A landmark counts as a street of its owner's.
pub type Ink = blank | street(Player) | shared_street

pub fn Ink.serves(self, player: Player) -> Bool {
  self == :street(player) or self is :shared_street
}

// The sheet is shared, since a search makes many boards that differ by one street.
pub type Board {
  pub readonly town: Town,
  pub readonly sheet: Frozen<Sheet>,
  pub readonly ink: [Ink; square_count],
}
  // Nobody ever loses a landmark.
  claim every player: Player {
    every landmark in @town.landmarks(player) { @ink[landmark] == :street(player) }
  }

pub fn Board.new(town: Town) -> Board {
  require every landmark in town.landmarks(:x) { not town.landmarks(:o).has(landmark) }

  // Every square but the landmarks starts open.
  claim result.town == town and every square: Square {
    result.is_open(square) != (town.landmarks(:x).has(square) or town.landmarks(:o).has(square))
  }

  var ink = [Ink.blank; square_count]
  for player in Player.all {
    for landmark in town.landmarks(player) { ink[landmark] = :street(player) }
  }

  Board { town, sheet: Frozen.of(Sheet.flat()), ink }
}

pub fn Board.is_open(self, square: Square) -> Bool {
  @ink[square] is :blank and not @sheet.buried[square]
}

pub spec fn Board.is_full(self) -> Bool {
  every square: Square { not @is_open(square) }
}

// Whether a player can step from one square to the other. Streets run on around a crease and under
// a flap, so squares that share an edge on the map connect however the sheet is folded.
pub fn Board.connects(self, player: Player, a: Square, b: Square) -> Bool {
  @ink[a].serves(player)
    and @ink[b].serves(player)
    and (share_an_edge(a, b) or @sheet.face_to_face(a, b))
}

pub spec fn keeps_connections(before: Board, after: Board) -> Bool {
  after.town == before.town and every player: Player, a: Square, b: Square {
    if before.connects(player, a, b) { after.connects(player, a, b) }
  }
}

pub fn Board.with_street(self, square: Square, ink: Ink) -> Board {
  require @is_open(square)

  claim keeps_connections(self, result)
  claim result.sheet == @sheet and every other: Square {
    result.ink[other] == if other == square { ink } else { @ink[other] }
  }

  var board = self
  board.ink[square] = ink
  board
}

pub fn Board.folded(self, fold: Fold) -> Board {
  require @sheet.outline.allows(fold)

  claim keeps_connections(self, result)
  claim result.sheet == @sheet.folded(fold) and result.ink == @ink
  claim never panics
  claim terminates

  Board { ..self, sheet: Frozen.of(@sheet.folded(fold)) }
}
