// The rules: whose turn it is, which moves are allowed, and who has won.
import ./allowance { Allowance, FoldCount }
import ./board { Board, Ink, keeps_connections }
import ./distance { Contacts, streets_needed }
import ./grid { Square, side, square_count }
import ./route { find_route, is_route }
import ./sheet { Edge, Fold }
import ./town { Player, Town }
import ./way { has_way, way_lasts }

pub type Move = draw(Square) | fold(Fold)
pub type Refusal = taken(Square) | buried(Square) | no_folds_left | too_wide | cuts_off(Player)
pub data Victory { winner: Player, route: List<Square> }

pub type Game {
  pub readonly board: Board,
  pub readonly turn: Player,
  folds: [FoldCount; 2],
  needs: [Size; 2],  // These aren't optional, since no move may leave a player without a way.
  contacts: Frozen<Contacts>,
}
  // Nobody is ever cut off.
  claim every player: Player { has_way(@board, player) }
  // What's kept for speed is never out of date.
  claim @contacts.are_of(@board.sheet)
  claim every player: Player {
    streets_needed(@board, @contacts, player) == @needs[Int(player)]
  }

pub fn Game.new(town: Town, allowance: Allowance) -> Game {
  claim result.turn == :x
  claim result.folds_left(:x) == allowance.x and result.folds_left(:o) == allowance.o

  // A game starts in the town that it's given, on a flat sheet with nothing but the landmarks.
  claim result.board.town == town and every square: Square {
    is_landmark = town.landmarks(:x).has(square) or town.landmarks(:o).has(square)
    result.board.sheet.places[square].spot == square and result.board.is_open(square) != is_landmark
  }

  board = Board.new(town)
  contacts = Contacts.of(board.sheet)
  needs = needs_of(board, contacts) catch _ { panic("a town's landmarks aren't walled in") }
  Game { board, turn: :x, folds: [allowance.x, allowance.o], needs, contacts: Frozen.of(contacts) }
}

pub fn Game.folds_left(self, player: Player) -> Size { @folds[Int(player)] }
pub fn Game.streets_needed(self, player: Player) -> Size { @needs[Int(player)] }

// No game can last longer than this.
pub spec fn Game.most_turns_left(self) -> Int {
  range_list(0, square_count).count(square => @board.is_open(square))
    + @folds_left(:x)
    + @folds_left(:o)
}

// Every move that might be allowed. `after` decides which are.
pub const all_moves: List<Move> = list_moves()

fn list_moves() -> List<Move> {
  var moves: List<Move> = List.filled_by(square_count, square => :draw(square))
  for edge in Edge.all {
    for width in 1..=side / 2 { moves.push(:fold(Fold { edge, width })) }
  }

  moves
}

// The game after the player whose turn it is makes a move.
pub fn Game.after(self, move: Move) -> Game fails Refusal {
  // Every move gets an answer.
  claim never panics
  claim terminates

  claim if succeeds {
    keeps_connections(@board, result.board) and result.turn != @turn
  }

  // Any square that's blank and has never been covered can be drawn on, and no other.
  claim if move is :draw(square) {
    if @board.ink[square] is not :blank {
      fails Refusal.taken(named) and named == square
    } else if @board.sheet.buried[square] {
      fails Refusal.buried(named) and named == square
    } else {
      succeeds
    }
  }

  // A street is its maker's alone, unless that would cut the rival off.
  claim if succeeds and move is :draw(drawn) {
    own = Ink.street(@turn)
    rival_can_spare_it = has_way(@board.with_street(drawn, own), result.turn)
    result.board.ink[drawn] == if rival_can_spare_it { own } else { :shared_street }
  }

  // A fold is refused for these three reasons and no other, and the reason that's given is true.
  claim if move is :fold(fold) {
    if @folds_left(@turn) == 0 {
      fails Refusal.no_folds_left
    } else if 2 * fold.width > @board.sheet.outline.span(fold.edge) {
      fails Refusal.too_wide
    } else if every player: Player { has_way(@board.folded(fold), player) } {
      succeeds
    } else {
      fails Refusal.cuts_off(stranded) and not has_way(@board.folded(fold), stranded)
    }
  }

  // A street changes its own square, and nothing else on the board.
  claim if succeeds and move is :draw(drawn) {
    result.board.sheet == @board.sheet and every other: Square {
      other == drawn or result.board.ink[other] == @board.ink[other]
    }
  }

  // A fold moves the paper, and leaves the ink alone.
  claim if succeeds and move is :fold(fold) {
    @board.sheet.outline.allows(fold)
      and result.board.sheet == @board.sheet.folded(fold)
      and result.board.ink == @board.ink
  }

  // A fold costs its maker one of their own. Nothing else changes the counts, which can't go
  // below 0.
  claim if succeeds {
    every player: Player {
      spent = if move is :fold(_) and player == @turn { 1 } else { 0 }
      result.folds_left(player) == @folds_left(player) - spent
    }
  }

  // Every move uses something up, so a game can't go on forever.
  claim if succeeds { result.most_turns_left() < @most_turns_left() }

  match move {
    :draw(square) => @after_drawing(square)
    :fold(fold) => @after_folding(fold)
  }
}

// The folds that the player whose turn it is could make.
pub fn Game.allowed_folds(self) -> List<Fold> {
  all_moves.filter_map(move => {
    :fold(fold) = move else return none
    _ = @after(move) catch _ { return none }
    fold
  })
}

// So long as its maker has a fold for it, a move does the same whatever the counts of folds are.
pub proof fn counts_change_no_move(a: Game, b: Game, move: Move) {
  require a.board == b.board and a.turn == b.turn

  claim if a.after(move) returns from_a and b.after(move) returns from_b {
    from_b.board == from_a.board
  }

  claim if a.after(move) returns _ and b.after(move) fails _ {
    move is :fold(_) and b.folds_left(b.turn) == 0
  }
}

fn Game.after_drawing(self, square: Square) -> Game fails Refusal {
  if @board.ink[square] is not :blank { fail Refusal.taken(square) }
  if @board.sheet.buried[square] { fail Refusal.buried(square) }

  var board = @board.with_street(square, :street(@turn))
  proof way_lasts(@board, board, @turn)
  needs = needs_of(board, @contacts) catch _ {
    // The rival can't do without this square, so they have the right of way over it.
    board = @board.with_street(square, :shared_street)
    proof way_lasts(@board, board, :x)
    proof way_lasts(@board, board, :o)
    needs_of(board, @contacts) catch _ { panic("a shared street is in nobody's way") }
  }

  Game { ..self, board, needs, turn: @turn.rival() }
}

fn Game.after_folding(self, fold: Fold) -> Game fails Refusal {
  if @folds_left(@turn) == 0 { fail Refusal.no_folds_left }
  if not @board.sheet.outline.allows(fold) { fail Refusal.too_wide }

  board = @board.folded(fold)
  contacts = Contacts.of(board.sheet)
  needs = needs_of(board, contacts)
  var folds = @folds
  folds[Int(@turn)] -= 1
  Game { board, turn: @turn.rival(), folds, needs, contacts: Frozen.of(contacts) }
}

fn needs_of(board: Board, contacts: Contacts) -> [Size; 2] fails Refusal {
  proved require contacts.are_of(board.sheet)

  x = streets_needed(board, contacts, :x) else fail Refusal.cuts_off(:x)
  o = streets_needed(board, contacts, :o) else fail Refusal.cuts_off(:o)
  [x, o]
}

pub fn Game.victory(self) -> Victory? {
  claim if result is some(victory) { is_route(@board, victory.winner, victory.route) }
  claim if result is none {
    every player: Player, squares: List<Square> { not is_route(@board, player, squares) }
  }

  // There are no draws: until somebody has won, there's a square to draw on.
  claim if result is none { not @board.is_full() }
  claim never panics
  claim terminates

  // Whoever links their own landmarks wins, even if the same move links the rival's.
  claim every squares: List<Square>, player: Player {
    if player != @turn and is_route(@board, player, squares) { result?.winner == player }
  }

  mover = @turn.rival()
  if find_route(@board, mover) is some(route) { return Victory { winner: mover, route } }
  Victory { winner: @turn, route: try find_route(@board, @turn) }
}
