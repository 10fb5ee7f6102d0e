// The moves that still stand in a game, and the position after each.
import ./allowance { Allowance }
import ./board { Board }
import ./game { Game, Move, Refusal, counts_change_no_move }
import ./town { Player, Town }

pub type History {
  pub readonly town_number: u64,
  pub readonly allowance: Allowance,
  pub readonly moves: List<Move>,
  pub readonly games: List<Game>,  // The game after each number of moves, from 0.
}
  claim @games.size == @moves.size + 1
  // Every position comes from the town's start by moves that the rules allow, and none follows a
  // win.
  claim @games[0] == Game.new(Town.numbered(@town_number), @allowance)
  claim @games[0].board == Board.new(Town.numbered(@town_number))
  claim every at in 0..@moves.size { is_legal_step(@games[at], @moves[at], @games[at + 1]) }
  // X makes the first move, and in every position a player has what they were given, less the folds
  // of theirs that came before it. So nobody has folded more often than they're allowed.
  claim every at in 0..=@moves.size { @games[at].turn == mover_of(at) }
  claim every at in 0..=@moves.size {
    every player: Player {
      @games[at].folds_left(player) == @allowance.given_to(player) - folds_by(player, @moves[..at])
    }
  }

spec fn mover_of(at: Int) -> Player {
  if at % 2 == 0 { :x } else { :o }
}

pub spec fn folds_by(player: Player, moves: [Move]) -> Int {
  range_list(0, moves.size).count(at => mover_of(at) == player and moves[at] is :fold(_))
}

spec fn is_legal_step(before: Game, move: Move, after: Game) -> Bool {
  opaque
  before.victory() is none
    and before.after(move) returns _  // Only this form also says that the call ends.
    and before.after(move) returns next
    and next == after
}

// The town's number, the allowance and the moves are all that a file has to keep, since they decide
// every position.
pub proof fn moves_decide_the_game(a: History, b: History, number: Size) {
  require a.town_number == b.town_number and a.allowance == b.allowance
  require a.moves == b.moves and number <= a.moves.size

  claim a.games[number] == b.games[number]

  if number > 0 { moves_decide_the_game(a, b, number - 1) }
}

pub fn History.new(town_number: u64, allowance: Allowance) -> History {
  start = Game.new(Town.numbered(town_number), allowance)
  History { town_number, allowance, moves: [], games: [start] }
}

// The game as it stands.
pub fn History.game(self) -> read Game { @games[@moves.size] }

pub fn History.play(edit self, move: Move) fails Refusal {
  proved require @game().victory() is none

  claim if succeeds {
    @moves == old @moves + [move]
      and @town_number == old @town_number
      and @allowance == old @allowance
  }

  claim if succeeds { @game() == (old self).game().after(move) }
  claim if succeeds { @games[..@games.size - 1] == old @games }
  claim fails == ((old self).game().after(move) fails _)
  claim if fails { identical(self, old self) }

  next = @game().after(move)
  @moves.push(move)
  @games.push(next)
}

// Takes back every move after this one.
pub fn History.back_to(edit self, number: Size) {
  require number <= @moves.size

  // The game is just as it stood then, with the folds that it had.
  claim @moves == (old @moves)[..number] and @game() == (old @games)[number]
  claim @town_number == old @town_number and @allowance == old @allowance

  @moves.truncate(number)
  @games.truncate(number + 1)
}

// A player has already made more folds than they were to be given.
pub data Overspent { player: Player, spent: Int }

// The same moves, as if the game had begun with another allowance.
pub fn History.with_allowance(self, allowance: Allowance) -> History fails Overspent {
  // It's refused just when a player has made more folds than they'd be given.
  claim if every player: Player { folds_by(player, @moves) <= allowance.given_to(player) } {
    succeeds
  } else {
    fails Overspent(over)
      and over.spent == folds_by(over.player, @moves)
      and over.spent > allowance.given_to(over.player)
  }

  // The moves stand, and so does every board that they led to.
  claim if succeeds {
    result.allowance == allowance
      and result.town_number == @town_number
      and result.moves == @moves
      and every at in 0..=@moves.size { result.games[at].board == @games[at].board }
  }

  for player in Player.all {
    spent = @allowance.given_to(player) - @game().folds_left(player)
    if spent > allowance.given_to(player) { fail Overspent { player, spent } }
  }

  var history = History.new(@town_number, allowance)
  for at, move in @moves {
    invariant history.moves == @moves[..at] and history.games[0].board == @games[0].board

    proof next_move_stands(self, history)
    history.play(move) catch _ {
      prove false  // The claims above don't hold just because a refused move would panic.
      panic("a move stands if there are folds enough for it")
    }
  }

  prove every at in 0..=@moves.size { history.games[at].board == @games[at].board } by {
    moves_decide_the_board(self, history, at)
  }

  history
}

// The allowance makes no difference to a board.
proof fn moves_decide_the_board(a: History, b: History, number: Size) {
  require a.games[0].board == b.games[0].board and number <= a.moves.size and number <= b.moves.size
  require every at in 0..number { a.moves[at] == b.moves[at] }

  claim a.games[number].board == b.games[number].board

  if number > 0 {
    moves_decide_the_board(a, b, number - 1)
    at = number - 1
    prove is_legal_step(a.games[at], a.moves[at], a.games[number])
    prove is_legal_step(b.games[at], b.moves[at], b.games[number])
    counts_change_no_move(a.games[at], b.games[at], a.moves[at])
  }
}

// A replay that has folds enough for the whole game can make that game's next move.
proof fn next_move_stands(whole: History, replay: History) {
  require replay.games[0].board == whole.games[0].board and replay.moves.size < whole.moves.size
  require replay.moves == whole.moves[..replay.moves.size]
  require every player: Player {
    folds_by(player, whole.moves) <= replay.allowance.given_to(player)
  }

  claim replay.game().victory() is none
  claim not (replay.game().after(whole.moves[replay.moves.size]) fails _)

  at = replay.moves.size
  moves_decide_the_board(whole, replay, at)
  prove whole.games[at].turn == mover_of(at) and replay.game().turn == mover_of(at)
  prove is_legal_step(whole.games[at], whole.moves[at], whole.games[at + 1])
  prove folds_by(mover_of(at), whole.moves[..at + 1]) <= folds_by(mover_of(at), whole.moves)
  prove replay.game().folds_left(mover_of(at))
    == replay.allowance.given_to(mover_of(at)) - folds_by(mover_of(at), replay.moves[..at])

  prove if whole.moves[at] is :fold(_) { replay.game().folds_left(mover_of(at)) > 0 }
}

// How many moves came before the last that one of these players made.
pub fn History.before_last_move_of(self, players: [Player]) -> Size? {
  claim if result is some(number) { number < @moves.size and players.has(@games[number].turn) }
  claim every at in 0..@moves.size {
    if players.has(@games[at].turn) { result is some(number) and number >= at }
  }

  @games[..@moves.size].find_last_where(game => players.has(game.turn))
}
