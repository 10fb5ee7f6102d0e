// The moves that still stand in a game, and the position after each.
part proofs/history

import ./allowance { Allowance }
import ./board { Board }
import ./game { Game, Move, Refusal, counts_change_no_move }
import ./town { Player, Town }

pub type History {
  pub readonly town_number: u64,
  pub readonly allowance: Allowance,
  pub readonly moves: List<Move>,
  pub readonly games: List<Game>,  // The game after each number of moves, from 0.
}
  claim @games.size == @moves.size + 1
  // Every position comes from the town's start by moves that the rules allow, and none follows a
  // win.
  claim @games[0] == Game.new(Town.numbered(@town_number), @allowance)
  claim every at in 0..@moves.size { is_legal_step(@games[at], @moves[at], @games[at + 1]) }
  // `Game.new` may panic, and a claim that calls it says nothing unless it returns. This one holds
  // regardless, and shows that two games in one town start on one board, whatever their allowances.
  claim @games[0].board == Board.new(Town.numbered(@town_number))
  // X makes the first move, and in every position a player has what they were given, less the folds
  // of theirs that came before it. So nobody has folded more often than they're allowed.
  claim every at in 0..=@moves.size { @games[at].turn == mover_of(at) }
  claim every at in 0..=@moves.size {
    every player: Player {
      @games[at].folds_left(player) == @allowance.given_to(player) - folds_by(player, @moves[..at])
    }
  }

spec fn mover_of(at: Int) -> Player {
  if at % 2 == 0 { :x } else { :o }
}

pub spec fn folds_by(player: Player, moves: [Move]) -> Int {
  range_list(0, moves.size).count(at => mover_of(at) == player and moves[at] is :fold(_))
}

spec fn is_legal_step(before: Game, move: Move, after: Game) -> Bool {
  opaque
  before.victory() is none
    and before.after(move) returns _  // Only this form also says that the call ends.
    and before.after(move) returns next
    and next == after
}

pub fn History.new(town_number: u64, allowance: Allowance) -> History {
  start = Game.new(Town.numbered(town_number), allowance)
  History { town_number, allowance, moves: [], games: [start] }
}

// The game as it stands.
pub fn History.game(self) -> read Game { @games[@moves.size] }

pub fn History.play(edit self, move: Move) fails Refusal {
  proved require @game().victory() is none

  claim if succeeds {
    @moves == old @moves + [move]
      and @town_number == old @town_number
      and @allowance == old @allowance
  }

  claim if succeeds { @game() == (old self).game().after(move) }
  claim if succeeds { @games[..@games.size - 1] == old @games }
  claim fails == ((old self).game().after(move) fails _)
  claim if fails { identical(self, old self) }

  next = @game().after(move)
  @moves.push(move)
  @games.push(next)
}

// Takes back every move after this one.
pub fn History.back_to(edit self, number: Size) {
  require number <= @moves.size

  // The game is just as it stood then, with the folds that it had.
  claim @moves == (old @moves)[..number] and @game() == (old @games)[number]
  claim @town_number == old @town_number and @allowance == old @allowance

  @moves.truncate(number)
  @games.truncate(number + 1)
}

// A player has already made more folds than they were to be given.
pub data Overspent { player: Player, spent: Int }

// The same moves, as if the game had begun with another allowance.
pub fn History.with_allowance(self, allowance: Allowance) -> History fails Overspent {
  // It's refused just when a player has made more folds than they'd be given.
  claim if every player: Player { folds_by(player, @moves) <= allowance.given_to(player) } {
    succeeds
  } else {
    fails Overspent(over)
      and over.spent == folds_by(over.player, @moves)
      and over.spent > allowance.given_to(over.player)
  }

  // The moves stand, and so does every board that they led to.
  claim if succeeds {
    result.allowance == allowance
      and result.town_number == @town_number
      and result.moves == @moves
      and every at in 0..=@moves.size { result.games[at].board == @games[at].board }
  }

  for player in Player.all {
    spent = @allowance.given_to(player) - @game().folds_left(player)
    if spent > allowance.given_to(player) { fail Overspent { player, spent } }
  }

  var history = History.new(@town_number, allowance)
  for at, move in @moves {
    invariant history.moves == @moves[..at] and history.games[0].board == @games[0].board

    proof next_move_stands(self, history)
    history.play(move) catch _ {
      prove false  // The claims above don't hold just because a refused move would panic.
      panic("a move stands if there are folds enough for it")
    }
  }

  prove every at in 0..=@moves.size { history.games[at].board == @games[at].board } by {
    moves_decide_the_board(self, history, at)
  }

  history
}

// How many moves came before the last that one of these players made.
pub fn History.before_last_move_of(self, players: [Player]) -> Size? {
  claim if result is some(number) { number < @moves.size and players.has(@games[number].turn) }
  claim every at in 0..@moves.size {
    if players.has(@games[at].turn) { result is some(number) and number >= at }
  }

  @games[..@moves.size].find_last_where(game => players.has(game.turn))
}
