// The moves that still stand in a game, and the position after each.
import ./game { Game, Move, Refusal }
import ./town { Player, Town }

pub type History {
  pub readonly town_number: u64,
  pub readonly moves: List<Move>,
  pub readonly games: List<Game>,  // The game after each number of moves, from 0.
}
  claim @games.size == @moves.size + 1

pub fn History.new(town_number: u64) -> History {
  History { town_number, moves: [], games: [Game.new(Town.numbered(town_number))] }
}

// The game as it stands.
pub fn History.game(self) -> read Game { @games[@moves.size] }

pub fn History.play(edit self, move: Move) fails Refusal {
  next = @game().after(move)
  @moves.push(move)
  @games.push(next)
}

// Takes back every move after this one.
pub fn History.back_to(edit self, number: Size) {
  require number <= @moves.size

  @moves.truncate(number)
  @games.truncate(number + 1)
}

// How many moves came before the last that one of these players made.
pub fn History.before_last_move_of(self, players: [Player]) -> Size? {
  @games[..@moves.size].find_last_where(game => players.has(game.turn))
}
