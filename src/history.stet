// The moves that still stand in a game, and the position after each.
import ./allowance { Allowance }
import ./game { Game, Move, Refusal }
import ./town { Player, Town }

pub type History {
  pub readonly town_number: u64,
  pub readonly allowance: Allowance,
  pub readonly moves: List<Move>,
  pub readonly games: List<Game>,  // The game after each number of moves, from 0.
}
  claim @games.size == @moves.size + 1
  // Every position comes from the town's start by moves that the rules allow, and none follows a
  // win.
  claim @games[0] == Game.new(Town.numbered(@town_number), @allowance)
  claim every at in 0..@moves.size { is_legal_step(@games[at], @moves[at], @games[at + 1]) }

spec fn is_legal_step(before: Game, move: Move, after: Game) -> Bool {
  opaque
  before.victory() is none and before.after(move) returns next and next == after
}

// The town's number, the allowance and the moves are all that a file has to keep, since they decide
// every position.
pub proof fn moves_decide_the_game(a: History, b: History, number: Size) {
  require a.town_number == b.town_number and a.allowance == b.allowance
  require a.moves == b.moves and number <= a.moves.size

  claim a.games[number] == b.games[number]

  if number > 0 { moves_decide_the_game(a, b, number - 1) }
}

pub fn History.new(town_number: u64, allowance: Allowance) -> History {
  start = Game.new(Town.numbered(town_number), allowance)
  History { town_number, allowance, moves: [], games: [start] }
}

// The game as it stands.
pub fn History.game(self) -> read Game { @games[@moves.size] }

pub fn History.play(edit self, move: Move) fails Refusal {
  proved require @game().victory() is none

  claim if succeeds {
    @moves == old @moves + [move]
      and @town_number == old @town_number
      and @allowance == old @allowance
  }

  claim if succeeds { @game() == (old self).game().after(move) }
  claim if fails { identical(self, old self) }

  next = @game().after(move)
  @moves.push(move)
  @games.push(next)
}

// Takes back every move after this one.
pub fn History.back_to(edit self, number: Size) {
  require number <= @moves.size

  // The game is just as it stood then, with the folds that it had.
  claim @moves == (old @moves)[..number] and @game() == (old @games)[number]
  claim @town_number == old @town_number and @allowance == old @allowance

  @moves.truncate(number)
  @games.truncate(number + 1)
}

// A player has already made more folds than they were to be given.
pub data Overspent { player: Player, spent: Int }

// The same moves, as if the game had begun with another allowance.
pub fn History.with_allowance(self, allowance: Allowance) -> History fails Overspent {
  for player in Player.all {
    spent = @allowance.given_to(player) - @game().folds_left(player)
    if spent > allowance.given_to(player) { fail Overspent { player, spent } }
  }

  var history = History.new(@town_number, allowance)
  for move in @moves {
    history.play(move) catch _ { panic("a move stands if there are folds enough for it") }
  }

  history
}

// How many moves came before the last that one of these players made.
pub fn History.before_last_move_of(self, players: [Player]) -> Size? {
  claim if result is some(number) { number < @moves.size and players.has(@games[number].turn) }
  claim every at in 0..@moves.size {
    if players.has(@games[at].turn) { result is some(number) and number >= at }
  }

  @games[..@moves.size].find_last_where(game => players.has(game.turn))
}
