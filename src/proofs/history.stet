// Why a game's moves decide its positions, and so can be played again with other numbers of folds.
part of history

// The town's number, the allowance and the moves are all that a file has to keep, since they decide
// every position.
pub proof fn moves_decide_the_game(a: History, b: History, number: Size) {
  require a.town_number == b.town_number and a.allowance == b.allowance
  require a.moves == b.moves and number <= a.moves.size

  claim a.games[number] == b.games[number]

  if number > 0 { moves_decide_the_game(a, b, number - 1) }
}

// The allowance makes no difference to a board.
proof fn moves_decide_the_board(a: History, b: History, number: Size) {
  require a.games[0].board == b.games[0].board and number <= a.moves.size and number <= b.moves.size
  require every at in 0..number { a.moves[at] == b.moves[at] }

  claim a.games[number].board == b.games[number].board

  if number > 0 {
    moves_decide_the_board(a, b, number - 1)
    at = number - 1
    prove is_legal_step(a.games[at], a.moves[at], a.games[number])
    prove is_legal_step(b.games[at], b.moves[at], b.games[number])
    counts_change_no_move(a.games[at], b.games[at], a.moves[at])
  }
}

// A replay that has folds enough for the whole game can make that game's next move.
proof fn next_move_stands(whole: History, replay: History) {
  require replay.games[0].board == whole.games[0].board and replay.moves.size < whole.moves.size
  require replay.moves == whole.moves[..replay.moves.size]
  require every player: Player {
    folds_by(player, whole.moves) <= replay.allowance.given_to(player)
  }

  claim replay.game().victory() is none
  claim not (replay.game().after(whole.moves[replay.moves.size]) fails _)

  at = replay.moves.size
  moves_decide_the_board(whole, replay, at)
  prove whole.games[at].turn == mover_of(at) and replay.game().turn == mover_of(at)
  prove is_legal_step(whole.games[at], whole.moves[at], whole.games[at + 1])
  prove folds_by(mover_of(at), whole.moves[..at + 1]) <= folds_by(mover_of(at), whole.moves)
  prove replay.game().folds_left(mover_of(at))
    == replay.allowance.given_to(mover_of(at)) - folds_by(mover_of(at), replay.moves[..at])

  prove if whole.moves[at] is :fold(_) { replay.game().folds_left(mover_of(at)) > 0 }
}
