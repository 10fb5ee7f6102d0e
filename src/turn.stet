// What opens a turn, and what each command comes to during it. Nothing here prints, or changes the
// game.
import ./command { Command }
import ./computer
import ./game { Game, Move }
import ./game_record { GameRecord }
import ./history { History }
import ./messages
import ./view

const hint_depth = 4

pub type Stage = person_to_move | computer_to_move(computer.Depth) | won

// `opening` is printed as the turn begins, and again by `show`.
pub data Turn { stage: Stage, opening: Text }

pub fn Turn.of(record: GameRecord) -> Turn {
  claim (result.stage is :won) == (record.game().victory() is not none)

  game = record.game()
  if game.victory() is some(victory) {
    return Turn { stage: :won, opening: messages.ending(game.board, victory) }
  }

  position = messages.position(game)
  match record.seat(game.turn).depth {
    some(depth) => Turn { stage: :computer_to_move(depth), opening: position }
    none => Turn { stage: :person_to_move, opening: "{position}\n{messages.allowed_folds(game)}" }
  }
}

// What the session is to do about a line. `undo_to` and `back_to` both hold the number of moves
// that stay, but only `back_to` names the others.
pub type Action = say(Text) | play(Move) | undo_to(Size) | back_to(Size) | stop

// `command` is none for a line that wasn't understood.
pub fn Turn.action(self, record: GameRecord, command: Command?) -> Action {
  // A taking back always has a move to take.
  claim if result is :undo_to(number) | :back_to(number) { number < record.history.moves.size }

  understood = command else return :say(messages.not_understood)
  history = record.history
  game = record.game()
  match understood {
    :play(_) | :preview(_) | :hint if @stage is :won => :say(messages.how_to_play_on)
    :play(move) => :play(move)
    :preview(move) => :say(preview(game, move))
    :hint => :say(messages.hint(best_move(history, hint_depth)))
    :undo => undo(record)
    :back(number) => back(history, number)
    :moves => :say(messages.moves(history))
    :look(number) => :say(look(history, number))
    :layers => :say(view.layers(game.board))
    :show => :say(@opening)
    :help => :say(messages.help())
    :quit => :stop
  }
}

// The town's number also seeds the computer, so the same moves always get the same replies.
pub fn best_move(history: History, depth: computer.Depth) -> Move {
  computer.choose_move(history.game(), depth, history.town_number)
}

fn preview(game: Game, move: Move) -> Text {
  next = game.after(move) catch reason { return messages.refusal(reason) }
  messages.preview(next, move)
}

fn look(history: History, number: Size) -> Text {
  game = history.games.get(number) else return messages.no_such_move
  messages.look(game, number)
}

fn undo(record: GameRecord) -> Action {
  match record.history.before_last_move_of(record.people()) {
    some(number) => :undo_to(number)
    none => :say(messages.nothing_to_take_back)
  }
}

fn back(history: History, number: Size) -> Action {
  if number > history.moves.size { return :say(messages.no_such_move) }
  if number == history.moves.size { return :say(messages.nothing_to_take_back) }
  :back_to(number)
}
