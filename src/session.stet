// One game at the terminal, from the first map until the players stop.
import file_changes { Snapshot }
import io
import system { Stdout }
import ./command { parse_command }
import ./computer
import ./game { Game, Move, Refusal }
import ./game_file { GameFile }
import ./history { History }
import ./messages
import ./game_record { GameRecord }
import ./view

const hint_depth = 4

pub type Session { pub readonly record: GameRecord, pub readonly file: GameFile? }

type Outcome = changed | stopped

pub fn Session.new(take record: GameRecord, take file: GameFile?) -> Session {
  Session { record, file }
}

fn Session.game(self) -> read Game { @record.game() }

// The town's number also seeds the computer, so the same moves always get the same replies.
fn Session.best_move(self, depth: computer.Depth) -> Move {
  computer.choose_move(@game(), depth, @record.history.town_number)
}

// What's known of the file is what was last written to it, or else is as it was before.
spec fn remembers_last_save(file: GameFile?, before: GameFile?) -> Bool {
  if Snapshot.replace_if_unchanged never called {
    identical(file, before)
  } else {
    before is not none
      and last Snapshot.replace_if_unchanged(_, _, written) returned _
      and file?.known.bytes == written
  }
}

pub fn Session.run(edit self) {
  var input = io.stdin()
  loop {
    invariant remembers_last_save(@file, old @file)

    if @game().victory() is some(victory) {
      Console.print(messages.ending(@game().board, victory))
      if @record.people().is_empty() or @ask_for_move(edit input) is :stopped { return }
      continue
    }

    Console.print(messages.position(@game()))
    if @record.seat(@game().turn).depth is some(depth) {
      _ = Stdout.flush()  // The map should be seen while the computer thinks.
      @play(@best_move(depth)) catch Refusal(_) { panic("the computer only chooses allowed moves") }
    } else if @ask_for_move(edit input) is :stopped {
      return Console.print(messages.unfinished)
    }
  }
}

fn Session.ask_for_move(edit self, edit input: io.Reader) -> Outcome {
  // Only a move that's allowed, or a taking back, ends the asking and changes the game.
  claim if succeeds and result is :changed {
    last parse_command returned some(:undo | :back(_))
      or (last parse_command returned some(:play(move))
        and @game() == (old self).game().after(move))
  }

  // Every change has been saved by the time that the next turn is shown.
  claim if succeeds and result is :changed {
    last Session.save(saved) returned _ and identical(saved, self)
  }

  // `back N` leaves the first N moves, and ends by naming all the others.
  claim if succeeds and result is :changed {
    last parse_command returned some(:undo | :play(_))
      or (last parse_command returned some(:back(number))
        and @record.history.moves == (old @record.history.moves)[..number]
        and last Console.print(line) returned _
        and line == messages.took_back((old @record.history.moves)[number..]))
  }

  claim if succeeds and result is :stopped {
    identical(self, old self) and Session.save never called
  }

  claim if succeeds { remembers_last_save(@file, old @file) }
  claim before Snapshot.replace_if_unchanged(_, _, _) { old @file is not none }

  is_over = @game().victory() is not none
  if not is_over { Console.print(messages.allowed_folds(@game())) }
  loop {
    // Whenever the player is asked again, as after `try`, `show`, `moves`, `look` or a refusal,
    // nothing has changed or been saved.
    invariant identical(self, old self) and Session.save never called
    invariant Snapshot.replace_if_unchanged never called

    Console.print(if is_over { messages.game_over_prompt } else { messages.prompt(@game()) })
    line = input.read_line() else return :stopped
    command = parse_command(line.utf8_lossy()) else {
      Console.print(messages.not_understood)
      continue
    }

    match command {
      :play(_) | :preview(_) | :hint if is_over => Console.print(messages.how_to_play_on)
      :play(move) => {
        // The game is still the one that `is_over` was asked of.
        prove identical(@game(), (old self).game()) and @game().victory() is none
        @play(move) catch Refusal(reason) {
          Console.print(messages.refusal(reason))
          continue
        }

        return :changed
      }
      :undo => {
        number = @record.history.before_last_move_of(@record.people()) else {
          Console.print(messages.nothing_to_take_back)
          continue
        }

        @back_to(number)
        return :changed
      }
      :back(number) if number > @record.history.moves.size => Console.print(messages.no_such_move)
      :back(number) if number == @record.history.moves.size =>
        Console.print(messages.nothing_to_take_back)
      :back(number) => {
        report = messages.took_back(@record.history.moves[number..])
        @back_to(number)
        Console.print(report)
        return :changed
      }
      :hint => Console.print(messages.hint(@best_move(hint_depth)))
      :preview(move) => Console.print(preview(@game(), move))
      :moves => Console.print(messages.moves(@record.history))
      :look(number) => Console.print(look(@record.history, number))
      :layers => Console.print(view.layers(@game().board))
      :show if @game().victory() is some(victory) =>
        Console.print(messages.ending(@game().board, victory))
      :show => {
        Console.print(messages.position(@game()))
        Console.print(messages.allowed_folds(@game()))
      }
      :help => Console.print(messages.help())
      :quit => return :stopped
    }
  }
}

fn Session.play(edit self, move: Move) {
  proved require @game().victory() is none

  claim if succeeds { @game() == (old self).game().after(move) }
  claim if succeeds { remembers_last_save(@file, old @file) }

  // A move is only told of once it has been saved.
  claim before Console.print(_) {
    last Session.save(saved) returned _
      and saved.record.history.moves == old @record.history.moves + [move]
  }

  @record.history.play(move)
  @save()
  Console.print(messages.report(@game(), move))
}

fn Session.back_to(edit self, number: Size) {
  claim @record.history.moves == (old @record.history.moves)[..number]
  claim if succeeds { remembers_last_save(@file, old @file) }

  @record.history.back_to(number)
  @save()
}

pub fn Session.save(edit self) {
  claim if succeeds { remembers_last_save(@file, old @file) }
  claim if succeeds and @file is not none {
    last Snapshot.replace_if_unchanged(_, _, bytes) returned _ and bytes == @record.text().bytes
  }

  if edit @file is some(file) { file.save(@record) }
}

fn preview(game: Game, move: Move) -> Text {
  next = game.after(move) catch reason { return messages.refusal(reason) }
  messages.preview(next, move)
}

fn look(history: History, number: Size) -> Text {
  game = history.games.get(number) else return messages.no_such_move
  messages.look(game, number)
}
