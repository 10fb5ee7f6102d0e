// One game at the terminal, from the first map until the players stop.
import file_changes { Snapshot }
import io
import system { Stdout }
import ./command { parse_command }
import ./game { Game, Move, Refusal }
import ./game_file { GameFile }
import ./game_record { GameRecord }
import ./messages
import ./turn { Turn, best_move }

pub type Session { pub readonly record: GameRecord, pub readonly file: GameFile? }

type Outcome = changed | stopped

pub fn Session.new(take record: GameRecord, take file: GameFile?) -> Session {
  Session { record, file }
}

fn Session.game(self) -> read Game { @record.game() }

// What's known of the file is what was last written to it, or else is as it was before.
spec fn remembers_last_save(file: GameFile?, before: GameFile?) -> Bool {
  if Snapshot.replace_if_unchanged never called {
    identical(file, before)
  } else {
    before is not none
      and last Snapshot.replace_if_unchanged(_, _, written) returned _
      and file?.known.bytes == written
  }
}

pub fn Session.run(edit self) {
  var input = io.stdin()
  loop {
    invariant remembers_last_save(@file, old @file)

    turn = Turn.of(@record)
    Console.print(turn.opening)
    match turn.stage {
      :computer_to_move(depth) => {
        _ = Stdout.flush()  // The map should be seen while the computer thinks.
        move = best_move(@record.history, depth)
        @play(move) catch Refusal(_) { panic("the computer only chooses allowed moves") }
      }
      :person_to_move => if @ask(edit input, turn, messages.prompt(@game())) is :stopped {
        return Console.print(messages.unfinished)
      }
      :won => {
        if @record.people().is_empty() { return }
        if @ask(edit input, turn, messages.game_over_prompt) is :stopped { return }
      }
    }
  }
}

// Prompts for lines and acts on them, until one changes the game or the players stop.
fn Session.ask(edit self, edit input: io.Reader, turn: Turn, prompt: Str) -> Outcome {
  proved require (turn.stage is :won) == (@game().victory() is not none)

  // Only a move that's allowed, or a taking back, ends the asking and changes the game.
  claim if succeeds and result is :changed {
    last parse_command returned some(:undo | :back(_))
      or (last parse_command returned some(:play(move))
        and @game() == (old self).game().after(move))
  }

  // Every change has been saved by the time that the next turn is shown.
  claim if succeeds and result is :changed {
    last Session.save(saved) returned _ and identical(saved, self)
  }

  // `back N` leaves the first N moves, and ends by naming all the others.
  claim if succeeds and result is :changed {
    last parse_command returned some(:undo | :play(_))
      or (last parse_command returned some(:back(number))
        and @record.history.moves == (old @record.history.moves)[..number]
        and last Console.print(line) returned _
        and line == messages.took_back((old @record.history.moves)[number..]))
  }

  claim if succeeds and result is :stopped {
    identical(self, old self) and Session.save never called
  }

  claim if succeeds { remembers_last_save(@file, old @file) }
  claim before Snapshot.replace_if_unchanged(_, _, _) { old @file is not none }

  loop {
    // Whenever the player is asked again, as after `try`, `show`, `moves`, `look` or a refusal,
    // nothing has changed or been saved.
    invariant identical(self, old self) and Session.save never called
    invariant Snapshot.replace_if_unchanged never called

    Console.print(prompt)
    line = input.read_line() else return :stopped
    match turn.action(@record, parse_command(line.utf8_lossy())) {
      :say(text) => Console.print(text)
      :play(move) => {
        // The game is still the one that `turn` was worked out from.
        prove identical(@game(), (old self).game()) and @game().victory() is none
        @play(move) catch Refusal(reason) {
          Console.print(messages.refusal(reason))
          continue
        }

        return :changed
      }
      :undo_to(number) => {
        @back_to(number)
        return :changed
      }
      :back_to(number) => {
        report = messages.took_back(@record.history.moves[number..])
        @back_to(number)
        Console.print(report)
        return :changed
      }
      :stop => return :stopped
    }
  }
}

fn Session.play(edit self, move: Move) {
  proved require @game().victory() is none

  claim if succeeds { @game() == (old self).game().after(move) }
  claim if succeeds { remembers_last_save(@file, old @file) }

  // A move is only told of once it has been saved.
  claim before Console.print(_) {
    last Session.save(saved) returned _
      and saved.record.history.moves == old @record.history.moves + [move]
  }

  @record.history.play(move)
  @save()
  Console.print(messages.report(@game(), move))
}

fn Session.back_to(edit self, number: Size) {
  claim @record.history.moves == (old @record.history.moves)[..number]
  claim if succeeds { remembers_last_save(@file, old @file) }

  @record.history.back_to(number)
  @save()
}

pub fn Session.save(edit self) {
  claim if succeeds { remembers_last_save(@file, old @file) }
  claim if succeeds and @file is not none {
    last Snapshot.replace_if_unchanged(_, _, bytes) returned _ and bytes == @record.text().bytes
  }

  if edit @file is some(file) { file.save(@record) }
}
