import cli
import file_changes { Snapshot }
import io
import system
import ./allowance { Allowance, three_each }
import ./game_file { ChangedFile, GameFile, UnfitFile }
import ./game_record { GameRecord }
import ./history { History }
import ./messages
import ./seat { Seat }
import ./session { Session }

// Streets Across the Fold: link your three landmarks on a map that folds.
data Options {
  town: u64?,         // which town to play in, if not a random one
  x: Seat?,           // who plays X, and moves first; human by default in a new game
  o: Seat?,           // who plays O; medium by default in a new game
  folds: Allowance?,  // starting folds, as in 4,1, or 2 for both; 3 by default in a new game
  game: cli.File?,    // keep the game in FILE, and carry it on if that exists
}

Options is cli.Cli {
  town as "--town NUMBER", x as "-x", o as "-o", folds as "--folds X,O", game as "--game FILE"
}

// A random town's number is short enough to type in again.
const random_towns = 10_000

// Apart from standard input, a file is only ever read or written whole, and only a session writes.
claim never uses files except [
  file_changes.snapshot,
  Snapshot.replace_if_unchanged,
  io.stdin,
  io.Reader.read_line,
]

claim never uses Snapshot.replace_if_unchanged except [Session.save]

// A save only goes ahead if the file is missing, or holds what this run last read or wrote.
claim before Snapshot.replace_if_unchanged(expected, _, _) {
  expected.bytes is none
    or (last Snapshot.replace_if_unchanged(_, _, written) returned _ and expected.bytes == written)
    or (Snapshot.replace_if_unchanged never called
      and last file_changes.snapshot(_, _) returned found
      and expected == found)
}

fn main() -> u8 {
  // Without --game, no file is read or written.
  claim before file_changes.snapshot(_, _) {
    last cli.read<Options>(_, _, _, _, _) returned given and given.game is not none
  }

  claim before Snapshot.replace_if_unchanged(_, _, _) {
    last cli.read<Options>(_, _, _, _, _) returned given and given.game is not none
  }

  // With it, the game that's played is one that gets saved.
  claim before Session.run(session) {
    last cli.read<Options>(_, _, _, _, _) returned given
      and (session.file is none) == (given.game is none)
  }

  // The game is played with the numbers that --folds gives, whether it's new or saved.
  claim before Session.run(session) {
    last cli.read<Options>(_, _, _, _, _) returned given
      and (given.folds is none or given.folds == session.record.history.allowance)
  }

  // A file that's refused is left as it was.
  claim if file_changes.snapshot failed _ or GameFile.open failed _ {
    Snapshot.replace_if_unchanged never called
  }

  options = cli.read<Options>("streets") catch e { return cli.report(e) }
  {
    var session = begin(options)
    session.run()
  } catch e {
    return match e {
      io.Error(error) => io.report(2, "streets: {error}")
      UnfitFile(unfit) => report_file(unfit.name, messages.unfit_file(unfit.reason))
      ChangedFile(changed) => report_file(changed.name, messages.changed_file)
    }
  }

  0
}

// Nothing is printed until the file has been read, or the new game saved.
fn begin(options: Options) -> Session {
  (file, saved): (GameFile?, GameRecord?) = match options.game {
    some(name) => GameFile.open(name, options.town, options.folds)
    none => (none, none)
  }

  var record = saved else new_record(options)
  record.x = options.x else record.x
  record.o = options.o else record.o

  var session = Session.new(record, file)
  if saved is none { session.save() }

  history = session.record.history
  Console.print(messages.welcome(history.town_number))
  if saved is not none { Console.print(messages.carrying_on(history.moves.size)) }

  session
}

fn new_record(options: Options) -> GameRecord {
  town_number = options.town else u64(Random.below(random_towns))
  GameRecord {
    history: History.new(town_number, options.folds else three_each),
    x: :human,
    o: :medium,
  }
}

fn report_file(name: cli.File, message: Str) -> u8 {
  io.report(2, "streets: {name}: {system.unquoted_line(message)}")
}
