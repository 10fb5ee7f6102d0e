// The file that a game is kept in, which other runs and other programs may write too.
import cli
import file_changes { Snapshot }
import io
import ./allowance { Allowance }
import ./game_record { BadLine, GameRecord }
import ./history { Overspent }

// `known` is what this run last read or wrote.
pub type GameFile { pub readonly name: cli.File, pub readonly known: Snapshot }

// A file could be read, but its game can't be carried on as the options ask.
pub data UnfitFile { name: cli.File, reason: Unfitness }
pub type Unfitness = bad_line(BadLine) | other_town(found: u64, wanted: u64) | overspent(Overspent)

// A save didn't go ahead, since something else had changed the file.
pub data ChangedFile { name: cli.File }

// Also returns the file's game, with `folds` in place of its own numbers. A missing file isn't a
// failure, and has no game.
pub fn GameFile.open(name: cli.File, town: u64?, folds: Allowance?) -> (GameFile, GameRecord?) {
  file = GameFile { name, known: file_changes.snapshot(name.path()) }
  bytes = file.known.bytes else return (file, none)
  record = fit_record(bytes, town, folds) catch reason { fail UnfitFile { name, reason } }
  (file, record)
}

// The file has to be a legal game by its own numbers of folds, before `folds` replaces them.
fn fit_record(bytes: [u8], town: u64?, folds: Allowance?) -> GameRecord fails Unfitness {
  record = GameRecord.parse(bytes.utf8_lossy()) catch bad { fail Unfitness.bad_line(bad) }

  found = record.history.town_number
  if town is some(wanted) and wanted != found { fail Unfitness.other_town(found, wanted) }

  allowance = folds else return record
  history = record.history.with_allowance(allowance) catch over { fail Unfitness.overspent(over) }
  GameRecord { ..record, history }
}

// The file is replaced in one step, so it's never left half written.
pub fn GameFile.save(edit self, record: GameRecord) {
  text = record.text()

  // A file that has been removed has nothing to lose, so it's made again.
  if not @replace(@known, text) and not @replace(Snapshot { bytes: none }, text) {
    fail ChangedFile { name: @name }
  }

  @known = Snapshot { bytes: copy text.bytes }
}

// Returns false, and leaves the file alone, if it isn't as expected. Without the mode, a new file
// would be private whatever the umask.
fn GameFile.replace(self, expected: Snapshot, text: Str) -> Bool {
  expected.replace_if_unchanged(
    @name.path(),
    text,
    mode: 0o666,
  ) catch io.Error { reason: :changed, .. } {
    return false
  }

  true
}
