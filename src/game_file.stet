// The file that a game is kept in, which other runs and other programs may write too.
import cli
import file_changes { Snapshot }
import io

// `known` is what this run last read or wrote.
pub type GameFile { pub readonly name: cli.File, pub readonly known: Snapshot }

// Why a file that could be read isn't carried on, or isn't saved over.
pub data UnfitFile { file: cli.File, reason: Text }

// A missing file isn't a failure, and has no bytes.
pub fn GameFile.read(name: cli.File) -> GameFile {
  GameFile { name, known: file_changes.snapshot(name.path()) }
}

// The file is replaced in one step, so it's never left half written.
pub fn GameFile.save(edit self, text: Str) {
  // A file that has been removed has nothing to lose, so it's made again.
  if not @replace(@known, text) and not @replace(Snapshot { bytes: none }, text) {
    reason = "Something else has changed this file, so it wasn't overwritten."
    fail UnfitFile { file: @name, reason }
  }

  @known = Snapshot { bytes: copy text.bytes }
}

// Returns false, and leaves the file alone, if it isn't as expected. Without the mode, a new file
// would be private whatever the umask.
fn GameFile.replace(self, expected: Snapshot, text: Str) -> Bool {
  expected.replace_if_unchanged(
    @name.path(),
    text,
    mode: 0o666,
  ) catch io.Error { reason: :changed, .. } {
    return false
  }

  true
}
