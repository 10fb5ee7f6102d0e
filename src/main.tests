// Helpers that run the real main on a simulated machine. The tests that use them are in scenarios/,
// with a file for each subject.
// In town 1, X has h2, a4 and f7, and O has c2, h5 and a7.
import random
import server/scenarios {
  CommandResult, HostProcess, becomes_true, read_file_bytes, run_command, start_command, write_file,
}
import ./command { move_text }
import ./game { all_moves }
import ./helpers { as_lines }

pub const won_by_x = "h3, b7, h4, c7, g4, c6, f4, c5, f5, c4, f6, d6, fold left 4"
pub const game_over = "The game is over:\n"

// The file of a game that has just begun, with X to move.
pub const two_moves = "town 1\nX human\nO human\ndraw h3\nfold left 4\n"

// A handwritten file of a game that X has won.
pub const finished_file =
  "Town 34\r\nx  Human\r\nO human\r\n\r\nfold right 4\r\nFOLD  right 1\r\nh5\r\ng5\r\n"
    + "g2\r\nh8\r\ng4\r\nh2\r\nh6\r\nG1\r\n\r\ndraw h7\r\n g3"

// Lines to type. Every square is tried, so the game has to end. Most folds are refused, so they're
// tried often.
pub fn random_moves(seed: u64) -> List<Text> {
  var moves = copy all_moves, rng = random.new(seed)
  for _ in 0..rng.below(16) { moves.append(all_moves.filter(move => move is :fold(_))) }
  rng.shuffle(edit moves)
  moves.map(move => move_text(move))
}

pub fn with_program(scene: fn()) { scenarios.run(main, autostart: false, scene) }

// Runs the program, and types these lines, which have ", " between them.
pub fn run_typing(typed: Str, options: Str) -> CommandResult {
  run_command(options, input: as_lines(typed))
}

// All that's printed by such a run, which has to succeed.
fn printed_by(typed: Str, options: Str) -> Text {
  result = run_typing(typed, options)
  expect result.exit_code == 0 and result.stderr == ""
  result.stdout
}

// The same for a new game with no file, which is between two people unless the options differ.
pub fn transcript(typed: Str, options: Str = "-o human", town: u64 = 1) -> Text {
  printed_by(typed, "--town {town} {options}")
}

// The same for a game that's kept in the file g.
pub fn kept(typed: Str, options: Str = "") -> Text { printed_by(typed, "--game g {options}") }

// What's printed before the first prompt, and then in answer to each line, without the prompts.
pub fn answers(typed: Str, town: u64 = 1) -> List<Text> {
  printed = transcript(typed, town: town)
    .replace("O to move:\n", "X to move:\n")
    .replace(game_over, "X to move:\n")
  printed.split_text("X to move:\n").map(answer => "{answer}")
}

pub fn last_answer(typed: Str, town: u64 = 1) -> Text {
  answers(typed, town)[typed.count(", ") + 1]
}

fn is_asking(printed: Str) -> Bool {
  printed.ends_with(" to move:\n") or printed.ends_with(game_over)
}

// Starts a run that keeps its game in a file, and leaves it at its first prompt.
pub fn left_open(options: Str = "", file: Str = "g") -> HostProcess {
  run = start_command("--game {file} {options}")
  expect becomes_true(1m, () => is_asking(run.stdout()))
  run
}

// Types a line, and returns what's printed until the run asks again or exits.
pub fn reply(run: HostProcess, line: Str) -> Text {
  seen = run.stdout().size
  run.type_text("{line}\n")
  expect becomes_true(1m, () => run.exit_code() is not none or is_asking(run.stdout()[seen..]))
  run.stdout()[seen..]
}

// Expects that a file with these contents gets only this error, and is left as it was.
pub fn expect_refused(contents: [u8], reason: Str, options: Str = "") {
  write_file("g", contents)
  expect run_typing("a1", "--game g {options}")
    == CommandResult { exit_code: 2, stderr: "streets: g: {reason}\n" }
  expect read_file_bytes("g") == copy contents
}

// All that was printed from the last maps on.
pub fn last_screen(printed: Str) -> Str { printed.split_text("FLAT").last() else panic("no map") }

// The last maps that were printed, with the counts, the allowed folds and whose turn it is.
pub fn position(printed: Str) -> Text {
  (screen, _) = last_screen(printed).cut_text(" to move:")
  screen
}

// The folds that X and O had, each time that the counts were printed, as in "4,1 3,1".
pub fn folds_shown(printed: Str) -> Text {
  printed.lines()
    .filter_map(line => {
      ["X", "needs", _, _, _, _, x, .., o, _] = line.words().list() else return none
      "{x},{o}"
    })
    .join(" ")
}
