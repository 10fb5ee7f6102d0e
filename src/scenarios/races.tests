// A kept game whose file is changed by another run or another program.
import random
import sim
import server/scenarios { HostProcess, read_file, read_file_bytes, remove_file, write_file }
import /src/command { move_text }
import /src/game { all_moves }
import /src/game_record { GameRecord }
import /src/helpers { file_of }
import /src/main { finished_file, kept, left_open, reply, run_typing, two_moves, with_program }

const changed_error =
  "streets: g: Something else has changed this file, so it wasn't overwritten.\n"

// This is more than a run makes before its first prompt, or in answer to a move.
const file_operations = 60

// A run on g, and a twin that's typed the same lines but has a file to itself. So the twin's file
// always holds what the run last read or wrote.
type Twins { run: HostProcess, twin: HostProcess, twin_file: Text }

fn Twins.open(options: Str, twin_file: Str) -> Twins {
  if read_file_bytes("g") is some(bytes) { write_file(twin_file, bytes) }
  Twins { run: left_open(options), twin: left_open(options, twin_file), twin_file }
}

// Expects the run to do just as its twin does, unless that would overwrite what it hasn't seen.
fn Twins.type_line(self, line: Str) {
  (found, known) = (read_file_bytes("g"), read_file_bytes(@twin_file))
  (printed, undisturbed) = (reply(@run, line), reply(@twin, line))
  saves = undisturbed.contains("FLAT") and line is not "show" | "look 0" | "try a1"
  if saves and found is not none and found != known {
    expect read_file_bytes("g") == found
    expect printed == "" and @run.exit_code() == 2 and @run.stderr() == changed_error
  } else {
    expect read_file_bytes("g") == if saves { read_file_bytes(@twin_file) } else { found }
    expect printed == undisturbed and @run.exit_code() is none
  }
}

// Does to g what an editor, a copy or a backup might. Many of these leave a good game there.
fn meddle(edit rng: random.Rng, earlier: [List<u8>]) {
  var bytes = read_file_bytes("g") else []
  match rng.below(8) {
    0 => return remove_file("g")
    1 => bytes = earlier[rng.below(earlier.size)]
    2 => bytes.truncate(rng.below(bytes.size + 1))
    3 => bytes.extend(["\n", "draw d1\n", " "][rng.below(3)])
    4 => bytes = concat(["\u{feff}", bytes.upper_ascii()])
    5 if not bytes.is_empty() => bytes[rng.below(bytes.size)] = u8(rng.below(256))
    6 => bytes.clear()
    else => {}  // It's written again, just as it was.
  }

  write_file("g", bytes)
}

fn opens(text: Str) -> Bool {
  _ = GameRecord.parse(text) catch _ { return false }
  true
}

// Puts other text in g. Returns whether a new file had been written beside it by then.
fn write_notes() -> Bool {
  write_file("g", "my notes")
  scenarios.main_host().edit_disk(disk => disk.files.any((_, bytes) => bytes.starts_with("town ")))
}

test "a game that was left open doesn't wipe out later play" with scenarios {
  with_program(() => {
    first = left_open("--town 1 -o human")
    _ = kept("h3, b7, h4, c7, quit")
    printed = reply(first, "a1")
    expect read_file("g") == file_of("town 1, X human, O human, draw h3, draw b7, draw h4, draw c7")
    expect printed == "" and first.exit_code() == 2 and first.stderr() == changed_error
  })
}

test "whoever else uses the file, a save only replaces what its run last read or wrote" (seed: u64)
    with scenarios {
  lines = ["undo", "back 0", "back 1", "back 2", "show", "look 0", "try a1", "moves", "a4", "z"]
  with_program(() => {
    var rng = random.new(seed), open = List<Twins>(), earlier: List<List<u8>> = [[]]
    for step in 0..30 {
      open.retain(twins => twins.run.exit_code() is none)
      if open.is_empty() or rng.below(8) == 0 {
        if read_file("g") is some(text) and not opens(text) { write_file("g", finished_file) }
        town = if read_file("g") is none { "--town 1" } else { "" }
        open.push(Twins.open("{town} -o {["human", "easy"][rng.below(2)]}", "twin{step}"))
      } else if rng.below(4) == 0 {
        meddle(edit rng, earlier)
      } else {
        move = move_text(all_moves[rng.below(all_moves.size)])
        line: Text = if rng.below(2) == 0 { move } else { lines[rng.below(lines.size)] }
        open[rng.below(open.size)].type_line(line)
      }

      if read_file_bytes("g") is some(bytes) { earlier.push(bytes) }
    }
  })
}

test "of two runs that save at the same instant, one keeps its move and the other is told"
    with scenarios {
  operation = each(1..=file_operations)
  with_program(() => {
    write_file("g", two_moves)
    (first, second) = (left_open(), left_open())
    (_, raced) =
      sim.pause_at_file_operation(operation, 5s, () => reply(first, "b1"), _ => reply(second, "c1"))
    if operation == file_operations { expect raced is none }
    if raced is none { _ = reply(second, "c1") }

    (keeper, told, drawn) = if first.exit_code() is none {
      (first, second, "b1")
    } else {
      (second, first, "c1")
    }

    expect read_file("g") == "{two_moves}draw {drawn}\n"
    expect told.exit_code() == 2 and told.stderr() == changed_error
    expect not told.stdout().contains(" draws ")
    expect keeper.stdout().contains("X draws {drawn}.")

    // The run that kept its move can go on saving.
    keeper.type_text("b2\nquit\n")
    expect keeper.wait_for_exit(1m) == 0 and read_file("g") == "{two_moves}draw {drawn}\ndraw b2\n"
  })
}

test "a new game or the computer's move only misses a change just before it takes the file's place"
    with scenarios {
  is_new = each(true, false)
  with_program(() => {
    var refused_when_ready = false
    for operation in 1..=file_operations {
      if is_new { remove_file("g") } else { write_file("g", two_moves) }
      (result, written) = sim.pause_at_file_operation(
        operation,
        1m,
        () => run_typing("", if is_new { "--game g --town 1" } else { "--game g -x easy" }),
        _ => write_notes(),
      )
      if operation == file_operations { expect written is none }
      was_ready = written else continue

      if result.stderr == changed_error {
        expect result.exit_code == 2 and read_file("g") == "my notes"
        expect if is_new { result.stdout == "" } else { result.stdout.ends_with(" has 2 folds.\n") }
        if was_ready { refused_when_ready = true }
      } else if read_file("g") != "my notes" {
        expect was_ready and opens(read_file("g") else "")
      }
    }

    expect refused_when_ready  // So the last look comes after the slow part of a save.
  })
}
