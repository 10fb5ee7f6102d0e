// These tests run the real main on a simulated machine.
// In town 1, X has h2, a4 and f7, and O has c2, h5 and a7.
import file_details
import random
import server/scenarios {
  CommandResult, HostProcess, becomes_true, check_all_or_nothing, read_file, read_file_bytes,
  run_command, set_disk_fault, start_command, write_file,
}
import ./command { move_text }
import ./game { all_moves }
import ./helpers { as_lines, file_of, seen_at }
import ./referee { expect_fair_game }
import ./sheet { Edge }

pub const won_by_x = "h3, b7, h4, c7, g4, c6, f4, c5, f5, c4, f6, d6, fold left 4"
pub const game_over = "The game is over:\n"

const play_on = "Type \"undo\" or \"back N\" to play on.\n"

// The file of a game that has just begun, with X to move.
pub const two_moves = "town 1\nX human\nO human\ndraw h3\nfold left 4\n"

// A handwritten file of a game that X has won.
pub const finished_file =
  "Town 34\r\nx  Human\r\nO human\r\n\r\nfold right 4\r\nFOLD  right 1\r\nh5\r\ng5\r\n"
    + "g2\r\nh8\r\ng4\r\nh2\r\nh6\r\nG1\r\n\r\ndraw h7\r\n g3"

// Lines to type. Every square is tried, so the game has to end. Most folds are refused, so they're
// tried often.
pub fn random_moves(seed: u64) -> List<Text> {
  var moves = copy all_moves, rng = random.new(seed)
  for _ in 0..rng.below(16) { moves.append(all_moves.filter(move => move is :fold(_))) }
  rng.shuffle(edit moves)
  moves.map(move => move_text(move))
}

pub fn with_program(scene: fn()) { scenarios.run(main, autostart: false, scene) }

// Runs the program, and types these lines, which have ", " between them.
pub fn run_typing(typed: Str, options: Str) -> CommandResult {
  run_command(options, input: as_lines(typed))
}

// All that's printed by such a run, which has to succeed.
fn printed_by(typed: Str, options: Str) -> Text {
  result = run_typing(typed, options)
  expect result.exit_code == 0 and result.stderr == ""
  result.stdout
}

// The same for a new game with no file, which is between two people unless the options differ.
pub fn transcript(typed: Str, options: Str = "-o human", town: u64 = 1) -> Text {
  printed_by(typed, "--town {town} {options}")
}

// The same for a game that's kept in the file g.
pub fn kept(typed: Str, options: Str = "") -> Text { printed_by(typed, "--game g {options}") }

// What's printed before the first prompt, and then in answer to each line, without the prompts.
pub fn answers(typed: Str, town: u64 = 1) -> List<Text> {
  printed = transcript(typed, town: town)
    .replace("O to move:\n", "X to move:\n")
    .replace(game_over, "X to move:\n")
  printed.split_text("X to move:\n").map(answer => "{answer}")
}

pub fn last_answer(typed: Str, town: u64 = 1) -> Text {
  answers(typed, town)[typed.count(", ") + 1]
}

fn is_asking(printed: Str) -> Bool {
  printed.ends_with(" to move:\n") or printed.ends_with(game_over)
}

// Starts a run that keeps its game in a file, and leaves it at its first prompt.
pub fn left_open(options: Str = "", file: Str = "g") -> HostProcess {
  run = start_command("--game {file} {options}")
  expect becomes_true(1m, () => is_asking(run.stdout()))
  run
}

// Types a line, and returns what's printed until the run asks again or exits.
pub fn reply(run: HostProcess, line: Str) -> Text {
  seen = run.stdout().size
  run.type_text("{line}\n")
  expect becomes_true(1m, () => run.exit_code() is not none or is_asking(run.stdout()[seen..]))
  run.stdout()[seen..]
}

// Expects that a file with these contents gets only this error, and is left as it was.
pub fn expect_refused(contents: [u8], reason: Str, options: Str = "") {
  write_file("g", contents)
  expect run_typing("a1", "--game g {options}")
    == CommandResult { exit_code: 2, stderr: "streets: g: {reason}\n" }
  expect read_file_bytes("g") == copy contents
}

// All that was printed from the last maps on.
pub fn last_screen(printed: Str) -> Str { printed.split_text("FLAT").last() else panic("no map") }

// The last maps that were printed, with the counts, the allowed folds and whose turn it is.
pub fn position(printed: Str) -> Text {
  (screen, _) = last_screen(printed).cut_text(" to move:")
  screen
}

// The folds that X and O had, each time that the counts were printed, as in "4,1 3,1".
pub fn folds_shown(printed: Str) -> Text {
  printed.lines()
    .filter_map(line => {
      ["X", "needs", _, _, _, _, x, .., o, _] = line.words().list() else return none
      "{x},{o}"
    })
    .join(" ")
}

test "a game ends with the winner's route, and quit or the end of input adds nothing"
    with scenarios {
  with_program(() => {
    printed = transcript(won_by_x + each("", ", quit, help"))
    expect printed.contains("X folds 4 columns over from the left.\n")
    expect printed.ends_with("\nX wins: [h2]-h3-h4~[a4]~h4-g4-f4-f5-f6-[f7]\n{game_over}")
  })
}

test "people who type at random get a fair game, and a true route" (town: u64, folds: Allowance)
    with scenarios {
  with_program(() => {
    printed = transcript(random_moves(town).join(", "), "-o human --folds {folds}", town)
    parts = printed.split_text(game_over).list()
    expect_fair_game(parts[0], folds)
    expect parts.last() == "" and parts[1..parts.size - 1].all(part => part == play_on)
  })
}

test "computers play a fair game, which ends with a true route" (town: u64, folds: Allowance)
    with scenarios {
  with_program(() => {
    expect_fair_game(transcript("", "-x easy -o easy --folds {folds}", town), folds)
  })
}

test "a move that's refused says why, and costs no turn" with scenarios {
  with_program(() => {
    printed = transcript("a4, nonsense, fold left 4, e1, fold left 3, fold top 4")
    for (answer, player) in [
      ("a4 is already taken.", "X"),
      (messages.not_understood, "X"),
      ("e1 is buried, and can't be drawn on.", "O"),
      ("A flap can't be more than half of the folded sheet.", "O"),
      ("That fold would leave X no way to link their landmarks.", "O"),
    ] {
      expect printed.contains("{player} to move:\n{answer}\n{player} to move:\n")
    }
  })
}

test "a player who has used three folds is offered none, and refused a fourth" with scenarios {
  with_program(() => {
    expect transcript("fold top 1, b4, fold left 1, c4, fold bottom 1, d4, fold top 1", town: 12)
      .contains("X can't fold now.\nX to move:\nYou have no folds left.\nX to move:\n")
  })
}

const too_wide = "A flap can't be more than half of the folded sheet.\n"

test "a fold of more than 4 is told that it's too wide" with scenarios {
  typed =
    each("fold left 5", "try fold top 12", "fold right 99999999999999999999999", "fold bottom 8")
  with_program(() => expect transcript(typed).contains("X to move:\n{too_wide}X to move:\n"))
}

type Wide = Int where it > 4
type Digit = Int where 0 <= it <= 9

test "any width above 4 is too wide, and costs no turn" (edge: Edge, head: Wide, tail: List<Digit>)
    with scenarios {
  fold = "fold {edge.name} {each("", "+", "00")}{head}{tail.map(digit => "{digit}").join("")}"
  with_program(() => {
    said = answers("{fold}, try {fold}, h3")
    expect said[1] == too_wide and said[2] == too_wide and said[3] == last_answer("h3")
  })
}

test "a width of 0, a negative one or a word isn't understood" with scenarios {
  width = each("0", "-5", "five", "-99999999999999999999999", "99999999999999999999999x", "++5")
  with_program(() => expect last_answer("fold left {width}") == "{messages.not_understood}\n")
}

test "a player with no folds left is told that, even of a wide fold" with scenarios {
  with_program(() => {
    moves = "fold left 4, fold top 1, fold bottom 1, c4, fold bottom 1"
    said = answers("{moves}, fold left 5, c5, fold left 5, try fold top 9", 23)
    expect said[6] == too_wide and said[7].starts_with("O draws c5.")
    expect said[8] == "You have no folds left.\n" and said[9] == said[8]
  })
}

test "a shared street is pointed out" with scenarios {
  with_program(() => {
    expect transcript("a6, h1, a8, g1, b7")
      .contains("X draws b7. O can't do without it, so it's shared.")
  })
}

test "a link between shared streets isn't drawn as X's" with scenarios {
  with_program(() => {
    // O's streets run down column h, from the landmark at h4 over three shared streets to h8.
    typed = "fold right 4, fold right 1, h5, g5, g2, h8, g4, h2, h6, g1, h7"
    lines = last_screen(transcript(typed, town: 34)).lines()
    expect lines[8..17].map(line => seen_at(line, 32, 1)).join("") == "O║+│+│+║o"
    expect seen_at(lines[10], 28, 5) == "+───+"
  })
}

test "show, help and quit" with scenarios {
  with_program(() => {
    expect transcript("show").count("FOLDED") == 2
    expect transcript("help").contains("Nobody can be cut off.")
    expect transcript("quit, c4").ends_with("X to move:\nThe game is unfinished.\n")
  })
}

test "help names no number of folds" with scenarios {
  with_program(() => expect last_answer("help").contains("\nor spend one of your folds.\n"))
}

test "help's rules end with who wins, and what ~ means" with scenarios {
  last_rules = """
    - Nobody can be cut off. A street that would do that is shared by both players,
      and a fold that would do it is refused, even one that would win.
    - A move that links both players wins for whoever made it. A move that links
      only your rival loses.
    - In a join or a route, ~ is a step through a fold, as in a4~h4.
    """
  with_program(() => expect last_answer("help").contains("squares' names.\n{last_rules}\n\nc4 "))
}

test "the game stops at the end of the input, in a random town if none is given" with scenarios {
  with_program(() => expect run_command("").stdout.ends_with("The game is unfinished.\n"))
}

test "the last line needs no newline, and a blank one isn't understood" with scenarios {
  typed = each("h3", "quit", won_by_x)
  with_program(() => {
    expect run_command("--town 1 -o human", input: file_of(typed))
      == CommandResult { exit_code: 0, stdout: transcript(typed) }
    expect answers(", h3")[1] == "{messages.not_understood}\n"
  })
}

test "a wrong option is refused" with scenarios {
  with_program(() => expect run_command("--town -1").exit_code == 2)
}

test "the computer answers a move, and always in the same way" with scenarios {
  with_program(() => {
    printed = transcript("h3", "-o easy")
    expect printed.contains("X draws h3.") and printed.contains("\nO draws ")
    expect printed.count("to move:") == 2 and not printed.contains("O to move:")
    expect transcript("h3", "-o easy") == printed
  })
}

test "two computers play to the end, and stop there" with scenarios {
  with_program(() => {
    expect transcript("back 0", "-x easy -o easy").lines().last()?.contains(" wins: [") == true
  })
}

test "the folds that are allowed are listed" with scenarios {
  with_program(() => {
    expect transcript("")
      .contains("\nX can fold left 4, right 4, top 1, top 4, bottom 1, bottom 4.\n")
  })
}

test "show ends with the allowed folds, and a preview doesn't" with scenarios {
  with_program(() => {
    said = answers("show, try fold left 4, fold left 4, show")
    expect said[1].ends_with("\nX can fold left 4, right 4, top 1, top 4, bottom 1, bottom 4.\n")
    expect not said[2].contains(" can")
    expect said[4].ends_with("has 3 folds.\nO can't fold now.\n")
  })
}

test "all through a game, show brings back all that began the turn" (town: u64) with scenarios {
  var rng = random.new(town)
  asides = [
    "help", "layers", "nonsense", "fold top 9", "try fold left 4", "try d4", "show", "moves",
    "look 1",
  ]
  typed = random_moves(town).map(move => "{asides[rng.below(asides.size)]}, show, {move}")
  with_program(() => {
    said = answers(typed.join(", "), town)
    var turn_start = last_screen(said[0])
    for at in 1..said.size - 1 by 3 {
      expect last_screen(said[at + 1]) == turn_start
      if said[at + 2].contains("FLAT") { turn_start = last_screen(said[at + 2]) }
    }
  })
}

test "the layers can be printed" with scenarios {
  with_program(() => expect transcript("fold left 4, layers").contains("\n4  d4· c4· b4· a4X\n"))
}

test "a hint names a winning move, and doesn't make it" with scenarios {
  with_program(() => {
    printed = transcript("h3, b7, h4, c7, g4, c6, f4, c5, f5, c4, f6, d6, hint")
    expect printed.ends_with("Hint: fold left 4\nX to move:\nThe game is unfinished.\n")
  })
}

test "help lists moves, look and back after undo" with scenarios {
  listed = """
    undo          take back your last move, and the computer's reply
    moves         list the moves so far
    look N        see the game as it stood after move N
    back N        take back every move after move N
    """
  with_program(() => expect last_answer("help").contains("\n{listed}\nlayers "))
}

test "after a win, a move, a preview or a hint is told how to play on" with scenarios {
  typed = each("a1", "h3", "fold top 1", "fold top 9", "try a1", "try fold top 1", "hint")
  with_program(() => {
    expect transcript("{won_by_x}, {typed}").ends_with("{game_over}{play_on}{game_over}")
  })
}

test "after a win, show repeats the maps and the route, and the rest work as usual" with scenarios {
  with_program(() => {
    said = answers("{won_by_x}, show, look 13, moves, help, layers, resign, back 13, back 14")[13..]
    expect said[0] == "X folds 4 columns over from the left.\n{said[1]}"
    expect said[2].ends_with("has 3 folds.\nThat was after move 13.\n")
      and not said[2].contains("win")
    expect said[3].ends_with("\n13. X folds 4 columns over from the left. Needs: X 0, O 3.\n")
    expect said[4] == last_answer("help") and said[5].starts_with("Layer 1")
    expect said[6] == "{messages.not_understood}\n"
    expect said[7] == "There's no move to take back.\n" and said[8] == "There's no such move.\n"
  })
}

test "a new game is saved at once, and plays as it would without a file" with scenarios {
  with_program(() => {
    expect kept("", "--town 7 -x human") == transcript("quit", "", 7)
    expect read_file("g") == "town 7\nX human\nO medium\n"
    expect kept("").contains("named below.\nCarrying on after move 0.\n\n   FLAT")
  })
}

test "a random town is kept too" with scenarios {
  with_program(() => {
    first = kept("")
    expect kept("").replace("Carrying on after move 0.\n", "") == first
  })
}

test "a game is kept, carried on, and taken back through its saved moves" with scenarios {
  with_program(() => {
    first = kept("moves, undo, back 0, h3, h4, moves, quit", "--town 1 -o easy")
    expect read_file("g")
      == file_of("town 1, X human, O easy, draw h3, draw c4, draw h4, fold top 2")

    second = kept("undo, quit")
    expect second.contains("\nCarrying on after move 4.\n") and second.contains(position(first))
    expect position(second) == position(transcript("h3", "-o easy"))
    expect read_file("g") == file_of("town 1, X human, O easy, draw h3, draw c4")

    // Now that a person plays O, undo stops at the move that the computer made.
    third = kept("undo, c7, moves", "--town 1 -o human")
    expect third.contains("1. X draws h3. Needs: X 9, O 10.\n2. O draws c7. Needs: X 9, O 9.\n")
    expect read_file("g") == file_of("town 1, X human, O human, draw h3, draw c7")

    _ = kept("back 0")
    expect read_file("g") == file_of("town 1, X human, O human")
  })
}

test "the computer's saved moves stand, and it moves if it's its turn" with scenarios {
  with_program(() => {
    write_file("g", file_of("town 1, X human, O medium, h3, a1"))
    expect kept("moves").contains("\n2. O draws a1. ")
    expect kept("undo", "-x easy -o human").contains("O to move:")
    expect read_file("g") == file_of("town 1, X easy, O human, draw h3")

    write_file("g", file_of("town 1, X human, O medium, draw h3"))
    printed = kept("back 1")
    expect printed.count("\nO draws g5.\n") == 2
      and printed.contains("Took back 1 move: draw g5.\n")
    expect read_file("g") == file_of("town 1, X human, O medium, draw h3, draw g5")
  })
}

test "the file is rewritten only when the moves change" with scenarios {
  handwritten = "Town 1\r\n\r\nx  easy\r\nO hard\r\nH3"
  with_program(() => {
    write_file("g", handwritten)
    _ = kept("moves, look 0, look 9, back 1, back 9, undo, try b7, h3, hint, show, z", "-o human")
    expect read_file("g") == handwritten
  })
}

test "a finished game opens at its win, and only a person is asked what next" with scenarios {
  route = "\nX wins: [a5]~h5-g5-[g6]-g5-g4-g3-g2-g1-[h1]\n"
  with_program(() => {
    write_file("g", finished_file)
    opened = kept("")
    expect opened.contains("\nCarrying on after move 12.\n") and opened.ends_with(route + game_over)
    expect kept("back 0", "-x easy -o easy") + game_over == opened
    expect read_file("g") == finished_file

    printed = kept("moves, back 1")
    last_move = "12. O draws g3. X can't do without it, so it's shared. Needs: X 0, O 1."
    expect printed.contains("\n{last_move}\n{game_over}")
    taken = "fold right 1, draw h5, draw g5, draw g2, draw h8, draw g4, draw h2, draw h6, draw g1, "
      + "draw h7, draw g3"
    expect printed.contains("{game_over}Took back 11 moves: {taken}.\n")
    expect printed.ends_with("O can fold right 1.\nO to move:\nThe game is unfinished.\n")
    expect read_file("g") == file_of("town 34, X human, O human, fold right 4")
  })
}

test "a file that's unfit gets only an error, and is left as it was" with scenarios {
  start = "town 1, X human, O human"
  with_program(() => {
    expect_refused("", `line 1: Expected the town, such as "town 1".`)
    expect_refused("town 1\nX human\n", "line 3: Expected O and then human, easy, medium or hard.")
    expect_refused(
      concat([file_of(start), [0xff]]),
      `line 4: Expected a move, such as "draw c4" or "fold left 2".`,
    )
    expect_refused(
      file_of("{start}, , fold left 4, draw e1, draw z9"),
      "line 6: e1 is buried, and can't be drawn on.",
    )
    expect_refused(file_of("{start}, {won_by_x}, a1"), "line 17: The game is already over.")
    expect_refused(file_of(start), "That game is in town 1, not town 2.", "--town 2")
  })
}

test "a file that's cut short opens, and says how many moves it has" with scenarios {
  start = "town 1, X human, O human"
  with_program(() => {
    write_file("g", file_of("{start}, folds 4,1, draw h3"))
    expect kept("").contains("\nCarrying on after move 1.\n")
    write_file("g", "{file_of(start)}folds 4")
    printed = kept("")
    expect printed.contains("\nCarrying on after move 0.\n") and folds_shown(printed) == "4,4"
  })
}

// A save that fails at its last sync leaves the new file, which a power cut may still turn back
// into the old one. Either is allowed after a failed save, and a run that changes no move writes
// nothing, so these two tests don't ask the second run to make it last.
test "a kill, a power cut or a failing disk leaves the file from before a change or after it"
    with scenarios {
  (typed, options) = each(("b1", ""), ("back 1", ""), ("", "-x easy"))
  with_program(() => {
    write_file("g", two_moves)
    check_all_or_nothing("--game g {options}", input: typed, second_run_lasts: false)
  })
}

test "whatever fails, a new game's file is whole or isn't there" with scenarios {
  with_program(() => check_all_or_nothing("--game g --town 1", second_run_lasts: false))
}

test "a failed save stops the program before the change is shown" with scenarios {
  typed = each("b1", "undo", "back 0")
  with_program(() => {
    write_file("g", two_moves)
    (turn, _) = kept("").cut_text("The game is unfinished.")
    set_disk_fault(:full)
    result = run_typing("{typed}, show", "--game g")
    expect result.exit_code == 2
      and result.stdout == turn
      and result.stderr.starts_with("streets: ")
    expect read_file("g") == two_moves
  })
}

test "the computer's move isn't shown either, if it can't be saved" with scenarios {
  with_program(() => {
    write_file("g", two_moves)
    set_disk_fault(:full)
    result = run_typing("", "--game g -x easy")
    expect result.exit_code == 2 and result.stdout.ends_with(" and has 2 folds.\n")
    expect result.stdout.count("FLAT") == 1 and read_file("g") == two_moves
  })
}

test "a file that can't be read or made gets only an error" with scenarios {
  with_program(() => {
    write_file("folder/g", two_moves)
    result = run_command("--game {each("folder", "missing/g", "folder/g/g")}")
    expect result.exit_code == 2 and result.stdout == "" and result.stderr.starts_with("streets: ")
  })
}

test "a move that's been shown outlasts a kill" with scenarios {
  with_program(() => {
    process = start_command("--game g --town 1 -o easy")
    process.type_text("h3\n")
    expect becomes_true(1m, () => process.stdout().contains("O draws c4."))
    process.signal(:kill)
    expect read_file("g") == file_of("town 1, X human, O easy, draw h3, draw c4")
  })
}

test "a file that can no longer be read is a failed save" with scenarios {
  with_program(() => {
    write_file("g", two_moves)
    run = left_open()
    file_details.chmod("g", 0o200)
    expect reply(run, each("b1", "undo", "back 0")) == "" and run.exit_code() == 2
    expect run.stderr() == "streets: \"g\": access is denied\n" and read_file("g") == two_moves
  })
}

test "after any moves and takings back, the file opens as the game that was left" (town: u64)
    with scenarios {
  options = each("-o human", "-o easy", "-x easy -o human")
  var rng = random.new(town), typed = List<Text>()
  for move in random_moves(town).first_items(rng.below(120)) {
    typed.push(move)
    if rng.below(12) == 0 {
      typed.push(if rng.below(2) == 0 { "undo" } else { "back {rng.below(40)}" })
    }
  }

  with_program(() => {
    left = kept((typed + ["show", "moves", "layers"]).join(", "), "--town {town} {options}")
    saved = read_file("g")
    expect last_screen(kept("show, moves, layers")) == last_screen(left)
    expect read_file("g") == saved
  })
}
