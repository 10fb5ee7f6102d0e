// Keeping a game in a file with `--game`, and carrying it on. races.tests has the tests in which
// something else uses the file too.
import file_details
import random
import server/scenarios {
  becomes_true, check_all_or_nothing, read_file, run_command, set_disk_fault, start_command,
  write_file,
}
import /src/helpers { file_of }
import /src/main {
  expect_refused, finished_file, folds_shown, game_over, kept, last_answer, last_screen, left_open,
  position, random_moves, reply, run_typing, transcript, two_moves, with_program, won_by_x,
}

// In this handwritten file, X can win with the next move.
const almost_won = "town 1, X human, O human, h3, b7, h4, c7, g4, c6, f4, c5, f5, c4, f6, d6"

test "a new game is saved at once, and plays as it would without a file" with scenarios {
  with_program(() => {
    expect kept("", "--town 7 -x human") == transcript("quit", "", 7)
    expect read_file("g") == "town 7\nX human\nO medium\n"
    expect kept("").contains("named below.\nCarrying on after move 0.\n\n   FLAT")
  })
}

test "a random town is kept too" with scenarios {
  with_program(() => {
    first = kept("")
    expect kept("").replace("Carrying on after move 0.\n", "") == first
  })
}

test "a game is kept, carried on, and taken back through its saved moves" with scenarios {
  with_program(() => {
    first = kept("moves, undo, back 0, h3, h4, moves, quit", "--town 1 -o easy")
    expect read_file("g")
      == file_of("town 1, X human, O easy, draw h3, draw c4, draw h4, fold top 2")

    second = kept("undo, quit")
    expect second.contains("\nCarrying on after move 4.\n") and second.contains(position(first))
    expect position(second) == position(transcript("h3", "-o easy"))
    expect read_file("g") == file_of("town 1, X human, O easy, draw h3, draw c4")

    // Now that a person plays O, undo stops at the move that the computer made.
    third = kept("undo, c7, moves", "--town 1 -o human")
    expect third.contains("1. X draws h3. Needs: X 9, O 10.\n2. O draws c7. Needs: X 9, O 9.\n")
    expect read_file("g") == file_of("town 1, X human, O human, draw h3, draw c7")

    _ = kept("back 0")
    expect read_file("g") == file_of("town 1, X human, O human")
  })
}

test "the computer's saved moves stand, and it moves if it's its turn" with scenarios {
  with_program(() => {
    write_file("g", file_of("town 1, X human, O medium, h3, a1"))
    expect kept("moves").contains("\n2. O draws a1. ")
    expect kept("undo", "-x easy -o human").contains("O to move:")
    expect read_file("g") == file_of("town 1, X easy, O human, draw h3")

    write_file("g", file_of("town 1, X human, O medium, draw h3"))
    printed = kept("back 1")
    expect printed.count("\nO draws g5.\n") == 2
      and printed.contains("Took back 1 move: draw g5.\n")
    expect read_file("g") == file_of("town 1, X human, O medium, draw h3, draw g5")
  })
}

test "a game that's carried on has its hint, its help and all its moves" with scenarios {
  listed = """
    1. X draws h3. Needs: X 9, O 10.
    2. O draws b7. Needs: X 9, O 9.
    3. X draws h4. Needs: X 8, O 9.
    4. O draws c7. Needs: X 8, O 8.
    5. X draws g4. Needs: X 7, O 8.
    6. O draws c6. Needs: X 7, O 7.
    7. X draws f4. Needs: X 6, O 7.
    8. O draws c5. Needs: X 6, O 6.
    9. X draws f5. Needs: X 5, O 7.
    10. O draws c4. Needs: X 7, O 6.
    11. X draws f6. Needs: X 6, O 9.
    12. O draws d6. Needs: X 6, O 9.
    """
  with_program(() => {
    write_file("g", file_of(almost_won))
    said = kept("hint, ?, moves, quit").split_text("X to move:\n").list()
    expect said[0].contains("\nCarrying on after move 12.\n") and said[1] == "Hint: fold left 4\n"
    expect said[2] == last_answer("help") and said[3] == "{listed}\n"
    expect read_file("g") == file_of(almost_won)
  })
}

test "two computers can take over a game, and finish it without reading a line" with scenarios {
  drawn = "draw h3, draw b7, draw h4, draw c7, draw g4, draw c6, draw f4, draw c5, draw f5, "
    + "draw c4, draw f6, draw d6"
  with_program(() => {
    write_file("g", file_of(almost_won))
    printed = kept("back 0", "-x easy -o hard")
    expect printed.contains(" has 3 folds.\nX folds 4 columns over from the left.\n")
    expect printed.ends_with("\nX wins: [h2]-h3-h4~[a4]~h4-g4-f4-f5-f6-[f7]\n")
    expect read_file("g") == file_of("town 1, X easy, O hard, {drawn}, fold left 4")
  })
}

test "the file is rewritten only when the moves change" with scenarios {
  handwritten = "Town 1\r\n\r\nx  easy\r\nO hard\r\nH3"
  with_program(() => {
    write_file("g", handwritten)
    _ = kept("moves, look 0, look 9, back 1, back 9, undo, try b7, h3, hint, show, z", "-o human")
    expect read_file("g") == handwritten
  })
}

test "a finished game opens at its win, and only a person is asked what next" with scenarios {
  route = "\nX wins: [a5]~h5-g5-[g6]-g5-g4-g3-g2-g1-[h1]\n"
  with_program(() => {
    write_file("g", finished_file)
    opened = kept("")
    expect opened.contains("\nCarrying on after move 12.\n") and opened.ends_with(route + game_over)
    expect kept("back 0", "-x easy -o easy") + game_over == opened
    expect read_file("g") == finished_file

    printed = kept("moves, back 1")
    last_move = "12. O draws g3. X can't do without it, so it's shared. Needs: X 0, O 1."
    expect printed.contains("\n{last_move}\n{game_over}")
    taken = "fold right 1, draw h5, draw g5, draw g2, draw h8, draw g4, draw h2, draw h6, draw g1, "
      + "draw h7, draw g3"
    expect printed.contains("{game_over}Took back 11 moves: {taken}.\n")
    expect printed.ends_with("O can fold right 1.\nO to move:\nThe game is unfinished.\n")
    expect read_file("g") == file_of("town 34, X human, O human, fold right 4")
  })
}

test "after any moves and takings back, the file opens as the game that was left" (town: u64)
    with scenarios {
  options = each("-o human", "-o easy", "-x easy -o human")
  var rng = random.new(town), typed = List<Text>()
  for move in random_moves(town).first_items(rng.below(120)) {
    typed.push(move)
    if rng.below(12) == 0 {
      typed.push(if rng.below(2) == 0 { "undo" } else { "back {rng.below(40)}" })
    }
  }

  with_program(() => {
    left = kept((typed + ["show", "moves", "layers"]).join(", "), "--town {town} {options}")
    saved = read_file("g")
    expect last_screen(kept("show, moves, layers")) == last_screen(left)
    expect read_file("g") == saved
  })
}

test "a file that's cut short opens, and says how many moves it has" with scenarios {
  start = "town 1, X human, O human"
  with_program(() => {
    write_file("g", file_of("{start}, folds 4,1, draw h3"))
    expect kept("").contains("\nCarrying on after move 1.\n")
    write_file("g", "{file_of(start)}folds 4")
    printed = kept("")
    expect printed.contains("\nCarrying on after move 0.\n") and folds_shown(printed) == "4,4"
  })
}

test "a file that's unfit gets only an error, and is left as it was" with scenarios {
  start = "town 1, X human, O human"
  with_program(() => {
    expect_refused("", `line 1: Expected the town, such as "town 1".`)
    expect_refused("town 1\nX human\n", "line 3: Expected O and then human, easy, medium or hard.")
    expect_refused(
      concat([file_of(start), [0xff]]),
      `line 4: Expected a move, such as "draw c4" or "fold left 2".`,
    )
    expect_refused(
      file_of("{start}, , fold left 4, draw e1, draw z9"),
      "line 6: e1 is buried, and can't be drawn on.",
    )
    expect_refused(file_of("{start}, {won_by_x}, a1"), "line 17: The game is already over.")
    expect_refused(file_of(start), "That game is in town 1, not town 2.", "--town 2")
  })
}

test "a file that can't be read or made gets only an error" with scenarios {
  with_program(() => {
    write_file("folder/g", two_moves)
    result = run_command("--game {each("folder", "missing/g", "folder/g/g")}")
    expect result.exit_code == 2 and result.stdout == "" and result.stderr.starts_with("streets: ")
  })
}

test "a failed save stops the program before the change is shown" with scenarios {
  typed = each("b1", "undo", "back 0")
  with_program(() => {
    write_file("g", two_moves)
    (turn, _) = kept("").cut_text("The game is unfinished.")
    set_disk_fault(:full)
    result = run_typing("{typed}, show", "--game g")
    expect result.exit_code == 2
      and result.stdout == turn
      and result.stderr.starts_with("streets: ")
    expect read_file("g") == two_moves
  })
}

test "the computer's move isn't shown either, if it can't be saved" with scenarios {
  with_program(() => {
    write_file("g", two_moves)
    set_disk_fault(:full)
    result = run_typing("", "--game g -x easy")
    expect result.exit_code == 2 and result.stdout.ends_with(" and has 2 folds.\n")
    expect result.stdout.count("FLAT") == 1 and read_file("g") == two_moves
  })
}

test "a file that can no longer be read is a failed save" with scenarios {
  with_program(() => {
    write_file("g", two_moves)
    run = left_open()
    file_details.chmod("g", 0o200)
    expect reply(run, each("b1", "undo", "back 0")) == "" and run.exit_code() == 2
    expect run.stderr() == "streets: \"g\": access is denied\n" and read_file("g") == two_moves
  })
}

test "a move that's been shown outlasts a kill" with scenarios {
  with_program(() => {
    process = start_command("--game g --town 1 -o easy")
    process.type_text("h3\n")
    expect becomes_true(1m, () => process.stdout().contains("O draws c4."))
    process.signal(:kill)
    expect read_file("g") == file_of("town 1, X human, O easy, draw h3, draw c4")
  })
}

// A save that fails at its last sync leaves the new file, which a power cut may still turn back
// into the old one. Either is allowed after a failed save, and a run that changes no move writes
// nothing, so these two tests don't ask the second run to make it last.
test "a kill, a power cut or a failing disk leaves the file from before a change or after it"
    with scenarios {
  (typed, options) = each(("b1", ""), ("back 1", ""), ("", "-x easy"))
  with_program(() => {
    write_file("g", two_moves)
    check_all_or_nothing("--game g {options}", input: typed, second_run_lasts: false)
  })
}

test "whatever fails, a new game's file is whole or isn't there" with scenarios {
  with_program(() => check_all_or_nothing("--game g --town 1", second_run_lasts: false))
}
