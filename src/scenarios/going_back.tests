// Going back over a game, with `undo`, `moves`, `look` and `back`.
import random
import server/scenarios { read_file, write_file }
import /src/command { move_text }
import /src/game { all_moves }
import /src/helpers { file_of }
import /src/main {
  answers, game_over, kept, last_answer, last_screen, left_open, position, random_moves, reply,
  transcript, with_program, won_by_x,
}
import /src/messages

fn moves_in_file() -> List<Text> {
  text = read_file("g") else panic("no file")
  text.lines()[3..].map(line => "{line}")
}

test "undo takes back a move and the computer's reply, and returns a fold" with scenarios {
  with_program(() => {
    expect last_screen(transcript("h3, fold left 4, undo", "-o easy"))
      == last_screen(transcript("h3", "-o easy"))
    expect last_screen(transcript("h3, b7, undo")) == last_screen(transcript("h3"))
    expect transcript("a4, undo").contains("There's no move to take back.")
  })
}

test "undo can be repeated, back to the start and no further" with scenarios {
  options = each("-o human", "-o easy")
  with_program(() => {
    expect last_screen(transcript("h3, fold left 4, b1, undo, undo", options))
      == last_screen(transcript("h3", options))

    emptied = transcript("h3, fold left 4, undo, undo, undo", options)
    expect position(emptied) == position(transcript("quit", options))
    expect emptied.count("There's no move to take back.") == 1
  })
}

test "when the computer moved first, undo leaves its opening move" with scenarios {
  options = "-x easy -o human"
  with_program(() => {
    opening = transcript("quit", options)
    expect opening.count("FLAT") == 2 and opening.contains("O to move:")
    expect transcript("undo", options)
      .ends_with("O to move:\nThere's no move to take back.\nO to move:\nThe game is unfinished.\n")

    // There's a map at the start, after each of five moves and after each undo, but no new opening.
    undone = transcript("b7, c7, undo, undo", options)
    expect undone.count("FLAT") == 8 and last_screen(undone) == last_screen(opening)
  })
}

test "undo leaves the computer's opening move in the list, before a reply or after" with scenarios {
  with_program(() => {
    printed = transcript("undo, b7, undo, undo, moves, quit", "-x easy -o human")
    said = printed.split_text("O to move:\n").list()
    expect said[1] == "There's no move to take back.\n" and said[4] == said[1]
    expect said[2].contains("\nX draws f5.\n") and said[0].ends_with("\nX draws c4.\n{said[3]}")
    expect said[5] == "1. X draws c4. Needs: X 9, O 11.\n"
  })
}

test "a person who loses to the computer can undo their last move" with scenarios {
  options = each("-o easy", "-x easy -o human")
  with_program(() => {
    moves = random_moves(1).join(", ")
    (game, _) = transcript(moves, options).cut_text(game_over)
    expect game.contains(if options == "-o easy" { "O wins" } else { "X wins" })

    maps = game.split_text("FLAT").filter(screen => screen.contains(" to move:"))
    expect position(transcript("{moves}, undo", options)) == position("FLAT{maps[maps.size - 1]}")
  })
}

test "after any undos, previews and refusals, only the standing moves count" (town: u64)
    with scenarios {
  options = each("-o human", "-o easy", "-x easy -o human")
  with_program(() => {
    var rng = random.new(town), typed = List<Text>(), standing = List<Text>()
    var positions: List<Text> = [position(transcript("quit", options, town))]

    // Nobody can win this soon.
    for _ in 0..8 {
      move = move_text(all_moves[rng.below(all_moves.size)])
      if standing.size == 3 or rng.below(3) == 0 {
        typed.push("undo")
        if standing.pop() is not none { _ = positions.pop() }
      } else if rng.below(5) == 0 {
        typed.push("try {move}, show")
      } else {
        typed.push(move)
        direct = transcript((standing + [move]).join(", "), options, town)
        if positions.last() != position(direct) {
          standing.push(move)
          positions.push(position(direct))
        }
      }

      expect positions.last() == position(transcript(typed.join(", "), options, town))
    }
  })
}

test "moves lists each move that stands, the computer's too" with scenarios {
  listed = """
    1. X draws h3. Needs: X 9, O 10.
    2. O draws c4. Needs: X 10, O 9.
    3. X draws h4. Needs: X 9, O 9.
    4. O folds 2 rows over from the top. Needs: X 15, O 9.
    """
  with_program(() => {
    expect transcript("h3, h4, moves", "-o easy").contains("X to move:\n{listed}\nX to move:\n")
    expect last_answer("moves") == "No moves yet.\n"
    expect last_answer("h3, a4, b7, undo, moves") == "1. X draws h3. Needs: X 9, O 10.\n"
  })
}

test "look shows an earlier position as a preview did, and play goes on from the last"
    with scenarios {
  with_program(() => {
    said = answers("h3, try fold left 4, fold left 4, b1, look 2, look 003, look 0, show")
    expect said[5] == said[2].replace("only a preview", "after move 2")
    expect said[6].ends_with("That was after move 3.\n")
    expect said[7].ends_with("O needs 10 streets and has 3 folds.\nThat was after move 0.\n")
    expect said[4] == "X draws b1.\n{said[8]}"
  })
}

test "through a whole game, moves and look bring back what was printed at the time" (town: u64)
    with scenarios {
  moves = random_moves(town)
  looks = List.filled_by(65, number => "look {number}")
  with_program(() => {
    said = answers((moves + ["moves"] + looks).join(", "), town)
    made = said[1..moves.size + 1].filter(answer => answer.contains("FLAT"))
    (listed, seen) = (said[moves.size + 1].lines(), said[moves.size + 2..])
    expect listed.size == made.size
    for at, answer in made {
      // The first line reports the move. The last is the winner's, or else the allowed folds.
      (lines, look) = (answer.lines(), seen[at + 1].lines())
      expect seen[at + 1].starts_with(lines[1..lines.size - 1].join("\n"))
      expect look.last() == "That was after move {at + 1}." and not seen[at + 1].contains("win")

      counts = look[look.size - 2].words().list()
      expect listed[at] == "{at + 1}. {lines[0]} Needs: X {counts[2]}, O {counts[10]}."
    }

    expect seen[made.size + 1..looks.size].all(answer => answer == "There's no such move.\n")
  })
}

test "a move's number is in digits, and no later than the last" with scenarios {
  command = each("look", "back")
  with_program(() => {
    for number in ["2", "18446744073709551616", "99999999999999999999999"] {
      expect last_answer("h3, {command} {number}") == "There's no such move.\n"
    }

    for other in ["", "-1", "+1", "one", "1.0", "0 0", "99999999999999999999999x"] {
      expect last_answer("h3, {command} {other}") == "{messages.not_understood}\n"
    }
  })
}

test "back takes back the later moves, with their folds" with scenarios {
  with_program(() => {
    said = answers("h3, fold left 4, b1, back 3, back 1, moves, back 0, back 0")
    expect said[4] == "There's no move to take back.\n" and said[8] == said[4]
    maps = said[1].trim_prefix("X draws h3.\n")
    expect said[5] == "Took back 2 moves: fold left 4, draw b1.\n{maps}"
    expect said[6] == "1. X draws h3. Needs: X 9, O 10.\n"
    ("Took back 1 move: draw h3.", some(start)) = said[7].cut('\n') else panic("nothing was named")
    expect said[0].ends_with(start)
  })
}

test "back says what it took back, and typing that again restores the game" with scenarios {
  taken = "draw b7, draw h4, draw c7, draw g4, draw c6, draw f4, draw c5"
  with_program(() => {
    expect kept("h3, b7, h4, c7, g4, c6, f4, c5, back 1", "--town 1 -o human")
      .contains("X to move:\nTook back 7 moves: {taken}.\n\n   FLAT")
    expect read_file("g") == file_of("town 1, X human, O human, draw h3")
    _ = kept(taken)
    expect read_file("g") == file_of("town 1, X human, O human, draw h3, {taken}")
  })
}

test "back names a handwritten move as it's saved, and none that undo took" with scenarios {
  with_program(() => {
    write_file("g", "Town 1\r\n\r\nx  easy\r\nO human\r\nFOLD  left 4")
    printed = kept("c4, undo, back 0, b1", "-x human --folds 2,5")
    expect printed.count("Took back") == 1 and printed.contains("Took back 1 move: fold left 4.\n")
    expect read_file("g") == file_of("town 1, X human, O human, folds 2,5, draw b1")
  })
}

test "after back, the computer moves if it's its turn" with scenarios {
  with_program(() => {
    said = transcript("h3, h4, back 1", "-o easy").split_text("X to move:\n").list()
    expect said[1].contains("O draws c4.")
    expect "Took back 3 moves: draw c4, draw h4, fold top 2.\n{said[1].trim_prefix("X draws h3.\n")}"
      == said[3]
    expect said[4] == "The game is unfinished.\n"
  })
}

test "a win can be taken back, and made again" with scenarios {
  (typed, named) = each(("undo", ""), ("back 12", "Took back 1 move: fold left 4.\n"))
  with_program(() => {
    said = answers("{won_by_x}, {typed}, fold left 4")
    expect said[14] == "{named}{said[12].trim_prefix("O draws d6.\n")}" and said[15] == said[13]
  })
}

test "but for undo, no move leaves a game unnamed, and none is named that stays" (town: u64)
    with scenarios {
  with_program(() => {
    var rng = random.new(town), typed = List<Text>()
    options = ["-o human", "-o easy", "-x easy -o human"][rng.below(3)]
    run = left_open("--town {town} {options}")
    for move in random_moves(town) {
      before = moves_in_file()
      is_back = rng.below(if run.stdout().ends_with(game_over) { 2 } else { 12 }) == 0
      number = if is_back { rng.below(before.size + 2) } else { before.size }
      line: Text = if is_back {
        "back {number}"
      } else if rng.below(30) == 0 {
        "undo"
      } else {
        move
      }

      typed.push(line)
      printed = reply(run, line)

      if line != "undo" {
        expect moves_in_file().first_items(number) == before.first_items(number)
      }

      if number >= before.size {
        expect not printed.contains("Took back")
        continue
      }

      gone = before[number..]
      count: Text = if gone.size == 1 { "1 move" } else { "{gone.size} moves" }
      expect printed.starts_with("Took back {count}: {gone.join(", ")}.\n\n   FLAT")
      if options == "-o human" and rng.below(2) == 0 {
        expect moves_in_file().size == number
        for again in gone { _ = reply(run, again) }
        typed.extend(gone)
        expect moves_in_file() == before
      }
    }

    // It's all the same without a file.
    run.close_input()
    expect run.wait_for_exit(1m) == 0
      and run.stdout() == transcript(typed.join(", "), options, town)
  })
}
