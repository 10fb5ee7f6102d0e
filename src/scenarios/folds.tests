// Each player's own number of folds, from `--folds` or from a file.
import random
import server/scenarios { read_file, write_file }
import /src/allowance { Allowance }
import /src/helpers { file_of }
import /src/main {
  expect_refused, folds_shown, kept, last_screen, random_moves, run_typing, transcript,
  with_program, won_by_x,
}

test "--folds gives each player their own number, for moves, try, undo and look" with scenarios {
  typed = "fold right 4, fold top 1, fold bottom 1, fold top 1, e6, fold top 1, g6, "
    + "try fold bottom 1, fold bottom 1, undo, look 2"
  with_program(() => {
    printed = transcript(typed, "-o human --folds 4,1", 23)
    expect folds_shown(printed) == "4,1 3,1 3,0 2,0 2,0 1,0 1,0 0,0 0,0 1,0 3,0"
    expect printed.contains("X needs 9 streets and has 4 folds. O needs 9 streets and has 1 fold.")
    expect printed.contains("O can't fold now.\nO to move:\nYou have no folds left.\n")
    expect printed.count("has 1 fold. O needs 3 streets and has 0 folds.\nX can fold bottom 1.")
      == 2
  })
}

test "a player who's given no folds is like one who has spent them all" with scenarios {
  with_program(() => {
    printed =
      transcript("fold left 4, try fold left 4, h3, fold left 9, show", "-o human --folds 0")
    expect folds_shown(printed) == "0,0 0,0 0,0" and printed.count("You have no folds left.") == 3
    expect printed.count("X can't fold now.") == 1 and printed.count("O can't fold now.") == 2
  })
}

test "a hint and the computer only make a winning fold if they have one" with scenarios {
  with_program(() => {
    for (folds, has_one) in [("1,0", true), ("0,9", false)] {
      write_file("g", file_of("town 1, X human, O human, {won_by_x.trim_suffix(", fold left 4")}"))
      expect kept("hint", "--folds {folds}").contains("Hint: fold ") == has_one
      expect kept("", "-x easy --folds {folds}").contains("\nX folds ") == has_one
    }
  })
}

test "three folds each is the same game and file as without the option" with scenarios {
  with_program(() => {
    expect kept("h3, h4", "--town 1 -o easy --folds {each("3", "3,3")}")
      == transcript("h3, h4", "-o easy")
    expect read_file("g")
      == file_of("town 1, X human, O easy, draw h3, draw c4, draw h4, fold top 2")
  })
}

test "any other --folds is a wrong option, and makes no file" with scenarios {
  value = each("", "=", " 10", " 04", " -1", " +4", " two", " 4,", " ,1", " 4,10", " 4,1,2", " 4 1")
  with_program(() => {
    result = run_typing("h3", "--game g --folds{value}")
    expect result.exit_code == 2 and result.stdout == "" and result.stderr.starts_with("streets: ")
    expect read_file("g") is none
  })
}

test "a wrong --folds is told what the option takes" with scenarios {
  with_program(() => {
    result = run_typing("quit", "--town 1 --folds 4,12")
    expect result.exit_code == 2 and result.stdout == ""
    expect result.stderr.contains("must be one digit, or two with a comma between them")
  })
}

test "a file's own numbers of folds are played by, and kept" with scenarios {
  with_program(() => {
    write_file("g", file_of("town 1, X human, O human, folds 1, fold left 4"))
    expect kept("c4")
      .contains("X needs 7 streets and has 0 folds. O needs 5 streets and has 1 fold.")
    expect read_file("g") == file_of("town 1, X human, O human, folds 1,1, fold left 4, draw c4")
    expect_refused(
      file_of("town 23, X human, O human, folds 1,3, fold right 4, fold top 1, fold bottom 1"),
      "line 7: You have no folds left.",
    )
  })
}

test "--folds replaces the saved numbers, but not in the file until its moves change"
    with scenarios {
  start = "town 1, X human, O human, folds 1,9"
  with_program(() => {
    _ = kept("fold left 4, c4, fold top 1, c5", "--town 1 -o human --folds 1,9")
    expect folds_shown(kept("look 0", "--folds 6,0")) == "5,0 6,0"
    expect read_file("g") == file_of("{start}, fold left 4, draw c4, draw c5")
    printed = kept("look 0, back 0")
    expect folds_shown(printed) == "0,9 1,9 1,9"
    expect printed.contains("\nTook back 3 moves: fold left 4, draw c4, draw c5.\n")
    expect read_file("g") == file_of(start)
  })
}

test "the next move or taking back saves the new numbers" with scenarios {
  start = "town 1, X human, O human"
  with_program(() => {
    write_file("g", "town 1\r\nX human\r\nO human\r\n\r\n FOLDS  1\r\nfold left 4\r\n")
    expect folds_shown(kept("c4", "--folds 2,5")) == "1,5 1,5"
    expect read_file("g") == file_of("{start}, folds 2,5, fold left 4, draw c4")
    expect folds_shown(kept("look 0")) == "1,5 2,5"
    expect folds_shown(kept("undo, undo", "--folds 3")) == "2,3 2,3 3,3"
    expect read_file("g") == file_of(start)
  })
}

test "--folds doesn't rescue a file that's refused without it" with scenarios {
  moves = "fold right 4, fold top 1, fold bottom 1"
  with_program(() => {
    for (folds, reason) in [
      ("1,3", "line 7: You have no folds left."),
      ("10", `line 4: Expected a move, such as "draw c4" or "fold left 2".`),
    ] {
      expect_refused(
        file_of("town 23, X human, O human, folds {folds}, {moves}"),
        reason,
        "--folds 9",
      )
    }
  })
}

test "--folds can leave a player with none, but can't go below what they've spent" with scenarios {
  file = file_of("town 23, X human, O human, fold right 4, fold top 1, fold bottom 1")
  too_few = "in that game, and can't be given fewer."
  with_program(() => {
    expect_refused(file, "X has already spent 2 folds {too_few}", "--folds 1")
    expect_refused(file, "O has already spent 1 fold {too_few}", "--folds 9,0")
    expect_refused(
      file + "e6\nundo",
      `line 8: Expected a move, such as "draw c4" or "fold left 2".`,
      "--folds 0",
    )
    expect_refused(file, "That game is in town 23, not town 2.", "--folds 0 --town 2")
    expect folds_shown(kept("e6", "--folds 2,1")) == "0,0 0,0"
    expect folds_shown(kept("undo, undo, undo, undo")) == "0,0 0,0 1,0 1,1 2,1"
  })
}

test "a game that's left with no folds keeps its layers, and its file's byte-order mark"
    with scenarios {
  file = file_of("\u{feff}town 23, X human, O human, fold right 4, fold top 1, fold bottom 1")
  layers = """
    Layer 1, on the table
        a   b   c   d
    2  a2░ b2░ c2░ d2░
    3  a3X b3░ c3░ d3░
    4  a4░ b4░ c4░ d4░
    5  a5░ b5░ c5░ d5░
    6  a6O b6░ c6░ d6X
    7  a7░ b7░ c7░ d7░
    Layer 2
        a   b   c   d
    2  h2░ g2░ f2░ e2░
    3  h3X g3· f3· e3O
    4  h4· g4· f4· e4·
    5  h5· g5· f5· e5·
    6  h6O g6· f6· e6·
    7  h7░ g7░ f7░ e7░
    Layer 3
        a   b   c   d
    2  h1░ g1░ f1░ e1░
    7  h8░ g8░ f8░ e8░
    Layer 4
        a   b   c   d
    2  a1░ b1░ c1░ d1░
    7  a8░ b8░ c8░ d8░
    """
  with_program(() => {
    write_file("g", file)
    said = kept("fold top 1, layers, quit", "--folds 2,1").split_text("O to move:\n").list()
    expect folds_shown(said[0]) == "0,0" and said[0].ends_with("\nO can't fold now.\n")
    expect said[1] == "You have no folds left.\n" and said[2] == "{layers}\n"
    expect read_file("g") == file
  })
}

test "whatever --folds says each time, the game that's left opens again" (
  town: u64,
  given: [Allowance; 3],
) with scenarios {
  with_program(() => {
    var rng = random.new(town)
    _ = kept("", "--town {town} -o human")
    for folds in given {
      before = read_file("g") else panic("no file")
      typed = random_moves(rng.next()).first_items(rng.below(60)).join(", ")
      result = run_typing("{typed}, back {rng.below(20)}, show, moves", "--game g --folds {folds}")

      // The moves are the file's last lines, and X makes the first.
      moves = before.lines()[3..].filter(line => not line.starts_with("folds "))
      var spent = [0, 0]
      for at, move in moves {
        if move.starts_with("fold ") { spent[at % 2] += 1 }
      }

      if spent[0] > folds.x or spent[1] > folds.o {
        expect result.exit_code == 2 and result.stdout == "" and read_file("g") == before
      } else {
        expect result.exit_code == 0
        options = if read_file("g") == before { "--folds {folds}" } else { "" }
        expect last_screen(kept("show, moves", options)) == last_screen(result.stdout)
      }
    }
  })
}
