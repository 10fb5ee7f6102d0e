import random
import ./game { all_moves }
import ./helpers { as_lines, history_of, random_game, square }

const example = "town 1\nX human\nO medium\ndraw h3\nfold left 4\n"

fn example_game() -> GameRecord {
  GameRecord { history: history_of("h3, fold left 4"), x: :human, o: :medium }
}

test "a game is written in the exact form" { expect example_game().text() == example }

test "capitals, spaces, blank lines, Windows line ends and a move's form make no difference" {
  text = each(
    example,
    "\n \t\nTOWN   1 \n\nx Human\n  o MEDIUM\nH3\n\n Fold  LEFT +04",
    "\u{feff}town 01\r\nX human\r\nO medium\r\n\r\nh3\r\nfold left 4\r\n\r\n",
  )
  expect GameRecord.parse(text) == example_game()
}

const uneven = "town 1\nX human\nO medium\nfolds 4,1\ndraw h3\nfold left 4\n"

fn example_with(allowance: Allowance) -> GameRecord {
  GameRecord { ..example_game(), history: history_of("h3, fold left 4", 1, allowance) }
}

test "both numbers of folds are written after O, unless both are 3" {
  for (x, o) in [(4, 1), (2, 2), (3, 9), (0, 3)] {
    expect example_with(Allowance { x, o }).text() == uneven.replace("4,1", "{x},{o}")
  }
}

test "a handwritten line of folds may have one number, and may say 3" {
  expect GameRecord.parse(uneven) == example_with(Allowance { x: 4, o: 1 })
  expect GameRecord.parse(uneven.replace("folds 4,1", "\r\n FOLDS  2 \r"))
    == example_with(Allowance { x: 2, o: 2 })
  expect GameRecord.parse(uneven.replace("4,1", each("3", "3,3"))) == example_game()
}

test "a line of folds in another form is a bad line" {
  rest = each("", " 10", " 04", " -1", " 4,", " 4 1", " 4, 1", " 4,1,2", " 4,1 h3", "4,1")
  expect GameRecord.parse(uneven.replace(" 4,1", rest)) fails BadLine {
    number: 4,
    problem: :not_a_move,
  }
}

// Where and why a file of these lines is refused.
fn first_bad_line(lines: Str) -> (Int, Problem)? {
  _ = GameRecord.parse(as_lines(lines)) catch bad { return (bad.number, bad.problem) }
  none
}

test first_bad_line {
  ""                                        => (1, :no_town)
  ", , X human, O human, "                  => (3, :no_town)
  "town"                                    => (1, :no_town)
  "town -1"                                 => (1, :no_town)
  "town 1 2"                                => (1, :no_town)
  "town 18446744073709551616"               => (1, :no_town)
  "town 18446744073709551615"               => (2, :no_seat(:x))
  "town 1, O human, X human, "              => (2, :no_seat(:x))
  "town 1, X expert, O human, "             => (2, :no_seat(:x))
  "town 1, X human, "                       => (3, :no_seat(:o))
  "town 1, X human, , h3, "                 => (4, :no_seat(:o))
  "town 1, X human, O human"                => none
  "town 1, X human, O human, O easy, "      => (4, :not_a_move)
  "town 1, X human, O human, h3, undo, "    => (5, :not_a_move)
  "town 1, X human, O human, try h3, "      => (4, :not_a_move)
  "town 1, X human, O human, fold left 5, " => (4, :refused(:too_wide))
  "town 1, X human, O human, , fold left 4, draw e1, draw z9, " => (6, :refused(:buried(square("e1"))))
}

test first_bad_line {
  "folds 2, town 1, X human, O human"                    => (1, :no_town)
  "town 1, folds 2, X human, O human"                    => (2, :no_seat(:x))
  "town 1, X human, folds 2, O human"                    => (3, :no_seat(:o))
  "town 1, X human, O human, folds 2"                    => none
  "town 1, X human, O human, folds 4,1"                  => none
  "town 1, X human, O human, , folds 2, , folds 2"       => (7, :not_a_move)
  "town 1, X human, O human, h3, folds 2"                => (5, :not_a_move)
  "town 1, X human, O human, folds 0, fold left 4"       => (5, :refused(:no_folds_left))
  "town 1, X human, O human, folds 4,0, h3, fold left 4" => (6, :refused(:no_folds_left))
}

test "nothing but blank lines may follow a win" {
  won = "town 1, X human, O human, h3, b7, h4, c7, g4, c6, f4, c5, f5, c4, f6, d6, fold left 4"
  expect first_bad_line("{won}, ,  , ") is none
  expect first_bad_line("{won}, {each("a1", "h3", "back 0")}, ") == (17, :after_win)
}

test "a game reads back as it was, after every move" (
  town: u64,
  x: Seat,
  o: Seat,
  folds: Allowance,
) {
  var record = GameRecord { history: History.new(town, folds), x, o }
  expect GameRecord.parse(record.text()) == record
  for move in random_game(town, folds).moves {
    record.history.play(move)
    expect GameRecord.parse(record.text()) == record
  }
}

test "a file of random moves is refused just where the rules stop it" (town: u64) {
  history = random_game(town, three_each)
  var lines = "town {town}, X human, O easy", rng = random.new(town)
  for at, move in history.moves {
    other = all_moves[rng.below(all_moves.size)]
    _ = history.games[at].after(other) catch reason {
      expect first_bad_line("{lines}, {move_text(other)}, z9") == (4 + at, :refused(reason))
    }

    lines.add(", {move_text(move)}")
  }

  expect GameRecord.parse(as_lines(lines)).history == history
  late = move_text(all_moves[rng.below(all_moves.size)])
  expect first_bad_line("{lines}, {late}") == (4 + history.moves.size, :after_win)
}

test "a damaged file is refused at the damage or later, or is a game" (position: u8, byte: u8?) {
  var bytes = copy each(example, uneven).bytes
  at = Int(position) % bytes.size
  if byte is some(other) { bytes[at] = other } else { bytes.truncate(at) }
  record = GameRecord.parse(bytes.utf8_lossy()) catch bad {
    expect bad.number > bytes[..at].count(each => each == '\n')
    return
  }

  expect GameRecord.parse(record.text()) == record
}
