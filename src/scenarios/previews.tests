// `try`, which shows what a move would do without making it.
import server/scenarios
import /src/main { answers, last_answer, random_moves, transcript, with_program }

// The lines between the counts and the end of the preview.
fn foretold(moves: Str, tried: Str, town: u64) -> List<Text> {
  lines = last_answer("{moves}, try {tried}", town).lines().map(line => "{line}")
  counts = lines.find_where(line => line.starts_with("X needs ")) else panic("no counts")
  expect lines.last() == "That was only a preview."
  copy lines[counts + 1..lines.size - 1]
}

// Expects that a preview said just what was printed when the move was then made.
fn expect_true_preview(preview: Str, made: Str) {
  lines = made.lines()
  if lines.size == 1 {
    expect preview == made  // The move was refused.
    return
  }

  // The first line reports the move. The last is the winner's, or else the next player's folds.
  var expected = lines[1..lines.size - 1].map(line => "{line}")
  (winner, route) = lines[lines.size - 1].cut_text(" wins: ")
  if route is not none {
    counts = preview.lines()[expected.size]
    expect counts.starts_with("X needs ") and counts.contains("{winner} needs 0 streets")
    expected.push(counts)
  }

  if lines[0].words().list() is [mover, "draws", name, .., "shared."] {
    rival = if mover == "X" { "O" } else { "X" }
    expected.push("{name[..2]} would be shared, since {rival} can't do without it.")
  }

  if route is some(squares) { expected.push("{winner} would win: {squares}") }
  expect preview == "{expected.join("\n")}\nThat was only a preview.\n"
}

test "a preview shows a move without making it" with scenarios {
  with_program(() => {
    printed = transcript("try fold left 4, try a4, e1")
    expect printed.contains("4  ·/░ ·/░ ·/░ X/░")
    expect printed.contains(
      "has 3 folds.\nThat was only a preview.\nX to move:\na4 is already taken.\n"
    )
    expect printed.contains("X draws e1.")
  })
}

test "a preview says that a street would be shared, and that it would lose" with scenarios {
  with_program(() => {
    moves = "fold right 4, fold right 1, h5, g5, g2, h8, g4, h2, h6, g1"
    expect foretold(moves, "h7", 34) == ["h7 would be shared, since O can't do without it."]
    expect foretold("{moves}, h7", "g3", 34) == [
      "g3 would be shared, since X can't do without it.",
      "X would win: [a5]~h5-g5-[g6]-g5-g4-g3-g2-g1-[h1]",
    ]
  })
}

test "a preview says that a fold would win, and nothing of a plain street" with scenarios {
  with_program(() => {
    moves = "h3, b7, h4, c7, g4, c6, f4, c5, f5, c4, f6, d6"
    expect foretold(moves, "a1", 1).is_empty()
    expect foretold(moves, "fold left 4", 1) == ["X would win: [h2]-h3-h4~[a4]~h4-g4-f4-f5-f6-[f7]"]
  })
}

test "a preview names the mover if a street would link both players" with scenarios {
  with_program(() => {
    moves =
      "fold right 4, e4, fold right 1, g3, fold right 1, h4, h3, fold top 2, h5, fold top 1, h7"
    expect foretold(moves, "h6", 45) == [
      "h6 would be shared, since X can't do without it.",
      "O would win: [a8]~[h8]-h7-h6-h5-h4-h3-g3~[b3]",
    ]
  })
}

test "a preview says that a fold would lose, and it's still listed and allowed" with scenarios {
  with_program(() => {
    moves = "fold right 4, fold right 1, h4, h3, h2, h6, g3, h1, g4, h7, h8, g7"
    route = "[a4]~h4-h3-g3-[g2]-g3~[g8]"
    expect last_answer(moves, 5).ends_with("\nX can fold bottom 1, bottom 3.\n")
    expect foretold(moves, "fold bottom 3", 5) == ["O would win: {route}"]
    expect last_answer("{moves}, try fold bottom 3, fold bottom 3", 5)
      .ends_with("\nO wins: {route}\n")
  })
}

test "through a whole game, a preview says what its move then does, and changes nothing" (town: u64)
    with scenarios {
  moves = random_moves(town)
  with_program(() => {
    var plain = copy answers(moves.join(", "), town)[1..]
    var with_previews = copy answers(moves.map(move => "try {move}, {move}").join(", "), town)[1..]
    expect plain.pop() == "" and with_previews.pop() == ""  // The input ended after the win.
    expect with_previews.size == 2 * plain.size
    for at, made in plain {
      expect_true_preview(with_previews[2 * at], made)
      expect with_previews[2 * at + 1] == made
    }
  })
}
