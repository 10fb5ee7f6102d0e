import random
import ./examples { inland_town, move, played, square }
import ./grid { all_squares, steps_between }

// `Town.numbered` is proved to keep these distances, so this covers every town that can be played.
test "every town with its landmarks spread out starts with a way for both, and no winner" {
  var towns = 0
  for a in all_squares {
    far = all_squares[a..].filter(other => steps_between(a, other) >= 6)
    for at, b in far {
      for c in far[at..].filter(other => steps_between(b, other) >= 6) {
        town = Town { x_landmarks: [a, b, c] }
        if town.landmarks(:o).any(o => [a, b, c].any(x => steps_between(x, o) < 3)) { continue }

        game = Game.new(town)
        expect game.streets_needed(:x) > 0 and game.streets_needed(:o) == game.streets_needed(:x)
        towns += 1
      }
    }
  }

  expect towns == 1304
}

test "players take turns, and each has their own folds" {
  game = played("fold left 1, d3, fold right 1", inland_town())
  expect game.turn == :o and game.board.ink[square("d3")] == :street(:o)
  expect game.folds_left(:x) == 1 and game.folds_left(:o) == 3
}

test "a street needs an open square" {
  game = played("e2, fold left 1", inland_town())
  expect game.after(move("e2")) fails :taken(_)
  expect game.after(move("c3")) fails :taken(_)
  expect game.after(move("b2")) fails :buried(_)
  expect game.after(move("a2")) succeeds
}

test "a fourth fold is refused" {
  game = played("fold left 1, e2, fold right 1, e3, fold top 1, d6", inland_town())
  expect game.after(move("fold bottom 1")) fails :no_folds_left
}

test "a flap that's wider than the rest is refused" {
  expect played("fold left 1", inland_town()).after(move("fold right 4")) fails :too_wide
}

test "a fold that would bury a player's last way is refused" {
  expect played("fold left 4").after(move("fold top 4")) fails :cuts_off(_)

  // The buried column strands a1, unless a street already runs under the flap.
  expect played("e2").after(move("fold left 1")) fails :cuts_off(:x)
  expect played("b1").after(move("fold left 1")) fails :cuts_off(:o)
  expect played("b1, b8").after(move("fold left 1")) succeeds
}

test "a street on a square that the rival can't do without is shared" {
  game = played("d3, b1, d2, a2")
  expect game.board.ink[square("b1")] == :street(:o)
  expect game.board.ink[square("a2")] == :shared_street
}

test "a street wins" {
  game = played("fold left 4, a7, b1, a6, c1, a5, d1, b7, d2, b6")
  expect game.victory() is none
  expect game.after(move("d3")).victory()?.winner == :x
}

test "a fold that links only the rival's landmarks loses" {
  game = played("b1, a7, c1, a6, d1, a5, d2, b7, d3")
  expect game.after(move("fold left 4")).victory()?.winner == :x
}

test "a fold that links both players' landmarks wins for its maker" {
  both_ready = "b1, g8, c1, f8, d1, e8, d2, e7, d3, e6"
  expect played("{both_ready}, fold left 4").victory()?.winner == :x
  expect played("{both_ready}, a4, fold left 4").victory()?.winner == :o
}

test "a shared street that links both players' landmarks wins for its maker" {
  // X's streets run down column d, and O's along row 4 and on to e1 and e8. They cross at d4.
  town = Town { x_landmarks: [square("d1"), square("d8"), square("f5")] }
  both_ready = "d2, e2, d3, e3, d5, e4, d6, f4, d7, g4, e5, g5, "
    + "a1, g6, a2, f6, a3, e6, b1, e7, b2, b4, b3, a4"
  for (moves, maker) in [("{both_ready}", Player.x), ("{both_ready}, a5", Player.o)] {
    game = played(moves, town)
    expect game.victory() is none

    ended = game.after(move("d4"))
    expect ended.board.ink[square("d4")] == :shared_street
    expect Player.all.all(player => find_route(ended.board, player) is not none)
    expect ended.victory()?.winner == maker
  }
}

// Makes a random move that's allowed, with a fold about one time in five.
fn random_turn(game: Game, edit rng: random.Rng) -> Game {
  var moves = copy all_moves
  rng.shuffle(edit moves)
  for move in moves {
    return game.after(move) catch _ { continue }
  }

  panic("there's always a move")
}

test "a random game keeps a way open for both players, and ends with a winner" (seed: u64) {
  var rng = random.new(seed), game = Game.new(Town.numbered(seed)), turns = 0
  while game.victory() is none {
    game = random_turn(game, edit rng)
    turns += 1
    expect turns <= 58 + 2 * folds_each

    for player in Player.all {
      // If the player could draw on every open square, they'd have a route.
      var filled = game.board
      for open in all_squares.filter(square => game.board.is_open(square)) {
        filled = filled.with_street(open, :street(player))
      }

      expect find_route(filled, player) is not none
      fresh = streets_needed(game.board, Contacts.of(game.board.sheet), player)
      expect game.streets_needed(player) == fresh
    }
  }
}
