import random
import ./allowance { three_each }
import ./grid { all_squares, steps_between }
import ./helpers { fold, inland_town, move, played, random_game, square }
import ./messages
import ./view

// `Town.numbered` is proved to keep these distances, so this covers every town that can be played.
test "every town with its landmarks spread out starts with a way for both, and no winner" {
  var towns = 0
  for a in all_squares {
    far = all_squares[a..].filter(other => steps_between(a, other) >= 6)
    for at, b in far {
      for c in far[at..].filter(other => steps_between(b, other) >= 6) {
        town = Town { x_landmarks: [a, b, c] }
        if town.landmarks(:o).any(o => [a, b, c].any(x => steps_between(x, o) < 3)) { continue }

        game = Game.new(town, three_each)
        expect game.streets_needed(:x) > 0 and game.streets_needed(:o) == game.streets_needed(:x)
        towns += 1
      }
    }
  }

  expect towns == 1304
}

test "players take turns, and each has their own folds" {
  game = played("fold left 1, d3, fold right 1", inland_town())
  expect game.turn == :o and game.board.ink[square("d3")] == :street(:o)
  expect game.folds_left(:x) == 1 and game.folds_left(:o) == 3
}

test "a street needs an open square" {
  game = played("e2, fold left 1", inland_town())
  expect game.after(move("e2")) fails :taken(_)
  expect game.after(move("c3")) fails :taken(_)
  expect game.after(move("b2")) fails :buried(_)
  expect game.after(move("a2")) succeeds
}

test "a fourth fold is refused" {
  game = played("fold left 1, e2, fold right 1, e3, fold top 1, d6", inland_town())
  expect game.after(move("fold bottom 1")) fails :no_folds_left
}

test "each player can fold as often as their own number, and no more" {
  moves = "fold right 4, fold top 1, fold bottom 1, e6, fold top 1, g6"
  game = played(moves, Town.numbered(23), Allowance { x: 4, o: 1 })
  expect game.folds_left(:x) == 1 and game.folds_left(:o) == 0
  expect game.after(move("fold bottom 1")).folds_left(:x) == 0
  expect game.after(move("e5")).after(move("fold bottom 1")) fails :no_folds_left
}

test "a flap that's wider than the rest is refused" {
  expect played("fold left 1", inland_town()).after(move("fold right 4")) fails :too_wide
}

test "a fold that would bury a player's last way is refused" {
  expect played("fold left 4").after(move("fold top 4")) fails :cuts_off(_)

  // The buried column strands a1, unless a street already runs under the flap.
  expect played("e2").after(move("fold left 1")) fails :cuts_off(:x)
  expect played("b1").after(move("fold left 1")) fails :cuts_off(:o)
  expect played("b1, b8").after(move("fold left 1")) succeeds
}

test "the allowed folds cut nobody off, and a player with none left has none" {
  expect played("e2").allowed_folds().has(fold(:left, 4))
  expect not played("e2").allowed_folds().has(fold(:left, 1))
  expect played("b1, b8").allowed_folds().has(fold(:left, 1))
  expect played("b1, b8", allowance: Allowance { x: 0, o: 3 }).allowed_folds().is_empty()
}

test "a street on a square that the rival can't do without is shared" {
  game = played("d3, b1, d2, a2")
  expect game.board.ink[square("b1")] == :street(:o)
  expect game.board.ink[square("a2")] == :shared_street
}

test "a street wins" {
  game = played("fold left 4, a7, b1, a6, c1, a5, d1, b7, d2, b6")
  expect game.victory() is none
  expect game.after(move("d3")).victory()?.winner == :x
}

test "a fold that links only the rival's landmarks loses" {
  game = played("b1, a7, c1, a6, d1, a5, d2, b7, d3")
  expect game.after(move("fold left 4")).victory()?.winner == :x
}

test "a fold that links both players' landmarks wins for its maker" {
  both_ready = "b1, g8, c1, f8, d1, e8, d2, e7, d3, e6"
  expect played("{both_ready}, fold left 4").victory()?.winner == :x
  expect played("{both_ready}, a4, fold left 4").victory()?.winner == :o
}

test "a shared street that links both players' landmarks wins for its maker" {
  // X's streets run down column d, and O's along row 4 and on to e1 and e8. They cross at d4.
  town = Town { x_landmarks: [square("d1"), square("d8"), square("f5")] }
  both_ready = "d2, e2, d3, e3, d5, e4, d6, f4, d7, g4, e5, g5, "
    + "a1, g6, a2, f6, a3, e6, b1, e7, b2, b4, b3, a4"
  for (moves, maker) in [("{both_ready}", Player.x), ("{both_ready}, a5", Player.o)] {
    game = played(moves, town)
    expect game.victory() is none

    ended = game.after(move("d4"))
    expect ended.board.ink[square("d4")] == :shared_street
    expect Player.all.all(player => find_route(ended.board, player) is not none)
    expect ended.victory()?.winner == maker
  }
}

// Whether the player would have a route if they drew on every open square. This uses neither the
// count of streets nor `has_way`, so it also checks what the claims mean by a way.
fn could_still_win(take board: Board, player: Player) -> Bool {
  for square in all_squares {
    if board.is_open(square) { board = board.with_street(square, :street(player)) }
  }

  find_route(board, player) is not none
}

test "a random game keeps a way open for both players, and ends with a winner" (
  seed: u64,
  allowance: Allowance,
) {
  history = random_game(seed, allowance)
  expect history.moves.size <= 58 + allowance.x + allowance.o
  for game in history.games {
    for player in Player.all {
      expect could_still_win(game.board, player)
      fresh = streets_needed(game.board, Contacts.of(game.board.sheet), player)
      expect game.streets_needed(player) == fresh
    }
  }
}

fn expect_in_help(words: Str) {
  expect messages.help().words().list().join(" ").contains(words)
}

fn is_linked(board: Board, player: Player) -> Bool { find_route(board, player) is not none }

// Expects that `help` has told the player what comes of this move, if it would link anybody.
fn expect_ending_as_help_says(game: Game, move: Move) {
  (mover, rival) = (game.turn, game.turn.rival())
  next = game.after(move) catch reason {
    if reason is :cuts_off(_)
        and move is :fold(fold)
        and is_linked(game.board.folded(fold), mover) {
      expect_in_help("is refused, even one that would win.")
    }

    return
  }

  (winner, rule) = match (is_linked(next.board, mover), is_linked(next.board, rival)) {
    (false, false) => return
    (true, false) => (mover, "Link your three landmarks before your rival does.")
    (true, true) => (mover, "A move that links both players wins for whoever made it.")
    (false, true) => (rival, "A move that links only your rival loses.")
  }

  expect_in_help(rule)
  victory = next.victory() else panic("somebody is linked")
  expect victory.winner == winner
  if view.route_text(next.board, victory.route).has('~') { expect_in_help("~ is a step") }
}

test "however a random game could end on its last turn, help has said so" (
  seed: u64,
  allowance: Allowance,
) {
  [.., game, _] = random_game(seed, allowance).games else panic("no game is won at its start")
  for move in all_moves { expect_ending_as_help_says(game, move) }
}

fn expect_fair_answer(game: Game, move: Move) {
  (board, mover) = (game.board, game.turn)
  match move {
    :draw(square) if board.ink[square] is not :blank => expect game.after(move) fails :taken(_)
    :draw(square) if board.sheet.buried[square] => expect game.after(move) fails :buried(_)
    :draw(square) => {
      ink = game.after(move).board.ink[square]
      if could_still_win(board.with_street(square, :street(mover)), mover.rival()) {
        expect ink == :street(mover)
      } else {
        expect ink == :shared_street
      }
    }
    :fold(_) if game.folds_left(mover) == 0 => expect game.after(move) fails :no_folds_left
    :fold(fold) if not board.sheet.outline.allows(fold) => expect game.after(move) fails :too_wide
    :fold(fold) => {
      match Player.all.filter(player => not could_still_win(board.folded(fold), player)) {
        [] => expect game.after(move) succeeds
        [:o] => expect game.after(move) fails :cuts_off(:o)
        else => expect game.after(move) fails :cuts_off(:x)
      }
    }
  }
}

test "in a random game, no street is shared and no fold refused without its reason" (
  seed: u64,
  allowance: Allowance,
) {
  var rng = random.new(seed)
  history = random_game(seed, allowance)
  for game in history.games[..history.moves.size] {
    for _ in 0..4 {
      expect_fair_answer(game, all_moves[rng.below(all_moves.size)])
    }
  }
}

// The computer and the list of allowed folds only see what's in `all_moves`.
test "every move is listed once" {
  expect all_moves.size == 64 + 4 * 4
  expect all_moves.all(move => all_moves.count(other => other == move) == 1)
}
