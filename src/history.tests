import random
import ./allowance { three_each }
import ./helpers { history_of, move, random_game }

test "a history has the game after each of its moves" {
  history = history_of("h3, fold left 4")
  expect history.moves == [move("h3"), move("fold left 4")]
  expect history.games.map(game => game.folds_left(:o)) == [3, 3, 2]
  start = Game.new(Town.numbered(1), three_each)
  expect history.game() == start.after(move("h3")).after(move("fold left 4"))
}

test "a refused move isn't recorded" {
  var history = history_of("h3")
  expect history.play(move("h3")) fails :taken(_)
  expect history == history_of("h3")
}

test "going back leaves no trace of the later moves" {
  var history = history_of("h3, fold left 4, b1")
  history.back_to(1)
  expect history == history_of("h3")
  history.back_to(0)
  expect history == History.new(1, three_each)
}

test "a fold that's taken back returns to the player who spent it" {
  var history = history_of("fold right 4, fold top 1", 23, Allowance { x: 4, o: 1 })
  for (number, x, o) in [(2, 3, 0), (1, 3, 1), (0, 4, 1)] {
    history.back_to(number)
    expect history.game().folds_left(:x) == x and history.game().folds_left(:o) == o
  }
}

test "each player's last move is found" {
  history = history_of("h3, b7, h4")
  expect history.before_last_move_of([:x]) == 2 and history.before_last_move_of([:o]) == 1
  expect history.before_last_move_of([:x, :o]) == 2
  expect history_of("h3").before_last_move_of([:o]) is none
}

// X folds twice, and O once.
const three_folds = "fold right 4, fold top 1, fold bottom 1, e6"

test "the folds that were spent count against a new allowance, in every position" {
  history = history_of(three_folds, 23).with_allowance(Allowance { x: 2, o: 9 })
  expect history.games.map(game => game.folds_left(:x)) == [2, 1, 1, 0, 0]
  expect history.games.map(game => game.folds_left(:o)) == [9, 9, 8, 8, 8]
  expect history.with_allowance(three_each) == history_of(three_folds, 23)
}

test "nobody can be given fewer folds than they've spent" {
  history = history_of(three_folds, 23)
  expect history.with_allowance(Allowance { x: 1, o: 1 }) fails Overspent { player: :x, spent: 2 }
  expect history.with_allowance(Allowance { x: 9, o: 0 }) fails Overspent { player: :o, spent: 1 }
}

test "a new allowance changes only the counts of a random game, or is too low" (
  town: u64,
  first: Allowance,
  second: Allowance,
) {
  var history = random_game(town, first, fold_weight: 9), rng = random.new(town)
  if each(true, false) { history.back_to(rng.below(history.moves.size)) }

  var made: List<[Int; 2]> = [[0, 0]]  // How many folds X and O had made, after each move.
  for number, next in history.moves {
    made.push(made[number])
    if next is :fold(_) { made[number + 1][number % 2] += 1 }
  }

  [by_x, by_o] = made[made.size - 1]
  if by_x > second.x or by_o > second.o {
    expect history.with_allowance(second) fails Overspent { .. }
    return
  }

  changed = history.with_allowance(second)
  expect changed.moves == history.moves and changed.allowance == second
  for at, game in changed.games {
    expect game.board == history.games[at].board and game.turn == history.games[at].turn
    expect game.folds_left(:x) == second.x - made[at][0]
    expect game.folds_left(:o) == second.o - made[at][1]
  }
}
