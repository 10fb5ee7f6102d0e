import ./allowance { three_each }
import ./examples { history_of, move }

test "a history has the game after each of its moves" {
  history = history_of("h3, fold left 4")
  expect history.moves == [move("h3"), move("fold left 4")]
  expect history.games.map(game => game.folds_left(:o)) == [3, 3, 2]
  start = Game.new(Town.numbered(1), three_each)
  expect history.game() == start.after(move("h3")).after(move("fold left 4"))
}

test "a refused move isn't recorded" {
  var history = history_of("h3")
  expect history.play(move("h3")) fails :taken(_)
  expect history == history_of("h3")
}

test "going back leaves no trace of the later moves" {
  var history = history_of("h3, fold left 4, b1")
  history.back_to(1)
  expect history == history_of("h3")
  history.back_to(0)
  expect history == History.new(1, three_each)
}

test "a fold that's taken back returns to the player who spent it" {
  var history = history_of("fold right 4, fold top 1", 23, Allowance { x: 4, o: 1 })
  for (number, x, o) in [(2, 3, 0), (1, 3, 1), (0, 4, 1)] {
    history.back_to(number)
    expect history.game().folds_left(:x) == x and history.game().folds_left(:o) == o
  }
}

test "each player's last move is found" {
  history = history_of("h3, b7, h4")
  expect history.before_last_move_of([:x]) == 2 and history.before_last_move_of([:o]) == 1
  expect history.before_last_move_of([:x, :o]) == 2
  expect history_of("h3").before_last_move_of([:o]) is none
}
