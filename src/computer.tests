import ./allowance { Allowance }
import ./helpers { move, played }
import ./town { Town }

test "it draws a winning street" {
  game = played("fold left 4, a7, b1, a6, c1, a5, d1, b7, d2, b6")
  expect game.after(choose_move(game, each(1, 2), 0)).victory()?.winner == :x
}

test "it makes a winning fold" {
  game = played("b1, f1, c1, g1, d1, a7, d2, a6, d3, a5")
  expect choose_move(game, each(1, 2), 0) is :fold(_)
  expect game.after(choose_move(game, 2, 0)).victory()?.winner == :x
}

test "it makes a fold that links both players, and not one that links only its rival" {
  both_ready = played("b1, g8, c1, f8, d1, e8, d2, e7, d3, e6")
  expect both_ready.after(choose_move(both_ready, 1, 0)).victory()?.winner == :x

  rival_ready = played("b1, a7, c1, a6, d1, a5, d2, b7, d3")
  expect rival_ready.after(choose_move(rival_ready, 1, 0)).victory() is none
}

fn can_win_at_once(game: Game) -> Bool {
  all_moves.any(move => {
    next = game.after(move) catch _ { return false }
    next.victory()?.winner == game.turn
  })
}

test "it stops a win that's one street away" {
  game = played("b1, a7, c1, a6, d1, a5, e1, b7, f1, b6, g1, b5, d2")
  expect can_win_at_once(game.after(move("h7")))
  expect not can_win_at_once(game.after(choose_move(game, 2, each(0, 1))))
}

// How a move turns out for its maker, from worst to best. It goes by the rules' own verdict, and
// not by the counts of streets that the search uses.
type Outlook = lost | lost_next_turn | still_open | won

fn outlook(game: Game, move: Move) -> Outlook? {
  next = game.after(move) catch _ { return none }
  if next.victory() is some(victory) {
    return if victory.winner == game.turn { :won } else { :lost }
  }

  if can_win_at_once(next) { :lost_next_turn } else { :still_open }
}

test "late in a game, it misses no win and allows none that it could stop" (
  seed: u64,
  allowance: Allowance,
) {
  // The easy level's games end soon, with folds in hand and many moves to choose from.
  var rng = random.new(seed), games: List<Game> = []
  var game = Game.new(Town.numbered(seed), allowance)
  while game.victory() is none {
    games.push(game)
    game = game.after(choose_move(game, 1, rng.next()))
  }

  for position in games.last_items(4) {
    best = all_moves.filter_map(move => outlook(position, move)).max_by(seen => Int(seen))
    expect outlook(position, choose_move(position, 2 + rng.below(3), seed)) == best

    // Looking one turn ahead, it can't see the rival's reply.
    glance = outlook(position, choose_move(position, 1, seed))
    expect glance != :lost and (glance == :won) == (best == :won)
  }
}

// The same search as `score_after`, with nothing pruned.
fn plain_score(game: Game, choice: Choice, turns: Int) -> Int {
  if choice.ends_game {
    return if choice.score > 0 { win + turns } else { -win - turns }
  }

  if turns == 0 { return choice.score }

  next = game.after(choice.move) catch _ { panic("a choice is an allowed move") }
  replies = ranked_choices(next, all_moves)
  scores = replies.first_items(beam_width).map(reply => plain_score(next, reply, turns - 1))
  -(scores.max() else panic("there's always a move"))
}

test "pruning never costs the best move" {
  game = played(each("fold left 4, a7, b1, a6", "b1, g8, c1, f8, d1, e8, d2, e7, d3"))
  choices = ranked_choices(game, all_moves)
  scores = choices.map(choice => plain_score(game, choice, 2))
  chosen = choose_move(game, 3, 0)
  expect choices.find_where(choice => choice.move == chosen).map(at => scores[at]) == scores.max()
}

test "its moves are allowed, and finish a game in any town" (number: u64, allowance: Allowance) {
  var game = Game.new(Town.numbered(number), allowance)
  while game.victory() is none { game = game.after(choose_move(game, 1, number)) }
}
