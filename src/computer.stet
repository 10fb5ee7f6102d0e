// The computer's player: an alpha-beta search over streets and folds alike.
import random
import ./game { Game, Move, all_moves }

// How many turns ahead to look, counting both players'.
pub type Depth = Int where 1 <= it <= 8

// A score is for the player who has just moved, or is about to choose.
const street_value = 100
const fold_value = 60  // A fold is saved unless it gains more than a street would.
const win = 1_000_000

// The first turn follows up every move. Later ones follow up only this many of the most promising.
const beam_width = 10

data Choice { move: Move, score: Int, ends_game: Bool }

// The game must not be over. `seed` picks among moves that seem equally good.
pub fn choose_move(game: Game, depth: Depth, seed: u64) -> Move {
  var moves = copy all_moves, rng = random.new(seed)
  rng.shuffle(edit moves)

  var best: Move? = none, best_score = -2 * win
  for choice in ranked_choices(game, moves) {
    score = score_after(game, choice, depth - 1, best_score, 2 * win)
    if score > best_score { (best, best_score) = (choice.move, score) }
  }

  best else panic("a player who hasn't won has an open square on their way")
}

// The moves that are allowed, with those that look best at a glance first.
fn ranked_choices(game: Game, moves: [Move]) -> List<Choice> {
  (mover, rival) = (game.turn, game.turn.rival())
  var choices = List<Choice>()
  for move in moves {
    next = game.after(move) catch _ { continue }
    (own_need, rival_need) = (next.streets_needed(mover), next.streets_needed(rival))
    score = if own_need == 0 {
      win
    } else if rival_need == 0 {
      -win
    } else {
      street_value * (rival_need - own_need)
        + fold_value * (next.folds_left(mover) - next.folds_left(rival))
    }

    choices.push(Choice { move, score, ends_game: own_need == 0 or rival_need == 0 })
  }

  choices.sort_by(choice => -choice.score)
  choices
}

// A move's score, looking `turns` more turns ahead. It's only exact between `floor` and `ceiling`,
// since one of the players has a better move elsewhere if it's outside them.
fn score_after(game: Game, choice: Choice, turns: Int, floor: Int, ceiling: Int) -> Int {
  // Counting the turns to spare makes it win soon and lose late.
  if choice.ends_game { return choice.score + choice.score.sign() * turns }
  if turns == 0 { return choice.score }

  next = game.after(choice.move) catch _ { panic("a choice is an allowed move") }
  var worst = ceiling
  for reply in ranked_choices(next, all_moves).first_items(beam_width) {
    worst = min(worst, -score_after(next, reply, turns - 1, -worst, -floor))
    if worst <= floor { break }
  }

  worst
}
