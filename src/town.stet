// The two players, and where their landmarks stand.
import random
import ./grid { Square, square_count, steps_between }

pub table Player | title: Str {
  x              | "X"
  o              | "O"
}

pub fn Player.rival(self) -> Player {
  if self is :x { :o } else { :x }
}

pub type Landmarks = [Square; 3]

// O's landmarks are X's turned half way around the map, so both start out needing as many streets.
// It also lets O copy X's streets, which favors O in a game with no folds.
pub data Town { x_landmarks: Landmarks }

// A player's own landmarks are far enough apart that a fold is worth its turn.
const min_steps_to_own = 6

// A rival's landmarks are never close enough to wall one in, or to stand on the same square.
const min_steps_to_rival = 3

fn half_turn(square: Square) -> Square { square_count - 1 - square }

pub fn Town.landmarks(self, player: Player) -> Landmarks {
  [a, b, c] = @x_landmarks
  if player is :x { [a, b, c] } else { [half_turn(a), half_turn(b), half_turn(c)] }
}

fn Town.is_spread_out(self) -> Bool {
  [a, b, c] = @x_landmarks
  [(a, b), (b, c), (a, c)].all(((from, to)) => steps_between(from, to) >= min_steps_to_own)
    and [a, b, c].all(own => {
      @landmarks(:o).all(rival => steps_between(own, rival) >= min_steps_to_rival)
    })
}

// The same number always gives the same town.
pub fn Town.numbered(number: u64) -> Town {
  // A player's landmarks are at least 6 steps from each other, and at least 3 from the rival's.
  claim every player: Player {
    [a, b, c] = result.landmarks(player)
    steps_between(a, b) >= 6 and steps_between(b, c) >= 6 and steps_between(a, c) >= 6
  }

  claim every own in result.landmarks(:x) {
    every rival in result.landmarks(:o) { steps_between(own, rival) >= 3 }
  }

  var rng = random.new(number)
  loop {
    town = Town {
      x_landmarks: [rng.below(square_count), rng.below(square_count), rng.below(square_count)],
    }

    if town.is_spread_out() { return town }
  }
}
