// What the program says to the players. Only two things are worded elsewhere: the maps and layers,
// in view.stet, and the help and errors for options, beside the types that the options are read as.
import ./board { Board }
import ./command { fold_text, move_text }
import ./game { Game, Move, Refusal, Victory }
import ./game_file { Unfitness }
import ./game_record { BadLine }
import ./grid { square_name }
import ./history { History }
import ./route { is_route }
import ./town { Player }
import ./view

pub fn welcome(town_number: u64) -> Text {
  """
    STREETS ACROSS THE FOLD, town {town_number}
    Link your three landmarks first. Type a square such as c4 to draw a street, a
    fold such as "fold left 2", or "help" for the rules.

    {view.key}
    """
}

pub fn carrying_on(number: Size) -> Text { "Carrying on after move {number}." }

pub fn help() -> Text {
  """
    Link your three landmarks before your rival does. On your turn, draw one street
    or spend one of your folds.
    - Your streets connect when they share an edge on the flat map, even under a
      flap, and when one lies directly on the other.
    - A fold turns over up to half of the sheet. What it covers is buried for good.
      The paper is thin, so you can still draw on the flap, by its squares' names.
    - Nobody can be cut off. A street that would do that is shared by both players,
      and a fold that would do it is refused, even one that would win.
    - A move that links both players wins for whoever made it. A move that links
      only your rival loses.
    - In a join or a route, ~ is a step through a fold, as in a4~h4.

    c4            draw a street on c4
    fold left 2   fold 2 columns over from the left (or right, top, bottom)
    try MOVE      see what a street or a fold would do, without making it
    hint          ask the computer for a move
    undo          take back your last move, and the computer's reply
    moves         list the moves so far
    look N        see the game as it stood after move N
    back N        take back every move after move N
    layers        print every layer of the folded sheet
    show          print the map again
    quit          stop

    {view.key}
    """
}

pub const not_understood = `Type a square such as c4, a fold such as "fold left 2", or "help".`
pub const no_such_move = "There's no such move."
pub const nothing_to_take_back = "There's no move to take back."
pub const game_over_prompt = "The game is over:"
pub const how_to_play_on = `Type "undo" or "back N" to play on.`
pub const unfinished = "The game is unfinished."

// The maps, and the counts beneath them.
pub fn position(game: Game) -> Text { "\n{view.maps(game.board)}\n{standing(game)}" }

fn standing(game: Game) -> Text {
  Player.all
    .map(player => {
      streets = game.streets_needed(player).with_noun("street", "streets")
      "{player.title} needs {streets} and has {game.folds_left(player).with_noun("fold", "folds")}."
    })
    .join(" ")
}

pub fn prompt(game: Game) -> Text { "{game.turn.title} to move:" }

// It's hard to see which folds would cut a player off, so this lists the ones that wouldn't.
pub fn allowed_folds(game: Game) -> Text {
  folds = game.allowed_folds()
  if folds.is_empty() { return "{game.turn.title} can't fold now." }
  "{game.turn.title} can fold {folds.map(fold => fold_text(fold)).join(", ")}."
}

pub fn hint(move: Move) -> Text { "Hint: {move_text(move)}" }

// Tells of the move that led to this game.
pub fn report(game: Game, move: Move) -> Text {
  mover = game.turn.rival().title
  match move {
    :draw(square) if game.board.ink[square] is :shared_street => {
      "{mover} draws {square_name(square)}. {game.turn.title} can't do without it, so it's shared."
    }
    :draw(square) => "{mover} draws {square_name(square)}."
    :fold(fold) => {
      lines = if fold.edge is :left | :right {
        fold.width.with_noun("column", "columns")
      } else {
        fold.width.with_noun("row", "rows")
      }

      "{mover} folds {lines} over from the {fold.edge.name}."
    }
  }
}

pub fn moves(history: History) -> Text {
  if history.moves.is_empty() { return "No moves yet." }

  var lines = List<Text>()
  for at, move in history.moves {
    game = history.games[at + 1]
    needs = Player.all.map(player => "{player.title} {game.streets_needed(player)}")
    lines.push("{at + 1}. {report(game, move)} Needs: {needs.join(", ")}.")
  }

  lines.join("\n")
}

pub fn look(game: Game, number: Size) -> Text { "{position(game)}\nThat was after move {number}." }

// Each move is in a form that can be typed again.
pub fn took_back(taken: [Move]) -> Text {
  listed = taken.map(move => move_text(move)).join(", ")
  "Took back {taken.size.with_noun("move", "moves")}: {listed}."
}

// Shows this game, and says what the move that led to it would do.
pub fn preview(game: Game, move: Move) -> Text {
  var lines: List<Text> = [position(game)]
  if move is :draw(square) and game.board.ink[square] is :shared_street {
    lines.push(
      "{square_name(square)} would be shared, since {game.turn.title} can't do without it."
    )
  }

  if game.victory() is some(victory) { lines.push(win(game.board, victory, "would win")) }
  lines.push("That was only a preview.")
  lines.join("\n")
}

// The last maps, and the winner's route.
pub fn ending(board: Board, victory: Victory) -> Text {
  proved require is_route(board, victory.winner, victory.route)

  "\n{view.maps(board)}\n{win(board, victory, "wins")}"
}

// This is the only place that names a winner, whether of the game or in a preview.
fn win(board: Board, victory: Victory, verb: Str) -> Text {
  proved require is_route(board, victory.winner, victory.route)

  "{victory.winner.title} {verb}: {view.route_text(board, victory.route)}"
}

pub fn refusal(reason: Refusal) -> Text {
  match reason {
    :taken(square) => "{square_name(square)} is already taken."
    :buried(square) => "{square_name(square)} is buried, and can't be drawn on."
    :no_folds_left => "You have no folds left."
    :too_wide => "A flap can't be more than half of the folded sheet."
    :cuts_off(player) => "That fold would leave {player.title} no way to link their landmarks."
  }
}

pub const changed_file = "Something else has changed this file, so it wasn't overwritten."

pub fn unfit_file(reason: Unfitness) -> Text {
  match reason {
    :bad_line(bad) => bad_line(bad)
    :other_town(found, wanted) => "That game is in town {found}, not town {wanted}."
    :overspent(over) => {
      spent = over.spent.with_noun("fold", "folds")
      "{over.player.title} has already spent {spent} in that game, and can't be given fewer."
    }
  }
}

fn bad_line(bad: BadLine) -> Text {
  reason: Text = match bad.problem {
    :no_town => `Expected the town, such as "town 1".`
    :no_seat(player) => "Expected {player.title} and then human, easy, medium or hard."
    :not_a_move => `Expected a move, such as "draw c4" or "fold left 2".`
    :refused(why) => refusal(why)
    :after_win => "The game is already over."
  }

  "line {bad.number}: {reason}"
}
