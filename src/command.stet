// The words that players type.
import ./game { Move }
import ./grid { parse_square, side, square_name }
import ./sheet { Edge, FlapWidth, Fold }

// Reads "c4", "draw c4" or "fold left 2".
pub fn parse_move(words: [Str]) -> Move? {
  // A fold of any width reaches the rules, so that they can say what's wrong with it. Past the
  // width of the map, it doesn't matter by how much.
  claim if words is ["fold", edge, digits] and digits.bytes.all(byte => byte.is_digit()) {
    width = value_of_digits(digits, 10)
    if width > 0 and Edge.from_name(edge) is some(named) {
      result is some(:fold(fold))
        and fold.edge == named
        and min(fold.width, side) == min(width, side)
    }
  }

  match words {
    [name] | ["draw", name] => :draw(try parse_square(name))
    ["fold", edge, width] => {
      :fold(Fold { edge: try Edge.from_name(edge), width: try parse_width(width) })
    }
    else => none
  }
}

// A number that's too large to hold is read as the largest width, which is just as much too wide.
fn parse_width(word: Str) -> FlapWidth? {
  FlapWidth.of(try word.trim_prefix("+").bytes.parse_size_clamped())
}

// A number that's too large to hold is read as the largest, which is just as much past the last
// move.
fn parse_move_number(word: Str) -> Size? { word.bytes.parse_size_clamped() }

pub fn move_text(move: Move) -> Text {
  match move {
    :draw(square) => "draw {square_name(square)}"
    :fold(fold) => "fold {fold_text(fold)}"
  }
}

// What's typed after the word "fold", such as "left 2".
pub fn fold_text(fold: Fold) -> Text { "{fold.edge.name} {fold.width}" }

pub type Command =
  | play(Move)
  | preview(Move)
  | hint
  | undo
  | moves
  | look(Size)
  | back(Size)
  | layers
  | show
  | help
  | quit

// Capitals and extra spaces make no difference.
pub fn parse_command(line: Str) -> Command? {
  lower = line.lower_ascii()
  words = lower.words().list()
  match words {
    ["try", ..] => :preview(try parse_move(words[1..]))
    ["hint"] => :hint
    ["undo"] => :undo
    ["moves"] => :moves
    ["look", number] => :look(try parse_move_number(number))
    ["back", number] => :back(try parse_move_number(number))
    ["layers"] => :layers
    ["show"] => :show
    ["help"] | ["?"] => :help
    ["quit"] => :quit
    else => :play(try parse_move(words))
  }
}
