// The words that players type.
import ./game { Move }
import ./grid { parse_square, square_name }
import ./sheet { Edge, FlapWidth, Fold }

// Reads "c4", "draw c4" or "fold left 2".
pub fn parse_move(words: [Str]) -> Move? {
  match words {
    [name] | ["draw", name] => :draw(try parse_square(name))
    ["fold", edge, width] => {
      :fold(Fold { edge: try Edge.from_name(edge), width: try FlapWidth.of(try width.to_int()) })
    }
    else => none
  }
}

pub fn move_text(move: Move) -> Text {
  match move {
    :draw(square) => "draw {square_name(square)}"
    :fold(fold) => "fold {fold.edge.name} {fold.width}"
  }
}

pub type Command = play(Move) | preview(Move) | hint | undo | layers | show | help | quit

// Capitals and extra spaces make no difference.
pub fn parse_command(line: Str) -> Command? {
  lower = line.lower_ascii()
  words = lower.words().list()
  match words {
    ["try", ..] => :preview(try parse_move(words[1..]))
    ["hint"] => :hint
    ["undo"] => :undo
    ["layers"] => :layers
    ["show"] => :show
    ["help"] | ["?"] => :help
    ["quit"] => :quit
    else => :play(try parse_move(words))
  }
}
