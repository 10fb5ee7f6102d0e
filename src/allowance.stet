// How many folds each player starts with.
import ./town { Player }

pub type FoldCount = Int where 0 <= it <= 9

pub data Allowance { x: FoldCount, o: FoldCount }

pub const three_each = Allowance { x: 3, o: 3 }

pub fn Allowance.given_to(self, player: Player) -> FoldCount {
  if player is :x { @x } else { @o }
}

pub Allowance is Shown {
  fn text(self) -> Text { "{@x},{@o}" }
}

pub Allowance is FromText {
  misfit = "must be one digit, or two with a comma between them, as in 4,1"

  fn read(text: Str) -> Allowance? { parse_allowance(text) }
}

// Reads "4,1" as X's number and then O's, or "2" as both.
pub fn parse_allowance(text: Str) -> Allowance? {
  claim if text.bytes is [both] and both.is_digit() {
    result is some(given) and given.x == both - '0' and given.o == both - '0'
  } else if text.bytes is [x, ',', o] and x.is_digit() and o.is_digit() {
    result is some(given) and given.x == x - '0' and given.o == o - '0'
  } else {
    result is none
  }

  match text.bytes {
    [both] => Allowance { x: try both.to_digit(10), o: try both.to_digit(10) }
    [x, ',', o] => Allowance { x: try x.to_digit(10), o: try o.to_digit(10) }
    else => none
  }
}
