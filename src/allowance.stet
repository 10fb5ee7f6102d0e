// How many folds each player starts with.
import ./town { Player }

pub type FoldCount = Int where 0 <= it <= 9

pub data Allowance { x: FoldCount, o: FoldCount }

pub const three_each = Allowance { x: 3, o: 3 }

pub fn Allowance.given_to(self, player: Player) -> FoldCount {
  if player is :x { @x } else { @o }
}
