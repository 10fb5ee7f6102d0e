// Streets Across the Fold: a connection game on a paper town map.
import ./game { Game }
import ./town { Town }
import ./view

fn main() {
  Console.print(view.maps(Game.new(Town.numbered(1)).board))
  Console.print(view.key)
}
