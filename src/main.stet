// Streets Across the Fold: a connection game on a paper town map.
import ./game { Game }
import ./town { Town }

fn main() {
  Console.print("X needs {Game.new(Town.numbered(1)).streets_needed(:x)} streets.")
}
