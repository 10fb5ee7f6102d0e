// Streets Across the Fold: a connection game on a paper town map.
import ./sheet { Sheet }

fn main() {
  Console.print("The map has {Sheet.flat().places.size} squares.")
}
