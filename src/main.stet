// Streets Across the Fold: a connection game on a paper town map.
import ./board { Board }
import ./grid { all_squares }
import ./town { Town }

fn main() {
  board = Board.new(Town.numbered(1))
  Console.print("The map has {all_squares.count(square => board.is_open(square))} open squares.")
}
