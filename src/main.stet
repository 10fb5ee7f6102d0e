import cli
import io
import ./messages
import ./seat { Seat }
import ./session { Session }

// Streets Across the Fold: link your three landmarks on a map that folds.
data Options {
  town: u64?,         // which town to play in, if not a random one
  x: Seat = :human,   // who plays X, and moves first
  o: Seat = :medium,  // who plays O
}

Options is cli.Cli { town as "--town NUMBER", x as "-x", o as "-o" }

// A random town's number is short enough to type in again.
const random_towns = 10_000

fn main() -> u8 {
  options = cli.read<Options>("streets") catch e { return cli.report(e) }
  town_number = options.town else u64(Random.below(random_towns))
  Console.print(messages.welcome(town_number))

  var session = Session.new(town_number, options.x, options.o)
  session.run() catch e { return io.report(2, "streets: {e}") }

  0
}
