// All that there is to keep of a game, and its text in a file: the town, the players, their folds
// and then the moves, with a line for each.
import ./allowance { Allowance, parse_allowance, three_each }
import ./command { move_text, parse_command }
import ./game { Game, Refusal }
import ./history { History }
import ./seat { Seat }
import ./town { Player }

pub data GameRecord { history: History, x: Seat, o: Seat }

pub type Problem = no_town | no_seat(Player) | not_a_move | refused(Refusal) | after_win
pub data BadLine { number: Int, problem: Problem }

pub fn GameRecord.game(self) -> read Game { @history.game() }

pub fn GameRecord.seat(self, player: Player) -> Seat {
  if player is :x { @x } else { @o }
}

// The sides that people play.
pub fn GameRecord.people(self) -> List<Player> {
  Player.all.filter(player => @seat(player) is :human)
}

pub fn GameRecord.text(self) -> Text {
  var text = "town {@history.town_number}\nX {@x.name}\nO {@o.name}\n"
  if @history.allowance != three_each { text.add("folds {@history.allowance}\n") }
  for move in @history.moves { text.add("{move_text(move)}\n") }
  text
}

// The moves are played again by the rules, so a file can't set up a position of its own.
pub fn GameRecord.parse(text: Str) -> GameRecord fails BadLine {
  // Some editors on Windows begin a file with a byte-order mark.
  var lines = Lines { rest: text.trim_prefix("\u{feff}") }
  town_number = lines.value_of("town")?.to_u64() else fail lines.bad(:no_town)
  x = lines.seat_of(:x) else fail lines.bad(:no_seat(:x))
  o = lines.seat_of(:o) else fail lines.bad(:no_seat(:o))
  allowance = lines.allowance() else three_each

  var history = History.new(town_number, allowance)
  while lines.next() is some(line) {
    if history.game().victory() is not none { fail lines.bad(:after_win) }
    some(:play(move)) = parse_command(line) else fail lines.bad(:not_a_move)
    history.play(move) catch reason { fail lines.bad(:refused(reason)) }
  }

  GameRecord { history, x, o }
}

// `number` is that of the line that was last asked for, even if the text ended before it.
type Lines { rest: Str, number: Int = 0 }

// The next line that isn't blank.
fn Lines.next(edit self) -> Text? {
  loop {
    @number += 1
    if @rest.is_empty() { return none }

    (line, rest) = @rest.cut('\n')
    @rest = rest else ""
    if not line.is_blank() { return line.lower_ascii() }
  }
}

// The second word of the next line, if that has two and the first is `label`.
fn Lines.value_of(edit self, label: Str) -> Text? {
  line = try @next()
  [first, value] = line.words().list() else return none
  if first == label { value } else { none }
}

fn Lines.seat_of(edit self, player: Player) -> Seat? { Seat.from_name(try @value_of(player.name)) }

// The line of folds may be left out, so any other line is left to be read as a move.
fn Lines.allowance(edit self) -> Allowance? {
  var ahead = self
  allowance = try parse_allowance(try ahead.value_of("folds"))
  self = ahead
  allowance
}

fn Lines.bad(self, problem: Problem) -> BadLine { BadLine { number: @number, problem } }
