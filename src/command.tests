test "every move reads back from its text" (move: Move) {
  expect parse_move(move_text(move).words().list()) == move
}

test "a square's name is enough to draw on it" { expect parse_move(["c2"]) == :draw(10) }

test "anything else isn't a move" {
  line = each("", "draw", "draw z9", "a1 a2", "fold left", "fold up 1", "fold top 0")
  expect parse_move(line.words().list()) is none
}

test parse_command {
  "  C2\t"      => :play(:draw(10))
  "fold top +2" => :play(:fold(Fold { edge: :top, width: 2 }))
  "fold top 5"  => :play(:fold(Fold { edge: :top, width: 5 }))
  "try c2"      => :preview(:draw(10))
  "try"         => none
  "moves"       => :moves
  "moves 2"     => none
  "Look  07"    => :look(7)
  "back 0"      => :back(0)
  "layers"      => :layers
  "Show"        => :show
  "?"           => :help
  "quit"        => :quit
  "quit now"    => none
}
