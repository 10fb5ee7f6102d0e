import ./helpers { corner_board, fold, square, with_streets }

fn Board.connects_by_name(self, player: Player, a: Str, b: Str) -> Bool {
  @connects(player, square(a), square(b))
}

test "a player's streets connect along an edge, and not at a corner or to a rival's" {
  board = corner_board(x: "b1 c2", o: "a2")
  expect board.connects_by_name(:x, "a1", "b1") and not board.connects_by_name(:o, "a1", "b1")
  expect not board.connects_by_name(:x, "b1", "c2")
  expect not board.connects_by_name(:x, "a1", "a2") and not board.connects_by_name(:o, "a1", "a2")
}

test "a shared street serves both players" {
  board = corner_board(o: "c1").with_street(square("b1"), :shared_street)
  expect board.connects_by_name(:x, "a1", "b1") and board.connects_by_name(:o, "b1", "c1")
}

test "streets that come face to face join, and stay joined through later folds" {
  board = corner_board(x: "b3 g3 b4", o: "g4")
  expect not board.connects_by_name(:x, "b3", "g3")

  folded = board.folded(fold(:left, 4))
  expect folded.connects_by_name(:x, "b3", "g3") and not folded.connects_by_name(:x, "b4", "g4")
  expect folded.folded(fold(:top, 3)).connects_by_name(:x, "g3", "b3")
}

test "a street that's drawn on a flap joins the one beneath it" {
  board = corner_board(x: "d2").folded(fold(:left, 2))
  expect with_streets(board, :x, "a2").connects_by_name(:x, "a2", "d2")
}

test "streets don't join through a layer of paper, or over a flap's loose edge" {
  board = corner_board(x: "a3 e3").folded(fold(:left, 2))
  expect not board.connects_by_name(:x, "a3", "e3")

  // This leaves a6 between the other two.
  rolled = corner_board(x: "c6 b6").folded(fold(:left, 1)).folded(fold(:left, 1))
  expect not rolled.sheet.face_to_face(square("c6"), square("b6"))
}

test "a square is open unless it's taken or buried" {
  board = corner_board().folded(fold(:left, 2))
  expect board.is_open(square("b2")) and board.is_open(square("e2"))
  expect not board.is_open(square("c2")) and not board.is_open(square("a1"))
}
