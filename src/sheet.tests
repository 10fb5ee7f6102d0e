import ./grid { all_squares, square_name }
import ./helpers { NarrowWidth, square }
import ./paper { Paper }

fn after_folds(folds: [(Edge, FlapWidth)]) -> Sheet {
  var sheet = Sheet.flat()
  for (edge, width) in folds { sheet = sheet.folded(Fold { edge, width }) }
  sheet
}

fn Sheet.pile(self, spot: Str) -> Text { @piles[square(spot)].map(s => square_name(s)).join(" ") }

test "a flap from each edge lands as its mirror image" {
  expect after_folds([(:left, 2)]).pile("d1") == "d1 a1"
  expect after_folds([(:left, 2)]).pile("c1") == "c1 b1"
  expect after_folds([(:left, 2)]).pile("b1") == ""
  expect after_folds([(:left, 2)]).pile("e1") == "e1"
  expect after_folds([(:right, 3)]).pile("c5") == "c5 h5"
  expect after_folds([(:top, 4)]).pile("b8") == "b8 b1"
  expect after_folds([(:bottom, 1)]).pile("b7") == "b7 b8"
}

test "a second fold turns a whole pile over" {
  expect after_folds([(:left, 4), (:top, 4)]).pile("h8") == "h8 a8 a1 h1"
  expect after_folds([(:left, 1), (:left, 1)]).pile("c3") == "c3 a3 b3"
}

test "a covered square stays buried when it's turned back to the top" {
  sheet = after_folds([(:left, 1), (:left, 1)])
  expect sheet.is_on_top(square("b3")) and sheet.buried[square("b3")]
}

test "a flap can't be wider than the rest" {
  outline = after_folds([(:left, 3)]).outline
  expect outline.allows(Fold { edge: :right, width: 2 })
  expect not outline.allows(Fold { edge: :right, width: 3 })
  expect outline.allows(Fold { edge: :top, width: 4 })
}

test "the sheet folds like a plain model of paper" (folds: List<(Edge, NarrowWidth)>) {
  var sheet = Sheet.flat(), paper = Paper.flat()
  for (edge, width) in folds {
    fold = Fold { edge, width }
    expect sheet.outline.allows(fold) == paper.allows(fold)
    if not sheet.outline.allows(fold) { continue }

    sheet = sheet.folded(fold)
    paper.fold(fold)
    for y, row in paper.rows {
      for x, pile in row {
        spot = square_at(sheet.outline.left + x, sheet.outline.top + y)
        expect sheet.piles[spot].map(s => Int(s)) == pile
      }
    }

    expect sheet.piles.flat_map(pile => copy pile).sorted() == all_squares
    expect all_squares.all(s => sheet.buried[s] == paper.covered.has(s))
  }

  for a in all_squares {
    for b in all_squares { expect sheet.face_to_face(a, b) == paper.face_to_face(a, b) }
  }
}
