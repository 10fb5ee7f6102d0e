import ./examples { square }
import ./grid { all_squares, square_name }

fn after_folds(folds: [(Edge, FlapWidth)]) -> Sheet {
  var sheet = Sheet.flat()
  for (edge, width) in folds { sheet = sheet.folded(Fold { edge, width }) }
  sheet
}

fn Sheet.pile(self, spot: Str) -> Text { @piles[square(spot)].map(s => square_name(s)).join(" ") }

test "a flap from each edge lands as its mirror image" {
  expect after_folds([(:left, 2)]).pile("d1") == "d1 a1"
  expect after_folds([(:left, 2)]).pile("c1") == "c1 b1"
  expect after_folds([(:left, 2)]).pile("b1") == ""
  expect after_folds([(:left, 2)]).pile("e1") == "e1"
  expect after_folds([(:right, 3)]).pile("c5") == "c5 h5"
  expect after_folds([(:top, 4)]).pile("b8") == "b8 b1"
  expect after_folds([(:bottom, 1)]).pile("b7") == "b7 b8"
}

test "a second fold turns a whole pile over" {
  expect after_folds([(:left, 4), (:top, 4)]).pile("h8") == "h8 a8 a1 h1"
  expect after_folds([(:left, 1), (:left, 1)]).pile("c3") == "c3 a3 b3"
}

test "a covered square stays buried when it's turned back to the top" {
  sheet = after_folds([(:left, 1), (:left, 1)])
  expect sheet.is_on_top(square("b3")) and sheet.buried[square("b3")]
}

test "a flap can't be wider than the rest" {
  outline = after_folds([(:left, 3)]).outline
  expect outline.allows(Fold { edge: :right, width: 2 })
  expect not outline.allows(Fold { edge: :right, width: 3 })
  expect outline.allows(Fold { edge: :top, width: 4 })
}

// The model is rows of piles. It only folds from the left, and turns the table for other edges.
type Paper = List<List<List<Int>>>

fn turned_clockwise(paper: Paper) -> Paper {
  List.filled_by(paper[0].size, column => paper.reversed().map(row => copy row[column]))
}

fn fold_model(take paper: Paper, fold: Fold) -> Paper {
  turns = match fold.edge {
    :left => 0
    :bottom => 1
    :right => 2
    :top => 3
  }

  for _ in 0..turns { paper = turned_clockwise(paper) }
  for edit row in paper {
    flap = copy row[..fold.width]
    row.remove_range(0, fold.width)
    for at, pile in flap.reversed() { row[at].append(pile.reversed()) }
  }

  for _ in turns..4 { paper = turned_clockwise(paper) }
  paper
}

test "the sheet folds like a plain model of paper" (folds: List<Fold>) {
  var sheet = Sheet.flat(), covered = Set<Int>()
  var paper: Paper = List.filled_by(8, row => List.filled_by(8, column => [8 * row + column]))
  for fold in folds {
    span = if fold.edge is :left | :right { paper[0].size } else { paper.size }
    expect sheet.outline.allows(fold) == (fold.width <= span - fold.width)
    if not sheet.outline.allows(fold) { continue }

    sheet = sheet.folded(fold)
    paper = fold_model(paper, fold)
    for y, row in paper {
      for x, pile in row {
        spot = square_at(sheet.outline.left + x, sheet.outline.top + y)
        expect sheet.piles[spot].map(s => Int(s)) == pile
        covered.extend(pile[..pile.size - 1])
      }
    }

    expect sheet.piles.flat_map(pile => copy pile).sorted() == all_squares
    expect all_squares.all(s => sheet.buried[s] == covered.has(s))
  }
}
