// The paper itself: where each square lies after the folds so far, and which squares are buried.
//
// A flap is never wider than the part that it lands on, so the bottom layer never moves. That lets
// a spot on the table be named after the square at the bottom of its pile.
import ./grid { Line, Square, column_of, row_of, share_an_edge, side, square_at, square_count }

pub type Edge = left | right | top | bottom

// A player may ask for any width. `Outline.allows` says whether the sheet can be folded by it.
pub type FlapWidth = Size where it >= 1

// Turns over this many columns or rows, counted from an edge of the sheet as it now lies.
pub data Fold { edge: Edge, width: FlapWidth }

// The spots that the folded sheet takes up on the table, including all four limits.
pub data Outline { left: Line, right: Line, top: Line, bottom: Line }

// Layer 0 lies on the table.
pub data Place { spot: Square, layer: Size }

pub fn Outline.has(self, spot: Square) -> Bool {
  @left <= column_of(spot) <= @right and @top <= row_of(spot) <= @bottom
}

// The number of columns or rows from this edge to the opposite one.
pub fn Outline.span(self, edge: Edge) -> Int {
  match edge {
    :left | :right => @right - @left + 1
    :top | :bottom => @bottom - @top + 1
  }
}

pub fn Outline.allows(self, fold: Fold) -> Bool { 2 * fold.width <= @span(fold.edge) }

// The number of columns or rows between a spot and an edge.
fn Outline.depth(self, spot: Square, edge: Edge) -> Int {
  match edge {
    :left => column_of(spot) - @left
    :right => @right - column_of(spot)
    :top => row_of(spot) - @top
    :bottom => @bottom - row_of(spot)
  }
}

fn Outline.after(self, fold: Fold) -> Outline {
  require @allows(fold)

  match fold.edge {
    :left => Outline { ..self, left: @left + fold.width }
    :right => Outline { ..self, right: @right - fold.width }
    :top => Outline { ..self, top: @top + fold.width }
    :bottom => Outline { ..self, bottom: @bottom - fold.width }
  }
}

// The spot that faces this one across the crease, or none if the fold doesn't touch it.
fn Outline.opposite(self, spot: Square, fold: Fold) -> Square? {
  require @allows(fold)

  depth = @depth(spot, fold.edge)
  if not @has(spot) or depth >= 2 * fold.width { return none }
  inward = 2 * (fold.width - depth) - 1
  column = column_of(spot)
  row = row_of(spot)
  match fold.edge {
    :left => square_at(column + inward, row)
    :right => square_at(column - inward, row)
    :top => square_at(column, row + inward)
    :bottom => square_at(column, row - inward)
  }
}

// Where a fold takes a spot of the sheet. The flap is reflected in the crease, and the rest stays.
pub spec fn is_folded_to(outline: Outline, fold: Fold, from: Square, to: Square) -> Bool {
  (x, y, new_x, new_y) = (column_of(from), row_of(from), column_of(to), row_of(to))

  // A crease is numbered like the column or row that follows it.
  crease = match fold.edge {
    :left => outline.left + fold.width
    :right => outline.right + 1 - fold.width
    :top => outline.top + fold.width
    :bottom => outline.bottom + 1 - fold.width
  }

  match fold.edge {
    :left => new_y == y and new_x == max(x, 2 * crease - 1 - x)
    :right => new_y == y and new_x == min(x, 2 * crease - 1 - x)
    :top => new_x == x and new_y == max(y, 2 * crease - 1 - y)
    :bottom => new_x == x and new_y == min(y, 2 * crease - 1 - y)
  }
}

pub spec fn are_close(a: Square, b: Square) -> Bool { a == b or share_an_edge(a, b) }

pub type Sheet {
  pub readonly outline: Outline,
  pub readonly piles: List<List<Square>>,  // For each spot, its squares from the table upward.
  pub readonly places: List<Place>,        // For each square, where it is in `piles`.
  pub readonly buried: List<Bool>,         // For each square, whether it has ever been covered.
} where piles.size == square_count, places.size == square_count, buried.size == square_count
  // Every square is in the piles exactly once: at its own place, and nowhere else.
  claim every square: Square {
    place = @places[square]
    place.layer < @piles[place.spot].size and @piles[place.spot][place.layer] == square
  }
  claim every spot: Square {
    every layer, square in @piles[spot] {
      @places[square].spot == spot and @places[square].layer == layer
    }
  }
  // The paper fills its outline, and nothing sticks out.
  claim every spot: Square { @outline.has(spot) == (@piles[spot].size > 0) }
  // The paper never tears: neighbors on the map lie side by side, or in one pile at a crease.
  claim every a: Square, b: Square {
    if share_an_edge(a, b) { are_close(@places[a].spot, @places[b].spot) }
  }
  // Whatever has paper on top of it is buried.
  claim every square: Square { @buried[square] or @is_on_top(square) }

pub fn Sheet.flat() -> Sheet {
  claim every square: Square {
    result.places[square].spot == square and not result.buried[square]
  }

  Sheet {
    outline: Outline { left: 0, right: side - 1, top: 0, bottom: side - 1 },
    piles: List.filled_by(square_count, square => [square]),
    places: List.filled_by(square_count, square => Place { spot: square, layer: 0 }),
    buried: List.filled(square_count, false),
  }
}

pub fn Sheet.is_on_top(self, square: Square) -> Bool {
  place = @places[square]
  place.layer + 1 == @piles[place.spot].size
}

// Whether one of two squares lies directly on the other.
pub fn Sheet.face_to_face(self, a: Square, b: Square) -> Bool {
  @places[a].spot == @places[b].spot and (@places[a].layer - @places[b].layer).abs() == 1
}

pub fn Sheet.folded(self, fold: Fold) -> Sheet {
  require @outline.allows(fold)

  // The flap lands as its mirror image, upside down on top of what's there, and the rest stays.
  claim every square: Square {
    (was, now) = (@places[square], result.places[square])
    is_folded_to(@outline, fold, was.spot, now.spot)
      and if now.spot == was.spot {
        now.layer == was.layer
      } else {
        now.layer == result.piles[now.spot].size - 1 - was.layer
      }
  }

  // Squares that are face to face never part.
  claim every a: Square, b: Square {
    if @face_to_face(a, b) { result.face_to_face(a, b) }
  }

  // A fold buries just what it covers, and digs nothing up.
  claim every square: Square {
    result.buried[square] == (@buried[square] or not result.is_on_top(square))
  }

  piles = List.filled_by(square_count, spot => @pile_after(spot, fold))
  places = List.filled_by(square_count, square => @place_after(square, fold))
  buried = List.filled_by(square_count, square => {
    place = places[square]
    @buried[square] or place.layer + 1 < piles[place.spot].size
  })

  prove every square: Square {
    is_folded_to(@outline, fold, @places[square].spot, places[square].spot)
  }

  prove every a: Square, b: Square {
    if share_an_edge(a, b) { are_close(places[a].spot, places[b].spot) }
  }

  Sheet { outline: @outline.after(fold), piles, places, buried }
}

fn Sheet.pile_after(self, spot: Square, fold: Fold) -> List<Square> {
  require @outline.allows(fold)

  from = @outline.opposite(spot, fold) else return @piles[spot]
  if @outline.after(fold).has(spot) { @piles[spot] + @piles[from].reversed() } else { [] }
}

fn Sheet.place_after(self, square: Square, fold: Fold) -> Place {
  require @outline.allows(fold)

  place = @places[square]
  to = @outline.opposite(place.spot, fold) else return place
  if @outline.after(fold).has(place.spot) { return place }
  Place { spot: to, layer: @piles[to].size + @piles[place.spot].size - 1 - place.layer }
}
