// The hexagons as whole numbers, before they're scaled and moved. Lengths here are in ticks. A cell
// is 4 ticks from one point to the other and 2 from side to side, so each center and each corner is
// a whole number of ticks from the origin, and nothing here rounds.

import ./hex { Hex }
import ./orientation { Orientation }

// Says whether each hexagon is drawn with a point or a side at the top.
pub type Tops = pointed | flat

// A center or a corner. It's in i128, so that any Hex has them.
internal data Node { x: i128, y: i128 }

fn Node.plus(self, x: Int, y: Int) -> Node { Node { x: @x + x, y: @y + y } }

// Any other place is measured in grains, of which a tick has this many.
internal const grains = 1 << 52

// A number of grains, which is within 2^42 ticks of the origin.
internal type Mark = i128 where -(1 << 94) <= it <= 1 << 94

internal data Spot { x: Mark, y: Mark }

internal type Ticks = Int where it == 2 or it == 4

// Pointed cells lie in rows and flat ones in columns, so in row coordinates all tops are pointed.
internal fn Tops.orientation(self) -> Orientation {
  if self is :flat { :by_columns } else { :by_rows }
}

// Returns a cell's width and height.
internal fn Tops.ticks(self) -> (Ticks, Ticks) {
  if self is :pointed { (2, 4) } else { (4, 2) }
}

internal fn Tops.center(self, cell: Hex) -> Node {
  q = i128(cell.q)
  r = i128(cell.r)
  match self {
    :pointed => Node { x: 2 * q + r, y: 3 * r }
    :flat => Node { x: 3 * q, y: 2 * r + q }
  }
}

internal fn Tops.corners(self, cell: Hex) -> [Node; 6] {
  at = @center(cell)
  match self {
    :pointed => [
      at.plus(0, -2),
      at.plus(1, -1),
      at.plus(1, 1),
      at.plus(0, 2),
      at.plus(-1, 1),
      at.plus(-1, -1),
    ]
    :flat => [
      at.plus(2, 0),
      at.plus(1, 1),
      at.plus(-1, 1),
      at.plus(-2, 0),
      at.plus(-1, -1),
      at.plus(1, -1),
    ]
  }
}

// Returns the cell that contains a spot. A tie goes to the greater r, and then the greater q.
internal fn Tops.cell_at(self, spot: Spot) -> Hex {
  claim never panics
  claim @contains(result, spot)
  claim every other: Hex {
    if @contains(other, spot) { (other.r, other.q) <= (result.r, result.q) }
  }

  // In row coordinates, the spot is between the centers of two rows, and in the nearest cell of one
  // of them.
  Spot { x, y } = @orientation().spot_to_rows(spot)
  r = Int(y.floor_div(grains)).floor_div(3)
  upper = Hex(nearest_in_row(r, x), r)
  lower = Hex(nearest_in_row(r + 1, x), r + 1)
  center = Tops.pointed.center(upper)
  past_edge = (x - center.x * grains).abs() + (y - center.y * grains) - 2 * grains
  wins_tie = self is :pointed or lower.q >= upper.q
  @orientation().to_map(if past_edge > 0 or (past_edge == 0 and wins_tie) { lower } else { upper })
}

// Returns the q of the pointed cell in a row that's nearest to x, or the greater of two.
fn nearest_in_row(r: Int, x: Mark) -> Int { (Int(x.floor_div(grains)) - r + 1).floor_div(2) }

// Whether a spot is inside a cell's hexagon or on its edge.
internal spec fn Tops.contains(self, cell: Hex, spot: Spot) -> Bool {
  x = (spot.x - @center(cell).x * grains).abs()
  y = (spot.y - @center(cell).y * grains).abs()
  x + y <= 2 * grains and if self is :pointed { x <= grains } else { y <= grains }
}

// That hexagon is the one that's drawn: what's on the right of each edge, going clockwise.
internal proof fn a_cell_contains_what_its_corners_enclose(tops: Tops, cell: Hex, spot: Spot) {
  spec corners = tops.corners(cell)

  claim tops.contains(cell, spot)
    == (is_right_of(corners[0], corners[1], spot)
      and is_right_of(corners[1], corners[2], spot)
      and is_right_of(corners[2], corners[3], spot)
      and is_right_of(corners[3], corners[4], spot)
      and is_right_of(corners[4], corners[5], spot)
      and is_right_of(corners[5], corners[0], spot))
}

spec fn is_right_of(from: Node, to: Node, spot: Spot) -> Bool {
  (to.x - from.x) * (spot.y - from.y * grains) >= (to.y - from.y) * (spot.x - from.x * grains)
}
