// The hexagons as whole numbers, before they're scaled and moved. Lengths here are in ticks. A cell
// is 4 ticks from one point to the other and 2 from side to side, so each center and each corner is
// a whole number of ticks from the origin, and nothing here rounds.

import arrays
import ./hex { Hex }

// Says whether each hexagon is drawn with a point or a side at the top.
pub type Tops = pointed | flat

// A center or a corner. It's in i128, so that any Hex has them.
internal data Node { x: i128, y: i128 }

// Returns a cell's width and height.
internal fn Tops.ticks(self) -> (Int, Int) {
  if self is :pointed { (2, 4) } else { (4, 2) }
}

internal fn Tops.center(self, cell: Hex) -> Node {
  q = i128(cell.q)
  r = i128(cell.r)
  match self {
    :pointed => Node { x: 2 * q + r, y: 3 * r }
    :flat => Node { x: 3 * q, y: 2 * r + q }
  }
}

internal fn Tops.corners(self, cell: Hex) -> [Node; 6] {
  center = @center(cell)
  offsets = match self {
    :pointed => [(0, -2), (1, -1), (1, 1), (0, 2), (-1, 1), (-1, -1)]
    :flat => [(2, 0), (1, 1), (-1, 1), (-2, 0), (-1, -1), (1, -1)]
  }

  arrays.map(offsets, ((x, y)) => Node { x: center.x + x, y: center.y + y })
}
