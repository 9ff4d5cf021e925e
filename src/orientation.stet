// The one place where q and r are swapped. The geometry is written once, for cells that lie in
// rows. Cells that lie in columns become rows if q and r change places, so there are two kinds of
// coordinates:
//
// - Map coordinates are the caller's. A Shape, a Grid and a Layout take and give these.
// - Row coordinates are those of Rows, Seams and Tiling, and of all that those hold.
//
// The swap is a mirror. It keeps distances, and keeps cells that touch together, but it reverses
// anything that has a handedness, such as the way that a hexagon wraps (see Honeycomb).

import ./edges { Wrap }
import ./hex { Hex }
import ./mesh { Spot }

// Says which way cells lie on the map. If that's `by_rows`, the two kinds of coordinates agree.
internal type Orientation = by_rows | by_columns

internal fn Orientation.to_rows(self, cell: Hex) -> Hex {
  if self is :by_columns { Hex(cell.r, cell.q) } else { cell }
}

// The swap undoes itself. It has two names so that each call says which way it converts.
internal fn Orientation.to_map(self, cell: Hex) -> Hex { @to_rows(cell) }

// Swapping q and r also swaps x and y, and makes flat tops pointed.
internal fn Orientation.spot_to_rows(self, spot: Spot) -> Spot {
  if self is :by_columns { Spot { x: spot.y, y: spot.x } } else { spot }
}

internal fn Orientation.wrap_to_rows(self, wrap: Wrap) -> Wrap {
  match wrap {
    :left_right if self is :by_columns => :top_bottom
    :top_bottom if self is :by_columns => :left_right
    else => wrap
  }
}

internal fn Orientation.wrap_to_map(self, wrap: Wrap) -> Wrap { @wrap_to_rows(wrap) }
