// A map in a layout: the cell under a point, and the box around the map.

part of shape

// Returns the map's own name for the cell under a point, or none if the point is off the map or is
// unusable. A tie is settled on the plane, so it may go to a cell that's off the map.
pub fn Shape.cell_under(self, layout: Layout, point: Point) -> Hex? {
  @locate(try layout.cell_under(point))
}

// Returns the smallest box around the corners of the map's cells, or none if it has no cells.
pub fn Shape.bounds(self, layout: Layout) -> Bounds? {
  first = layout.center(try @cell_at(0))
  var bounds = Bounds(first, first)
  for index, span in @rows.spans {
    if span.length == 0 { continue }

    // A row is straight, so its ends reach furthest.
    for q in [span.start, span.start + span.length - 1] {
      for corner in layout.corners(@orientation.to_map(Hex(q, @rows.top + index))) {
        bounds = bounds.including(corner)
      }
    }
  }

  bounds
}
