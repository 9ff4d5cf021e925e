// A map in a layout: which of its cells a point is in.

part of shape

// Returns the map's own name for the cell under a point, or none if the point is off the map or is
// unusable. A tie is settled on the plane, so it may go to a cell that's off the map.
pub fn Shape.cell_under(self, layout: Layout, point: Point) -> Hex? {
  @locate(try layout.cell_under(point))
}
