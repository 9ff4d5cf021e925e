// Counts the points in each cell of a map. `Grid.bin`, in binning.stet, does the work.

part of shape

// Makes a grid that holds the number of points in each cell.
pub fn Shape.counts(self, layout: Layout, points: [Point]) -> (Grid<Int>, Unbinned) {
  claim result.0.shape == self
  claim every slot, count in result.0.values() {
    count == points.count(point => @slot_under(layout, point) == slot)
  }

  claim result.0.values().sum() + result.1.outside.size + result.1.unusable.size == points.size
  claim result.1.reports(self, layout, points)

  var counts = Grid.filled(self, 0)
  unbinned = counts.bin(layout, points, point => point, (edit count, _) => count += 1)
  (counts, unbinned)
}

pub spec fn Shape.slot_under(self, layout: Layout, point: Point) -> Size? {
  @slot_of(try layout.cell_under(point))
}
