// A map in a layout: the cells at and near a point, the box around a map, and the map around a box.

part of shape

// Has the cells that touch a box, so every point of the box is on the map.
pub fn Shape.covering(layout: Layout, box: Bounds) -> Shape fails BoxError | ShapeError {
  claim (fails BoxError)
    == not (layout.cell_under(box.least) is not none
      and layout.cell_under(box.greatest) is not none
      and box.has(box.least))
  claim if succeeds { not result.is_wrapped() }
  claim if succeeds {
    every point: Point {
      if box.has(point) { result.cell_under(layout, point) is not none }
    }
  } by {
    layout.keeps_in_box(box, point)
  }

  claim if succeeds {
    layout.spot_at(box.least) is some(least)
      and layout.spot_at(box.greatest) is some(greatest)
      and every cell: Hex {
        result.owns(cell) == touches(layout.tops, cell, least, greatest)
      }
  }

  least = layout.spot_at(box.least) else fail BoxError.unusable_corner
  greatest = layout.spot_at(box.greatest) else fail BoxError.unusable_corner
  if box.least.x > box.greatest.x or box.least.y > box.greatest.y { fail BoxError.reversed }
  proof layout.keeps_in_box(box, box.least)
  Shape {
    rows: rows_touching(layout.tops, least, greatest),
    orientation: layout.tops.orientation(),
  }
}

// Returns the map's own name for the cell under a point, or none if the point is off the map or is
// unusable. A tie is settled on the plane, so it may go to a cell that's off the map.
pub fn Shape.cell_under(self, layout: Layout, point: Point) -> Hex? {
  @locate(try layout.cell_under(point))
}

// Makes a grid that holds the number of points in each cell.
pub fn Shape.counts(self, layout: Layout, points: [Point]) -> (Grid<Int>, Unbinned) {
  claim result.0.shape == self
  claim every slot, count in result.0.values() {
    count == points.count(point => @slot_under(layout, point) == slot)
  }

  claim result.0.values().sum() + result.1.outside.size + result.1.unusable.size == points.size
  claim result.1.reports(self, layout, points)

  var counts = Grid.filled(self, 0)
  unbinned = counts.bin(layout, points, point => point, (edit count, _) => count += 1)
  (counts, unbinned)
}

// Returns the smallest box around the corners of the map's cells, or none if it has no cells.
pub fn Shape.bounds(self, layout: Layout) -> Bounds? {
  first = layout.center(try @cell_at(0))
  var bounds = Bounds(first, first)
  for index, span in @rows.spans {
    if span.length == 0 { continue }

    // A row is straight, so its ends reach furthest.
    for q in [span.start, span.start + span.length - 1] {
      for corner in layout.corners(@orientation.to_map(Hex(q, @rows.top + index))) {
        bounds = bounds.including(corner)
      }
    }
  }

  bounds
}

// Returns the map's cells whose centers are within `distance` of a point, plus a billionth of that
// distance to allow for rounding. It goes by the shortest way around if the map wraps. The cells
// are in the order of their slots. The point may be off the map.
pub fn Shape.circle(self, layout: Layout, center: Point, distance: F64) -> List<Hex>
    fails CircleError {
  claim succeeds == (layout.cell_under(center) is not none and not distance.is_nan())
  claim if succeeds {
    @is_in_slot_order(result) and (distance >= 0.0 or result.is_empty())
  }

  under_center = layout.cell_under(center) else fail :unusable_point
  if distance.is_nan() { fail :nan_distance }
  if distance < 0.0 { return [] }

  circle = Circle(layout, center, distance, @orientation, under_center)
  tiling = @tiling()
  if circle.is_everywhere(tiling) { return @cells() }
  @cells_in(tiling.merge(circle.runs(@rows, tiling)))
}

// Returns the map's own name for each cell of the runs, once and in the order of the slots.
fn Shape.cells_in(self, runs: [Run]) -> List<Hex> {
  claim @is_in_slot_order(result)

  var slots = List<Size>()
  for Run { r, start, end } in runs {
    for q in start..end {
      slots.push(
        @slot_of(@orientation.to_map(Hex(q, r))) else panic("a run only has cells of the map")
      )
    }
  }

  slots.sort()
  slots.dedup()
  slots.map(slot => @cell_at(slot) else panic("each slot has a cell"))
}

pub spec fn Shape.slot_under(self, layout: Layout, point: Point) -> Size? {
  @slot_of(try layout.cell_under(point))
}

// Whether the cells are the map's own, each with a later slot than those before it.
pub spec fn Shape.is_in_slot_order(self, cells: [Hex]) -> Bool {
  every i, cell in cells {
    @owns(cell) and every j in 0..i { (@slot_of(cells[j]) else 0) < (@slot_of(cell) else 0) }
  }
}
