// The map that covers a box. Its cells are found a row at a time, and with flat tops, those rows
// are the columns.

part of shape

pub type BoxError = reversed | unusable_corner

BoxError is Shown {
  fn text(self) -> Text {
    match self {
      :reversed => "a box's least x or y is above its greatest"
      :unusable_corner => "a box's corner isn't finite, or is too far out to place accurately"
    }
  }
}

// Has the cells that touch a box, so every point of the box is on the map.
pub fn Shape.covering(layout: Layout, box: Bounds) -> Shape fails BoxError | ShapeError {
  claim (fails BoxError)
    == not (layout.cell_under(box.least) is not none
      and layout.cell_under(box.greatest) is not none
      and box.has(box.least))
  claim if succeeds { not result.is_wrapped() }
  claim if succeeds {
    every point: Point {
      if box.has(point) { result.cell_under(layout, point) is not none }
    }
  } by {
    layout.keeps_in_box(box, point)
  }

  claim if succeeds {
    layout.spot_at(box.least) is some(least)
      and layout.spot_at(box.greatest) is some(greatest)
      and every cell: Hex {
        result.owns(cell) == meets_box(layout.tops, cell, least, greatest)
      }
  }

  least = layout.spot_at(box.least) else fail BoxError.unusable_corner
  greatest = layout.spot_at(box.greatest) else fail BoxError.unusable_corner
  if box.least.x > box.greatest.x or box.least.y > box.greatest.y { fail BoxError.reversed }
  proof layout.keeps_in_box(box, box.least)
  Shape {
    rows: rows_meeting_box(layout.tops, least, greatest),
    orientation: layout.tops.orientation(),
  }
}

// A box in row coordinates, where the tops are pointed.
data Frame { least: Spot, greatest: Spot } where least.x <= greatest.x and least.y <= greatest.y

fn rows_meeting_box(tops: Tops, least: Spot, greatest: Spot) -> Rows fails ShapeError {
  proved require least.x <= greatest.x, least.y <= greatest.y

  claim if succeeds {
    every cell: Hex {
      result.holds(tops.orientation().to_rows(cell)) == meets_box(tops, cell, least, greatest)
    }
  }

  orientation = tops.orientation()
  frame = Frame {
    least: orientation.spot_to_rows(least),
    greatest: orientation.spot_to_rows(greatest),
  }

  var top = -Int((2 * grains - frame.least.y).floor_div(3 * grains))
  var bottom = Int((frame.greatest.y + 2 * grains).floor_div(3 * grains))

  // A narrow box may fit between the points of the first row, or of the last.
  if frame.row(top).length == 0 { top += 1 }
  if frame.row(bottom).length == 0 { bottom -= 1 }

  check_size(frame.count_cells(top, bottom))
  Rows(top, bottom - top + 1, r => frame.row(r))
}

// Returns the cells that touch the box, in a row that reaches its height.
fn Frame.row(self, r: Int) -> Row {
  claim if @least.y - 2 * grains <= 3 * r * grains <= @greatest.y + 2 * grains {
    every cell: Hex {
      if cell.r == r {
        (0 <= cell.q - result.start < result.length) == meets_box(:pointed, cell, @least, @greatest)
      }
    }
  }

  // The cells are widest where the box comes nearest to their centers.
  y = 3 * i128(r) * grains
  gap = max(@least.y - y, y - @greatest.y)
  half_width = min(grains, 2 * grains - gap)
  first = -Int((i128(r) * grains + half_width - @least.x).floor_div(2 * grains))
  last = Int((@greatest.x + half_width - i128(r) * grains).floor_div(2 * grains))
  Row { start: first, length: last - first + 1 }
}

// Counts without visiting each row, since those between the top and the bottom have two lengths,
// in turn.
fn Frame.count_cells(self, top: Int, bottom: Int) -> i128 {
  if top == bottom { return @row(top).length }
  between = i128(bottom - top - 1)
  @row(top).length
    + (between + 1) / 2 * @row(top + 1).length
    + between / 2 * @row(top + 2).length
    + @row(bottom).length
}

// Whether a cell contains the spot of a box that's nearest to its center.
spec fn meets_box(tops: Tops, cell: Hex, least: Spot, greatest: Spot) -> Bool {
  center = tops.center(cell)
  tops.contains(cell, Spot {
    x: max(least.x, min(center.x * grains, greatest.x)),
    y: max(least.y, min(center.y * grains, greatest.y)),
  })
}
