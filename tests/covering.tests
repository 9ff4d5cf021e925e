// Covers boxes, through the package's public names.
import hexgrid { Bounds, BoxError, Hex, Layout, Point, Shape, ShapeError, Tops }
import ../src/sample_layouts { all_layouts, pointed_4_by_8 }

fn box(left: F64, top: F64, right: F64, bottom: F64) -> Bounds {
  Bounds(Point(left, top), Point(right, bottom))
}

test "a box is covered by the cells that its points belong to" {
  shape = Shape.covering(pointed_4_by_8(), box(-1.0, -1.0, 5.0, 3.0))
  expect shape.cells() == [Hex(0, 0), Hex(1, 0), Hex(-1, 1), Hex(0, 1), Hex(1, 1)]
  expect not shape.is_wrapped()
  expect Shape.covering(pointed_4_by_8(), box(1.0, 1.0, 1.0, 1.0)).cells() == [Hex(0, 0)]
}

test "a cover has no empty row at its top or its bottom" {
  y = each(-3.0, 3.0)
  expect Shape.covering(pointed_4_by_8(), box(0.0, y, 0.0, y)) == Shape.rectangle(1, 1)
}

test "a cover with flat tops goes column by column" {
  expect Shape.covering(Layout(:flat, 8.0, 4.0), box(0.0, 0.5, 6.0, 4.5))
    == Shape.rectangle(2, 2, :odd_columns)
}

test "a cover with flat tops that's a hexagon wraps around its own center, in circles too" {
  layout = Layout(:flat, 8.0, 8.0)
  cover = Shape.covering(layout, box(9.0, -5.0, 15.0, 5.0))
  expect cover.cells()
    == [Hex(1, -1), Hex(1, 0), Hex(2, -2), Hex(2, -1), Hex(2, 0), Hex(3, -2), Hex(3, -1)]

  shape = cover.wrapped(:all_edges)
  expect shape.neighbors(Hex(3, -1))
    == [Hex(1, 0), Hex(2, -2), Hex(2, 0), Hex(2, -1), Hex(3, -2), Hex(1, -1)]
  expect shape.circle(layout, Point(18.0, 4.0), 7.5)
    == [Hex(1, -1), Hex(1, 0), Hex(2, -1), Hex(2, 0), Hex(3, -1)]
}

test "a box is refused if it's reversed, by however little" {
  expect Shape.covering(pointed_4_by_8(), box(5.0, 0.0, 4.0, 1.0)) fails BoxError.reversed
  expect Shape.covering(pointed_4_by_8(), box(0.0, 2e-300, 4.0, 1e-300)) fails BoxError.reversed
}

test "a box is refused if a corner is unusable" {
  far = each(F64.nan(), F64.infinity(), 1e300)
  bounds = each(box(-far, 0.0, 1.0, 1.0), box(0.0, 0.0, 1.0, far), box(far, 0.0, 1.0, 1.0))
  expect Shape.covering(pointed_4_by_8(), bounds) fails BoxError.unusable_corner
}

test "a box with too many cells is refused before its rows are built" {
  layout = Layout(each(Tops.all), 1.0, 1.0)
  (x, y) = each((1e12, 1e12), (100.0, 1e12), (1e12, 100.0))
  expect Shape.covering(layout, box(-x, -y, x, y)) fails ShapeError.too_large
}

test "a cover may have 2^48 cells, and no more" {
  // Each of the 512 rows has 2^39 cells, until the box reaches one more in every other row.
  right = F64(1 << 41) - 1.0
  expect Shape.covering(pointed_4_by_8(), box(3.0, 0.0, right + 0.5, 3066.0)).size() == 1 << 48
  expect Shape.covering(
    pointed_4_by_8(),
    box(3.0, 0.0, right + 1.0, 3066.0),
  ) fails ShapeError.too_large
}

// A box and a hexagon whose corners are all whole pixels touch if some whole pixel is in both.
test "a cover has just the cells that touch the box" {
  layout = each(Layout(:pointed, 4.0, 8.0), Layout(:flat, 8.0, 4.0))
  (width, height) = each((0, 0), (0, 9), (9, 0), (1, 1), (2, 3), (7, 14))
  for left in -6..6 {
    for top in -6..6 {
      var touched = Set<Hex>()
      for x in left..=left + width {
        for y in top..=top + height { touched.extend(cells_touching(layout, F64(x), F64(y))) }
      }

      bounds = box(F64(left), F64(top), F64(left + width), F64(top + height))
      expect Set.of(Shape.covering(layout, bounds).cells()) == touched
    }
  }
}

// Returns the cells that a pixel is in or on the edge of, by looking a little to each side of it.
fn cells_touching(layout: Layout, x: F64, y: F64) -> List<Hex> {
  [(0.01, 0.0), (-0.01, 0.0), (0.0, 0.01), (0.0, -0.01)].filter_map(
    ((right, down)) => layout.cell_under(Point(x + right, y + down))
  )
}

// Returns the floats at and around some numbers.
fn with_adjacent(numbers: [F64]) -> List<F64> {
  numbers.flat_map(n => copy [n.nextafter(-F64.infinity()), n, n.nextafter(F64.infinity())][..])
}

test "no point of a box is lost, even if its border is within rounding of a corner" {
  cell = each(Hex(0, 0), Hex(-3, 7), Hex(123_456_789_012, -98_765_432_109))
  for layout in all_layouts() {
    corners = layout.corners(cell)
    xs = with_adjacent([corners[1].x, corners[4].x]).sorted_by(x => x)
    ys = with_adjacent([corners[1].y, corners[4].y]).sorted_by(y => y)
    for first in 0..6 {
      for last in first..6 {
        shape = Shape.covering(layout, box(xs[first], ys[5 - last], xs[last], ys[5 - first]))
        for x in xs[first..=last] {
          expect ys[5 - last..=5 - first].all(
            y => shape.cell_under(layout, Point(x, y)) is not none
          )
        }
      }
    }
  }
}
