import ./sample_layouts { all_layouts, pointed_4_by_8, points, shifted_flat_8_by_4 }

test "a pointed cell's corners go clockwise from the top" {
  expect pointed_4_by_8().center(Hex(2, -1)) == Point(6.0, -6.0)
  expect pointed_4_by_8().corners(Hex(2, -1))[..]
    == points([(6.0, -10.0), (8.0, -8.0), (8.0, -4.0), (6.0, -2.0), (4.0, -4.0), (4.0, -8.0)])
}

test "a flat cell's corners go clockwise from the right" {
  expect shifted_flat_8_by_4().center(Hex(1, 1)) == Point(106.0, 56.0)
  expect shifted_flat_8_by_4().corners(Hex(1, 1))[..] == points([
    (110.0, 56.0),
    (108.0, 58.0),
    (104.0, 58.0),
    (102.0, 56.0),
    (104.0, 54.0),
    (108.0, 54.0),
  ])
}

test "a regular hexagon is two sides from one point to the other" {
  pointed = Layout.regular(:pointed, 10.0)
  expect pointed.height() == 20.0 and pointed.width().is_near(17.3205, 1e-4)
  flat = Layout.regular(:flat, 10.0, Point(1.0, 2.0))
  expect flat.width() == 20.0 and flat.height() == pointed.width()
  expect flat.tops == :flat and flat.origin() == Point(1.0, 2.0)
}

test "a size has to be positive and finite" {
  size = each(0.0, -1.0, F64.infinity(), F64.nan())
  tops = each(Tops.all)
  expect Layout(tops, size, 1.0) fails :invalid_size
  expect Layout(tops, 1.0, size) fails :invalid_size
  expect Layout.regular(tops, size) fails :invalid_size
}

test "an origin has to be finite" {
  origin = each(Point(F64.nan(), 0.0), Point(0.0, -F64.infinity()))
  expect Layout(:pointed, 4.0, 8.0, origin) fails :invalid_origin
}

test "a layout is refused just past each limit" {
  expect Layout(:flat, 1e-280, 1e280) succeeds
  expect Layout(:flat, 0.9e-280, 1.0) fails :too_extreme
  expect Layout(:flat, 1.0, 1.1e280) fails :too_extreme
  expect Layout(:flat, 1.0, 2.0, Point(-1e11, 2e11)) succeeds
  expect Layout(:flat, 1.0, 2.0, Point(-1.1e11, 0.0)) fails :too_extreme
  expect Layout(:flat, 1.0, 2.0, Point(0.0, 2.1e11)) fails :too_extreme
}

test "neighbors give exactly the same numbers for their two shared corners" {
  cell = each(Hex(0, 0), Hex(7, -3), Hex(-999_999_937, 123_456_789))
  for layout in all_layouts() {
    corners = layout.corners(cell)
    for neighbor in cell.neighbors() {
      expect layout.corners(neighbor).count(corner => corners.has(corner)) == 2
    }
  }
}

test "the farthest cells have finite corners" {
  cell = Hex(each(Int.min_value(), Int.max_value()), each(Int.min_value(), Int.max_value()))
  for layout in all_layouts() {
    expect layout.corners(cell).all(corner => corner.x.is_finite() and corner.y.is_finite())
  }
}

test "a point is in the hexagon that contains it, and a tie goes to the greater r and then q" {
  expect pointed_4_by_8().cell_under(Point(1.5, 2.25)) == Hex(0, 0)
  expect pointed_4_by_8().cell_under(Point(1.5, 2.75)) == Hex(0, 1)
  expect pointed_4_by_8().cell_under(Point(2.0, 0.0)) == Hex(1, 0)
  expect pointed_4_by_8().cell_under(Point(-2.0, 0.0)) == Hex(0, 0)
  expect pointed_4_by_8().cell_under(Point(-1.0, -3.0)) == Hex(0, 0)
  expect pointed_4_by_8().cell_under(Point(0.0, 4.0)) == Hex(0, 1)
  expect pointed_4_by_8().cell_under(Point(0.0, -4.0)) == Hex(0, 0)
  expect shifted_flat_8_by_4().cell_under(Point(104.0, 50.0)) == Hex(1, 0)
}

// Whether a point is to the right of each edge or on it, going clockwise. It's exact for whole
// pixels.
fn is_inside(corners: [Point; 6], point: Point) -> Bool {
  every i in 0..6 {
    (from, to) = (corners[i], corners[(i + 1) % 6])
    (to.x - from.x) * (point.y - from.y) >= (to.y - from.y) * (point.x - from.x)
  }
}

test "every whole pixel is in the cell that its corners say, ties included" {
  (width, height) = each((4.0, 8.0), (12.0, 12.0), (28.0, 14.0))
  layout = Layout(each(Tops.all), width, height, Point(3.0, -5.0))
  middle = each(Hex(0, 0), Hex(-1_000_003, 77))
  cells = middle.spiral(2).sorted_by(cell => (cell.r, cell.q))
  center = layout.center(middle)
  for x in -28..=28 {
    for y in -14..=14 {
      if F64(x).abs() > width or F64(y).abs() > height { continue }
      point = Point(center.x + F64(x), center.y + F64(y))
      expect layout.cell_under(point)
        == cells.last_where(cell => is_inside(layout.corners(cell), point))
    }
  }
}

test "a point that's barely off an edge isn't taken for a tie" {
  expect pointed_4_by_8().cell_under(Point(2.0 - 1e-15, 0.0)) == Hex(0, 0)
  expect pointed_4_by_8().cell_under(Point(1.0, 3.0 - 1e-15)) == Hex(0, 0)
}

type FarOut = Int where -600_000_000_000 <= it <= 600_000_000_000

test "a cell has its center, and the points just inside its corners" (q: FarOut, r: FarOut) {
  cell = Hex(q, r)
  for layout in all_layouts() {
    center = layout.center(cell)
    expect layout.cell_under(center) == cell
    for Point { x, y } in layout.corners(cell) {
      inside = Point(x + (center.x - x) / 100.0, y + (center.y - y) / 100.0)
      expect layout.cell_under(inside) == cell
    }
  }
}

test "a point is usable if it's finite and within 10^12 cells of the origin" {
  for point in points([(F64.nan(), 0.0), (0.0, F64.infinity()), (1e300, 0.0)]) {
    expect pointed_4_by_8().cell_under(point) is none
  }

  expect pointed_4_by_8().cell_under(Point(4e9, 0.0)) == Hex(1_000_000_000, 0)
  layout = Layout(each(Tops.all), 4.0, 8.0, Point(100.0, 50.0))
  sign = each(-1.0, 1.0)
  expect layout.cell_under(Point(100.0 + sign * 4e12, 50.0 + sign * 8e12)) is not none
  expect layout.cell_under(Point(100.0 + sign * (4e12 + 1.0), 50.0)) is none
  expect layout.cell_under(Point(100.0, 50.0 + sign * (8e12 + 1.0))) is none
}

test "a cell beyond the limit on points has a center, but no cell is under it" {
  layout = pointed_4_by_8()
  last = Hex(1_000_000_000_000, 0)
  expect layout.cell_under(layout.center(last)) == last

  beyond = layout.center(Hex(2_000_000_000_000, 0))
  expect beyond == Point(8e12, 0.0) and layout.cell_under(beyond) is none
}
