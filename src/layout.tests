import ./sample_layouts { all_layouts, layout_f, layout_p, points }

test "a pointed cell's corners go clockwise from the top" {
  expect layout_p().center(Hex(2, -1)) == Point(6.0, -6.0)
  expect layout_p().corners(Hex(2, -1))[..]
    == points([(6.0, -10.0), (8.0, -8.0), (8.0, -4.0), (6.0, -2.0), (4.0, -4.0), (4.0, -8.0)])
}

test "a flat cell's corners go clockwise from the right" {
  expect layout_f().center(Hex(1, 1)) == Point(106.0, 56.0)
  expect layout_f().corners(Hex(1, 1))[..] == points([
    (110.0, 56.0),
    (108.0, 58.0),
    (104.0, 58.0),
    (102.0, 56.0),
    (104.0, 54.0),
    (108.0, 54.0),
  ])
}

test "a regular hexagon is two sides from one point to the other" {
  pointed = Layout.regular(:pointed, 10.0)
  expect pointed.height() == 20.0 and pointed.width().is_near(17.3205, 1e-4)
  flat = Layout.regular(:flat, 10.0, Point(1.0, 2.0))
  expect flat.width() == 20.0 and flat.height() == pointed.width()
  expect flat.tops == :flat and flat.origin() == Point(1.0, 2.0)
}

test "a size has to be positive and finite" {
  size = each(0.0, -1.0, F64.infinity(), F64.nan())
  tops = each(Tops.all)
  expect Layout(tops, size, 1.0) fails :invalid_size
  expect Layout(tops, 1.0, size) fails :invalid_size
  expect Layout.regular(tops, size) fails :invalid_size
}

test "an origin has to be finite" {
  origin = each(Point(F64.nan(), 0.0), Point(0.0, -F64.infinity()))
  expect Layout(:pointed, 4.0, 8.0, origin) fails :invalid_origin
}

test "a layout is refused just past each limit" {
  expect Layout(:flat, 1e-280, 1e280) succeeds
  expect Layout(:flat, 0.9e-280, 1.0) fails :too_extreme
  expect Layout(:flat, 1.0, 1.1e280) fails :too_extreme
  expect Layout(:flat, 1.0, 2.0, Point(-1e11, 2e11)) succeeds
  expect Layout(:flat, 1.0, 2.0, Point(-1.1e11, 0.0)) fails :too_extreme
  expect Layout(:flat, 1.0, 2.0, Point(0.0, 2.1e11)) fails :too_extreme
}

test "neighbors give exactly the same numbers for their two shared corners" {
  cell = each(Hex(0, 0), Hex(7, -3), Hex(-999_999_937, 123_456_789))
  for layout in all_layouts() {
    corners = layout.corners(cell)
    for neighbor in cell.neighbors() {
      expect layout.corners(neighbor).count(corner => corners.has(corner)) == 2
    }
  }
}

test "the farthest cells have finite corners" {
  cell = Hex(each(Int.min_value(), Int.max_value()), each(Int.min_value(), Int.max_value()))
  for layout in all_layouts() {
    expect layout.corners(cell).all(corner => corner.x.is_finite() and corner.y.is_finite())
  }
}
