// Puts maps in layouts, through the package's public names.
import hexgrid { Bounds, Hex, Point, Shape }
import ../src/sample_layouts { all_layouts, pointed_4_by_8, points, shifted_flat_8_by_4 }
import ../src/samples { all_samples, custom_rows, open_shapes, three_by_two, three_by_two_tube }

test "a point wraps beyond a joined edge, and has no cell beyond any other" {
  expect three_by_two().cell_under(pointed_4_by_8(), Point(12.0, 0.0)) is none
  expect three_by_two_tube().cell_under(pointed_4_by_8(), Point(12.0, 0.0)) == Hex(0, 0)
  expect three_by_two_tube().cell_under(pointed_4_by_8(), Point(0.0, -6.0)) is none
  for sample in all_samples() {
    for layout in all_layouts() {
      for cell in sample.cells {
        center = layout.center(sample.far_name(cell, -1_000_003))
        expect sample.shape.cell_under(layout, center) == cell
      }
    }
  }
}

test "a point on the map's edge goes to the cell outside, if that one wins the tie" {
  expect three_by_two().cell_under(pointed_4_by_8(), Point(10.0, 0.0)) is none
  expect three_by_two().cell_under(pointed_4_by_8(), Point(-2.0, 0.0)) == Hex(0, 0)
}

test "an unusable point has no cell, even on a wrapped map" {
  for point in points([(F64.nan(), 0.0), (0.0, F64.infinity()), (1e300, 0.0)]) {
    expect three_by_two_tube().cell_under(pointed_4_by_8(), point) is none
  }
}

test "a map's bounds are the same whether or not it wraps" {
  expect each(three_by_two(), three_by_two_tube()).bounds(pointed_4_by_8())
    == Bounds(Point(-2.0, -4.0), Point(12.0, 10.0))
  expect Shape.rectangle(3, 2, :odd_columns).bounds(shifted_flat_8_by_4())
    == Bounds(Point(96.0, 48.0), Point(116.0, 58.0))
}

test "an empty map has no bounds" {
  expect Shape.rectangle(0, 3).bounds(pointed_4_by_8()) is none
  expect custom_rows([(5, 0)]).bounds(pointed_4_by_8()) is none
}

test "an empty row adds nothing to the bounds, wherever it starts" {
  shape = each(custom_rows([(0, 1), (50, 0)]), custom_rows([(-50, 0), (0, 1)], top: -1))
  expect shape.bounds(pointed_4_by_8()) == Bounds(Point(-2.0, -4.0), Point(2.0, 4.0))
}

fn box_around(corners: [Point]) -> Bounds? {
  xs = corners.map(corner => corner.x).sorted_by(x => x)
  ys = corners.map(corner => corner.y).sorted_by(y => y)
  Bounds(Point(try xs.first(), try ys.first()), Point(try xs.last(), try ys.last()))
}

test "the bounds are the smallest box around every corner" {
  for shape in open_shapes() {
    for layout in all_layouts() {
      expect shape.bounds(layout)
        == box_around(shape.cells().flat_map(cell => copy layout.corners(cell)[..]))
    }
  }
}

expect Shape.rectangle(1 << 46, 2).bounds(pointed_4_by_8())?.greatest == Point(F64(1 << 48), 10.0)
