// Puts maps in layouts, through the package's public names.
import hexgrid { Bounds, Hex, Point, Row, Shape }
import ../src/sample_layouts { all_layouts, layout_f, layout_p, map_m, map_w, points }
import ../src/samples { all_samples, open_shapes }

test "a point wraps beyond a joined edge, and has no cell beyond any other" {
  expect map_m().cell_under(layout_p(), Point(12.0, 0.0)) is none
  expect map_w().cell_under(layout_p(), Point(12.0, 0.0)) == Hex(0, 0)
  expect map_w().cell_under(layout_p(), Point(0.0, -6.0)) is none
  for sample in all_samples() {
    for layout in all_layouts() {
      for cell in sample.cells {
        center = layout.center(sample.far_name(cell, -1_000_003))
        expect sample.shape.cell_under(layout, center) == cell
      }
    }
  }
}

test "a point on the map's edge goes to the cell outside, if that one wins the tie" {
  expect map_m().cell_under(layout_p(), Point(10.0, 0.0)) is none
  expect map_m().cell_under(layout_p(), Point(-2.0, 0.0)) == Hex(0, 0)
}

test "an unusable point has no cell, even on a wrapped map" {
  for point in points([(F64.nan(), 0.0), (0.0, F64.infinity()), (1e300, 0.0)]) {
    expect map_w().cell_under(layout_p(), point) is none
  }
}

test "a map's bounds are the same whether or not it wraps" {
  expect each(map_m(), map_w()).bounds(layout_p()) == Bounds(Point(-2.0, -4.0), Point(12.0, 10.0))
  expect Shape.rectangle(3, 2, :odd_columns).bounds(layout_f())
    == Bounds(Point(96.0, 48.0), Point(116.0, 58.0))
}

test "an empty map has no bounds" {
  expect Shape.rectangle(0, 3).bounds(layout_p()) is none
  expect Shape.of_rows([Row { start: 5, length: 0 }]).bounds(layout_p()) is none
}

fn box_around(corners: [Point]) -> Bounds? {
  xs = corners.map(corner => corner.x).sorted_by(x => x)
  ys = corners.map(corner => corner.y).sorted_by(y => y)
  Bounds(Point(try xs.first(), try ys.first()), Point(try xs.last(), try ys.last()))
}

test "the bounds are the smallest box around every corner" {
  for shape in open_shapes() {
    for layout in all_layouts() {
      expect shape.bounds(layout)
        == box_around(shape.cells().flat_map(cell => copy layout.corners(cell)[..]))
    }
  }
}

expect Shape.rectangle(1 << 46, 2).bounds(layout_p())?.greatest == Point(F64(1 << 48), 10.0)
