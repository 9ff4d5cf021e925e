// Puts maps in layouts, through the package's public names.
import hexgrid { Hex, Point }
import ../src/sample_layouts { all_layouts, layout_p, map_m, map_w, points }
import ../src/samples { all_samples }

test "a point wraps beyond a joined edge, and has no cell beyond any other" {
  expect map_m().cell_under(layout_p(), Point(12.0, 0.0)) is none
  expect map_w().cell_under(layout_p(), Point(12.0, 0.0)) == Hex(0, 0)
  expect map_w().cell_under(layout_p(), Point(0.0, -6.0)) is none
  for sample in all_samples() {
    for layout in all_layouts() {
      for cell in sample.cells {
        center = layout.center(sample.far_name(cell, -1_000_003))
        expect sample.shape.cell_under(layout, center) == cell
      }
    }
  }
}

test "a point on the map's edge goes to the cell outside, if that one wins the tie" {
  expect map_m().cell_under(layout_p(), Point(10.0, 0.0)) is none
  expect map_m().cell_under(layout_p(), Point(-2.0, 0.0)) == Hex(0, 0)
}

test "an unusable point has no cell, even on a wrapped map" {
  for point in points([(F64.nan(), 0.0), (0.0, F64.infinity()), (1e300, 0.0)]) {
    expect map_w().cell_under(layout_p(), point) is none
  }
}
