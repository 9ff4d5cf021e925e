// Resizes maps of millions of cells, which would never finish if the time weren't about in
// proportion to the two maps.
import hexgrid { Grid, Shape }

fn expect_cut_off(from: Shape, to: Shape, cells: Int) {
  (grid, cut_off) = Grid.filled(from.wrapped(:all_edges), true).resized(to, false)
  kept = grid.values().count(is_old => is_old)
  if cut_off.size != cells or kept != from.size() - cells {
    panic("of {from.size()} cells, {kept} were kept and {cut_off.size} cut off, and not {cells}")
  }
}

fn main() {
  expect_cut_off(Shape.rectangle(5000, 4000), Shape.rectangle(4000, 5000), 1000 * 4000)
  expect_cut_off(Shape.rectangle(2, 4_000_000), Shape.rectangle(1, 6_000_000), 4_000_000)
  expect_cut_off(Shape.hexagon(3000), Shape.hexagon(2999), 6 * 3000)
}
