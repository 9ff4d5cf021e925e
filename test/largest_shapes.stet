// Builds the largest triangle and hexagon, to show that the limit on cells refuses neither. Their
// rows take over half a gigabyte, which is too much for a plain test.
import hexgrid { Shape }

fn expect_size(shape: Shape, cells: Int) {
  if shape.size() != cells { panic("the shape has {shape.size()} cells, and not {cells}") }
}

fn main() {
  expect_size(Shape.triangle(23_726_565), 281_474_955_212_895)
  expect_size(Shape.hexagon(9_686_329), 281_474_937_547_711)
}
