// Small shapes of every kind, for tests that try them all.

import ./rows { Row }
import ./seams { Wrap }
import ./shape { Shape }
import ./stagger { Stagger }

pub fn open_shapes() -> List<Shape> {
  var shapes = List<Shape>()
  for stagger in Stagger.all {
    for (width, height) in [
      (1, 1),
      (1, 4),
      (4, 1),
      (2, 2),
      (3, 2),
      (2, 7),
      (4, 4),
      (5, 6),
      (8, 3),
    ] {
      shapes.push(Shape.rectangle(width, height, stagger))
    }
  }

  for size in 0..=4 {
    shapes.append([Shape.hexagon(size), Shape.triangle(size, :up), Shape.triangle(size, :down)])
  }

  shapes + [
    custom([(2, 5), (2, 5), (2, 5)]),             // a wide parallelogram
    custom(List.filled(9, (0, 2))),               // a tall one
    custom([(0, 2), (-1, 3), (-2, 4), (-1, 2)]),  // a barrel
    custom([(0, 3), (4, 3), (-5, 3), (-2, 3)]),   // equal rows that drift apart
    custom([(0, 4), (0, 1), (0, 0), (-1, 4)]),    // a bay and an empty row
    custom([(10, 2), (9, 3), (9, 2)]),            // a hexagon away from (0, 0)
  ]
}

// Returns those shapes as they are, and wrapped in each way that's accepted.
pub fn all_shapes() -> List<Shape> {
  var shapes = open_shapes()
  for shape in open_shapes() {
    for wrap in Wrap.all {
      shapes.push(shape.wrapped(wrap) catch _ { continue })
    }
  }

  shapes
}

fn custom(runs: [(Int, Int)]) -> Shape {
  Shape.of_rows(runs.map(((start, length)) => Row { start, length }), -1)
}
