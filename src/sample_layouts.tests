// Layouts for the tests: the two that the ticket's cases use, and some that round badly.

import ./layout { Bounds, Layout, Point }
import ./mesh { Tops }
import ./shape { Shape }

pub fn layout_p() -> Layout { Layout(:pointed, 4.0, 8.0) }

pub fn layout_f() -> Layout { Layout(:flat, 8.0, 4.0, Point(100.0, 50.0)) }

pub fn map_m() -> Shape { Shape.rectangle(3, 2, :odd_rows) }

pub fn map_w() -> Shape { map_m().wrapped(:left_right) }

// Covers with flat tops, which have the cells of a hexagon of radius 2 and of radius 1.
pub fn cover_c() -> Shape { flat_cover(20.0, 26.0) }

pub fn small_cover() -> Shape { flat_cover(6.0, 9.0) }

fn flat_cover(x: F64, y: F64) -> Shape {
  Shape.covering(Layout.regular(:flat, 10.0), Bounds(Point(-x, -y), Point(x, y)))
}

pub fn points(pairs: [(F64, F64)]) -> List<Point> { pairs.map(((x, y)) => Point(x, y)) }

pub fn all_layouts() -> List<Layout> {
  var layouts: List<Layout> = [layout_p(), layout_f()]
  for tops in Tops.all {
    layouts += [
      Layout.regular(tops, 0.1, Point(0.3, -7.7)),
      Layout(tops, 31.7, 0.9, Point(-1e3, 0.01)),
      Layout(tops, 3e-5, 7e4),
      Layout(tops, 0.3, 0.7, Point(2.9e10, -6.9e10)),
      Layout(tops, 1e280, 1e-280, Point(1e281, 0.0)),
    ]
  }

  layouts
}
