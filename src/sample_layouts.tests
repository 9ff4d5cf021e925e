// Layouts for the tests: two whose numbers are easy to work out by hand, and some that round badly.

import ./layout { Layout, Point }
import ./mesh { Tops }

pub fn pointed_4_by_8() -> Layout { Layout(:pointed, 4.0, 8.0) }

pub fn shifted_flat_8_by_4() -> Layout { Layout(:flat, 8.0, 4.0, Point(100.0, 50.0)) }

pub fn small_regular(tops: Tops) -> Layout { Layout.regular(tops, 0.1, Point(0.3, -7.7)) }

pub fn wide_and_thin(tops: Tops) -> Layout { Layout(tops, 31.7, 0.9, Point(-1e3, 0.01)) }

pub fn points(pairs: [(F64, F64)]) -> List<Point> { pairs.map(((x, y)) => Point(x, y)) }

pub fn all_layouts() -> List<Layout> {
  var layouts: List<Layout> = [pointed_4_by_8(), shifted_flat_8_by_4()]
  for tops in Tops.all {
    layouts += [
      small_regular(tops),
      wide_and_thin(tops),
      Layout(tops, 3e-5, 7e4),
      Layout(tops, 0.3, 0.7, Point(2.9e10, -6.9e10)),
      Layout(tops, 1e280, 1e-280, Point(1e281, 0.0)),
    ]
  }

  layouts
}
