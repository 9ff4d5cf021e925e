// Lists circles, through the package's public names.
import hexgrid { Hex, Layout, Point, Shape, Stagger, Tops }
import ../src/sample_layouts { all_layouts, pointed_4_by_8 }
import ../src/samples { Sample, all_samples, custom_rows, three_by_two, three_by_two_tube }

const zero = Point(0.0, 0.0)

test "a circle crosses a joined edge, and lists its cells in the order of their slots" {
  expect three_by_two().circle(pointed_4_by_8(), zero, 7.0) == [Hex(0, 0), Hex(1, 0), Hex(0, 1)]
  expect three_by_two_tube().circle(pointed_4_by_8(), zero, 7.0)
    == [Hex(0, 0), Hex(1, 0), Hex(2, 0), Hex(0, 1), Hex(2, 1)]
}

test "a circle's center may be off the map, and its rim is part of it" {
  expect three_by_two().circle(pointed_4_by_8(), Point(-4.0, 0.0), 4.0) == [Hex(0, 0)]
  expect three_by_two().circle(pointed_4_by_8(), Point(-4.0, 0.0), 3.999999995).is_empty()
}

test "a circle reaches a billionth of its distance further, and no more" {
  shape = Shape.hexagon(2)
  expect shape.circle(pointed_4_by_8(), zero, 3.999999999) == [Hex(-1, 0), Hex(0, 0), Hex(1, 0)]
  expect shape.circle(pointed_4_by_8(), zero, each(3.9999999, 0.0)) == [Hex(0, 0)]
  expect shape.circle(pointed_4_by_8(), zero, -1.0).is_empty()
  expect shape.circle(pointed_4_by_8(), Point(4.000000001, 0.0), 0.0).is_empty()
}

// Returns the distance between two neighbors' centers, if the cells are regular.
fn spacing(layout: Layout) -> F64 {
  if layout.tops is :pointed { layout.width() } else { layout.height() }
}

test "masts whose range is one cell or two all cover as many cells" {
  (side, origin) = each((7.5, zero), (10.0, Point(500_000.0, 5_000_000.0)))
  layout = Layout.regular(each(Tops.all), side, origin)
  shape = Shape.hexagon(12)
  for mast in Hex(0, 0).spiral(10) {
    expect shape.circle(layout, layout.center(mast), spacing(layout)).size == 7
    expect shape.circle(layout, layout.center(mast), 2.0 * spacing(layout)).size == 19
  }
}

test "a range of one cell reaches just the neighbors, across joined edges too" {
  layout = Layout.regular(:pointed, 7.5)
  shape = Shape.rectangle(8, 6).wrapped(:all_edges)
  for mast in shape.cells() {
    covered = shape.circle(layout, layout.center(mast), layout.width())
    expect covered.size == 7 and Set.of(covered) == Set.of(shape.neighbors(mast) + [mast])
  }
}

test "a huge circle has each cell of a small map once" {
  distance = each(1e300, F64.max_value(), F64.infinity())
  expect each(three_by_two(), three_by_two_tube()).circle(pointed_4_by_8(), zero, distance)
    == three_by_two().cells()
}

test "a negative distance gives no cells, and NaN or an unusable point is refused" {
  tube = three_by_two_tube()
  layout = pointed_4_by_8()
  expect tube.circle(layout, zero, each(-1e-300, -F64.infinity())).is_empty()
  expect tube.circle(layout, zero, -0.0) == [Hex(0, 0)]
  expect tube.circle(layout, zero, F64.nan()) fails :nan_distance
  point = Point(each(F64.nan(), F64.infinity(), 1e300), 0.0)
  expect tube.circle(layout, point, each(1.0, -1.0, F64.nan())) fails :unusable_point
}

test "on any map, no distance gives the cell at a center, and an endless one gives them all" {
  layout = each(all_layouts())
  for sample in all_samples() {
    cell = sample.cells.last() else continue
    center = layout.center(sample.far_name(cell, 1_000_003))
    expect sample.shape.circle(layout, center, 0.0) == [cell]
    expect sample.shape.circle(layout, center, F64.infinity()) == sample.cells
  }
}

// The plain version. It measures to each cell from each of many copies, and keeps the least.
fn Sample.distances(self, layout: Layout, point: Point, laps: Int) -> List<F64> {
  var shifts: List<Hex> = [Hex(0, 0)]
  for period in @periods {
    shifts = shifts.flat_map(shift => List.filled_by(2 * laps + 1, at => {
      shift.plus(Hex((at - laps) * period.q, (at - laps) * period.r))
    }))
  }

  @cells.map(cell => {
    var least = F64.infinity()
    for shift in shifts {
      center = layout.center(cell.plus(shift))
      least = min(least, (center.x - point.x).hypot(center.y - point.y))
    }

    least
  })
}

// Tries a circle that, with its extra billionth, ends just short of each cell, and just past it.
fn Sample.expect_circles(self, layout: Layout, point: Point, laps: Int) {
  distances = @distances(layout, point, laps)
  for rim in distances {
    for reach in [rim * (1.0 - 1e-12), rim * (1.0 + 1e-12)] {
      expect @shape.circle(layout, point, reach / 1.000000001) == @cells.filter(
        cell => distances[@shape.slot_of(cell) else panic("it's the map's")] <= reach
      )
    }
  }
}

type Thousandths = Int where -6000 <= it <= 6000
type Stretch = Int where -2 <= it <= 2

test "circles agree with the plain version, however the map wraps" (
  pick: u8,
  tops: Tops,
  stretch: Stretch,
  x: Thousandths,
  y: Thousandths,
) {
  samples = all_samples()
  layout = Layout(tops, 2.3.powi(stretch), 1.0, Point(0.1, 0.2))
  point = Point(F64(x) / 1000.0 * layout.width(), F64(y) / 1000.0)
  samples[Int(pick) % samples.size].expect_circles(layout, point, 20)
}

type Exponent = Int where -250 <= it <= 250
type Weight = Int where 1 <= it <= 4

// README.md promises the rim while coordinates are within a million times the distance. With cells
// up to 4 units by 8, and a distance of at least 2 units, these come close to that.
type OriginUnits = Int where -1_000_000 <= it <= 1_000_000
type Laps = Int where -15_000 <= it <= 15_000

// Squared distances between centers are whole numbers of squared units here, so this model doesn't
// round, and knows just which cells are on the rim. Weights of 3 and 1 give regular cells.
test "a circle has every cell on its rim, whatever the cells' size and place" (
  tops: Tops,
  scale: Exponent,
  weights: (Weight, Weight),
  origin: (OriginUnits, OriginUnits),
  laps: Laps,
) {
  unit = 7.3.powi(scale)
  short = 2.0 * F64(weights.0).sqrt() * unit
  long = 4.0 * F64(weights.1).sqrt() * unit
  (width, height) = if tops is :pointed { (short, long) } else { (long, short) }
  layout = Layout(tops, width, height, Point(F64(origin.0) * unit, F64(origin.1) * unit))

  rims = Hex(0, 0).spiral(3)[1..].map(offset => squared_units(tops, weights, offset))
  for index, sample in all_samples() {
    mast = sample.cells.last() else continue
    rim = rims[(index + laps).floor_mod(rims.size)]
    offsets = Hex(0, 0).spiral(10).filter(offset => squared_units(tops, weights, offset) <= rim)
    reached = offsets.filter_map(offset => sample.locate(mast.plus(offset)))
    center = layout.center(sample.far_name(mast, laps))
    expect sample.shape.circle(layout, center, F64(rim).sqrt() * unit)
      == sample.cells.filter(cell => reached.has(cell))
  }
}

fn squared_units(tops: Tops, weights: (Weight, Weight), offset: Hex) -> Int {
  Hex { q, r } = if tops is :pointed { offset } else { offset.mirrored(:s) }
  weights.0 * (2 * q + r).pow(2) + weights.1 * (3 * r).pow(2)
}

// The nearest copy of a cell may then be many laps away, in the direction that costs almost
// nothing.
test "circles agree with the plain version when one axis dwarfs the other" {
  set_time_limit(120s)
  (width, height) = each((1.0, 1e-7), (1e-200, 1e200))
  layout = Layout(each(Tops.all), width, height)
  for sample in all_samples() {
    // This is in line with centers both ways, so that the small axis decides some distances.
    sample.expect_circles(layout, Point(-3.0 * width, 3.0 * height), 24)
  }
}

test "a center that's far from a map reaches it by the nearest of many laps" {
  layout = Layout(each(Tops.all), each(0.1, 1.0, 10.0), 1.0)
  point = layout.center(each(Hex(300, -100), Hex(-250, -200)))
  for sample in all_samples() {
    if sample.periods.size < 2 { sample.expect_circles(layout, point, 1000) }
  }
}

test "a center that's a billion laps away gives the same circle" {
  layout = Layout(each(Tops.all), 4.0, 8.0)
  distance = each(5.0, 8.0, 13.5)
  for sample in all_samples() {
    near = layout.center(Hex(1, 0))
    far = layout.center(sample.far_name(Hex(1, 0), -1_000_000_007))
    expect sample.shape.circle(layout, Point(far.x + 1.0, far.y), distance)
      == sample.shape.circle(layout, Point(near.x + 1.0, near.y), distance)
  }
}

test "an empty map has no cells in any circle" {
  shape = each(Shape.triangle(0), custom_rows([(0, 0)]))
  expect shape.circle(pointed_4_by_8(), zero, each(0.0, 9.0, F64.infinity())).is_empty()
}

test "a circle that fits between two columns is quick, however many rows it spans" {
  shape = Shape.hexagon(100_000).wrapped(:all_edges)
  tops = each(Tops.all)
  expect shape.circle(Layout(tops, 1.0, 1e-12), Point(0.25, 0.0), 0.2).is_empty()
  expect shape.circle(Layout(tops, 1e-12, 1.0), Point(0.0, 0.25), 0.2).is_empty()
}

test "a small circle on a huge map is quick" {
  layout = Layout.regular(each(Tops.all), 1.0)
  open = each(
    Shape.hexagon(20_000),
    Shape.rectangle(1 << 30, 4000),
    Shape.rectangle(4000, 1 << 30, :odd_columns),
  )
  wrapped = open.wrapped(:all_edges)
  for step in 0..300 {
    cell = Hex(100 + step, 1000)
    expect open.circle(layout, layout.center(cell), 3.1).size == 13
    expect wrapped.circle(layout, layout.center(Hex(step * 1_000_000_007, 0)), 3.1).size == 13
  }
}

test "a circle that goes around a long thin map many times is quick" {
  shape = Shape.rectangle(1 << 40, 2).wrapped(each(:top_bottom, :all_edges))
  expect shape.circle(Layout(:pointed, 1e6, 1e-6), Point(1e7, 0.0), 1.1e6)
    == [Hex(9, 0), Hex(10, 0), Hex(11, 0), Hex(9, 1), Hex(10, 1)]
}

test "a huge circle on a small map is quick, however far apart its cells are" {
  far = 1 << 47
  islands = custom_rows([(0, 1), (far, 1), (-far, 1), (-2, 1)])
  shape = each(islands, islands.wrapped(:top_bottom))
  expect shape.circle(pointed_4_by_8(), zero, 3.9 * F64(far)) == [Hex(0, 0), Hex(-2, 3)]
  expect shape.circle(pointed_4_by_8(), zero, 4.1 * F64(far)) == shape.cells()
}
