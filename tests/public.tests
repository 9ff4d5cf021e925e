// Uses the package as another program would, through its public names alone.
import hexgrid {
  Bounds, BoxError, CircleError, Direction, Grid, Hex, Layout, LayoutError, OffMap, Offset, Point,
  Region, Row, Shape, ShapeError, Stagger, Staggered, Unbinned, WrapError, WrongCount,
}
import ../src/samples { column_hexagon_of_19 }

test "the example in README.md" {
  shape = Shape.rectangle(8, 6, :odd_rows).wrapped(:left_right)
  var map = Grid.filled(shape, "sea")

  town = Stagger.odd_rows.to_hex(Staggered { column: 0, row: 2 })
  map.set(town, "town")
  for cell in shape.neighbors(town) { map.set(cell, "farm") }
  expect map.get(town.step(:west)) == "farm"

  village = map.copy_around(town, 1).rotated(1)
  expect map.stamp(Hex(4, 0), village).outside == [Hex(4, -1), Hex(5, -1)]
}

test "the resized world in README.md" {
  world = Grid<Int>.of_values(Shape.rectangle(3, 2).wrapped(:left_right), [1, 2, 3, 4, 5, 6])
  (map, cut_off) = world.resized(Shape.rectangle(2, 3), 0)
  expect "{map.values()}, without {cut_off}" == "[1, 2, 4, 5, 0, 0], without [(2, 0), (2, 1)]"
  expect map.get(Hex(-1, 0)) == 2
}

test "the way past a refused resize in README.md" {
  world = Grid<Int>.of_values(Shape.rectangle(3, 2).wrapped(:all_edges), [1, 2, 3, 4, 5, 6])
  taller = Shape.rectangle(3, 3)
  expect world.resized(taller, 0) fails :misaligned_edges
  expect world.shape.joined_edges() is some(edges) and "{edges}" == "all_edges"

  flat = Grid<Int>.of_values(world.shape.unwrapped(), world.values())
  (map, _) = flat.resized(taller, 0)
  expect map.values() == [1, 2, 3, 4, 5, 6, 0, 0, 0] and map.get(Hex(3, 0)) is none
}

test "the binned chart in README.md" {
  trips = [Point(1.0, 40.0), Point(2.0, 90.0), Point(14.0, 620.0), Point(95.0, 4000.0)]
  layout = Layout(:pointed, 10.0, 800.0)
  shape = Shape.covering(layout, Bounds(Point(0.0, 0.0), Point(30.0, 2000.0)))
  (counts, unbinned) = shape.counts(layout, trips)

  var lines = List<Text>()
  counts.each((cell, count) => if count > 0 { lines.push("{count} in {layout.corners(cell)}") })
  expect lines.size == 2
  expect lines[0] == "2 in [(0, -400), (5, -200), (5, 200), (0, 400), (-5, 200), (-5, -200)]"
  expect unbinned == Unbinned { outside: [3] }

  var fares = counts.map((_, _) => 0.0)
  missed = fares.bin(layout, trips, trip => trip, (edit total, trip) => total += trip.y)
  expect fares.values()[0] == 130.0 and missed == unbinned
}

// This is README.md's advice for a center that's off the map.
fn cells_near(shape: Shape, center: Hex) -> List<Hex> {
  Set.of(center.spiral(2).filter_map(cell => shape.locate(cell))).keys()
}

test "a center that's off the map can still reach it" {
  shape = Shape.of_rows([Row { start: 0, length: 4 }])
  center = Hex(-1, 0)
  expect shape.spiral(center, 2) fails OffMap { .. }
  expect cells_near(shape, center) == [Hex(0, 0), Hex(1, 0)]
}

test "a center that's off a narrow wrapped map reaches each cell once" {
  tube = Shape.rectangle(3, 3).wrapped(:left_right)
  expect cells_near(tube, Hex(0, -1)).sorted_by(cell => (cell.r, cell.q)) == tube.cells()[..6]
}

test "shapes, grids and regions can be compared" {
  shape = Shape.hexagon(1)
  expect shape == Shape.hexagon(1) and shape != shape.wrapped(:all_edges)
  expect Grid.filled(shape, 0).copy_around(Hex(0, 0), 1) == Region.filled(shape.cells(), 0)
  expect Grid.filled(shape, 0) != Grid.filled(shape, 1)
}

test "shapes with the same cells are equal unless their slots or their empty rows differ" {
  expect Shape.triangle(1) == Shape.hexagon(0)
  expect Shape.rectangle(1, 1, :odd_columns) != Shape.hexagon(0)
  expect column_hexagon_of_19() != Shape.hexagon(2)
  expect Set.of(column_hexagon_of_19().cells()) == Set.of(Shape.hexagon(2).cells())

  cell = Row { start: 0, length: 1 }
  gap = Row { start: 0, length: 0 }
  expect Shape.of_rows([cell]) == Shape.hexagon(0)
  expect Shape.of_rows([cell, gap]) != Shape.of_rows([cell])
  expect Shape.of_rows([cell, gap, cell]) != Shape.of_rows([cell, Row { ..gap, start: 5 }, cell])
  expect Shape.of_rows([], 1) != Shape.of_rows([], 0)
}

test "regions are equal in any order, though a stamp that wraps onto itself goes by it" {
  var a = Region.filled([Hex(0, 0)], 1), b = Region.filled([Hex(2, 0)], 2)
  a.set(Hex(2, 0), 2)
  b.set(Hex(0, 0), 1)
  expect a == b and a != Region.filled(a.offsets(), 1)

  (region, written) = each((a, 1), (b, 2))
  var map = Grid.filled(Shape.rectangle(2, 1).wrapped(:left_right), 0)
  _ = map.stamp(Hex(0, 0), region)
  expect map.values() == [written, 0]
}

test "a large wrapped map has no open edge" {
  shape = each(Shape.hexagon(20_000), Shape.rectangle(1 << 30, 4000)).wrapped(:all_edges)
  for slot in [0, 1, shape.size() / 2, shape.size() - 1] {
    cell = shape.cell_at(slot) else panic("the slot is in range")
    expect shape.slot_of(cell) == slot and shape.spiral(cell, 3).size == 37
    for direction in Direction.all {
      expect shape.distance(cell, cell.step(direction, 1000)) == 1000
    }
  }
}

expect Offset.of(Hex(Int.min_value(), 0)) is none

test "each failure says what was wrong" {
  expect "{ShapeError.negative_size(-2)}" == "a shape can't have a size of -2"
  expect "{ShapeError.too_large}".contains("more than 2^48 cells")
  expect "{WrapError.no_cells}".contains("no cells")
  expect "{WrapError.unequal_edges}".contains("differ in length")
  expect "{LayoutError.invalid_size}".contains("positive and finite")
  expect "{LayoutError.too_extreme}".contains("within 10^11 cells")
  expect "{BoxError.reversed}".contains("above its greatest")
  expect "{CircleError.nan_distance}".contains("NaN")
  expect "{OffMap { cell: Hex(1, -2) }}" == "(1, -2) is off the map"
  expect "{WrongCount { cells: 3, values: 2 }}" == "the shape has 3 cells, but there are 2 values"
}
