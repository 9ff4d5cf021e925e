import tasks
import ./samples { Sample, all_samples, all_shapes, custom_rows, open_shapes, squared_miss }
import ./stagger { Staggered }

// Checks that the shape has just the cells that pass the test, and a slot of its own for each.
fn expect_cells(shape: Shape, is_inside: fn(Hex) -> Bool) {
  cells = shape.cells()
  expect cells.size == shape.size() and cells.all(cell => is_inside(cell))
  expect Hex(0, 0).spiral(14).all(cell => shape.has(cell) == is_inside(cell))
  for slot, cell in cells {
    expect shape.slot_of(cell) == slot and shape.cell_at(slot) == cell
  }

  expect shape.cell_at(-1) is none and shape.cell_at(shape.size()) is none
}

test "a rectangle has the cells of its staggered rows and columns" {
  width = each(0..=4)
  height = each(0..=4)
  stagger = each(Stagger.all)
  shape = Shape.rectangle(width, height, stagger)
  expect shape.size() == width * height
  expect_cells(shape, cell => {
    Staggered { column, row } = stagger.from_hex(cell)
    0 <= column < width and 0 <= row < height
  })
}

test "a rectangle's slots follow its staggered rows or columns" {
  cell = Staggered { column: 3, row: 1 }
  expect Shape.rectangle(5, 4, :even_rows).slot_of(Stagger.even_rows.to_hex(cell)) == 1 * 5 + 3
  expect Shape.rectangle(5, 4, :odd_columns).slot_of(Stagger.odd_columns.to_hex(cell)) == 3 * 4 + 1
}

test "a triangle has three straight sides" {
  side = each(0..=6)
  expect_cells(Shape.triangle(side), cell => cell.q >= 0 and cell.r >= 0 and cell.s() > -side)
  expect_cells(Shape.triangle(side, :up), cell => cell.q <= 0 and cell.s() <= 0 and cell.r < side)
}

test "a hexagon has the cells within its radius" {
  radius = each(0..=6)
  expect_cells(Shape.hexagon(radius), cell => cell.length() <= radius)
}

type Small = Int where -4 <= it <= 4

test "custom rows have the cells that were asked for" (runs: List<(Small, Small)>, top: Small) {
  rows = runs.map(((start, length)) => Row { start, length: length.abs() })
  expect_cells(Shape.of_rows(rows, top), cell => {
    rows.get(cell.r - top) is some(row) and row.start <= cell.q < row.start + row.length
  })
}

test "a negative size is refused" {
  expect Shape.rectangle(-1, 3) fails :negative_size(-1)
  expect Shape.rectangle(0, -2) fails :negative_size(-2)
  expect Shape.triangle(-3) fails :negative_size(-3)
  expect Shape.hexagon(-1) fails :negative_size(-1)
  expect Shape.of_rows([Row { start: 0, length: -4 }]) fails :negative_size(-4)
}

test "a shape that no list could hold is refused" {
  huge = each(1 << 40, Int.max_value())
  expect Shape.rectangle(huge, huge) fails :too_large
  expect Shape.triangle(huge) fails :too_large
  expect Shape.hexagon(huge) fails :too_large
}

// A call that needs more than this is stopped, before it can fill the machine's memory.
const little_memory = tasks.Limits { memory: 1 << 20 }

fn expect_too_large(build: fn() -> Shape fails ShapeError) {
  expect tasks.isolated(limits: little_memory, build) fails :too_large
}

test "a rectangle with too many cells is refused, even if it has too many rows to build" {
  expect_too_large(() => Shape.rectangle(100_000, 4_294_967_295))
}

type Side = Int where 1 <= it <= 1 << 48

test "any shape with too many cells is refused in little memory" (width: Side, excess: Side) {
  height = (1 << 48) / width + excess
  for stagger in Stagger.all {
    expect_too_large(() => Shape.rectangle(width, height, stagger))
  }

  // Without the excess, these are the largest that have at most 2^48 cells.
  side = 23_726_565 + excess
  radius = 9_686_329 + excess
  for pointing in Pointing.all { expect_too_large(() => Shape.triangle(side, pointing)) }
  expect_too_large(() => Shape.hexagon(radius))
}

test "a shape may reach the limits, but not pass them" {
  limit = 1 << 48
  expect Shape.rectangle(1 << 47, 2).cell_at(limit - 1) == Hex((1 << 47) - 1, 1)
  expect Shape.rectangle((1 << 47) + 1, 2) fails :too_large
  expect Shape.of_rows([Row { start: limit, length: 1 }], -limit).cells() == [Hex(limit, -limit)]
  expect Shape.of_rows([Row { start: limit, length: 2 }]) fails :too_large
  expect Shape.of_rows([Row { start: Int.min_value(), length: 1 }]) fails :too_large
  expect Shape.of_rows([Row { start: 0, length: 1 }], Int.max_value()) fails :too_large
}

test "a rectangle's side can't pass the limit, even if it has no cells" {
  limit = 1 << 48
  expect Shape.rectangle(0, limit).size() == 0
  expect Shape.rectangle(0, limit + 1) fails :too_large
  expect Shape.rectangle(limit + 1, 0) fails :too_large
}

test "a cell at the end of Int's range is just off the map" {
  cell = Hex(each(Int.min_value(), 0, Int.max_value()), each(Int.min_value(), Int.max_value()))
  expect not Shape.hexagon(2).has(cell) and not Shape.rectangle(3, 3, :odd_columns).has(cell)
}

test "a cell at an open edge has fewer neighbors" {
  shape = Shape.rectangle(3, 4)
  expect shape.neighbors(Hex(1, 1)) == Hex(1, 1).neighbors()
  expect shape.neighbors(Hex(0, 0)) == [Hex(1, 0), Hex(0, 1)]
  expect shape.neighbors(Hex(-1, 0)) == [] and shape.neighbor(Hex(-1, 0), :east) is none
}

test "neighbors reach across joined edges" {
  expect Shape.rectangle(3, 4).wrapped(:all_edges).neighbors(Hex(0, 0))
    == [Hex(1, 0), Hex(0, 1), Hex(2, 1), Hex(2, 0), Hex(1, 3), Hex(-1, 3)]

  expect Shape.rectangle(2, 1).wrapped(:left_right).neighbors(Hex(0, 0)) == [Hex(1, 0)]
  expect Shape.hexagon(0).wrapped(:all_edges).neighbors(Hex(0, 0)) == []
}

test "each neighbor lies in its own direction, and they're listed clockwise, in every shape" {
  for sample in all_samples() {
    for cell in sample.cells {
      for direction in Direction.all {
        expect sample.shape.neighbor(cell, direction) == sample.locate(cell.step(direction))
      }

      around = cell.neighbors().filter_map(next => sample.locate(next))
      expect sample.shape.neighbors(cell) == Set.of(around).keys().filter(next => next != cell)
    }
  }
}

test "being a neighbor is mutual in every shape" {
  for shape in all_shapes() {
    for cell in shape.cells() {
      steps = Direction.all.filter_map(direction => shape.neighbor(cell, direction))
      expect Set.of(shape.neighbors(cell)) == Set.of(steps.filter(next => next != cell))
      expect shape.neighbors(cell).all(next => shape.neighbors(next).count(c => c == cell) == 1)
    }
  }
}

test "with all edges joined, each direction leads into every cell exactly once" {
  direction = each(Direction.all)
  for plain in open_shapes() {
    shape = plain.wrapped(:all_edges) catch _ { continue }
    arrivals = shape.cells().filter_map(cell => shape.neighbor(cell, direction))
    expect Set.of(arrivals) == Set.of(shape.cells())
  }
}

// The plain version of `distance`: spreads over the endless plane, and notes when each slot is
// first reached.
fn distances_from(sample: Sample, center: Hex) -> Map<Hex, Int> {
  var distances = Map<Hex, Int>(), radius = 0
  while distances.size < sample.cells.size {
    for cell in center.ring(radius) {
      if sample.locate(cell) is some(home) { _ = distances.get_or_insert(home, radius) }
    }

    radius += 1
  }

  distances
}

test "rings and spirals have each cell once, at its shortest distance" {
  for sample in all_samples() {
    shape = sample.shape
    for center in sample.cells {
      distances = distances_from(sample, center)
      var spiral = List<Hex>()
      for radius in 0..=(distances.values().max() else 0) + 1 {
        ring = shape.ring(center, radius)
        expect ring.all(cell => distances.get(cell) == radius)
        expect ring.all(cell => shape.distance(center, cell) == radius)
        spiral.extend(ring)
        expect shape.spiral(center, radius) == spiral
      }

      expect spiral.size == shape.size() and Set.of(spiral).size == spiral.size
      expect shape.spiral(center, Int.max_value()) == spiral
    }
  }
}

test "on an open map, a spiral is the plane's with the missing cells left out" {
  for shape in open_shapes() {
    for center in shape.cells() {
      expect shape.spiral(center, 4) == center.spiral(4).filter(cell => shape.has(cell))
    }
  }
}

test "a cell beyond a joined edge gets the same answers as the one that it stands for" {
  laps = each(-1, 3, 1 << 50)
  for sample in all_samples() {
    shape = sample.shape
    for cell in sample.cells {
      far = sample.far_name(cell, laps)
      expect shape.neighbors(far) == shape.neighbors(cell)
      for radius in [0, 1, 2, 1000] {
        expect shape.ring(far, radius) == shape.ring(cell, radius)
        expect shape.spiral(far, radius) == shape.spiral(cell, radius)
      }

      for other in [sample.cells[0], sample.cells[sample.cells.size / 2]] {
        expect shape.offset_between(far, other) == shape.offset_between(cell, other)
        expect shape.offset_between(other, far) == shape.offset_between(other, cell)
        expect shape.distance(far, other) == shape.distance(other, far)
        expect shape.line(far, other) == shape.line(cell, other)
        expect shape.line(other, far) == shape.line(other, cell)
      }
    }
  }
}

test "a center at the end of Int's range is a cell of a wrapped map like any other" {
  shape = Shape.rectangle(2, 2, :odd_columns).wrapped(:all_edges)
  center = each(Hex(6, 6), Hex(Int.max_value(), Int.min_value()))
  expect Set.of(shape.spiral(center, 1)) == Set.of(shape.cells())
  expect shape.ring(center, 1).size == 3 and shape.distance(center, center) == 0
}

test "any radius is answered at once" {
  shape = custom_rows([(0, 1), (1 << 40, 1)])
  expect shape.ring(Hex(0, 0), (1 << 40) + 1) == [Hex(1 << 40, 1)]
  expect shape.ring(Hex(0, 0), each(Int.min_value(), -1, Int.max_value())) == []
  expect shape.spiral(Hex(0, 0), each(Int.min_value(), -1)) == []
}

test "a line is unbroken and is the same both ways, in any rectangle, triangle or hexagon" {
  plain = each(
    Shape.rectangle(4, 6, each(Stagger.all)),
    Shape.rectangle(1, 5, each(Stagger.all)),
    Shape.rectangle(6, 1, each(Stagger.all)),
    Shape.triangle(5, each(:up, :down)),
    Shape.hexagon(2),
  )

  wrap: Wrap? = each(none, :left_right, :top_bottom, :all_edges)
  shape = if wrap is some(edges) {
    plain.wrapped(edges) catch _ { return }
  } else {
    plain
  }

  for from in shape.cells() {
    for to in shape.cells() {
      line = shape.line(from, to)
      expect line.size == shape.distance(from, to) + 1 and line[0] == from and line.last() == to
      expect every i in 1..line.size { shape.neighbors(line[i - 1]).has(line[i]) }
      expect shape.line(to, from) == line.reversed()
    }
  }
}

// The plain version of `line`: takes evenly spaced points along the true line, and keeps the
// nearest cell to each one if that's on the map.
fn ruled_line(sample: Sample, from: Hex, offset: Hex) -> List<Hex> {
  steps = offset.length()
  var cells: List<Hex> = [from]
  for index in 1..=steps {
    point = Hex(from.q * steps + offset.q * index, from.r * steps + offset.r * index)
    candidates = Hex(point.q / steps, point.r / steps).spiral(2)
    least = candidates.map(cell => squared_miss(cell, point, steps)).min()
    nearest = candidates.filter(cell => squared_miss(cell, point, steps) == least)
    preferred = nearest.sorted_by(cell => (-cell.r, -cell.q))
    if preferred.filter_map(cell => sample.locate(cell)).first() is some(cell) { cells.push(cell) }
  }

  cells
}

test "a line has each cell of the map that a ruler would pass, in every shape" {
  for sample in all_samples() {
    for from in sample.cells {
      for to in sample.cells {
        offset = sample.shape.offset_between(from, to)
        line = sample.shape.line(from, to)
        expect sample.locate(from.plus(offset)) == to
        expect line == ruled_line(sample, from, offset)
        expect line == sample.shape.scan_line(from, from.plus(offset))
        expect sample.shape.line(to, from) == line.reversed()
      }
    }
  }
}

test "a line crosses a joined edge if that's shorter" {
  shape = Shape.rectangle(8, 2).wrapped(:left_right)
  expect shape.line(Hex(1, 0), Hex(6, 0)) == [Hex(1, 0), Hex(0, 0), Hex(7, 0), Hex(6, 0)]
  expect shape.offset_between(Hex(1, 0), Hex(6, 0)) == Hex(-3, 0)
}

test "of two ways that are equally short, the more upright is taken, or else the direct one" {
  torus = Shape.rectangle(8, 8).wrapped(:all_edges)
  halfway = each(Hex(4, 0), Hex(-2, 4))
  expect torus.offset_between(Hex(0, 0), halfway) == halfway
  expect torus.offset_between(halfway, Hex(0, 0)) == halfway.rotated(3)

  tube = Shape.rectangle(3, 7).wrapped(:left_right)
  expect tube.offset_between(Hex(0, 0), Hex(-1, 6)) == Hex(-4, 6)
}

test "a line across a bay has only the cells that are on the map" {
  shape = custom_rows([(0, 2), (0, 1), (0, 2)])
  expect shape.line(Hex(1, 0), Hex(1, 2)) == [Hex(1, 0), Hex(1, 2)]
}

test "a line across several bays has the cells between them" {
  shape = custom_rows([2, 1, 2, 0, 1, 2, 2].map(length => (0, length)))
  expect shape.line(Hex(1, 0), Hex(1, 6)) == [Hex(1, 0), Hex(1, 2), Hex(1, 5), Hex(1, 6)]
}

test "a line across a very wide bay takes little memory" {
  shape = custom_rows([(0, 1), (1 << 40, 1)])
  line = tasks.isolated(limits: little_memory, () => shape.line(Hex(0, 0), Hex(1 << 40, 1)))
  expect line == shape.cells()
}

type Far = Int where -(1 << 47) <= it <= 1 << 47

test "a small map answers in little memory, however far apart its rows are" (starts: [Far; 3]) {
  plain = custom_rows(starts.map(start => (start, 2)) + [(starts[0] - 2, 2)])
  for shape in [plain] + Wrap.all.map(wrap => plain.wrapped(wrap)) {
    tasks.isolated(limits: little_memory, () => {
      for from in shape.cells() {
        for to in shape.cells() { expect_reached(shape, from, to) }
      }
    })
  }
}

// Checks that each call that spans a distance gets from one cell to the other.
fn expect_reached(shape: Shape, from: Hex, to: Hex) {
  distance = shape.distance(from, to)
  expect shape.ring(from, distance).has(to) and shape.spiral(from, distance).has(to)

  line = shape.line(from, to)
  expect line.first() == from and line.last() == to and shape.line(to, from) == line.reversed()
}

// Returns the cell that a call says is off the map.
fn refused_cell<T>(call: fn() -> T fails OffMap) -> Hex? {
  _ = call() catch e { return e.cell }
  none
}

test "a center or an end that's off the map is refused, and named in the failure" {
  shape = Shape.hexagon(1)
  away = Hex(each(2, Int.max_value()), 0)
  expect refused_cell(() => shape.ring(away, 1)) == away
  expect refused_cell(() => shape.spiral(away, 1)) == away

  (from, to) = each((Hex(0, 0), away), (away, Hex(0, 0)))
  expect refused_cell(() => shape.line(from, to)) == away
  expect refused_cell(() => shape.distance(from, to)) == away
}
