import sim
import tasks
import ./samples { all_samples, all_shapes, numbered }

test "each cell keeps a value of its own" {
  shape = each(Shape.hexagon(2), Shape.triangle(4, :up), Shape.rectangle(4, 3, :even_columns))
  var grid = Grid.filled(shape, "")
  for cell in shape.cells() { grid.set(cell, "{cell}") }
  expect shape.cells().all(cell => grid.get(cell) == "{cell}")
  expect grid == Grid.filled_by(shape, cell => "{cell}")
  expect grid.values() == shape.cells().map(cell => "{cell}")
}

test "a cell that's off the map can't be read or set" {
  var grid = Grid.filled(Shape.triangle(2), 7)
  expect grid.get(Hex(1, 1)) is none
  expect grid.set(Hex(1, 1), 0) fails OffMap { cell: Hex { q: 1, r: 1 } }
  expect grid.values() == [7, 7, 7]
}

test "values can be changed in place, by cell or by slot" {
  var grid = Grid.filled(Shape.triangle(2), 0)
  if edit grid.get(Hex(1, 0)) is some(count) { count += 5 }
  for edit count in grid.values() { count += 1 }
  expect grid.values() == [1, 6, 1]
}

test "a flat list needs exactly one value for each cell" {
  shape = Shape.triangle(2)
  expect Grid<Int>.of_values(shape, [1, 2, 3]).get(Hex(0, 1)) == 3
  expect Grid<Int>.of_values(shape, [1, 2]) fails WrongCount { cells: 3, values: 2 }
  expect Grid<Int>.of_values(shape, [1, 2, 3, 4]) fails WrongCount { cells: 3, values: 4 }
}

test "map and each give every cell with its own value" {
  grid = Grid.filled_by(Shape.rectangle(3, 4, :odd_columns), cell => cell.q * 10)
  var visited = List<Hex>()
  grid.map((cell, value) => value + cell.r).each((cell, value) => {
    expect value == cell.q * 10 + cell.r
    visited.push(cell)
  })

  expect visited == grid.shape.cells()
}

test "a grid that's mapped or filled keeps its shape, with the same edges joined" {
  for shape in all_shapes() {
    expect numbered(shape).shape == shape and Grid.filled(shape, 0).shape == shape
    expect Grid.filled_by(shape, cell => cell).shape == shape
    mapped = numbered(shape).map((cell, number) => (cell, number - 1))
    expect mapped.shape == shape
    expect mapped.values() == shape.cells().map(cell => (cell, shape.slot_of(cell) else -1))
  }
}

data Found { cell: Hex }

test "each stops at its closure's first failure" {
  grid = Grid<Int>.of_values(Shape.triangle(2), [0, 1, 1])
  expect grid.each((cell, value) => if value > 0 { fail Found { cell } }) fails Found {
    cell: Hex { q: 1, r: 0 },
  }
}

test "filling asks for each cell once, in the order of the slots" {
  var asked = List<Hex>()
  grid = Grid<Int>.filled_by(Shape.rectangle(2, 2, :odd_columns), cell => {
    asked.push(cell)
    asked.size
  })

  expect asked == [Hex(0, 0), Hex(0, 1), Hex(1, 0), Hex(1, 1)] and grid.values() == [1, 2, 3, 4]
}

test "filling stops at its closure's first failure" {
  var asked = List<Hex>()
  expect Grid<Int>.filled_by(Shape.rectangle(2, 2, :odd_columns), cell => {
    asked.push(cell)
    if asked.size == 3 { fail Found { cell } }
    asked.size
  }) fails Found { cell: Hex { q: 1, r: 0 } }

  expect asked == [Hex(0, 0), Hex(0, 1), Hex(1, 0)]
}

test "a copied region leaves out what's off the map" {
  region = numbered(Shape.rectangle(3, 2)).copy_region(Hex(0, 0), Hex(0, 0).spiral(1))
  expect region.offsets() == [Hex(0, 0), Hex(1, 0), Hex(0, 1)]
  expect region.offsets().map(offset => region.get(offset) else -1) == [1, 2, 4]
}

test "a region that's copied across a joined edge stays in one piece" {
  grid = numbered(Shape.rectangle(6, 6).wrapped(:all_edges))
  region = grid.copy_around(Hex(6, 0), 1)
  expect region == grid.copy_region(Hex(0, 0), Hex(0, 0).spiral(1))
  expect region.size() == 7 and region.get(Hex(-1, 0)) == 6
}

test "a copy around a cell has each cell within the radius once, at its shortest offset" {
  radius = each(Int.min_value(), -1, 0, 1, 2, 3, 5)
  laps = each(0, 1 << 50)
  for sample in all_samples() {
    grid = Grid.filled_by(sample.shape, cell => cell)
    for center in sample.cells {
      region = grid.copy_around(sample.far_name(center, laps), radius)
      within = center.spiral(radius).filter_map(cell => sample.locate(cell))
      var copied = List<Hex>()
      region.each((offset, cell) => {
        expect sample.locate(center.plus(offset)) == cell
        expect offset.length() == sample.shape.distance(center, cell)
        copied.push(cell)
      })

      expect Set.of(copied) == Set.of(within)
      expect copied == sample.shape.spiral(center, radius)
    }
  }
}

test "a copy around a cell that's off the map is refused, whatever the radius" {
  grid = numbered(Shape.hexagon(1))
  expect grid.copy_around(Hex(2, 0), each(-1, 0, 3)) fails OffMap { cell: Hex { q: 2, r: 0 } }
}

test "a stamp writes what fits and reports the rest" {
  var grid = Grid.filled(Shape.rectangle(3, 2), 0)
  bar = Region.filled(Hex(0, 0).line_to(Hex(2, 0)), 1)
  expect grid.stamp(Hex(2, 0), bar.rotated(2)) == Unwritten { outside: [Hex(0, 2)] }
  expect grid.values() == [0, 0, 1, 0, 1, 0]
  expect grid.stamp(Hex(-2, 0), bar) == Unwritten { outside: [Hex(-2, 0), Hex(-1, 0)] }
  expect grid.values() == [1, 0, 1, 0, 1, 0]
}

test "a stamp that wraps onto itself keeps its first cell and reports the later one" {
  var grid = Grid.filled(Shape.rectangle(3, 1).wrapped(:left_right), 0)
  bar = numbered(Shape.rectangle(4, 1)).copy_around(Hex(0, 0), 3)
  expect grid.stamp(Hex(1, 0), bar) == Unwritten { overlapping: [Hex(4, 0)] }
  expect grid.values() == [3, 1, 2]
}

test "a whole map that's copied from any cell can be stamped back exactly" {
  for shape in all_shapes() {
    original = numbered(shape)
    for center in shape.cells() {
      var blank = Grid.filled(shape, -1)
      expect blank.stamp(center, original.copy_around(center, Int.max_value())) == Unwritten {}
      expect blank == original
    }
  }
}

type Small = Int where -6 <= it <= 6

test "a stamp agrees with a plain model" (cells: List<(Small, Small, u8)>, q: Small, r: Small) {
  var region = Region<Int>.new()
  for (dq, dr, value) in cells { region.set(Hex(dq, dr), value) }

  for sample in all_samples() {
    var model = Map<Hex, Int>(), expected = Unwritten {}
    region.each((offset, value) => {
      cell = Hex(q + offset.q, r + offset.r)
      match sample.locate(cell) {
        none => expected.outside.push(cell)
        some(home) => if model.has(home) {
          expected.overlapping.push(cell)
        } else {
          model[home] = value
        }
      }
    })

    var grid = Grid.filled(sample.shape, -1)
    expect grid.stamp(Hex(q, r), region) == expected
    expect grid == Grid.filled_by(sample.shape, cell => model.get(cell) else -1)
  }
}

test "the farthest stamp is reported without overflow" {
  far = Hex((1 << 62) - 1, 0)
  var grid = Grid.filled(Shape.hexagon(1), 0)
  expect grid.stamp(far, Region.filled([far], 1)).outside == [far.plus(far)]
}

// Stamps a single 9 on a wrapped map that holds 1 and 2.
fn stamp_a_nine(anchor: Hex) -> (List<Int>, Unwritten) {
  var grid = numbered(Shape.rectangle(2, 1).wrapped(:left_right))
  unwritten = grid.stamp(anchor, Region.filled([Hex(0, 0)], 9))
  (copy grid.values(), unwritten)
}

test "a cell that's 2^62 steps out can be looked up, but a stamp there panics" {
  far = 1 << 62
  expect numbered(Shape.rectangle(2, 1).wrapped(:left_right)).get(Hex(far, 0)) == 1

  (values, unwritten) = stamp_a_nine(Hex(far - 1, 0))
  expect values == [1, 9] and unwritten == Unwritten {}

  sim.allow_panics(1)
  expect tasks.isolated(() => stamp_a_nine(Hex(far, 0))) fails tasks.StopReport {
    reason: :panic,
    ..,
  }
}
