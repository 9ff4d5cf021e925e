test "each cell keeps a value of its own" {
  shape = each(Shape.hexagon(2), Shape.triangle(4, :up), Shape.rectangle(4, 3, :even_columns))
  var grid = Grid.filled(shape, "")
  for cell in shape.cells() { grid.set(cell, "{cell}") }
  expect shape.cells().all(cell => grid.get(cell) == "{cell}")
  expect grid == Grid.filled_by(shape, cell => "{cell}")
  expect grid.values() == shape.cells().map(cell => "{cell}")
}

test "a cell that's off the map can't be read or set" {
  var grid = Grid.filled(Shape.triangle(2), 7)
  expect grid.get(Hex(1, 1)) is none
  expect grid.set(Hex(1, 1), 0) fails OffMap { cell: Hex { q: 1, r: 1 } }
  expect grid.values() == [7, 7, 7]
}

test "values can be changed in place, by cell or by slot" {
  var grid = Grid.filled(Shape.triangle(2), 0)
  if edit grid.get(Hex(1, 0)) is some(count) { count += 5 }
  for edit count in grid.values() { count += 1 }
  expect grid.values() == [1, 6, 1]
}

test "a flat list needs exactly one value for each cell" {
  shape = Shape.triangle(2)
  expect Grid<Int>.of_values(shape, [1, 2, 3]).get(Hex(0, 1)) == 3
  expect Grid<Int>.of_values(shape, [1, 2]) fails WrongCount { cells: 3, values: 2 }
  expect Grid<Int>.of_values(shape, [1, 2, 3, 4]) fails WrongCount { cells: 3, values: 4 }
}

test "map and each give every cell with its own value" {
  grid = Grid.filled_by(Shape.rectangle(3, 4, :odd_columns), cell => cell.q * 10)
  var visited = List<Hex>()
  grid.map((cell, value) => value + cell.r).each((cell, value) => {
    expect value == cell.q * 10 + cell.r
    visited.push(cell)
  })

  expect visited == grid.shape.cells()
}

data Found { cell: Hex }

test "each stops at its closure's first failure" {
  grid = Grid<Int>.of_values(Shape.triangle(2), [0, 1, 1])
  expect grid.each((cell, value) => if value > 0 { fail Found { cell } }) fails Found {
    cell: Hex { q: 1, r: 0 },
  }
}
