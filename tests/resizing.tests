// Resizes maps, through the package's public names.
import hexgrid { Grid, Hex, Shape, Wrap, WrapError }
import ../src/samples {
  all_shapes, column_hexagon_of_19, custom_rows, numbered, open_shapes, three_by_two,
  three_by_two_tube,
}

test "a larger map keeps every value, and the old grid stays as it was" {
  original = numbered(three_by_two())
  (grid, cut_off) = original.resized(Shape.rectangle(4, 3), 0)
  expect grid.values() == [1, 2, 3, 0, 4, 5, 6, 0, 0, 0, 0, 0]
  expect cut_off.is_empty() and not grid.shape.is_wrapped()
  expect original.values() == [1, 2, 3, 4, 5, 6]
}

test "a smaller map reports the cells that were cut off" {
  (grid, cut_off) = numbered(three_by_two()).resized(Shape.rectangle(2, 2), 0)
  expect grid.values() == [1, 2, 4, 5] and cut_off == [Hex(2, 0), Hex(2, 1)]
}

test "a map with no cells cuts off all the old ones" {
  (grid, cut_off) = numbered(three_by_two()).resized(Shape.rectangle(0, 0), 0)
  expect grid.values().is_empty()
  expect cut_off == [Hex(0, 0), Hex(1, 0), Hex(2, 0), Hex(0, 1), Hex(1, 1), Hex(2, 1)]
}

test "a wider round world gets nothing from its far side, and is still round" {
  (grid, cut_off) = numbered(three_by_two_tube()).resized(Shape.rectangle(4, 2), 0)
  expect grid.values() == [1, 2, 3, 0, 4, 5, 6, 0] and cut_off.is_empty()
  expect grid.shape.neighbor(Hex(0, 0), :west) == Hex(3, 0) and not grid.shape.has(Hex(0, 2))
}

test "a cell that's cut off a round world doesn't wrap to another place" {
  (grid, cut_off) = numbered(three_by_two_tube()).resized(Shape.rectangle(2, 2), 0)
  expect grid.values() == [1, 2, 4, 5] and cut_off == [Hex(2, 0), Hex(2, 1)]
  expect grid.get(Hex(2, 0)) == 1
}

test "a taller map still has all its edges joined" {
  (grid, _) = numbered(three_by_two().wrapped(:all_edges)).resized(Shape.rectangle(3, 4), 0)
  expect grid.values() == [1, 2, 3, 4, 5, 6, 0, 0, 0, 0, 0, 0]
  expect grid.get(Hex(3, 0)) == 1 and grid.get(Hex(-2, 4)) == 1
}

test "a wrapped hexagon grows around its center" {
  (grid, _) = numbered(Shape.hexagon(1).wrapped(:all_edges)).resized(Shape.hexagon(2), 0)
  expect grid.values() == [0, 0, 0, 0, 1, 2, 0, 0, 3, 4, 5, 0, 0, 6, 7, 0, 0, 0, 0]
  expect grid.shape.neighbor(Hex(2, 0), :east) == Hex(-2, 2)
}

test "a wrapped hexagon that's resized to a cover of the same cells wraps as it did" {
  original = numbered(Shape.hexagon(2).wrapped(:all_edges))
  (grid, cut_off) = original.resized(column_hexagon_of_19(), 0)
  expect grid.values() == [8, 13, 17, 4, 9, 14, 18, 1, 5, 10, 15, 19, 2, 6, 11, 16, 3, 7, 12]
  expect cut_off.is_empty()
  expect original.get(Hex(3, 0)) == 17 and grid.get(Hex(3, 0)) == 17
}

test "a cell keeps its q and r when the stagger changes" {
  (grid, cut_off) = numbered(three_by_two()).resized(Shape.rectangle(3, 2, :odd_columns), 0)
  expect grid.values() == [1, 4, 2, 5, 0, 3] and cut_off == [Hex(2, 1)]
}

test "a shape's own joins replace the old ones" {
  (grid, _) = numbered(three_by_two_tube()).resized(three_by_two().wrapped(:top_bottom), 0)
  expect grid.values() == [1, 2, 3, 4, 5, 6]
  expect grid.get(Hex(-1, 2)) == 1 and grid.get(Hex(3, 0)) is none
}

test "left and right stay joined between staggered rows and staggered columns" {
  columns = Shape.rectangle(4, 2, :odd_columns)
  (grid, _) = numbered(three_by_two_tube()).resized(columns, 0)
  expect grid.shape == columns.wrapped(:left_right)
  expect grid.resized(three_by_two(), 0).0.shape == three_by_two_tube()
}

test "a world with all its edges joined can shrink to one cell, and grow to either kind" {
  (cell, _) = numbered(three_by_two().wrapped(:all_edges)).resized(Shape.rectangle(1, 1), 0)
  shape = each(three_by_two(), Shape.hexagon(2))
  expect cell.resized(shape, 0).0.shape == shape.wrapped(:all_edges)
}

test "a resize is refused if the joined edges would no longer meet" {
  torus = numbered(three_by_two().wrapped(:all_edges))
  expect torus.resized(Shape.rectangle(3, 3), 0) fails :misaligned_edges

  tube = numbered(three_by_two_tube())
  expect tube.resized(Shape.rectangle(3, 2, :odd_columns), 0) fails :misaligned_edges
  expect tube.resized(Shape.triangle(3), 0) fails :unequal_edges
  expect tube.resized(Shape.hexagon(1), 0) fails :hexagon_needs_all_edges
  expect tube.resized(Shape.rectangle(0, 0), 0) fails :no_cells
}

test "a shape with its own joins needn't be able to take the old ones" {
  tube = Shape.rectangle(3, 3).wrapped(:left_right)
  expect numbered(three_by_two().wrapped(:all_edges)).resized(tube, 0).0.shape == tube
}

test "values that own memory are copied, so the two grids change apart" {
  original = Grid.filled(Shape.rectangle(1, 1), "town")
  var grid = original.resized(Shape.rectangle(3, 1), "sea").0
  for edit name in grid.values()[..2] { name.add("s") }
  expect grid.values() == ["towns", "seas", "sea"] and original.values() == ["town"]
}

test "maps at opposite ends of the coordinates share no cell" {
  far = 1 << 48
  corner = custom_rows([(far, 1)], top: far).wrapped(:all_edges)
  opposite = custom_rows([(-far, 1)], top: -far)
  (grid, cut_off) = numbered(corner).resized(opposite, 0)
  expect grid.values() == [0] and cut_off == [Hex(far, far)]
}

// The plain version only searches the two lists of cells, so it can't look across an edge.
fn expect_plain_resize(from: Shape, to: Shape, expected: Shape) {
  old_cells = from.cells()
  new_cells = to.cells()
  (grid, cut_off) = numbered(from).resized(to, 0)
  expect grid.shape == expected
  expect grid.values() == new_cells.map(cell => old_cells.find(cell).map(slot => slot + 1) else 0)
  expect cut_off == old_cells.filter(cell => not new_cells.has(cell))
}

test "a resize that passes on no joins agrees with a plain model" {
  shapes = all_shapes()
  for from in shapes {
    for to in shapes {
      if to.is_wrapped() or not from.is_wrapped() { expect_plain_resize(from, to, to) }
    }
  }
}

test "a resize that passes on its joins agrees with a plain model, or is refused as they are" {
  wrap = each(Wrap.all)
  shapes = open_shapes()
  for plain in shapes {
    from = plain.wrapped(wrap) catch _ { continue }
    for to in shapes {
      expected = to.wrapped(wrap) catch _ {
        expect numbered(from).resized(to, 0) fails WrapError(_)
        continue
      }

      expect_plain_resize(from, to, expected)
    }
  }
}
