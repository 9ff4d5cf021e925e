import ./samples { column_hexagon_of_19, column_hexagon_of_7, custom_rows }
import ./shape { Shape }

test "every copy of a hexagon stands for the original, cell for cell" {
  radius = each(0..=6)
  shape = Shape.hexagon(radius).wrapped(:all_edges)
  x = each(-1 << 57, -3, -2, -1, 0, 1, 2, 1000)
  y = each(-1000, -2, -1, 0, 1, 2, 3, 1 << 57)
  center = Hex(x * (2 * radius + 1) + y * radius, y * (radius + 1) - x * radius)
  for slot, cell in shape.cells() {
    expect shape.locate(center.plus(cell)) == cell and shape.slot_of(center.plus(cell)) == slot
  }
}

test "any cell at all is on a wrapped hexagon" (cell: Hex, radius: u8) {
  shape = Shape.hexagon(radius).wrapped(:all_edges)
  expect shape.locate(cell) is some(home) and home.length() <= radius
}

test "custom rows that spell a hexagon wrap around their own center" {
  shape = custom_rows([(10, 2), (9, 3), (9, 2)], top: 4)
  expect shape.wrapped(:all_edges).locate(Hex(12, 5)) == Hex(9, 6)
}

test "a cover with flat tops that's a hexagon wraps as any other does" {
  shape = column_hexagon_of_19().wrapped(:all_edges)
  expect shape.neighbor(Hex(2, 0), :east) == Hex(-2, 2)
  expect shape.neighbors(Hex(2, 0)).has(Hex(-2, 1))

  small = column_hexagon_of_7().wrapped(:all_edges)
  expect small.size() == 7 and small.neighbor(Hex(1, 0), :east) == Hex(-1, 1)
}

test "a hexagon with a row out of place doesn't wrap" {
  expect custom_rows([(10, 2), (9, 3), (10, 2)]).wrapped(:all_edges) fails :unequal_edges
}

test "a hexagon wraps on all its sides or on none" {
  hexagon = Shape.hexagon(each(1..=5))
  expect hexagon.wrapped(:left_right) fails :hexagon_needs_all_edges
  expect hexagon.wrapped(:top_bottom) fails :hexagon_needs_all_edges
}
