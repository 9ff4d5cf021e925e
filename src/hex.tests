import ./samples { squared_miss }

test "the neighbors are listed clockwise from the east" {
  expect Hex(2, 3).neighbors() == [Hex(3, 3), Hex(2, 4), Hex(1, 4), Hex(1, 3), Hex(2, 2), Hex(3, 2)]
}

expect Hex(1, 1).step(:southwest, 3) == Hex(-2, 4)
expect Hex(0, 0).distance_to(Hex(2, 3)) == 5
expect Hex(1, 1).distance_to(Hex(3, -2)) == 3
expect "{Hex(1, -2)}" == "(1, -2)"

test "a turn takes each direction to the next one clockwise" {
  direction = each(Direction.all)
  expect direction.offset().rotated() == direction.rotated().offset()
  expect Direction.northeast.rotated() == :east and Direction.east.rotated(-1) == :northeast
}

test "several turns at once are the same as one at a time" (q: i32, r: i32, turns: i8) {
  var cell = Hex(q, r)
  for _ in 0..Int(turns).abs() { cell = cell.rotated(Int(turns).sign()) }
  expect Hex(q, r).rotated(turns) == cell
  expect cell.rotated(-Int(turns)) == Hex(q, r)
}

expect Hex(1, 0).rotated(Int.max_value()) == Hex(0, 1)
expect Hex(1, 0).rotated(Int.min_value()) == Hex(0, -1)

test "a mirror keeps the coordinate that it's named for" {
  expect Hex(1, 2).mirrored(:q) == Hex(1, -3)
  expect Hex(1, 2).mirrored(:r) == Hex(-3, 2)
  expect Hex(1, 2).mirrored(:s) == Hex(2, 1)
}

test "a ring starts in the east and goes clockwise" {
  center = Hex(4, -7)
  expect center.ring(0) == [center]
  expect center.ring(1) == center.neighbors()
  expect Hex(0, 0).ring(2)[..4] == [Hex(2, 0), Hex(1, 1), Hex(0, 2), Hex(-1, 2)]
}

test "a ring is a closed walk through all the cells at its distance" {
  radius = each(1..=8)
  center = Hex(4, -7)
  ring = center.ring(radius)
  expect ring.size == 6 * radius and Set.of(ring).size == ring.size
  for index, cell in ring {
    expect center.distance_to(cell) == radius
    expect cell.distance_to(ring[(index + 1) % ring.size]) == 1
  }
}

test "a negative radius gives no cells, wherever the center is" {
  center = each(Hex(4, -7), Hex(Int.min_value(), Int.max_value()))
  radius = each(Int.min_value(), -2, -1)
  expect center.ring(radius) == [] and center.spiral(radius) == []
}

expect Hex(1, 2).spiral(0) == [Hex(1, 2)]
expect Hex(1, 2).spiral(2) == Hex(1, 2).ring(0) + Hex(1, 2).ring(1) + Hex(1, 2).ring(2)

expect Hex(1, 1).line_to(Hex(1, 1)) == [Hex(1, 1)]
expect Hex(0, 0).line_to(Hex(3, 1)) == [Hex(0, 0), Hex(1, 0), Hex(1, 1), Hex(2, 1), Hex(3, 1)]
expect Hex(0, 0).line_to(Hex(1, 1)) == [Hex(0, 0), Hex(0, 1), Hex(1, 1)]
expect Hex(0, 0).line_to(Hex(-1, 2)) == [Hex(0, 0), Hex(0, 1), Hex(-1, 2)]

test "each cell of a line is the nearest to its point on the true line" (q: i8, r: i8, far: i32) {
  start = Hex(Int(far) << 20, far)
  end = start.plus(Hex(q, r))
  line = start.line_to(end)
  steps = start.distance_to(end)
  expect line.size == steps + 1 and line[0] == start and line[steps] == end
  expect end.line_to(start) == line.reversed()

  for index, cell in line {
    expect index == 0 or cell.distance_to(line[index - 1]) == 1
    offset = cell.minus(start)
    point = Hex(Int(q) * index, Int(r) * index)
    miss = squared_miss(offset, point, steps)
    expect offset.neighbors().all(other => squared_miss(other, point, steps) >= miss)
  }
}
