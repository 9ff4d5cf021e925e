test "the neighbors are listed clockwise from the east" {
  expect Hex(2, 3).neighbors() == [Hex(3, 3), Hex(2, 4), Hex(1, 4), Hex(1, 3), Hex(2, 2), Hex(3, 2)]
}

expect Hex(1, 1).step(:southwest, 3) == Hex(-2, 4)
expect Hex(0, 0).distance_to(Hex(2, 3)) == 5
expect Hex(1, 1).distance_to(Hex(3, -2)) == 3
expect "{Hex(1, -2)}" == "(1, -2)"

test "a turn takes each direction to the next one clockwise" {
  direction = each(Direction.all)
  expect direction.offset().rotated() == direction.rotated().offset()
  expect Direction.northeast.rotated() == :east and Direction.east.rotated(-1) == :northeast
}

test "several turns at once are the same as one at a time" (q: i32, r: i32, turns: i8) {
  var cell = Hex(q, r)
  for _ in 0..Int(turns).abs() { cell = cell.rotated(Int(turns).sign()) }
  expect Hex(q, r).rotated(turns) == cell
  expect cell.rotated(-Int(turns)) == Hex(q, r)
}

expect Hex(1, 0).rotated(Int.max_value()) == Hex(0, 1)
expect Hex(1, 0).rotated(Int.min_value()) == Hex(0, -1)

test "a mirror keeps the coordinate that it's named for" {
  expect Hex(1, 2).mirrored(:q) == Hex(1, -3)
  expect Hex(1, 2).mirrored(:r) == Hex(-3, 2)
  expect Hex(1, 2).mirrored(:s) == Hex(2, 1)
}
