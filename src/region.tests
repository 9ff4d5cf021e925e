fn region_of(cells: [(i32, i32, Text)]) -> Region<Text> {
  var region = Region<Text>.new()
  for (q, r, value) in cells { region.set(Hex(q, r), value) }
  region
}

test "a turn or a mirror moves each value with its cell" {
  hook = region_of([(0, 0, "eye"), (1, 0, "shank"), (1, 1, "barb")])
  expect hook.rotated() == region_of([(0, 0, "eye"), (0, 1, "shank"), (-1, 2, "barb")])
  expect hook.rotated(-1) == region_of([(0, 0, "eye"), (1, -1, "shank"), (2, -1, "barb")])
  expect hook.mirrored(:r) == region_of([(0, 0, "eye"), (-1, 0, "shank"), (-2, 1, "barb")])
}

test "six turns or two mirrors restore the cells and their order" (cells: List<(i32, i32, Text)>) {
  region = region_of(cells)
  var turned = region
  for turns in 1..=6 {
    turned = turned.rotated()
    expect turned == region.rotated(turns) and turned.size() == region.size()
  }

  expect turned == region and turned.offsets() == region.offsets()
  for kept in Axis.all {
    restored = region.mirrored(kept).mirrored(kept)
    expect restored == region and restored.offsets() == region.offsets()
  }
}

test "a symmetric region equals its own turn" {
  ring = Region.filled(Hex(0, 0).ring(2), 'x')
  expect ring.size() == 12 and ring.rotated() == ring
}

test "a value can be replaced or changed in place" {
  var region = Region.filled([Hex(0, 0), Hex(1, 0)], 1)
  region.set(Hex(0, 0), 5)
  if edit region.get(Hex(1, 0)) is some(value) { value += 1 }

  var visited = List<(Hex, Int)>()
  region.each((offset, value) => visited.push((offset, value)))
  expect visited == [(Hex(0, 0), 5), (Hex(1, 0), 2)] and region.get(Hex(2, 0)) is none
}

test "the farthest offsets can still be turned" {
  region = Region.filled([Hex(max_reach, 0), Hex(max_reach, -max_reach)], 0)
  expect region.rotated(each(0..6)).mirrored(each(Axis.all)).size() == 2
  expect Offset.of(Hex(max_reach, 1)) is none
  expect region.get(Hex(Int.max_value(), Int.max_value())) is none
}
