// Bins points, through the package's public names.
import hexgrid { Grid, Hex, Point, Shape, Unbinned }
import ../src/sample_layouts { all_layouts, pointed_4_by_8, points, small_regular, wide_and_thin }
import ../src/samples { all_samples, three_by_two, three_by_two_tube }

test "each point is counted, or is reported as outside or unusable" {
  scatter = points([
    (0.0, 0.0),
    (1.0, 1.0),
    (12.0, 0.0),
    (6.0, 6.0),
    (0.0, -6.0),
    (-1.0, 6.0),
    (F64.nan(), 0.0),
  ])

  (on_open, off_open) = three_by_two().counts(pointed_4_by_8(), scatter)
  expect on_open.values() == [2, 0, 0, 0, 1, 0]
  expect off_open == Unbinned { outside: [2, 4, 5], unusable: [6] }

  (on_tube, off_tube) = three_by_two_tube().counts(pointed_4_by_8(), scatter)
  expect on_tube.values() == [3, 0, 0, 0, 1, 1] and on_tube.shape == three_by_two_tube()
  expect off_tube == Unbinned { outside: [4], unusable: [6] }
}

test "an empty map reports every point" {
  scatter = points([(1e300, 0.0), (0.0, 0.0), (0.0, F64.infinity())])
  expect Shape.triangle(0).counts(pointed_4_by_8(), scatter).1
    == Unbinned { outside: [1], unusable: [0, 2] }
}

data Letter { text: Text, at: Point }

fn append(edit grid: Grid<Text>, letters: [Letter]) -> Unbinned {
  grid.bin(
    pointed_4_by_8(),
    letters,
    letter => letter.at,
    (edit held, letter) => held.add(letter.text),
  )
}

test "items are folded in their order, over several batches" {
  var grid = Grid.filled(three_by_two_tube(), "-")
  batch = [
    Letter { text: "a", at: Point(0.0, 0.0) },
    Letter { text: "b", at: Point(12.0, 0.0) },
    Letter { text: "c", at: Point(0.0, -6.0) },
  ]

  expect append(edit grid, batch) == Unbinned { outside: [2] }
  expect append(edit grid, [Letter { text: "d", at: Point(1.0, 1.0) }]) == Unbinned {}
  expect grid.get(Hex(0, 0)) == "-abd"
  expect grid.values() == ["-abd", "-", "-", "-", "-", "-"]
}

data Negative {}

test "a fold stops at its closure's first failure, and keeps what came before" {
  var sums = Grid.filled(three_by_two(), 0)
  expect sums.bin(
    pointed_4_by_8(),
    [1, 2, -1, 4],
    _ => Point(0.0, 0.0),
    (edit sum, amount) => {
      if amount < 0 { fail Negative {} }
      sum += amount
    },
  ) fails Negative {}

  expect sums.values() == [3, 0, 0, 0, 0, 0]
}

test "counts agree with the plain model of each wrap" {
  cells = Hex(1, -1).spiral(5)

  // This is about the wraps, so one layout for each kind of tops is enough.
  layout = each(small_regular(:pointed), wide_and_thin(:flat))
  for sample in all_samples() {
    homes = cells.map(cell => sample.locate(cell))
    (counts, unbinned) = sample.shape.counts(layout, cells.map(cell => layout.center(cell)))
    expect counts.values() == sample.cells.map(cell => Int(homes.count(home => home == cell)))
    expect unbinned.outside == List.filled_by(cells.size, at => at).filter(at => homes[at] is none)
  }
}

test "no point is lost, whatever its coordinates" (scatter: List<Point>) {
  for layout in all_layouts() {
    (counts, unbinned) = three_by_two_tube().counts(layout, scatter)
    expect counts.values().sum() + unbinned.outside.size + unbinned.unusable.size == scatter.size
  }
}
