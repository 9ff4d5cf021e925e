// Bins points, through the package's public names.
import hexgrid { Grid, Hex, Point, Shape, Unbinned }
import ../src/sample_layouts { all_layouts, layout_p, map_m, map_w, points }
import ../src/samples { all_samples }

test "each point is counted, or is reported as outside or unusable" {
  scatter = points([
    (0.0, 0.0),
    (1.0, 1.0),
    (12.0, 0.0),
    (6.0, 6.0),
    (0.0, -6.0),
    (-1.0, 6.0),
    (F64.nan(), 0.0),
  ])

  (on_m, off_m) = map_m().counts(layout_p(), scatter)
  expect on_m.values() == [2, 0, 0, 0, 1, 0]
  expect off_m == Unbinned { outside: [2, 4, 5], unusable: [6] }

  (on_w, off_w) = map_w().counts(layout_p(), scatter)
  expect on_w.values() == [3, 0, 0, 0, 1, 1] and on_w.shape == map_w()
  expect off_w == Unbinned { outside: [4], unusable: [6] }
}

test "an empty map reports every point" {
  scatter = points([(1e300, 0.0), (0.0, 0.0), (0.0, F64.infinity())])
  expect Shape.triangle(0).counts(layout_p(), scatter).1
    == Unbinned { outside: [1], unusable: [0, 2] }
}

data Letter { text: Text, at: Point }

fn append(edit grid: Grid<Text>, letters: [Letter]) -> Unbinned {
  grid.bin(layout_p(), letters, letter => letter.at, (edit held, letter) => held.add(letter.text))
}

test "items are folded in their order, over several batches" {
  var grid = Grid.filled(map_w(), "-")
  batch = [
    Letter { text: "a", at: Point(0.0, 0.0) },
    Letter { text: "b", at: Point(12.0, 0.0) },
    Letter { text: "c", at: Point(0.0, -6.0) },
  ]

  expect append(edit grid, batch) == Unbinned { outside: [2] }
  expect append(edit grid, [Letter { text: "d", at: Point(1.0, 1.0) }]) == Unbinned {}
  expect grid.get(Hex(0, 0)) == "-abd"
  expect grid.values() == ["-abd", "-", "-", "-", "-", "-"]
}

data Negative {}

test "a fold stops at its closure's first failure, and keeps what came before" {
  var sums = Grid.filled(map_m(), 0)
  expect sums.bin(
    layout_p(),
    [1, 2, -1, 4],
    _ => Point(0.0, 0.0),
    (edit sum, amount) => {
      if amount < 0 { fail Negative {} }
      sum += amount
    },
  ) fails Negative {}

  expect sums.values() == [3, 0, 0, 0, 0, 0]
}

test "counts agree with the plain model of each wrap" {
  cells = Hex(1, -1).spiral(5)
  layout = each(all_layouts()[2], all_layouts()[8])
  for sample in all_samples() {
    homes = cells.map(cell => sample.locate(cell))
    (counts, unbinned) = sample.shape.counts(layout, cells.map(cell => layout.center(cell)))
    expect counts.values() == sample.cells.map(cell => Int(homes.count(home => home == cell)))
    expect unbinned.outside == List.filled_by(cells.size, at => at).filter(at => homes[at] is none)
  }
}

test "no point is lost, whatever its coordinates" (scatter: List<Point>) {
  for layout in all_layouts() {
    (counts, unbinned) = map_w().counts(layout, scatter)
    expect counts.values().sum() + unbinned.outside.size + unbinned.unusable.size == scatter.size
  }
}
