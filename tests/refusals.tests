// Reads the reasons that refused wraps give, through the package's public names.
import hexgrid { Bounds, Grid, Hex, Layout, Point, Row, Shape, Stagger, Tops, Wrap }
import ../src/samples { column_hexagon_of_19, custom_rows, refusal }

const hexagon_rule = "a hexagon only wraps with all its edges joined"

test "a hexagon that's refused some of its edges is told to join them all" {
  hexagon = each(Shape.hexagon(2), column_hexagon_of_19())
  wrap = each(Wrap.top_bottom, Wrap.left_right)
  expect refusal(() => hexagon.wrapped(wrap)) is some(reason) and "{reason}" == hexagon_rule
}

test "a resize to a hexagon is refused for the same reason" {
  tube = Grid.filled(Shape.rectangle(4, 4).wrapped(:top_bottom), 0)
  hexagon = Shape.hexagon(2)
  expect refusal(() => tube.resized(hexagon, 0)) is some(reason) and "{reason}" == hexagon_rule
}

test "two rows that don't line up aren't called an odd number" {
  shape = custom_rows([(0, 3), (5, 3)])
  expect refusal(() => shape.wrapped(:top_bottom)) is some(reason)
    and "{reason}" == "the edges can't be joined, as their cells don't line up"
}

test "rows that spell a hexagon only wrap without an empty row below them" {
  hexagon = [(0, 2), (-1, 3), (-1, 2)]
  padded = custom_rows(hexagon + [(0, 0)], top: -1)
  expect padded.wrapped(each(Wrap.all)) fails :hexagon_has_empty_rows
  expect custom_rows(hexagon, top: -1).wrapped(:all_edges).neighbor(Hex(1, 0), :east) == Hex(-1, 1)
}

test "a single cell with an empty row below it isn't called a hexagon" {
  expect custom_rows([(0, 1), (0, 0)]).wrapped(each(Wrap.all)) fails :unequal_edges
}

test "two equal rows that don't line up can only join their sides" {
  shape = custom_rows([(0, 3), (5, 3)])
  expect shape.wrapped(:left_right) succeeds
  expect shape.wrapped(each(Wrap.top_bottom, Wrap.all_edges)) fails :offset_edges
}

// The plain version, which goes by the cells alone. A single cell doesn't count.
fn is_hexagon(shape: Shape) -> Bool {
  center = shape.cell_at(shape.size() / 2) else return false
  cells = shape.cells()
  radius = center.distance_to(cells[0])
  radius > 0 and Set.of(cells) == Set.of(center.spiral(radius))
}

// Checks that each refusal is true of the shape, which has this many staggered rows or columns.
fn expect_true_reasons(shape: Shape, lines: Int) {
  for wrap in Wrap.all {
    reason = refusal(() => shape.wrapped(wrap)) else continue
    message = "{reason}"
    expect message.contains(hexagon_rule) == is_hexagon(shape)
    if message.contains("odd") { expect lines % 2 == 1 and not is_hexagon(shape) }

    // Someone who did ask for all the edges needs to be told more than that.
    if wrap is :all_edges { expect message != hexagon_rule }

    world = Grid.filled(Shape.rectangle(2, 2).wrapped(wrap), 0)
    expect refusal(() => world.resized(shape.unwrapped(), 0)) == reason
  }
}

type Small = Int where -3 <= it <= 3
type Runs = List<(Small, Small)> where it.size <= 6

test "any custom rows are refused for a true reason" (runs: Runs) {
  expect_true_reasons(custom_rows(runs.map(((start, length)) => (start, length.abs()))), runs.size)
  expect_true_reasons(custom_rows(runs.map(((start, _)) => (start, 3))), runs.size)
}

test "rows that spell a hexagon, or nearly do, are refused for a true reason" {
  radius = each(0..=3)
  empty = Row { start: 7, length: 0 }
  hexagon = List.filled_by(2 * radius + 1, index => Row {
    start: 5 - min(index, radius),
    length: 2 * radius + 1 - (index - radius).abs(),
  })

  rows = List.filled(each(0..=2), empty) + hexagon + List.filled(each(0..=2), empty)
  expect_true_reasons(Shape.of_rows(rows, -9), rows.size)
  for index, row in rows {
    expect_true_reasons(Shape.of_rows(rows[..index], -9), index)
    for (moved, grown) in [(1, 0), (-1, 0), (0, 1), (0, -row.length)] {
      var changed = copy rows
      changed[index] = Row { start: row.start + moved, length: row.length + grown }
      expect_true_reasons(Shape.of_rows(changed, -9), rows.size)
    }
  }
}

test "a hexagon that's already wrapped is refused for a true reason" {
  radius = each(0..=5)
  expect_true_reasons(Shape.hexagon(radius).wrapped(:all_edges), 2 * radius + 1)
}

test "any small cover is refused for a true reason" {
  layout = Layout.regular(each(Tops.all), 10.0)
  for x in 0..30 {
    for y in 0..30 {
      shape = Shape.covering(layout, Bounds(Point(F64(-x), F64(-y)), Point(F64(x), F64(y))))
      lines = Set.of(shape.cells().map(cell => if layout.tops is :flat { cell.q } else { cell.r }))
      expect_true_reasons(shape, lines.size)
    }
  }
}

test "a rectangle with an odd number of staggered rows or columns is told so" {
  shape = Shape.rectangle(3, 5, each(Stagger.all))
  expect refusal(() => shape.wrapped(:all_edges)) is some(reason)
    and "{reason}".contains("an odd number of staggered rows or columns")
}
