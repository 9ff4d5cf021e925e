import ./rows { Row }
import ./samples {
  all_samples, all_shapes, column_hexagon_of_19, custom_rows, open_shapes, refusal,
}
import ./shape { Shape }
import ./stagger { Stagger, Staggered }

test "a rectangle wraps by its staggered rows and columns, unless their count is odd" {
  width = each(1..=4)
  height = each(1..=4)
  stagger = each(Stagger.all)
  wrap = each(Wrap.all)
  plain = Shape.rectangle(width, height, stagger)
  wraps_columns = wrap is not :top_bottom
  wraps_rows = wrap is not :left_right

  is_refused = match stagger {
    :odd_rows | :even_rows => wraps_rows and height % 2 == 1
    :odd_columns | :even_columns => wraps_columns and width % 2 == 1
  }

  // A single cell is also a hexagon, whose six sides do meet.
  if is_refused and (width, height, wrap) != (1, 1, :all_edges) {
    expect plain.wrapped(wrap) fails :misaligned_edges
    return
  }

  shape = plain.wrapped(wrap)
  expect shape.cells() == plain.cells()
  for cell in Hex(0, 0).spiral(10) {
    Staggered { column, row } = stagger.from_hex(cell)
    home = stagger.to_hex(Staggered {
      column: if wraps_columns { column.floor_mod(width) } else { column },
      row: if wraps_rows { row.floor_mod(height) } else { row },
    })

    expect shape.slot_of(cell) == plain.slot_of(home) and shape.locate(cell) == plain.locate(home)
  }
}

test "a lookup arrives at the cell that's a whole number of periods away" {
  around = each(Hex(0, 0), Hex(1 << 50, 1), Hex(-1 << 50, 1 << 51), Hex(3, -1 << 50))
  for sample in all_samples() {
    for cell in around.spiral(10) { expect sample.shape.locate(cell) == sample.locate(cell) }
  }
}

test "a parallelogram wraps along its two axes" {
  width = each(1..=4)
  height = each(3..=5)
  shape = custom_rows(List.filled(height, (2, width)), top: -1).wrapped(:all_edges)

  for cell in Hex(0, 0).spiral(10) {
    expect shape.locate(cell)
      == Hex((cell.q - 2).floor_mod(width) + 2, (cell.r + 1).floor_mod(height) - 1)
  }
}

test "a parallelogram that leans the other way wraps along its own slant" {
  shape = custom_rows([(0, 4), (-1, 4), (-2, 4)])
  wrap = each(Wrap.top_bottom, Wrap.all_edges)
  expect shape.wrapped(wrap).neighbor(Hex(-2, 2), :southwest) == Hex(0, 0)
}

test "custom rows that spell a rectangle wrap as it does" {
  rows = [(0, 5), (0, 5), (-1, 5), (-1, 5)]
  wrap = each(Wrap.all)
  expect custom_rows(rows).wrapped(wrap) == Shape.rectangle(5, 4).wrapped(wrap)
  expect custom_rows(rows[..3]).wrapped(:top_bottom) fails :misaligned_edges
}

test "rows of different lengths can only join a top and a bottom that match" {
  barrel = [(0, 2), (-1, 3), (-2, 4), (-1, 2)]
  expect custom_rows(barrel).wrapped(:top_bottom).locate(Hex(-2, 4)) == Hex(0, 0)
  expect custom_rows(barrel).wrapped(each(Wrap.left_right, Wrap.all_edges)) fails :unequal_edges
  expect custom_rows(barrel[..3]).wrapped(:top_bottom) fails :unequal_edges
}

test "rows that start in line aren't a parallelogram unless they end in line too" {
  notched = custom_rows([(0, 2), (0, 1), (0, 2)])
  expect notched.wrapped(:top_bottom) fails :misaligned_edges
}

// Returns every stack of this many rows that start at -1, 0 or 1, and have up to two cells.
fn small_stacks(height: Int) -> List<List<Row>> {
  rows = [-1, 0, 1].flat_map(start => [0, 1, 2].map(length => Row { start, length }))
  var stacks: List<List<Row>> = [[]]
  for _ in 0..height {
    stacks = stacks.flat_map(stack => rows.map(row => stack + [row]))
  }

  stacks
}

// The plain version of which custom rows may wrap, from the table in README.md. It leaves out
// hexagons of more than one cell, which don't fit in those stacks.
fn may_wrap(rows: [Row], wrap: Wrap) -> Bool {
  top = rows[0]
  bottom = rows[rows.size - 1]
  if top.length == 0 { return false }

  // This is how far the top row is drawn to the right of the bottom one, in half cells.
  overhang = 2 * top.start - (2 * bottom.start + rows.size - 1)
  fits_below = top.length == bottom.length and overhang.abs() == 1
  is_one_cell = rows.size == 1 and top.length == 1

  // A parallelogram's side is straight, so every row is half a cell to the same side of the last.
  drifts = List.filled_by(rows.size - 1, i => 2 * (rows[i + 1].start - rows[i].start) + 1)
  has_straight_side = rows.size > 1 and drifts.all(drift => drift == drifts[0] and drift.abs() == 1)

  joins_sides = rows.all(row => row.length == top.length)
  joins_ends = fits_below or (joins_sides and has_straight_side)
  match wrap {
    :left_right => joins_sides
    :top_bottom => joins_ends
    :all_edges => (joins_sides and joins_ends) or is_one_cell
  }
}

test "custom rows wrap just when README.md says that they do" {
  wrap = each(Wrap.all)
  for rows in small_stacks(each(1..=4)) {
    shape = Shape.of_rows(rows, -1)
    expect (refusal(() => shape.wrapped(wrap)) is none) == may_wrap(rows, wrap)
  }
}

// Swaps left and right in rows whose r goes up from 0.
fn mirror_image(rows: [Row]) -> List<Row> {
  List.filled_by(rows.size, r => Row {
    start: Hex(rows[r].start + rows[r].length - 1, r).mirrored(:r).q,
    length: rows[r].length,
  })
}

// This doesn't use the table, so it would catch a rule that forgot one side.
test "custom rows wrap just as their mirror image does" {
  wrap = each(Wrap.all)
  for rows in small_stacks(each(1..=4)) {
    plain = Shape.of_rows(rows)
    plain_image = Shape.of_rows(mirror_image(rows))
    is_accepted = refusal(() => plain.wrapped(wrap)) is none
    expect (refusal(() => plain_image.wrapped(wrap)) is none) == is_accepted
    if not is_accepted { continue }

    shape = plain.wrapped(wrap)
    image = plain_image.wrapped(wrap)
    for cell in Hex(0, 0).spiral(5) {
      expect image.locate(cell.mirrored(:r)) == shape.locate(cell).map(home => home.mirrored(:r))
    }
  }
}

test "an empty top and bottom have no cells to join" {
  shape = custom_rows([(0, 0), (0, 2), (0, 2), (each(-2..=0), 0)])
  expect shape.wrapped(:top_bottom) fails :unequal_edges
}

test "wrapping again replaces the old joins" {
  plain = Shape.rectangle(4, 6, each(Stagger.all))
  wrap = each(Wrap.all)
  expect plain.wrapped(each(Wrap.all)).wrapped(wrap) == plain.wrapped(wrap)
}

test "old joins don't excuse a wrap that would be refused" {
  expect Shape.hexagon(2).wrapped(:all_edges).wrapped(:left_right) fails :hexagon_needs_all_edges
  expect Shape.rectangle(4, 3).wrapped(:left_right).wrapped(:all_edges) fails :misaligned_edges
}

test "a shape that's kept by columns tells its joins in the terms that they were asked in" {
  plain = Shape.rectangle(4, 3, :odd_columns)
  tube = plain.wrapped(:left_right)
  rejoined = tube.wrapped(:top_bottom)
  expect plain.joined_edges() is none
  expect tube.joined_edges() == :left_right and rejoined.joined_edges() == :top_bottom
  expect rejoined.unwrapped() == plain
  expect column_hexagon_of_19().wrapped(:all_edges).joined_edges() == :all_edges
}

test "every shape tells which joins it was given, and can undo them" {
  wrap = each(Wrap.all)
  for plain in open_shapes() {
    expect plain.joined_edges() is none and plain.unwrapped() == plain
    shape = plain.wrapped(wrap) catch _ { continue }
    expect shape.joined_edges() == wrap and shape.unwrapped() == plain
  }
}

test "an open shape takes the joins that another was given, or is refused as they would be" {
  wrap = each(Wrap.all)
  shapes = open_shapes()
  for plain in shapes {
    other = plain.wrapped(wrap) catch _ { continue }
    for shape in shapes {
      reason = refusal(() => shape.wrapped(wrap))
      expect refusal(() => shape.wrapped_like(other)) == reason
      if reason is none { expect shape.wrapped_like(other) == shape.wrapped(wrap) }
    }
  }
}

test "a shape stays as it is if it has joins of its own, or if the other has none" {
  shapes = all_shapes()
  for shape in shapes {
    for other in shapes {
      if shape.is_wrapped() or not other.is_wrapped() { expect shape.wrapped_like(other) == shape }
    }
  }
}

test "a triangle doesn't wrap" {
  triangle = Shape.triangle(each(2..=7), each(:up, :down))
  expect triangle.wrapped(each(Wrap.all)) fails :unequal_edges
}

test "a single cell wraps as a rectangle or as a hexagon, however it was made" {
  cell = each(Shape.triangle(1, :up), Shape.triangle(1, :down), Shape.hexagon(0))
  expect cell.wrapped(:left_right).locate(Hex(5, 0)) == Hex(0, 0)
  expect cell.wrapped(:all_edges).locate(Hex(5, 7)) == Hex(0, 0)
  expect cell.wrapped(:top_bottom) fails :misaligned_edges
}

expect Shape.rectangle(0, 4).wrapped(:left_right) fails :no_cells

test "a cell at the end of Int's range wraps like any other" {
  far = Hex(Int.max_value(), Int.min_value())
  shape = Shape.rectangle(2, 2).wrapped(:all_edges)
  expect shape.locate(far) == Hex(1, 0)
  expect Shape.rectangle(6, 2).wrapped(:left_right).locate(Hex(Int.min_value(), 1)) == Hex(4, 1)
  expect Shape.rectangle(6, 2).wrapped(:left_right).locate(far) is none
  expect Shape.rectangle(6, 2).wrapped(:top_bottom).locate(far) is none
}
