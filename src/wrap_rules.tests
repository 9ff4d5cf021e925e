import ./hex { Hex }
import ./rows { Row }
import ./samples { custom_rows, refusal }
import ./shape { Shape }

test "custom rows that spell a rectangle wrap as it does" {
  rows = [(0, 5), (0, 5), (-1, 5), (-1, 5)]
  wrap = each(Wrap.all)
  expect custom_rows(rows).wrapped(wrap) == Shape.rectangle(5, 4).wrapped(wrap)
  expect custom_rows(rows[..3]).wrapped(:top_bottom) fails :misaligned_edges
}

test "rows of different lengths can only join a top and a bottom that match" {
  barrel = [(0, 2), (-1, 3), (-2, 4), (-1, 2)]
  expect custom_rows(barrel).wrapped(:top_bottom).locate(Hex(-2, 4)) == Hex(0, 0)
  expect custom_rows(barrel).wrapped(each(Wrap.left_right, Wrap.all_edges)) fails :unequal_edges
  expect custom_rows(barrel[..3]).wrapped(:top_bottom) fails :unequal_edges
}

test "rows that start in line aren't a parallelogram unless they end in line too" {
  notched = custom_rows([(0, 2), (0, 1), (0, 2)])
  expect notched.wrapped(:top_bottom) fails :misaligned_edges
}

// Returns every stack of this many rows that start at -1, 0 or 1, and have up to two cells.
fn small_stacks(height: Int) -> List<List<Row>> {
  rows = [-1, 0, 1].flat_map(start => [0, 1, 2].map(length => Row { start, length }))
  var stacks: List<List<Row>> = [[]]
  for _ in 0..height {
    stacks = stacks.flat_map(stack => rows.map(row => stack + [row]))
  }

  stacks
}

// The plain version of which custom rows may wrap, from the table in README.md. It leaves out
// hexagons of more than one cell, which don't fit in those stacks.
fn may_wrap(rows: [Row], wrap: Wrap) -> Bool {
  top = rows[0]
  bottom = rows[rows.size - 1]
  if top.length == 0 { return false }

  // This is how far the top row is drawn to the right of the bottom one, in half cells.
  overhang = 2 * top.start - (2 * bottom.start + rows.size - 1)
  fits_below = top.length == bottom.length and overhang.abs() == 1
  is_one_cell = rows.size == 1 and top.length == 1

  // A parallelogram's side is straight, so every row is half a cell to the same side of the last.
  drifts = List.filled_by(rows.size - 1, i => 2 * (rows[i + 1].start - rows[i].start) + 1)
  has_straight_side = rows.size > 1 and drifts.all(drift => drift == drifts[0] and drift.abs() == 1)

  joins_sides = rows.all(row => row.length == top.length)
  joins_ends = fits_below or (joins_sides and has_straight_side)
  match wrap {
    :left_right => joins_sides
    :top_bottom => joins_ends
    :all_edges => (joins_sides and joins_ends) or is_one_cell
  }
}

test "custom rows wrap just when README.md says that they do" {
  wrap = each(Wrap.all)
  for rows in small_stacks(each(1..=4)) {
    shape = Shape.of_rows(rows, -1)
    expect (refusal(() => shape.wrapped(wrap)) is none) == may_wrap(rows, wrap)
  }
}

// Swaps left and right in rows whose r goes up from 0.
fn mirror_image(rows: [Row]) -> List<Row> {
  List.filled_by(rows.size, r => Row {
    start: Hex(rows[r].start + rows[r].length - 1, r).mirrored(:r).q,
    length: rows[r].length,
  })
}

// This doesn't use the table, so it would catch a rule that forgot one side.
test "custom rows wrap just as their mirror image does" {
  wrap = each(Wrap.all)
  for rows in small_stacks(each(1..=4)) {
    plain = Shape.of_rows(rows)
    plain_image = Shape.of_rows(mirror_image(rows))
    is_accepted = refusal(() => plain.wrapped(wrap)) is none
    expect (refusal(() => plain_image.wrapped(wrap)) is none) == is_accepted
    if not is_accepted { continue }

    shape = plain.wrapped(wrap)
    image = plain_image.wrapped(wrap)
    for cell in Hex(0, 0).spiral(5) {
      expect image.locate(cell.mirrored(:r)) == shape.locate(cell).map(home => home.mirrored(:r))
    }
  }
}

test "an empty top and bottom have no cells to join" {
  shape = custom_rows([(0, 0), (0, 2), (0, 2), (each(-2..=0), 0)])
  expect shape.wrapped(:top_bottom) fails :unequal_edges
}

test "a triangle doesn't wrap" {
  triangle = Shape.triangle(each(2..=7), each(:up, :down))
  expect triangle.wrapped(each(Wrap.all)) fails :unequal_edges
}

test "a single cell wraps as a rectangle or as a hexagon, however it was made" {
  cell = each(Shape.triangle(1, :up), Shape.triangle(1, :down), Shape.hexagon(0))
  expect cell.wrapped(:left_right).locate(Hex(5, 0)) == Hex(0, 0)
  expect cell.wrapped(:all_edges).locate(Hex(5, 7)) == Hex(0, 0)
  expect cell.wrapped(:top_bottom) fails :misaligned_edges
}

expect Shape.rectangle(0, 4).wrapped(:left_right) fails :no_cells
