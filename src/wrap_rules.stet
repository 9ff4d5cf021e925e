// Decides which shapes can wrap, and by which seams. All of this is in row coordinates.

import ./edges { Wrap, WrapError }
import ./honeycomb { Honeycomb, is_hexagon, spell_a_hexagon }
import ./orientation { Orientation }
import ./rows { Coordinate, Rows, Span }
import ./seams { Seams }
import ./straight { Straight }

internal fn choose_seams(rows: Rows, wrap: Wrap, orientation: Orientation) -> Seams
    fails WrapError {
  claim succeeds == can_join(rows, wrap)
  claim if succeeds { result.fit(rows) and joins_as_asked(result, rows, wrap) }

  find_seams(rows, wrap, orientation) catch mismatch { fail refusal_for(rows, wrap, mismatch) }
}

// What stopped the edges from meeting. `refusal_for` turns it into a reason for the caller.
type Mismatch = no_cells | lengths | positions

fn find_seams(rows: Rows, wrap: Wrap, orientation: Orientation) -> Seams fails Mismatch {
  if rows.size == 0 { fail :no_cells }
  if wrap is :all_edges and Honeycomb.of(rows, orientation) is some(honeycomb) {
    return :hexagonal(honeycomb)
  }

  :straight(Straight {
    width: if wrap is :top_bottom { none } else { common_width(rows) },
    shift: if wrap is :left_right { none } else { vertical_shift(rows) },
  })
}

fn common_width(rows: Rows) -> Coordinate fails Mismatch {
  width = rows.spans[0].length
  if rows.spans.any(span => span.length != width) { fail :lengths }
  width
}

fn vertical_shift(rows: Rows) -> Coordinate fails Mismatch {
  height = rows.spans.size
  first = rows.spans[0]
  last = rows.spans[height - 1]
  if first.length != last.length or first.length == 0 { fail :lengths }

  // Going straight down takes 1 off q for every two rows. The top row then has to come out half a
  // cell to one side of the bottom row.
  if height % 2 == 0 and first.start - height / 2 - last.start is -1..=0 { return -height / 2 }

  // A parallelogram repeats along its slant, which is to the southeast or the southwest. A single
  // row has no slant, and is a rectangle whose height is odd.
  if height > 1 and rows.spans.all(span => span.length == first.length) {
    if rows.spans.all(span => span.start == first.start) { return 0 }
    if every index, span in rows.spans { span.start == first.start - index } { return -height }
  }

  fail :positions
}

// A hexagon is told the rule for hexagons, since its mismatch wouldn't say what to do instead.
fn refusal_for(rows: Rows, wrap: Wrap, mismatch: Mismatch) -> WrapError {
  match mismatch {
    :no_cells => :no_cells
    _ if is_hexagon_with_empty_rows(rows) => :hexagon_has_empty_rows
    _ if wrap is not :all_edges and is_hexagon_of_several_cells(rows.spans) =>
      :hexagon_needs_all_edges
    :lengths => :unequal_edges
    :positions if rows.spans.size % 2 == 0 => :offset_edges
    :positions => :misaligned_edges
  }
}

fn is_hexagon_with_empty_rows(rows: Rows) -> Bool {
  first = rows.spans.find_where(span => span.length > 0) else return false
  last = rows.spans.find_last_where(span => span.length > 0) else return false
  between = rows.spans[first..=last]
  between.size < rows.spans.size and is_hexagon_of_several_cells(between)
}

// A single cell doesn't count. It's also a rectangle, and is refused as one.
fn is_hexagon_of_several_cells(spans: [Span]) -> Bool { spans.size > 1 and spell_a_hexagon(spans) }

// Whether the rows may be wrapped. This is the table in README.md.
internal spec fn can_join(rows: Rows, wrap: Wrap) -> Bool {
  joins_ends = fits_below(rows) or is_parallelogram(rows)
  rows.size > 0 and match wrap {
    :left_right => have_one_length(rows)
    :top_bottom => joins_ends
    :all_edges => is_hexagon(rows) or (have_one_length(rows) and joins_ends)
  }
}

spec fn have_one_length(rows: Rows) -> Bool {
  every span in rows.spans { span.length == rows.spans[0].length }
}

// Whether the top row, moved straight down, lies along the bottom one and half a cell to its side.
spec fn fits_below(rows: Rows) -> Bool {
  top = rows.spans.first() else return false
  bottom = rows.spans[rows.spans.size - 1]
  half_cells = 2 * top.start - (2 * bottom.start + rows.spans.size - 1)
  top.length == bottom.length > 0 and half_cells.abs() == 1
}

spec fn is_parallelogram(rows: Rows) -> Bool {
  rows.spans.size > 1 and have_one_length(rows) and (slant_by(rows, 1) or slant_by(rows, -1))
}

// Whether each row is drawn this many half cells to the right of the one above it.
spec fn slant_by(rows: Rows, half_cells: Int) -> Bool {
  every index, span in rows.spans {
    2 * (span.start - rows.spans[0].start) + index == half_cells * index
  }
}

// Whether the seams join the edges that were asked for, and no others.
internal spec fn joins_as_asked(seams: Seams, rows: Rows, wrap: Wrap) -> Bool {
  match seams {
    :open => false
    :hexagonal(_) => wrap is :all_edges
    :straight(Straight { width, shift }) => not (wrap is :all_edges and is_hexagon(rows))
      and (width is none) == (wrap is :top_bottom)
      and (shift is none) == (wrap is :left_right)
      and if shift is some(q) {
        half_cells = if fits_below(rows) { 0 } else if slant_by(rows, 1) { 1 } else { -1 }
        2 * q + rows.spans.size == half_cells * rows.spans.size
      }
  }
}
