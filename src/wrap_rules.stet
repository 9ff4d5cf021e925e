// Decides which shapes can wrap, and by which seams. All of this is in row coordinates.

import ./edges { Wrap, WrapError }
import ./honeycomb { Honeycomb, is_hexagon }
import ./orientation { Orientation }
import ./rows { Coordinate, Rows }
import ./seams { Seams }
import ./straight { Straight }

internal fn choose_seams(rows: Rows, wrap: Wrap, orientation: Orientation) -> Seams
    fails WrapError {
  claim succeeds == can_join(rows, wrap)
  claim if succeeds { result.fit(rows) and joins_as_asked(result, rows, wrap) }

  if rows.size == 0 { fail :no_cells }
  if Honeycomb.of(rows, orientation) is some(honeycomb) {
    if wrap is :all_edges and honeycomb.fills(rows) { return :hexagonal(honeycomb) }

    // A single cell is also a rectangle, so it's judged as one.
    if honeycomb.radius > 0 {
      if not honeycomb.fills(rows) { fail :hexagon_has_empty_rows }
      fail :hexagon_needs_all_edges
    }
  }

  :straight(Straight {
    width: if wrap is :top_bottom { none } else { common_width(rows) },
    shift: if wrap is :left_right { none } else { vertical_shift(rows) },
  })
}

fn common_width(rows: Rows) -> Coordinate fails WrapError {
  width = rows.spans[0].length
  if rows.spans.any(span => span.length != width) { fail :unequal_edges }
  width
}

fn vertical_shift(rows: Rows) -> Coordinate fails WrapError {
  height = rows.spans.size
  first = rows.spans[0]
  last = rows.spans[height - 1]
  if first.length != last.length or first.length == 0 { fail :unequal_edges }

  // Going straight down takes 1 off q for every two rows. The top row then has to come out half a
  // cell to one side of the bottom row.
  if height % 2 == 0 and first.start - height / 2 - last.start is -1..=0 { return -height / 2 }

  // A parallelogram repeats along its slant, which is to the southeast or the southwest. A single
  // row has no slant, and is a rectangle whose height is odd.
  if height > 1 and rows.spans.all(span => span.length == first.length) {
    if rows.spans.all(span => span.start == first.start) { return 0 }
    if every index, span in rows.spans { span.start == first.start - index } { return -height }
  }

  if height % 2 == 0 { fail :offset_edges }
  fail :misaligned_edges
}

// Whether the rows may be wrapped. This is the table in README.md.
internal spec fn can_join(rows: Rows, wrap: Wrap) -> Bool {
  joins_ends = fits_below(rows) or is_parallelogram(rows)
  rows.size > 0 and match wrap {
    :left_right => have_one_length(rows)
    :top_bottom => joins_ends
    :all_edges => is_hexagon(rows) or (have_one_length(rows) and joins_ends)
  }
}

spec fn have_one_length(rows: Rows) -> Bool {
  every span in rows.spans { span.length == rows.spans[0].length }
}

// Whether the top row, moved straight down, lies along the bottom one and half a cell to its side.
spec fn fits_below(rows: Rows) -> Bool {
  top = rows.spans.first() else return false
  bottom = rows.spans[rows.spans.size - 1]
  half_cells = 2 * top.start - (2 * bottom.start + rows.spans.size - 1)
  top.length == bottom.length > 0 and half_cells.abs() == 1
}

spec fn is_parallelogram(rows: Rows) -> Bool {
  rows.spans.size > 1 and have_one_length(rows) and (slant_by(rows, 1) or slant_by(rows, -1))
}

// Whether each row is drawn this many half cells to the right of the one above it.
spec fn slant_by(rows: Rows, half_cells: Int) -> Bool {
  every index, span in rows.spans {
    2 * (span.start - rows.spans[0].start) + index == half_cells * index
  }
}

// Whether the seams join the edges that were asked for, and no others.
internal spec fn joins_as_asked(seams: Seams, rows: Rows, wrap: Wrap) -> Bool {
  match seams {
    :open => false
    :hexagonal(_) => wrap is :all_edges
    :straight(Straight { width, shift }) => not (wrap is :all_edges and is_hexagon(rows))
      and (width is none) == (wrap is :top_bottom)
      and (shift is none) == (wrap is :left_right)
      and if shift is some(q) {
        half_cells = if fits_below(rows) { 0 } else if slant_by(rows, 1) { 1 } else { -1 }
        2 * q + rows.spans.size == half_cells * rows.spans.size
      }
  }
}
