// Joins the opposite edges of a stack of rows. A wrapped map is one tile of a pattern that repeats
// without turning, and a cell in any other tile stands for the same cell in this one.

import ./hex { Hex, reach }
import ./honeycomb { Honeycomb, is_hexagon }
import ./orientation { Orientation }
import ./periods { Periods }
import ./rows { Coordinate, Rows }
import ./straight { Straight, is_within }
import ./tiling { Tiling }

// Says which edges of a map are joined.
pub type Wrap = left_right | top_bottom | all_edges

// Edges whose cells don't line up are `misaligned_edges` if there's an odd number of staggered rows
// or columns, and otherwise `offset_edges`. A hexagon of more than one cell has the last two cases.
pub type WrapError =
  | no_cells
  | unequal_edges
  | misaligned_edges
  | offset_edges
  | hexagon_needs_all_edges
  | hexagon_has_empty_rows

WrapError is Shown {
  fn text(self) -> Text {
    match self {
      :no_cells => "a shape with no cells has no edges to join"
      :unequal_edges => "the edges can't be joined, as the rows differ in length"
      :misaligned_edges => "the edges can't be joined, as their cells don't line up (an odd number of staggered rows or columns?)"
      :offset_edges => "the edges can't be joined, as their cells don't line up"
      :hexagon_needs_all_edges => "a hexagon only wraps with all its edges joined"
      :hexagon_has_empty_rows =>
        "a hexagon only wraps with all its edges joined, and with no empty row above or below it"
    }
  }
}

internal type Seams = open | straight(Straight) | hexagonal(Honeycomb)

internal fn Seams.new(rows: Rows, wrap: Wrap, orientation: Orientation) -> Seams fails WrapError {
  claim succeeds == can_join(rows, wrap)
  claim if succeeds { result.fit(rows) and result.join(rows, wrap) }

  if rows.size == 0 { fail :no_cells }
  if Honeycomb.of(rows, orientation) is some(honeycomb) {
    if wrap is :all_edges and honeycomb.fills(rows) { return :hexagonal(honeycomb) }

    // A single cell is also a rectangle, so it's judged as one.
    if honeycomb.radius > 0 {
      if not honeycomb.fills(rows) { fail :hexagon_has_empty_rows }
      fail :hexagon_needs_all_edges
    }
  }

  :straight(Straight {
    width: if wrap is :top_bottom { none } else { common_width(rows) },
    shift: if wrap is :left_right { none } else { vertical_shift(rows) },
  })
}

fn common_width(rows: Rows) -> Coordinate fails WrapError {
  width = rows.spans[0].length
  if rows.spans.any(span => span.length != width) { fail :unequal_edges }
  width
}

fn vertical_shift(rows: Rows) -> Coordinate fails WrapError {
  height = rows.spans.size
  first = rows.spans[0]
  last = rows.spans[height - 1]
  if first.length != last.length or first.length == 0 { fail :unequal_edges }

  // Going straight down takes 1 off q for every two rows. The top row then has to come out half a
  // cell to one side of the bottom row.
  if height % 2 == 0 and first.start - height / 2 - last.start is -1..=0 { return -height / 2 }

  // A parallelogram repeats along its slant, which is to the southeast or the southwest. A single
  // row has no slant, and is a rectangle whose height is odd.
  if height > 1 and rows.spans.all(span => span.length == first.length) {
    if rows.spans.all(span => span.start == first.start) { return 0 }
    if every index, span in rows.spans { span.start == first.start - index } { return -height }
  }

  if height % 2 == 0 { fail :offset_edges }
  fail :misaligned_edges
}

// Says which edges of the rows are joined, if any are.
internal fn Seams.wrap(self) -> Wrap? {
  match self {
    :open => none
    :straight(Straight { shift: none, .. }) => :left_right
    :straight(Straight { width: none, .. }) => :top_bottom
    :straight(_) | :hexagonal(_) => :all_edges
  }
}

// Returns the cell of the rows that this one is or stands for, if there is one.
internal fn Seams.locate(self, rows: Rows, cell: Hex) -> Hex? {
  proved require @fit(rows)

  claim never panics
  claim if result is some(home) { rows.holds(home) and @is_same_place(rows, cell, home) }
  claim every home: Hex {
    if rows.holds(home) and @is_same_place(rows, cell, home) { result == home }
  } by {
    @folds_home(rows, cell, home)
  }

  if rows.has(cell) { cell } else { @fold(rows, cell) }
}

// Returns the cell of the rows that one outside them stands for, if there is one.
internal fn Seams.fold(self, rows: Rows, cell: Hex) -> Hex? {
  proved require @fit(rows)

  match self {
    :open => none
    :straight(straight) => straight.fold(rows, cell)
    :hexagonal(honeycomb) => honeycomb.fold(cell)
  }
}

internal fn Seams.tiling(self, rows: Rows) -> Tiling {
  match self {
    :open => Tiling {}
    :straight(straight) => straight.tiling(rows)
    :hexagonal(honeycomb) => honeycomb.tiling(rows)
  }
}

// Returns the shortest offset that leads to the same place as one between two cells of the rows. A
// tie goes to the more upright way around the sides, and otherwise to the one that crosses no seam,
// so the way back is always the same one in reverse.
internal fn Seams.shortest(self, rows: Rows, offset: Hex) -> Hex {
  proved require @fit(rows), is_within(rows, offset)

  claim never panics
  claim @periods(rows).is_shortest(result, offset) by {
    if self is :hexagonal(honeycomb) { honeycomb.inside_is_shortest(result, offset) }
  }

  claim reach(result.q, result.r) <= reach(offset.q, offset.r)

  match self {
    :open => offset
    :straight(straight) => straight.shortest(rows, offset)
    :hexagonal(honeycomb) => honeycomb.fold(honeycomb.center.plus(offset)).minus(honeycomb.center)
  }
}

// Whether two cells of the plane are the same cell of the repeating pattern.
internal spec fn Seams.is_same_place(self, rows: Rows, a: Hex, b: Hex) -> Bool {
  @periods(rows).make_up(a.q - b.q, a.r - b.r)
}

internal spec fn Seams.periods(self, rows: Rows) -> Periods {
  match self {
    :open => Periods { across: Hex(0, 0), down: Hex(0, 0) }
    :straight(straight) => straight.periods(rows)
    :hexagonal(honeycomb) => honeycomb.periods()
  }
}

// Whether the rows may be wrapped. This is the table in README.md.
internal spec fn can_join(rows: Rows, wrap: Wrap) -> Bool {
  joins_ends = fits_below(rows) or is_parallelogram(rows)
  rows.size > 0 and match wrap {
    :left_right => have_one_length(rows)
    :top_bottom => joins_ends
    :all_edges => is_hexagon(rows) or (have_one_length(rows) and joins_ends)
  }
}

spec fn have_one_length(rows: Rows) -> Bool {
  every span in rows.spans { span.length == rows.spans[0].length }
}

// Whether the top row, moved straight down, lies along the bottom one and half a cell to its side.
spec fn fits_below(rows: Rows) -> Bool {
  top = rows.spans.first() else return false
  bottom = rows.spans[rows.spans.size - 1]
  half_cells = 2 * top.start - (2 * bottom.start + rows.spans.size - 1)
  top.length == bottom.length > 0 and half_cells.abs() == 1
}

spec fn is_parallelogram(rows: Rows) -> Bool {
  rows.spans.size > 1 and have_one_length(rows) and (slant_by(rows, 1) or slant_by(rows, -1))
}

// Whether each row is drawn this many half cells to the right of the one above it.
spec fn slant_by(rows: Rows, half_cells: Int) -> Bool {
  every index, span in rows.spans {
    2 * (span.start - rows.spans[0].start) + index == half_cells * index
  }
}

// Whether these seams join the edges that were asked for, and no others.
internal spec fn Seams.join(self, rows: Rows, wrap: Wrap) -> Bool {
  match self {
    :open => false
    :hexagonal(_) => wrap is :all_edges
    :straight(Straight { width, shift }) => not (wrap is :all_edges and is_hexagon(rows))
      and (width is none) == (wrap is :top_bottom)
      and (shift is none) == (wrap is :left_right)
      and if shift is some(q) {
        half_cells = if fits_below(rows) { 0 } else if slant_by(rows, 1) { 1 } else { -1 }
        2 * q + rows.spans.size == half_cells * rows.spans.size
      }
  }
}

// Whether the joined edges meet cell for cell.
internal spec fn Seams.fit(self, rows: Rows) -> Bool {
  match self {
    :open => true
    :straight(straight) => straight.fits(rows)
    :hexagonal(honeycomb) => honeycomb.fits(rows)
  }
}

internal proof fn Seams.leads_back(self, rows: Rows, from: Hex, step: Hex, to: Hex) {
  require @fit(rows), rows.holds(from), step.length() == 1, @locate(rows, from.plus(step)) == to

  claim @locate(rows, to.minus(step)) == from

  if not rows.holds(from.plus(step)) {
    match self {
      :open => {}
      :straight(straight) => straight.leads_back(rows, from, step, to)
      :hexagonal(honeycomb) => honeycomb.leads_back(rows, from, step, to)
    }
  }
}

proof fn Seams.folds_home(self, rows: Rows, cell: Hex, home: Hex) {
  require @fit(rows), rows.holds(home), @is_same_place(rows, cell, home)

  claim if rows.holds(cell) { cell == home } else { @fold(rows, cell) == home }

  match self {
    :open => {}
    :straight(straight) => straight.folds_home(rows, cell, home)
    :hexagonal(honeycomb) => honeycomb.folds_home(rows, cell, home)
  }
}
