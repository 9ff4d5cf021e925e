// Joins the opposite edges of a stack of rows. A wrapped map is one tile of a pattern that repeats
// without turning, and a cell in any other tile stands for the same cell in this one.

import ./hex { Hex }
import ./honeycomb { Honeycomb }
import ./rows { Coordinate, Rows }

// Says which edges of a map are joined.
pub type Wrap = left_right | top_bottom | all_edges

pub type WrapError = no_cells | unequal_edges | misaligned_edges

WrapError is Shown {
  fn text(self) -> Text {
    match self {
      :no_cells => "a shape with no cells has no edges to join"
      :unequal_edges => "the edges can't be joined, as the rows differ in length"
      :misaligned_edges => "the edges can't be joined, as their cells don't line up (an odd number of staggered rows or columns?)"
    }
  }
}

internal type Seams = open | straight(Straight) | hexagonal(Honeycomb)

// If there's a width, each row repeats after that many cells. If there's a shift, the top row
// repeats below the bottom one, with that added to its q.
internal data Straight { width: Coordinate?, shift: Coordinate? }

internal fn Seams.new(rows: Rows, wrap: Wrap) -> Seams fails WrapError {
  claim if succeeds { result.fit(rows) }

  if rows.size == 0 { fail :no_cells }
  if wrap is :all_edges and Honeycomb.of(rows) is some(honeycomb) { return :hexagonal(honeycomb) }
  :straight(Straight {
    width: if wrap is :top_bottom { none } else { common_width(rows) },
    shift: if wrap is :left_right { none } else { vertical_shift(rows) },
  })
}

fn common_width(rows: Rows) -> Coordinate fails WrapError {
  width = rows.spans[0].length
  if rows.spans.any(span => span.length != width) { fail :unequal_edges }
  width
}

fn vertical_shift(rows: Rows) -> Coordinate fails WrapError {
  height = rows.spans.size
  first = rows.spans[0]
  last = rows.spans[height - 1]
  if first.length != last.length or first.length == 0 { fail :unequal_edges }

  // Going straight down takes 1 off q for every two rows. The top row then has to come out half a
  // cell to one side of the bottom row.
  if height % 2 == 0 and first.start - height / 2 - last.start is -1..=0 { return -height / 2 }

  // A parallelogram repeats along its slant. A single row has no slant, and is a rectangle whose
  // height is odd.
  is_parallelogram =
    rows.spans.all(span => span.start == first.start and span.length == first.length)
  if height > 1 and is_parallelogram { return 0 }
  fail :misaligned_edges
}

// Returns the cell of the rows that this one is or stands for, if there is one.
internal fn Seams.locate(self, rows: Rows, cell: Hex) -> Hex? {
  proved require @fit(rows)

  claim never panics
  claim if result is some(home) { rows.holds(home) }

  if rows.has(cell) { cell } else { @fold(rows, cell) }
}

// Returns the cell of the rows that one outside them stands for, if there is one.
internal fn Seams.fold(self, rows: Rows, cell: Hex) -> Hex? {
  proved require @fit(rows)

  match self {
    :open => none
    :straight(straight) => straight.fold(rows, cell)
    :hexagonal(honeycomb) => honeycomb.fold(cell)
  }
}

// This works in i128, so that any Hex can be looked up.
fn Straight.fold(self, rows: Rows, cell: Hex) -> Hex? {
  proved require @fits(rows)

  claim never panics

  var q = i128(cell.q), index = i128(cell.r) - rows.top
  if @shift is some(shift) {
    q -= index.floor_div(rows.spans.size) * shift
    index = index.floor_mod(rows.spans.size)
  }

  if not (0 <= index < rows.spans.size) { return none }
  span = rows.spans[Int(index)]
  along = if @width is some(width) { (q - span.start).floor_mod(width) } else { q - span.start }
  if not (0 <= along < span.length) { return none }
  Hex(span.start + Int(along), rows.top + Int(index))
}

// Returns the shortest offset that leads to the same place as one between two cells of the rows. A
// tie goes to the way that crosses no seam, so the way back is always the same one in reverse.
internal fn Seams.shortest(self, rows: Rows, offset: Hex) -> Hex {
  match self {
    :open => offset
    :straight(straight) => straight.shortest(rows, offset)
    :hexagonal(honeycomb) => honeycomb.fold(honeycomb.center.plus(offset)).minus(honeycomb.center)
  }
}

fn Straight.shortest(self, rows: Rows, offset: Hex) -> Hex {
  direct = @most_upright(offset)
  shift = @shift else return direct
  laps = offset.r.sign()
  around = @most_upright(offset.minus(Hex(laps * shift, laps * rows.spans.size)))
  if around.length() < direct.length() { around } else { direct }
}

// Takes whole widths off an offset, until it points as nearly straight up or down as it can.
fn Straight.most_upright(self, offset: Hex) -> Hex {
  width = @width else return offset
  half_cells = 2 * offset.q + offset.r
  if half_cells.abs() <= width { return offset }
  laps = half_cells.sign() * ((half_cells.abs() + width - 1) / (2 * width))
  Hex(offset.q - laps * width, offset.r)
}

// Whether the joined edges meet cell for cell.
internal spec fn Seams.fit(self, rows: Rows) -> Bool {
  match self {
    :open => true
    :straight(straight) => straight.fits(rows)
    :hexagonal(honeycomb) => honeycomb.fits(rows)
  }
}

spec fn Straight.fits(self, rows: Rows) -> Bool {
  (if @width is some(width) {
    width > 0 and every span in rows.spans { span.length == width }
  })
    and if @shift is some(shift) {
      rows.spans.size > 0
        and rows.spans[0].length == rows.spans[rows.spans.size - 1].length
        and -1 <= rows.spans[0].start + shift - rows.spans[rows.spans.size - 1].start <= 0
    }
}

internal proof fn Seams.leads_back(self, rows: Rows, from: Hex, step: Hex, to: Hex) {
  require @fit(rows), rows.holds(from), step.length() == 1, @locate(rows, from.plus(step)) == to

  claim @locate(rows, to.minus(step)) == from

  if not rows.holds(from.plus(step)) {
    match self {
      :open => {}
      :straight(straight) => straight.leads_back(rows, from, step, to)
      :hexagonal(honeycomb) => honeycomb.leads_back(rows, from, step, to)
    }
  }
}

proof fn Straight.leads_back(self, rows: Rows, from: Hex, step: Hex, to: Hex) {
  require @fits(rows), rows.holds(from), step.length() == 1, @fold(rows, from.plus(step)) == to

  claim @fold(rows, to.minus(step)) == from
  claim if rows.holds(to.minus(step)) { to.minus(step) == from }
}
