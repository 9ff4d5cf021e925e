// Wraps a shape by joining its sides, its top and bottom, or both. Its copies then lie side by
// side, or one below another. All of this is in row coordinates.

import ./hex { Hex, reach }
import ./periods { Laps, Periods }
import ./rows { Coordinate, Rows, limit }
import ./tiling { Tiling }

// If there's a width, each row repeats after that many cells. If there's a shift, the top row
// repeats below the bottom one, with that added to its q.
internal data Straight { width: Coordinate?, shift: Coordinate? }

// Returns the cell of the rows that this one stands for, if there is one. It works in i128, so that
// any Hex can be looked up.
internal fn Straight.fold(self, rows: Rows, cell: Hex) -> Hex? {
  proved require @fits(rows)

  claim never panics
  claim if result is some(home) {
    rows.holds(home) and @periods(rows).make_up(cell.q - home.q, cell.r - home.r)
  }

  var q = i128(cell.q), index = i128(cell.r) - rows.top
  if @shift is some(shift) {
    q -= index.floor_div(rows.spans.size) * shift
    index = index.floor_mod(rows.spans.size)
  }

  if not (0 <= index < rows.spans.size) { return none }
  span = rows.spans[Int(index)]
  along = if @width is some(width) { (q - span.start).floor_mod(width) } else { q - span.start }
  if not (0 <= along < span.length) { return none }
  proof @periods(rows).go_around(
    if @width is some(width) { (q - span.start).floor_div(width) } else { 0 },
    (cell.r - rows.top).floor_div(rows.spans.size),
  )

  Hex(span.start + Int(along), rows.top + Int(index))
}

// Returns the shortest offset that leads to the same place, as `Seams.shortest` describes.
internal fn Straight.shortest(self, rows: Rows, offset: Hex) -> Hex {
  proved require @fits(rows), is_within(rows, offset)

  claim never panics
  claim @periods(rows).is_shortest(result, offset)

  direct = @most_upright(offset)
  proof @periods(rows).go_around(@widths_in(offset.q - direct.q), 0)
  shift = @shift else return direct
  laps = offset.r.sign()
  around = @most_upright(offset.minus(Hex(laps * shift, laps * rows.spans.size)))
  proof @periods(rows).go_around(@widths_in(offset.q - laps * shift - around.q), laps)
  prove every way: Laps {
    q = offset.q - way.across * (@width else 0)
    reach(q - way.down * shift, offset.r - way.down * rows.spans.size)
      >= min(reach(direct.q, direct.r), reach(around.q, around.r))
  } by {
    one_lap_is_enough(
      offset.q - way.across * (@width else 0),
      offset.r,
      shift,
      rows.spans.size,
      way.down,
    )
  }

  if around.length() < direct.length() { around } else { direct }
}

// Takes whole widths off an offset, until it points as nearly straight up or down as it can.
fn Straight.most_upright(self, offset: Hex) -> Hex {
  proved require (@width else 1) > 0, offset.q.abs() <= 4 * limit, offset.r.abs() <= 2 * limit

  claim never panics
  claim result.r == offset.r
    and offset.q - result.q == @widths_in(offset.q - result.q) * (@width else 0)
  claim every way: Laps {
    reach(result.q, result.r) <= reach(offset.q - way.across * (@width else 0), offset.r)
  }

  width = @width else return offset
  half_cells = 2 * offset.q + offset.r
  if half_cells.abs() <= width { return offset }
  laps = half_cells.sign() * ((half_cells.abs() + width - 1) / (2 * width))
  Hex(offset.q - laps * width, offset.r)
}

internal fn Straight.tiling(self, rows: Rows) -> Tiling {
  // With all the edges joined, whole laps can bring an offset's r under the height, and then its q
  // under the width. It takes at most a step for each of those, which gives `farthest`. That
  // needn't be tight, as it only lets a huge circle skip its search.
  Tiling {
    width: @width.map(cells => Int(cells)),
    down: @shift.map(q => Hex(q, rows.spans.size)),
    farthest: if @width is some(cells) and @shift is not none {
      cells + rows.spans.size
    } else {
      none
    },
  }
}

spec fn Straight.widths_in(self, q: Int) -> Int {
  if @width is some(width) and width > 0 { q / width } else { 0 }
}

// Whether an offset is short enough to be between two cells of the rows.
internal spec fn is_within(rows: Rows, offset: Hex) -> Bool {
  offset.r.abs() < rows.spans.size and offset.q.abs() <= 3 * limit
}

internal spec fn Straight.periods(self, rows: Rows) -> Periods {
  Periods {
    across: Hex(@width else 0, 0),
    down: if @shift is some(shift) { Hex(shift, rows.spans.size) } else { Hex(0, 0) },
  }
}

// Whether the joined edges meet cell for cell.
internal spec fn Straight.fits(self, rows: Rows) -> Bool {
  (if @width is some(width) {
    width > 0 and every span in rows.spans { span.length == width }
  })
    and if @shift is some(shift) {
      rows.spans.size > 0
        and (shift == 0 or 2 * shift == -rows.spans.size or shift == -rows.spans.size)
        and rows.spans[0].length == rows.spans[rows.spans.size - 1].length
        and -1 <= rows.spans[0].start + shift - rows.spans[rows.spans.size - 1].start <= 0
    }
}

internal proof fn Straight.leads_back(self, rows: Rows, from: Hex, step: Hex, to: Hex) {
  require @fits(rows), rows.holds(from), step.length() == 1, @fold(rows, from.plus(step)) == to

  claim @fold(rows, to.minus(step)) == from
  claim if rows.holds(to.minus(step)) { to.minus(step) == from }

  // The way back crosses the same laps in reverse.
  @periods(rows).reverse(from.q + step.q - to.q, from.r + step.r - to.r)
  @folds_home(rows, to.minus(step), from)
  @folds_laps_home(rows, from, from, Laps { across: 0, down: 0 })
}

internal proof fn Straight.folds_home(self, rows: Rows, cell: Hex, home: Hex) {
  require @fits(rows), rows.holds(home), @periods(rows).make_up(cell.q - home.q, cell.r - home.r)

  claim if rows.holds(cell) { cell == home } else { @fold(rows, cell) == home }

  prove every laps: Laps {
    if @periods(rows).come_to(laps, cell.q - home.q, cell.r - home.r) { @fold(rows, cell) == home }
  } by {
    @folds_laps_home(rows, cell, home, laps)
  }

  // A cell that's inside also folds to itself, so it's its own home.
  prove if rows.holds(cell) { @fold(rows, cell) == cell } by {
    @folds_laps_home(rows, cell, cell, Laps { across: 0, down: 0 })
  }
}

proof fn Straight.folds_laps_home(self, rows: Rows, cell: Hex, home: Hex, laps: Laps) {
  require @fits(rows), rows.holds(home)
  require @periods(rows).come_to(laps, cell.q - home.q, cell.r - home.r)

  claim @fold(rows, cell) == home

  if @shift is not none {
    division_is_unique(cell.r - rows.top, rows.spans.size, laps.down, home.r - rows.top)
  }

  if @width is some(width) {
    along = home.q - rows.spans[home.r - rows.top].start
    division_is_unique(laps.across * width + along, width, laps.across, along)
  }
}

proof fn division_is_unique(total: Int, divisor: Int, quotient: Int, left: Int) {
  require 0 <= left < divisor, total == quotient * divisor + left

  claim total.floor_div(divisor) == quotient and total.floor_mod(divisor) == left
}

// Going over the top or the bottom more than once, or the wrong way, never shortens an offset.
proof fn one_lap_is_enough(q: Int, r: Int, shift: Int, height: Int, laps: Int) {
  spec once = if r > 0 { 1 } else if r < 0 { -1 } else { 0 }

  require r.abs() < height, shift == 0 or 2 * shift == -height or shift == -height

  claim reach(q - laps * shift, r - laps * height)
    >= min(reach(q, r), reach(q - once * shift, r - once * height))
}
