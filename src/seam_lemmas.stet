// Why a step across a seam leads back, and why a lookup or an offset wraps to the right cell.

part of seams

internal proof fn Seams.leads_back(self, rows: Rows, from: Hex, step: Hex, to: Hex) {
  require @fit(rows), rows.holds(from), step.length() == 1, @locate(rows, from.plus(step)) == to

  claim @locate(rows, to.minus(step)) == from

  if not rows.holds(from.plus(step)) {
    match self {
      :open => {}
      :straight(straight) => straight.leads_back(rows, from, step, to)
      :hexagonal(honeycomb) => honeycomb.leads_back(rows, from, step, to)
    }
  }
}

proof fn Straight.leads_back(self, rows: Rows, from: Hex, step: Hex, to: Hex) {
  require @fits(rows), rows.holds(from), step.length() == 1, @fold(rows, from.plus(step)) == to

  claim @fold(rows, to.minus(step)) == from
  claim if rows.holds(to.minus(step)) { to.minus(step) == from }

  // The way back crosses the same laps in reverse.
  @periods(rows).reverse(from.q + step.q - to.q, from.r + step.r - to.r)
  Seams.straight(self).folds_home(rows, to.minus(step), from)
  @folds_home(rows, from, from, Laps { across: 0, down: 0 })
}

proof fn Seams.folds_home(self, rows: Rows, cell: Hex, home: Hex) {
  require @fit(rows), rows.holds(home), @is_same_place(rows, cell, home)

  claim if rows.holds(cell) { cell == home } else { @fold(rows, cell) == home }

  match self {
    :open => {}
    :straight(straight) => {
      prove every laps: Laps {
        if straight.periods(rows).come_to(laps, cell.q - home.q, cell.r - home.r) {
          straight.fold(rows, cell) == home
        }
      } by {
        straight.folds_home(rows, cell, home, laps)
      }

      prove if rows.holds(cell) { straight.fold(rows, cell) == cell } by {
        straight.folds_home(rows, cell, cell, Laps { across: 0, down: 0 })
      }
    }
    :hexagonal(honeycomb) => {
      folded = honeycomb.fold(cell)
      honeycomb.periods()
        .subtract(cell.q - home.q, cell.r - home.r, cell.q - folded.q, cell.r - folded.r)
      honeycomb.copies_are_apart(folded.q - home.q, folded.r - home.r)
      honeycomb.copies_are_apart(cell.q - home.q, cell.r - home.r)
    }
  }
}

proof fn Straight.folds_home(self, rows: Rows, cell: Hex, home: Hex, laps: Laps) {
  require @fits(rows), rows.holds(home)
  require @periods(rows).come_to(laps, cell.q - home.q, cell.r - home.r)

  claim @fold(rows, cell) == home

  if @shift is not none {
    division_is_unique(cell.r - rows.top, rows.spans.size, laps.down, home.r - rows.top)
  }

  if @width is some(width) {
    along = home.q - rows.spans[home.r - rows.top].start
    division_is_unique(laps.across * width + along, width, laps.across, along)
  }
}

proof fn division_is_unique(total: Int, divisor: Int, quotient: Int, left: Int) {
  require 0 <= left < divisor, total == quotient * divisor + left

  claim total.floor_div(divisor) == quotient and total.floor_mod(divisor) == left
}

// Going over the top or the bottom more than once, or the wrong way, never shortens an offset.
proof fn one_lap_is_enough(q: Int, r: Int, shift: Int, height: Int, laps: Int) {
  spec once = if r > 0 { 1 } else if r < 0 { -1 } else { 0 }

  require r.abs() < height, shift == 0 or 2 * shift == -height or shift == -height

  claim reach(q - laps * shift, r - laps * height)
    >= min(reach(q, r), reach(q - once * shift, r - once * height))
}
