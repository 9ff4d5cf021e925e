// Joins the opposite edges of a stack of rows. A wrapped map is one tile of a pattern that repeats
// without turning, and a cell in any other tile stands for the same cell in this one. All of this
// is in row coordinates, and wrap_rules.stet decides which seams a shape gets.

import ./edges { Wrap }
import ./hex { Hex, reach }
import ./honeycomb { Honeycomb }
import ./periods { Periods }
import ./rows { Rows }
import ./straight { Straight, is_within }
import ./tiling { Tiling }

internal type Seams = open | straight(Straight) | hexagonal(Honeycomb)

// Says which edges of the rows are joined, if any are.
internal fn Seams.wrap(self) -> Wrap? {
  match self {
    :open => none
    :straight(Straight { shift: none, .. }) => :left_right
    :straight(Straight { width: none, .. }) => :top_bottom
    :straight(_) | :hexagonal(_) => :all_edges
  }
}

// Returns the cell of the rows that this one is or stands for, if there is one.
internal fn Seams.locate(self, rows: Rows, cell: Hex) -> Hex? {
  proved require @fit(rows)

  claim never panics
  claim if result is some(home) { rows.holds(home) and @is_same_place(rows, cell, home) }
  claim every home: Hex {
    if rows.holds(home) and @is_same_place(rows, cell, home) { result == home }
  } by {
    @folds_home(rows, cell, home)
  }

  if rows.has(cell) { cell } else { @fold(rows, cell) }
}

// Returns the cell of the rows that one outside them stands for, if there is one.
internal fn Seams.fold(self, rows: Rows, cell: Hex) -> Hex? {
  proved require @fit(rows)

  match self {
    :open => none
    :straight(straight) => straight.fold(rows, cell)
    :hexagonal(honeycomb) => honeycomb.fold(cell)
  }
}

internal fn Seams.tiling(self, rows: Rows) -> Tiling {
  match self {
    :open => Tiling {}
    :straight(straight) => straight.tiling(rows)
    :hexagonal(honeycomb) => honeycomb.tiling(rows)
  }
}

// Returns the shortest offset that leads to the same place as one between two cells of the rows. A
// tie goes to the more upright way around the sides, and otherwise to the one that crosses no seam,
// so the way back is always the same one in reverse.
internal fn Seams.shortest(self, rows: Rows, offset: Hex) -> Hex {
  proved require @fit(rows), is_within(rows, offset)

  claim never panics
  claim @periods(rows).is_shortest(result, offset) by {
    if self is :hexagonal(honeycomb) { honeycomb.inside_is_shortest(result, offset) }
  }

  claim reach(result.q, result.r) <= reach(offset.q, offset.r)

  match self {
    :open => offset
    :straight(straight) => straight.shortest(rows, offset)
    :hexagonal(honeycomb) => honeycomb.fold(honeycomb.center.plus(offset)).minus(honeycomb.center)
  }
}

// Whether two cells of the plane are the same cell of the repeating pattern.
internal spec fn Seams.is_same_place(self, rows: Rows, a: Hex, b: Hex) -> Bool {
  @periods(rows).make_up(a.q - b.q, a.r - b.r)
}

internal spec fn Seams.periods(self, rows: Rows) -> Periods {
  match self {
    :open => Periods { across: Hex(0, 0), down: Hex(0, 0) }
    :straight(straight) => straight.periods(rows)
    :hexagonal(honeycomb) => honeycomb.periods()
  }
}

// Whether the joined edges meet cell for cell.
internal spec fn Seams.fit(self, rows: Rows) -> Bool {
  match self {
    :open => true
    :straight(straight) => straight.fits(rows)
    :hexagonal(honeycomb) => honeycomb.fits(rows)
  }
}

internal proof fn Seams.leads_back(self, rows: Rows, from: Hex, step: Hex, to: Hex) {
  require @fit(rows), rows.holds(from), step.length() == 1, @locate(rows, from.plus(step)) == to

  claim @locate(rows, to.minus(step)) == from

  if not rows.holds(from.plus(step)) {
    match self {
      :open => {}
      :straight(straight) => straight.leads_back(rows, from, step, to)
      :hexagonal(honeycomb) => honeycomb.leads_back(rows, from, step, to)
    }
  }
}

proof fn Seams.folds_home(self, rows: Rows, cell: Hex, home: Hex) {
  require @fit(rows), rows.holds(home), @is_same_place(rows, cell, home)

  claim if rows.holds(cell) { cell == home } else { @fold(rows, cell) == home }

  match self {
    :open => {}
    :straight(straight) => straight.folds_home(rows, cell, home)
    :hexagonal(honeycomb) => honeycomb.folds_home(rows, cell, home)
  }
}
