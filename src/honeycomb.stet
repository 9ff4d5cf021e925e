// Wraps a hexagon. Its copies fit together as the cells themselves do, six around each one, so
// every side is joined to the opposite one.

import ./hex { Hex, reach, steps_between }
import ./orientation { Orientation }
import ./periods { Laps, Periods }
import ./rows { Count, Rows, Span, limit }
import ./tiling { Tiling }

// The copies can fit in two ways, which are mirror images, and on the map every hexagon takes the
// same one. A Honeycomb is in row coordinates, so if the map is by columns, it takes the other.
internal data Honeycomb { center: Hex, radius: Count, orientation: Orientation }
  where -limit <= center.q <= limit and -limit <= center.r <= limit

// Returns none unless the rows are a hexagon, which may be centered anywhere.
internal fn Honeycomb.of(rows: Rows, orientation: Orientation) -> Honeycomb? {
  claim (result is not none) == is_hexagon(rows)
  claim if result is some(honeycomb) {
    honeycomb.fits(rows) and honeycomb.orientation == orientation
  }

  if not spell_a_hexagon(rows.spans) { return none }
  radius = rows.spans.size / 2
  Honeycomb { center: Hex(rows.spans[0].start, rows.top + radius), radius, orientation }
}

// Whether each span is a row of one hexagon, from its top to its bottom.
internal fn spell_a_hexagon(spans: [Span]) -> Bool {
  if spans.size % 2 == 0 { return false }
  radius = spans.size / 2
  for index, span in spans {
    if span.start != spans[0].start - min(index, radius) { return false }
    if span.length != spans.size - (index - radius).abs() { return false }
  }

  true
}

// Returns the cell of the hexagon that this one stands for.
internal fn Honeycomb.fold(self, cell: Hex) -> Hex {
  claim never panics
  claim reach(result.q - @center.q, result.r - @center.r) <= @radius
  claim if reach(cell.q - @center.q, cell.r - @center.r) <= @radius + 1 {
    @is_period(cell.q - result.q, cell.r - result.r)
  }

  claim @periods().make_up(cell.q - result.q, cell.r - result.r)

  q = i128(cell.q) - @center.q
  r = i128(cell.r) - @center.r

  // Most lookups are a single step over the edge, and need no division.
  is_near = max(max(q.abs(), r.abs()), (q + r).abs()) <= @radius + 1
  near = if is_near { Hex(Int(q), Int(r)) } else { @brought_near(q, r) }
  inside = @shortest(near)
  proof @nearest_copies_repeat(inside.q - near.q, inside.r - near.r)
  proof @periods().subtract(q - near.q, r - near.r, inside.q - near.q, inside.r - near.r)
  @center.plus(inside)
}

// Takes whole copies of the hexagon off an offset, to leave one of at most `2 * radius + 1` steps.
fn Honeycomb.brought_near(self, q: i128, r: i128) -> Hex {
  require -(1 << 64) <= q <= 1 << 64, -(1 << 64) <= r <= 1 << 64

  claim never panics
  claim reach(result.q, result.r) <= 2 * @radius + 1
  claim @periods().make_up(q - result.q, r - result.r)

  // This solves `(q, r) == x * a + y * b`, and rounds x and y to the nearest whole numbers.
  a = @period()
  b = a.rotated()
  area = i128(a.q) * b.r - i128(a.r) * b.q
  x = (q * b.r - r * b.q + area / 2).floor_div(area)
  y = (r * a.q - q * a.r + area / 2).floor_div(area)
  proof remainder_is_near(@radius, @rise(), q, r, x, y)
  proof @periods().go_around(x, y)
  Hex(Int(q - x * a.q - y * b.q), Int(r - x * a.r - y * b.r))
}

// Returns the shortest offset that leads to the same cell, given one of at most `2 * radius + 1`
// steps. Such an offset ends in the hexagon itself or in one of the six copies around it.
fn Honeycomb.shortest(self, offset: Hex) -> Hex {
  proved require reach(offset.q, offset.r) <= 2 * @radius + 1

  claim never panics
  claim reach(result.q, result.r) <= @radius
  claim @is_period(offset.q - result.q, offset.r - result.r)

  if offset.length() <= @radius { return offset }
  for turns in 0..6 {
    inside = offset.minus(@period().rotated(turns))
    if inside.length() <= @radius { return inside }
  }

  panic("{offset} is beyond the six nearest copies of the hexagon")
}

// Returns the offset to one of the six nearest copies. Turning it gives the others.
fn Honeycomb.period(self) -> Hex { Hex(2 * @radius + 1, -@rise()) }

// Returns how many rows higher the copy to the east is.
fn Honeycomb.rise(self) -> Int {
  if @orientation is :by_columns { @radius + 1 } else { @radius }
}

// A row of the plane passes every cell of a hexagon before it repeats, so the hexagon is a tiling
// of one row. Any cell could be its center, so no two are more than `radius` steps apart.
internal fn Honeycomb.tiling(self, rows: Rows) -> Tiling {
  Tiling { width: rows.size, down: @one_row_down(), farthest: @radius }
}

// Returns the offset to a copy that's one row lower.
fn Honeycomb.one_row_down(self) -> Hex {
  // One period goes up by `radius` rows and the next one clockwise goes down by `radius + 1`, so
  // together they go one row down. The mirror way, they go one row up, and have to be reversed.
  both = @period().plus(@period().rotated())
  if both.r > 0 { both } else { both.rotated(3) }
}

internal spec fn Honeycomb.periods(self) -> Periods {
  long = 2 * @radius + 1
  Periods { across: Hex(long, -@rise()), down: Hex(@rise(), long - @rise()) }
}

// Whether an offset is that of the hexagon itself or of one of the six nearest copies.
spec fn Honeycomb.is_period(self, q: Int, r: Int) -> Bool {
  long = 2 * @radius + 1
  rise = @rise()
  (q == 0 and r == 0)
    or (q == long and r == -rise)
    or (q == -long and r == rise)
    or (q == rise and r == long - rise)
    or (q == -rise and r == rise - long)
    or (q == rise - long and r == long)
    or (q == long - rise and r == -long)
}

// Whether the rows grow by a cell at a time to the middle one, and then shrink again.
internal spec fn is_hexagon(rows: Rows) -> Bool {
  radius = rows.spans.size / 2
  rows.spans.size % 2 == 1 and every index, span in rows.spans {
    span.start == rows.spans[0].start - min(index, radius)
      and span.length == radius + 1 + min(index, 2 * radius - index)
  }
}

internal spec fn Honeycomb.fits(self, rows: Rows) -> Bool {
  rows.spans.size == 2 * @radius + 1
    and @center.r == rows.top + @radius
    and every index, span in rows.spans {
      span.start == @center.q - min(index, @radius)
        and span.length == rows.spans.size - (index - @radius).abs()
    }
}

internal proof fn Honeycomb.leads_back(self, rows: Rows, from: Hex, step: Hex, to: Hex) {
  require @fits(rows), rows.holds(from), step.length() == 1, @fold(from.plus(step)) == to

  claim @fold(to.minus(step)) == from
  claim if rows.holds(to.minus(step)) { to.minus(step) == from }
}

internal proof fn Honeycomb.folds_home(self, rows: Rows, cell: Hex, home: Hex) {
  require @fits(rows), rows.holds(home), @periods().make_up(cell.q - home.q, cell.r - home.r)

  claim if rows.holds(cell) { cell == home } else { @fold(cell) == home }

  folded = @fold(cell)
  @periods().subtract(cell.q - home.q, cell.r - home.r, cell.q - folded.q, cell.r - folded.r)
  @copies_are_apart(folded.q - home.q, folded.r - home.r)
  @copies_are_apart(cell.q - home.q, cell.r - home.r)  // So a cell that's inside is its own home.
}

proof fn Honeycomb.nearest_copies_repeat(self, q: Int, r: Int) {
  require @is_period(q, r)

  claim @periods().make_up(q, r)

  @periods().go_around(0, 0)
  @periods().go_around(1, 0)
  @periods().go_around(0, 1)
  @periods().go_around(-1, 1)
  @periods().go_around(-1, 0)
  @periods().go_around(0, -1)
  @periods().go_around(1, -1)
}

// Swapping q and r turns one way of fitting the copies into the other.
internal proof fn Honeycomb.mirrors(self, other: Honeycomb, q: Int, r: Int) {
  require other.radius == @radius, other.orientation != @orientation

  claim if @periods().make_up(q, r) { other.periods().make_up(r, q) }

  prove every laps: Laps {
    if @periods().come_to(laps, q, r) { other.periods().make_up(r, q) }
  } by {
    other.periods().go_around(-laps.across, laps.across + laps.down)
  }
}

// Rows that have just a hexagon's cells are that hexagon's rows, with only empty ones beyond them.
internal proof fn a_hexagon_settles_its_rows(rows: Rows, center: Hex, radius: Count) {
  require rows.holds(center)
  require every cell: Hex { rows.holds(cell) == (steps_between(center, cell) <= radius) }

  claim rows.top <= center.r - radius and center.r + radius < rows.top + rows.spans.size
  claim every index, span in rows.spans {
    r = rows.top + index - center.r
    if r.abs() <= radius {
      span.start == center.q - radius - min(r, 0) and span.length == 2 * radius + 1 - r.abs()
    } else {
      span.length == 0
    }
  } by {
    // Each end of the row is in the hexagon, and each end of the hexagon's row is in this one.
    row = rows.top + index
    prove span.length == 0
      or (rows.holds(Hex(span.start, row)) and rows.holds(Hex(span.start + span.length - 1, row)))
    prove (row - center.r).abs() > radius
      or (rows.holds(Hex(center.q - radius - min(row - center.r, 0), row))
        and rows.holds(Hex(center.q + radius - max(row - center.r, 0), row)))
  }

  prove rows.holds(Hex(center.q, center.r - radius))
    and rows.holds(Hex(center.q, center.r + radius))
}

// No two copies of the hexagon overlap.
proof fn Honeycomb.copies_are_apart(self, q: Int, r: Int) {
  require @periods().make_up(q, r)

  claim (q == 0 and r == 0) or reach(q, r) > 2 * @radius
}

internal proof fn Honeycomb.inside_is_shortest(self, way: Hex, offset: Hex) {
  require reach(way.q, way.r) <= @radius, @periods().make_up(offset.q - way.q, offset.r - way.r)

  claim @periods().is_shortest(way, offset)

  prove every other: Hex {
    if @periods().make_up(offset.q - other.q, offset.r - other.r) {
      reach(way.q, way.r) <= reach(other.q, other.r)
    }
  } by {
    // Any other way ends in another copy, which is wholly further off.
    @copies_are_apart(other.q - way.q, other.r - way.r)
  }
}

// Rounding leaves at most half of each period, and those two halves add up to a short offset.
proof fn remainder_is_near(n: Int, rise: Int, q: Int, r: Int, x: Int, y: Int) {
  spec long = 2 * n + 1
  spec area = long * (long - rise) + rise * rise
  spec left_q = q - x * long - y * rise
  spec left_r = r + x * rise - y * (long - rise)

  require n >= 0, rise == n or rise == n + 1
  require x == (q * (long - rise) - r * rise + area / 2).floor_div(area)
  require y == (r * long + q * rise + area / 2).floor_div(area)

  claim reach(left_q, left_r) <= long

  // These are what rounding left of x and y, times the area.
  u = q * (long - rise) - r * rise - x * area
  v = r * long + q * rise - y * area
  prove -area <= 2 * u <= area and -area <= 2 * v <= area  // Each is at most a half.
  halves_are_short(left_q, area, u, long, v, rise)
  halves_are_short(left_r, area, -u, rise, v, long - rise)
  halves_are_short(left_q + left_r, area, u, long - rise, v, long)
}

proof fn halves_are_short(total: Int, area: Int, u: Int, a: Int, v: Int, b: Int) {
  require area > 0, -area <= 2 * u <= area, -area <= 2 * v <= area
  require a >= 0, b >= 0, area * total == u * a + v * b

  claim -(a + b) <= 2 * total <= a + b
}
