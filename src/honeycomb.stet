// Wraps a hexagon. Its copies fit together as the cells themselves do, six around each one, so
// every side is joined to the opposite one.

import ./hex { Hex, reach }
import ./periods { Laps, Periods }
import ./rows { Count, Rows, limit }

internal data Honeycomb { center: Hex, radius: Count }
  where -limit <= center.q <= limit and -limit <= center.r <= limit

// Returns none unless the rows are a hexagon, which may be centered anywhere.
internal fn Honeycomb.of(rows: Rows) -> Honeycomb? {
  claim (result is not none) == is_hexagon(rows)
  claim if result is some(honeycomb) { honeycomb.fits(rows) }

  if rows.spans.size % 2 == 0 { return none }
  radius = rows.spans.size / 2
  center = Hex(rows.spans[0].start, rows.top + radius)
  for index, span in rows.spans {
    if span.start != center.q - min(index, radius) { return none }
    if span.length != rows.spans.size - (index - radius).abs() { return none }
  }

  Honeycomb { center, radius }
}

// Returns the cell of the hexagon that this one stands for.
internal fn Honeycomb.fold(self, cell: Hex) -> Hex {
  claim never panics
  claim reach(result.q - @center.q, result.r - @center.r) <= @radius
  claim if reach(cell.q - @center.q, cell.r - @center.r) <= @radius + 1 {
    @is_period(cell.q - result.q, cell.r - result.r)
  }

  claim @periods().make_up(cell.q - result.q, cell.r - result.r)

  q = i128(cell.q) - @center.q
  r = i128(cell.r) - @center.r

  // Most lookups are a single step over the edge, and need no division.
  is_near = max(max(q.abs(), r.abs()), (q + r).abs()) <= @radius + 1
  near = if is_near { Hex(Int(q), Int(r)) } else { @brought_near(q, r) }
  inside = @shortest(near)
  proof @nearest_copies_repeat(inside.q - near.q, inside.r - near.r)
  proof @periods().subtract(q - near.q, r - near.r, inside.q - near.q, inside.r - near.r)
  @center.plus(inside)
}

// Takes whole copies of the hexagon off an offset, to leave one of at most `2 * radius + 1` steps.
fn Honeycomb.brought_near(self, q: i128, r: i128) -> Hex {
  require -(1 << 64) <= q <= 1 << 64, -(1 << 64) <= r <= 1 << 64

  claim never panics
  claim reach(result.q, result.r) <= 2 * @radius + 1
  claim @periods().make_up(q - result.q, r - result.r)

  // This solves `(q, r) == x * a + y * b`, and rounds x and y to the nearest whole numbers.
  a = @period()
  b = a.rotated()
  area = i128(a.q) * b.r - i128(a.r) * b.q
  x = (q * b.r - r * b.q + area / 2).floor_div(area)
  y = (r * a.q - q * a.r + area / 2).floor_div(area)
  proof remainder_is_near(@radius, q, r, x, y)
  proof @periods().go_around(x, y)
  Hex(Int(q - x * a.q - y * b.q), Int(r - x * a.r - y * b.r))
}

// Returns the shortest offset that leads to the same cell, given one of at most `2 * radius + 1`
// steps. Such an offset ends in the hexagon itself or in one of the six copies around it.
fn Honeycomb.shortest(self, offset: Hex) -> Hex {
  proved require reach(offset.q, offset.r) <= 2 * @radius + 1

  claim never panics
  claim reach(result.q, result.r) <= @radius
  claim @is_period(offset.q - result.q, offset.r - result.r)

  if offset.length() <= @radius { return offset }
  for turns in 0..6 {
    inside = offset.minus(@period().rotated(turns))
    if inside.length() <= @radius { return inside }
  }

  panic("{offset} is beyond the six nearest copies of the hexagon")
}

// Returns the offset to one of the six nearest copies. Turning it gives the others.
fn Honeycomb.period(self) -> Hex { Hex(2 * @radius + 1, -@radius) }

internal spec fn Honeycomb.periods(self) -> Periods {
  Periods { across: Hex(2 * @radius + 1, -@radius), down: Hex(@radius, @radius + 1) }
}

// Whether an offset is that of the hexagon itself or of one of the six nearest copies.
spec fn Honeycomb.is_period(self, q: Int, r: Int) -> Bool {
  long = 2 * @radius + 1
  (q == 0 and r == 0)
    or (q == long and r == -@radius)
    or (q == -long and r == @radius)
    or (q == @radius and r == @radius + 1)
    or (q == -@radius and r == -@radius - 1)
    or (q == -@radius - 1 and r == long)
    or (q == @radius + 1 and r == -long)
}

// Whether the rows grow by a cell at a time to the middle one, and then shrink again.
internal spec fn is_hexagon(rows: Rows) -> Bool {
  radius = rows.spans.size / 2
  rows.spans.size % 2 == 1 and every index, span in rows.spans {
    span.start == rows.spans[0].start - min(index, radius)
      and span.length == radius + 1 + min(index, 2 * radius - index)
  }
}

internal spec fn Honeycomb.fits(self, rows: Rows) -> Bool {
  rows.spans.size == 2 * @radius + 1
    and @center.r == rows.top + @radius
    and every index, span in rows.spans {
      span.start == @center.q - min(index, @radius)
        and span.length == rows.spans.size - (index - @radius).abs()
    }
}

internal proof fn Honeycomb.leads_back(self, rows: Rows, from: Hex, step: Hex, to: Hex) {
  require @fits(rows), rows.holds(from), step.length() == 1, @fold(from.plus(step)) == to

  claim @fold(to.minus(step)) == from
  claim if rows.holds(to.minus(step)) { to.minus(step) == from }
}

proof fn Honeycomb.nearest_copies_repeat(self, q: Int, r: Int) {
  require @is_period(q, r)

  claim @periods().make_up(q, r)

  @periods().go_around(0, 0)
  @periods().go_around(1, 0)
  @periods().go_around(0, 1)
  @periods().go_around(-1, 1)
  @periods().go_around(-1, 0)
  @periods().go_around(0, -1)
  @periods().go_around(1, -1)
}

// No two copies of the hexagon overlap.
internal proof fn Honeycomb.copies_are_apart(self, q: Int, r: Int) {
  require @periods().make_up(q, r)

  claim (q == 0 and r == 0) or reach(q, r) > 2 * @radius
}

internal proof fn Honeycomb.inside_is_shortest(self, way: Hex, offset: Hex) {
  require reach(way.q, way.r) <= @radius, @periods().make_up(offset.q - way.q, offset.r - way.r)

  claim @periods().is_shortest(way, offset)

  prove every other: Hex {
    if @periods().make_up(offset.q - other.q, offset.r - other.r) {
      reach(way.q, way.r) <= reach(other.q, other.r)
    }
  } by {
    // Any other way ends in another copy, which is wholly further off.
    @copies_are_apart(other.q - way.q, other.r - way.r)
  }
}

// Rounding leaves at most half of each period, and those two halves add up to a short offset.
proof fn remainder_is_near(n: Int, q: Int, r: Int, x: Int, y: Int) {
  spec area = (2 * n + 1) * (n + 1) + n * n
  spec left_q = q - x * (2 * n + 1) - y * n
  spec left_r = r + x * n - y * (n + 1)

  require n >= 0
  require x == (q * (n + 1) - r * n + area / 2).floor_div(area)
  require y == (r * (2 * n + 1) + q * n + area / 2).floor_div(area)

  claim reach(left_q, left_r) <= 2 * n + 1

  // These are what rounding left of x and y, times the area.
  u = q * (n + 1) - r * n - x * area
  v = r * (2 * n + 1) + q * n - y * area
  prove -area <= 2 * u <= area and -area <= 2 * v <= area
}
