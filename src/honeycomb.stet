// Wraps a hexagon. Its copies fit together as the cells themselves do, six around each one, so
// every side is joined to the opposite one.

import ./hex { Hex }
import ./rows { Count, Rows }

internal data Honeycomb { center: Hex, radius: Count }

// Returns none unless the rows are a hexagon, which may be centered anywhere.
internal fn Honeycomb.of(rows: Rows) -> Honeycomb? {
  claim if result is some(honeycomb) { honeycomb.fits(rows) }

  if rows.spans.size % 2 == 0 { return none }
  radius = rows.spans.size / 2
  center = Hex(rows.spans[0].start, rows.top + radius)
  for index, span in rows.spans {
    if span.start != center.q - min(index, radius) { return none }
    if span.length != rows.spans.size - (index - radius).abs() { return none }
  }

  Honeycomb { center, radius }
}

// Returns the cell of the hexagon that this one stands for.
internal fn Honeycomb.fold(self, cell: Hex) -> Hex {
  q = i128(cell.q) - @center.q
  r = i128(cell.r) - @center.r

  // Most lookups are a single step over the edge, and need no division.
  is_near = max(max(q.abs(), r.abs()), (q + r).abs()) <= @radius + 1
  @center.plus(@shortest(if is_near { Hex(Int(q), Int(r)) } else { @brought_near(q, r) }))
}

// Takes whole copies of the hexagon off an offset, to leave one of at most `2 * radius + 1` steps.
fn Honeycomb.brought_near(self, q: i128, r: i128) -> Hex {
  // This solves `(q, r) == x * a + y * b`, and rounds x and y to the nearest whole numbers.
  a = @period()
  b = a.rotated()
  area = i128(a.q) * b.r - i128(a.r) * b.q
  x = (q * b.r - r * b.q + area / 2).floor_div(area)
  y = (r * a.q - q * a.r + area / 2).floor_div(area)
  Hex(Int(q - x * a.q - y * b.q), Int(r - x * a.r - y * b.r))
}

// Returns the shortest offset that leads to the same cell, given one of at most `2 * radius + 1`
// steps. Such an offset ends in the hexagon itself or in one of the six copies around it.
internal fn Honeycomb.shortest(self, offset: Hex) -> Hex {
  if offset.length() <= @radius { return offset }
  for turns in 0..6 {
    inside = offset.minus(@period().rotated(turns))
    if inside.length() <= @radius { return inside }
  }

  panic("{offset} is beyond the six nearest copies of the hexagon")
}

// Returns the offset to one of the six nearest copies. Turning it gives the others.
fn Honeycomb.period(self) -> Hex { Hex(2 * @radius + 1, -@radius) }

internal spec fn Honeycomb.fits(self, rows: Rows) -> Bool {
  rows.spans.size == 2 * @radius + 1
    and @center.r == rows.top + @radius
    and every index, span in rows.spans {
      span.start == @center.q - min(index, @radius)
        and span.length == rows.spans.size - (index - @radius).abs()
    }
}
