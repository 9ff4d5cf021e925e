// Says which cells of the plane are the same cell of a wrapped map. Only claims use this.

import ./hex { Hex, reach }

// The two offsets by which a map repeats. One is (0, 0) if those edges aren't joined.
internal spec data Periods { across: Hex, down: Hex }

internal spec data Laps { across: Int, down: Int }

// Whether an offset is a whole number of each period, so that it leads back to the same cell.
internal spec fn Periods.make_up(self, q: Int, r: Int) -> Bool {
  opaque

  any laps: Laps { @come_to(laps, q, r) }
}

internal spec fn Periods.come_to(self, laps: Laps, q: Int, r: Int) -> Bool {
  q == laps.across * @across.q + laps.down * @down.q
    and r == laps.across * @across.r + laps.down * @down.r
}

// Whether `way` leads to the same cell as `offset`, and nothing shorter does.
internal spec fn Periods.is_shortest(self, way: Hex, offset: Hex) -> Bool {
  @make_up(offset.q - way.q, offset.r - way.r) and every other: Hex {
    if @make_up(offset.q - other.q, offset.r - other.r) {
      reach(way.q, way.r) <= reach(other.q, other.r)
    }
  }
}

internal proof fn Periods.go_around(self, across: Int, down: Int) {
  claim @make_up(across * @across.q + down * @down.q, across * @across.r + down * @down.r)

  prove @come_to(
    Laps { across, down },
    across * @across.q + down * @down.q,
    across * @across.r + down * @down.r,
  )
}

internal proof fn Periods.subtract(self, q: Int, r: Int, less_q: Int, less_r: Int) {
  require @make_up(q, r), @make_up(less_q, less_r)

  claim @make_up(q - less_q, r - less_r)

  prove every a: Laps {
    every b: Laps {
      if @come_to(a, q, r) and @come_to(b, less_q, less_r) { @make_up(q - less_q, r - less_r) }
    }
  } by {
    @go_around(a.across - b.across, a.down - b.down)
  }
}

internal proof fn Periods.reverse(self, q: Int, r: Int) {
  claim @make_up(q, r) == @make_up(-q, -r)

  @go_around(0, 0)
  if @make_up(q, r) { @subtract(0, 0, q, r) }
}

// This applies `is_shortest` to an offset that may be too long for a Hex.
internal proof fn Periods.is_no_shorter(self, q: Int, r: Int, way: Hex, offset: Hex) {
  require @is_shortest(way, offset), @make_up(offset.q - q, offset.r - r)
  require reach(way.q, way.r) <= Int.max_value()

  claim reach(way.q, way.r) <= reach(q, r)
}
