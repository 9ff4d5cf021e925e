// One axis of a layout, which converts between the caller's coordinates and the mesh's ticks.

part ruler_lemmas

import ./mesh { Mark, Ticks, grains }

// A cell's size is kept well inside a float's range, so that a small part of it loses no digits and
// the corners of any Hex are finite.
const least_size = 1e-280
const greatest_size = 1e280

// The origin may be this many cells from zero. Floats that far out are 10^-5 of a cell apart.
const farthest_origin = 1e11

// A point may be this many cells from the origin, where it's still placed to a thousandth of a
// cell.
const farthest_point = 1e12

pub type LayoutError = invalid_size | invalid_origin | too_extreme

LayoutError is Shown {
  fn text(self) -> Text {
    match self {
      :invalid_size => "a cell's size has to be positive and finite"
      :invalid_origin => "a layout's origin has to be finite"
      :too_extreme =>
        "a cell's size has to be from 10^-280 to 10^280, and the origin within 10^11 cells of zero"
    }
  }
}

internal type Ruler {
  pub readonly origin: F64,
  pub readonly cell_size: F64,
  pub readonly ticks_per_cell: Ticks,
  tick: F64,
}
  claim least_size <= @cell_size <= greatest_size
    and identical(@tick, @cell_size / F64(@ticks_per_cell))
  claim 1e-281 <= @tick <= 1e280
  claim @origin.is_finite() and @origin.abs() <= farthest_origin * @cell_size

Ruler is Equal

internal fn Ruler.new(origin: F64, size: F64, ticks_per_cell: Ticks) -> Ruler fails LayoutError {
  if not (size > 0.0 and size.is_finite()) { fail :invalid_size }
  if not origin.is_finite() { fail :invalid_origin }
  if size < least_size or size > greatest_size or origin.abs() > farthest_origin * size {
    fail :too_extreme
  }

  proof a_tick_is_in_range(size, F64(ticks_per_cell))
  Ruler { origin, cell_size: size, ticks_per_cell, tick: size / F64(ticks_per_cell) }
}

internal fn Ruler.length(self, ticks: i128) -> F64 { F64(ticks) * @tick }

internal fn Ruler.coordinate(self, ticks: i128) -> F64 { @origin + @length(ticks) }

// Returns none if the coordinate isn't finite, or is too far out.
internal fn Ruler.mark(self, coordinate: F64) -> Mark? {
  claim never panics

  length = coordinate - @origin
  ticks = length / @tick
  if not (ticks.abs() <= farthest_point * F64(@ticks_per_cell)) { return none }
  whole = ticks.floor().to_int() else panic("{ticks} is within the limit")
  i128(whole) * grains + @grains_past(whole, length)
}

// Returns how far a length goes past a whole number of ticks. Dividing just the last two ticks
// makes a third round the same way in every cell, so a whole pixel that's on a slanted edge stays
// on it.
fn Ruler.grains_past(self, whole: Int, length: F64) -> Int {
  from_one_to_two = (length - F64(whole - 1) * @tick) / @tick

  // Rounding may leave that just outside its range.
  (from_one_to_two * F64(grains)).to_int_clamped(grains, 2 * grains) - grains
}
