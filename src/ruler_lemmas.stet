// Why rounding never puts two coordinates out of order, or moves one by much of a tick.

part of ruler

internal proof fn Ruler.keeps_order(self, low: F64, middle: F64, high: F64) {
  require low <= middle <= high

  claim if @mark(low) is some(least) and @mark(high) is some(greatest) {
    @mark(middle) is some(mark) and least <= mark <= greatest
  }

  scaling_keeps_order(low, middle, @origin, @tick)
  scaling_keeps_order(middle, high, @origin, @tick)
  @marks_rise(low, middle)
  @marks_rise(middle, high)  // So the middle is bounded on both sides.
}

proof fn Ruler.marks_rise(self, low: F64, high: F64) {
  spec short = (low - @origin) / @tick
  spec long = (high - @origin) / @tick

  require low <= high

  claim if @mark(low) is some(least) and @mark(high) is some(greatest) { least <= greatest }

  scaling_keeps_order(low, high, @origin, @tick)
  if short.abs() <= 4e12
      and long.abs() <= 4e12
      and short.floor().to_int() is some(first)
      and long.floor().to_int() is some(last) {
    prove first <= last
    if first == last { @grains_rise(first, low - @origin, high - @origin) }
  }
}

proof fn Ruler.grains_rise(self, whole: Int, short: F64, long: F64) {
  require short <= long, -4_000_000_000_000 <= whole <= 4_000_000_000_000

  claim @grains_past(whole, short) <= @grains_past(whole, long)

  start = F64(whole - 1) * @tick
  a_length_is_finite(F64(whole - 1), @tick)
  scaling_keeps_order(short, long, start, @tick)
  counting_grains_keeps_order((short - start) / @tick, (long - start) / @tick)
}

proof fn scaling_keeps_order(low: F64, high: F64, zero: F64, unit: F64) {
  require low <= high, zero.is_finite(), 1e-281 <= unit <= 1e280

  claim low - zero <= high - zero and (low - zero) / unit <= (high - zero) / unit
}

proof fn counting_grains_keeps_order(low: F64, high: F64) {
  require low <= high

  claim (low * F64(grains)).to_int_clamped(grains, 2 * grains)
    <= (high * F64(grains)).to_int_clamped(grains, 2 * grains)
}

proof fn a_length_is_finite(ticks: F64, tick: F64) {
  require -5e12 <= ticks <= 5e12, 1e-281 <= tick <= 1e280

  claim (ticks * tick).is_finite()

  prove -5e12 * 1e280 <= -5e12 * tick <= ticks * tick <= 5e12 * tick <= 5e12 * 1e280
}

proof fn a_tick_is_in_range(size: F64, parts: F64) {
  require least_size <= size <= greatest_size, 2.0 <= parts <= 4.0

  claim 1e-281 <= size / parts <= 1e280

  dividing_keeps_order(least_size, size, parts)
  prove 1e-281 <= least_size / parts
  prove size / parts <= size
}

proof fn dividing_keeps_order(low: F64, high: F64, divisor: F64) {
  require low <= high, 2.0 <= divisor <= 4.0

  claim low / divisor <= high / divisor
}

// The prover only follows rounding in numbers of moderate size, so this leaves out extreme cells.
internal proof fn Ruler.finds_a_tick_again(self, ticks: Int) {
  require 1e-30 <= @cell_size <= 1e30, ticks.abs() < 1_000_000_000_000 * @ticks_per_cell

  claim @mark(@coordinate(ticks)) is some(mark) and (mark - ticks * grains).abs() <= grains / 4

  prove 1e-31 <= @tick <= 1e30 and @origin.abs() <= 5e11 * @tick by { cases @ticks_per_cell == 2 }
  prove -4e12 <= F64(ticks) <= 4e12

  length = @coordinate(ticks) - @origin
  a_round_trip_is_close(F64(ticks), @origin, @tick, 0.0)
  prove (length / @tick).abs() <= farthest_point * F64(@ticks_per_cell) by {
    cases @ticks_per_cell == 2
  }

  if (length / @tick).floor().to_int() is some(whole) {
    the_floor_is_near(length / @tick, ticks, whole)
    a_round_trip_is_close(F64(ticks), @origin, @tick, F64(whole - 1))
    the_grains_are_near((length - F64(whole - 1) * @tick) / @tick, ticks, whole)
  }
}

proof fn the_floor_is_near(measured: F64, ticks: Int, whole: Int) {
  require -4_000_000_000_000 <= ticks <= 4_000_000_000_000, (measured - F64(ticks)).abs() <= 0.02
  require measured.floor().to_int() == whole

  claim ticks - 1 <= whole <= ticks
}

proof fn the_grains_are_near(rest: F64, ticks: Int, whole: Int) {
  spec counted = (rest * F64(grains)).to_int_clamped(grains, 2 * grains)

  require -4_000_000_000_000 <= ticks <= 4_000_000_000_000, ticks - 1 <= whole <= ticks
  require (rest - (F64(ticks) - F64(whole - 1))).abs() <= 0.02

  claim (counted - (ticks - whole + 1) * grains).abs() <= grains / 4

  prove if whole == ticks { 0.9 <= rest <= 1.1 } else { 1.9 <= rest <= 2.1 }
}

proof fn a_round_trip_is_close(ticks: F64, origin: F64, tick: F64, less: F64) {
  spec length = origin + ticks * tick - origin

  require -4e12 <= ticks <= 4e12, -5e12 <= less <= 5e12
  require 1e-31 <= tick <= 1e30, origin.abs() <= 5e11 * tick

  claim (length / tick - ticks).abs() <= 0.02
  claim ((length - less * tick) / tick - (ticks - less)).abs() <= 0.02
}
