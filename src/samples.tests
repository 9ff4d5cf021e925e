// What the tests share: helpers that build maps, small shapes of every kind for tests that try them
// all, and a plain model of how those wrap.

import ./edges { Wrap, WrapError }
import ./grid { Grid }
import ./hex { Hex }
import ./layout { Bounds, Layout, Point }
import ./rows { Row }
import ./shape { Shape }
import ./stagger { Stagger, Staggered }

// Each row is given as its first q and its length.
pub fn custom_rows(runs: [(Int, Int)], top: Int = 0) -> Shape {
  Shape.of_rows(runs.map(((start, length)) => Row { start, length }), top)
}

// Its values count up from 1 in the order of the slots, which leaves 0 to stand for a new cell.
pub fn numbered(shape: Shape) -> Grid<Int> {
  Grid.of_values(shape, List.filled_by(shape.size(), slot => slot + 1))
}

// Returns the reason that a call is refused its wrap, or none if it succeeds.
pub fn refusal<T>(call: fn() -> T fails WrapError) -> WrapError? {
  _ = call() catch error { return error }
  none
}

pub fn three_by_two() -> Shape { Shape.rectangle(3, 2, :odd_rows) }

pub fn three_by_two_tube() -> Shape { three_by_two().wrapped(:left_right) }

// These have the cells of a hexagon around (0, 0), but they're covers with flat tops, so their
// slots go by columns.
pub fn column_hexagon_of_7() -> Shape { flat_cover(6.0, 9.0) }

pub fn column_hexagon_of_19() -> Shape { flat_cover(20.0, 26.0) }

fn flat_cover(x: F64, y: F64) -> Shape {
  Shape.covering(Layout.regular(:flat, 10.0), Bounds(Point(-x, -y), Point(x, y)))
}

// A shape, with the offsets by which it repeats. They're written out here, so that the model
// doesn't learn them from the code that it checks.
pub data Sample { shape: Shape, cells: List<Hex>, periods: List<Hex> }

// Whether an offset is made of whole periods, so that it leads back to the same cell.
pub fn Sample.repeats_by(self, offset: Hex) -> Bool {
  match @periods {
    [a, b] => cross(offset, a) % cross(a, b) == 0 and cross(offset, b) % cross(a, b) == 0
    [a] => cross(offset, a) == 0 and offset.length() % a.length() == 0
    else => offset == Hex(0, 0)
  }
}

fn cross(a: Hex, b: Hex) -> Int { a.q * b.r - a.r * b.q }

// The plain version of `Shape.locate`.
pub fn Sample.locate(self, cell: Hex) -> Hex? {
  @cells.first_where(home => @repeats_by(cell.minus(home)))
}

// Returns another name for a cell, which is beyond every edge that's joined.
pub fn Sample.far_name(self, cell: Hex, laps: Int) -> Hex {
  var name = cell
  for period in @periods { name = name.plus(Hex(period.q * laps, period.r * laps)) }
  name
}

// An open shape, with the period of each join that it accepts.
data Outline { shape: Shape, across: Hex? = none, down: Hex? = none }

fn outlines() -> List<Outline> {
  var found = List<Outline>()
  for stagger in Stagger.all {
    for (width, height) in [
      (1, 1),
      (1, 4),
      (4, 1),
      (2, 2),
      (3, 2),
      (2, 7),
      (4, 4),
      (5, 6),
      (8, 3),
    ] {
      found.push(rectangle(width, height, stagger))
    }
  }

  for size in 0..=4 {
    for shape in [Shape.hexagon(size), Shape.triangle(size, :up), Shape.triangle(size, :down)] {
      found.push(Outline { shape, across: if shape.size() == 1 { Hex(1, 0) } else { none } })
    }
  }

  wide = custom_rows([(2, 5), (2, 5), (2, 5)], top: -1)
  tall = custom_rows(List.filled(9, (0, 2)), top: -1)
  wide_leaning_back = custom_rows([(2, 5), (1, 5), (0, 5)], top: -1)
  tall_leaning_back = custom_rows(List.filled_by(8, index => (-index, 2)), top: -1)
  barrel = custom_rows([(0, 2), (-1, 3), (-2, 4), (-1, 2)], top: -1)
  drifting = custom_rows([(0, 3), (4, 3), (-5, 3), (-2, 3)], top: -1)
  bay = custom_rows([(0, 4), (0, 1), (0, 0), (-1, 4)], top: -1)
  comb = custom_rows([(0, 6), (0, 1), (-1, 5), (0, 0), (2, 1), (-2, 2), (-3, 7)], top: -1)
  islands = custom_rows([(0, 2), (9, 2), (18, 2), (-2, 2)], top: -1)
  found + [
    Outline { shape: wide, across: Hex(5, 0), down: Hex(0, 3) },
    Outline { shape: tall, across: Hex(2, 0), down: Hex(0, 9) },
    Outline { shape: wide_leaning_back, across: Hex(5, 0), down: Hex(-3, 3) },
    Outline { shape: tall_leaning_back, across: Hex(2, 0), down: Hex(-8, 8) },
    Outline { shape: barrel, down: Hex(-2, 4) },
    Outline { shape: drifting, across: Hex(3, 0), down: Hex(-2, 4) },
    Outline { shape: bay, down: Hex(-2, 4) },
    Outline { shape: comb },
    Outline { shape: islands, across: Hex(2, 0), down: Hex(-2, 4) },
    Outline { shape: distant_hexagon() },
    Outline { shape: column_hexagon_of_7() },
    Outline { shape: column_hexagon_of_19() },
  ]
}

fn rectangle(width: Int, height: Int, stagger: Stagger) -> Outline {
  is_by_rows = stagger is :odd_rows | :even_rows
  Outline {
    shape: Shape.rectangle(width, height, stagger),
    across: if is_by_rows or width % 2 == 0 { stagger.to_hex(Staggered(width, 0)) } else { none },
    down: if not is_by_rows or height % 2 == 0 {
      stagger.to_hex(Staggered(0, height))
    } else {
      none
    },
  }
}

fn distant_hexagon() -> Shape { custom_rows([(10, 2), (9, 3), (9, 2)], top: -1) }

pub fn open_shapes() -> List<Shape> { outlines().map(outline => outline.shape) }

// Returns those shapes as they are, and wrapped in each way that should be accepted.
pub fn all_samples() -> List<Sample> {
  var samples = List<Sample>()
  for Outline { shape, across, down } in outlines() {
    samples.push(Sample { shape, cells: shape.cells(), periods: [] })
    if across is some(a) { samples.push(joined(shape, :left_right, [a])) }
    if down is some(b) { samples.push(joined(shape, :top_bottom, [b])) }
    if across is some(a) and down is some(b) { samples.push(joined(shape, :all_edges, [a, b])) }
  }

  for radius in 0..=4 { samples.push(honeycomb(Shape.hexagon(radius), radius)) }
  for stagger in Stagger.all { samples.push(honeycomb(Shape.rectangle(1, 1, stagger), 0)) }
  samples + [
    honeycomb(distant_hexagon(), 1),
    honeycomb(column_hexagon_of_7(), 1),
    honeycomb(column_hexagon_of_19(), 2),
  ]
}

fn joined(shape: Shape, wrap: Wrap, periods: [Hex]) -> Sample {
  Sample { shape: shape.wrapped(wrap), cells: shape.cells(), periods }
}

fn honeycomb(shape: Shape, radius: Int) -> Sample {
  joined(shape, :all_edges, [Hex(2 * radius + 1, -radius), Hex(radius, radius + 1)])
}

pub fn all_shapes() -> List<Shape> { all_samples().map(sample => sample.shape) }

// Returns the squared distance, as a ruler would measure it, from `cell * scale` to the point.
pub fn squared_miss(cell: Hex, point: Hex, scale: Int) -> Int {
  q = cell.q * scale - point.q
  r = cell.r * scale - point.r
  q * q + q * r + r * r
}
