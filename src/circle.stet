// The cells of a map that are in a circle. They're found on the plane, as a run for each row. On a
// wrapped map a cell has many copies, and it's enough to look where the nearest ones can be.

part of shape

pub type CircleError = unusable_point | nan_distance

CircleError is Shown {
  fn text(self) -> Text {
    match self {
      :unusable_point => "a circle's center isn't finite, or is too far out to place accurately"
      :nan_distance => "a circle's distance is NaN"
    }
  }
}

// Returns the map's cells whose centers are within `distance` of a point, plus a billionth of that
// distance to allow for rounding. It goes by the shortest way around if the map wraps. The cells
// are in the order of their slots. The point may be off the map.
pub fn Shape.circle(self, layout: Layout, center: Point, distance: F64) -> List<Hex>
    fails CircleError {
  claim succeeds == (layout.cell_under(center) is not none and not distance.is_nan())
  claim if succeeds {
    @is_in_slot_order(result) and (distance >= 0.0 or result.is_empty())
  }

  under_center = layout.cell_under(center) else fail :unusable_point
  if distance.is_nan() { fail :nan_distance }
  if distance < 0.0 { return [] }

  circle = Circle(layout, center, distance, @orientation, under_center)
  tiling = @tiling()
  if circle.is_everywhere(tiling) { return @cells() }
  @cells_in(tiling.merge(circle.runs(@rows, tiling)))
}

// Returns the map's own name for each cell of the runs, once and in the order of the slots.
fn Shape.cells_in(self, runs: [Run]) -> List<Hex> {
  claim @is_in_slot_order(result)

  var slots = List<Size>()
  for Run { r, start, end } in runs {
    for q in start..end {
      slots.push(
        @slot_of(@orientation.to_map(Hex(q, r))) else panic("a run only has cells of the map")
      )
    }
  }

  slots.sort()
  slots.dedup()
  slots.map(slot => @cell_at(slot) else panic("each slot has a cell"))
}

// The nearest copy of a cell is less than this many rows from any usable point, and as few cells
// along them, since a map's own coordinates are within 2^48.
const farthest_copy = 1 << 51

// A circle reaches past its distance by this part of it, so that rounding doesn't drop a cell whose
// center is on the rim.
const rim_allowance = 1e-9

// A circle is drawn on the map, but it's searched along the shape's rows. So `layout` and `center`
// are the caller's, and `middle`, which is the cell under the center, is in row coordinates. So are
// the cells and runs that its methods take and give, unless a name ends in `on_map`. `radius`
// includes the allowance.
type Circle { layout: Layout, center: Point, radius: F64, orientation: Orientation, middle: Hex }

fn Circle.new(
  layout: Layout,
  center: Point,
  distance: F64,
  orientation: Orientation,
  under_center: Hex,
) -> Circle {
  radius = distance + distance * rim_allowance
  Circle { layout, center, radius, orientation, middle: orientation.to_rows(under_center) }
}

// Whether it's plain that the circle has a copy of every cell. No step is longer than a cell's
// width or height, and nor is the way from the center to the middle of its cell.
fn Circle.is_everywhere(self, tiling: Tiling) -> Bool {
  tiling.farthest is some(steps)
    and @radius >= F64(steps + 1) * max(@layout.width(), @layout.height())
}

// Whether the circle fits between two columns of centers, or two rows. If the cells are very thin,
// it may still span too many rows to visit.
fn Circle.is_in_a_gap(self) -> Bool {
  offsets = @orientation.to_map(@middle).spiral(1).map(cell => @offset_to(cell))
  offsets.all(((x, _)) => x.abs() > @radius) or offsets.all(((_, y)) => y.abs() > @radius)
}

// Returns runs of the circle's cells, which have a copy of each cell of the map that's in it.
fn Circle.runs(self, rows: Rows, tiling: Tiling) -> List<Run> {
  if @is_in_a_gap() { return [] }

  extent = @search_extent(tiling)
  var top = @middle.r - extent.r, bottom = @middle.r + extent.r
  if tiling.down is none {
    top = max(top, rows.top)
    bottom = min(bottom, rows.top + rows.spans.size - 1)
  }

  var runs = List<Run>()
  if tiling.width is not none {
    for r in top..=bottom {
      @add_part(edit runs, Run { r, start: @middle.q - extent.q, end: @middle.q + extent.q + 1 })
    }
  } else {
    for r in top..=min(bottom, top + rows.spans.size - 1) {
      span = rows.spans[(r - rows.top).floor_mod(rows.spans.size)]
      row = Run { r, start: span.start, end: span.start + span.length }
      match tiling.down {
        none => @add_part(edit runs, row)
        some(down) => @add_copies(edit runs, row, down, (r - rows.top).floor_div(down.r), bottom)
      }
    }
  }

  runs
}

// Returns how far from `middle` a cell's nearest copy can be in q and in r, if it's in the circle.
// It's worked out on the map, where pointed cells are drawn in rows and flat ones in columns. Any
// layout goes with any shape, so those lines needn't be the ones that the shape is kept by.
fn Circle.search_extent(self, tiling: Tiling) -> Hex {
  // The axes slant, so every two lines add a cell to the extent along them.
  on_map = match @layout.tops {
    :pointed => {
      cells = @cells_along(@layout.width(), @lap(tiling, Hex(1, 0)))
      rows = @lines_across(@layout.height(), @lap(tiling, Hex(-1, 2)))
      Hex(cells + rows / 2, rows)
    }
    :flat => {
      cells = @cells_along(@layout.height(), @lap(tiling, Hex(0, 1)))
      columns = @lines_across(@layout.width(), @lap(tiling, Hex(2, -1)))
      Hex(columns, cells + columns / 2)
    }
  }

  @orientation.to_rows(on_map)
}

// With all its edges joined, a map repeats due east and due south, however it slants, and the
// nearest copy of a cell is within half of each of those laps. This returns how many of a step make
// a lap.
fn Circle.lap(self, tiling: Tiling, step_on_map: Hex) -> Int? {
  tiling.repeats_after(@orientation.to_rows(step_on_map))
}

// Returns how many cells to search along a drawn row or column. The extra ones, here and below, are
// for the fractions that are dropped, and for the center's place in its cell.
fn Circle.cells_along(self, cell_size: F64, lap: Int?) -> Int {
  (@radius / cell_size).to_int_clamped(0, (lap else (2 * farthest_copy)) / 2) + 2
}

// Returns how many drawn rows or columns to search. They're three quarters of a cell apart, and a
// step straight across them passes two, so half a lap is `lap` of them.
fn Circle.lines_across(self, cell_size: F64, lap: Int?) -> Int {
  (@radius / (0.75 * cell_size)).to_int_clamped(0, lap else farthest_copy) + 2
}

// Adds what the circle has of a row's copies, down to the row `bottom`. The first is `laps` down.
fn Circle.add_copies(self, edit runs: List<Run>, row: Run, down: Hex, laps: Int, bottom: Int) {
  start = row.start + laps * down.q
  end = row.end + laps * down.q
  count = (bottom - row.r) / down.r + 1

  // Each cell's nearest copy is between those of the row's two ends.
  at_start = @steps_to_pass(Hex(start, row.r), down, count)
  at_end = @steps_to_pass(Hex(end - 1, row.r), down, count)
  for lap in max(min(at_start, at_end) - 1, 0)..min(max(at_start, at_end) + 1, count) {
    shift = lap * down.q
    @add_part(edit runs, Run { r: row.r + lap * down.r, start: start + shift, end: end + shift })
  }
}

// Adds the part of a run that's in the circle. Its cells come nearer to the center until they pass
// it, and then go away, so a binary search on each side finds an end.
fn Circle.add_part(self, edit runs: List<Run>, run: Run) {
  Run { r, start, end } = run
  turn = start + @steps_to_pass(Hex(start, r), Hex(1, 0), end - start)
  enters = start + (turn - start).partition_point(along => not @has(Hex(start + along, r)))
  leaves = turn + (end - turn).partition_point(along => @has(Hex(turn + along, r)))
  if enters < leaves { runs.push(Run { r, start: enters, end: leaves }) }
}

// Returns how many steps a walk takes to draw level with the center or pass it, up to `most`.
fn Circle.steps_to_pass(self, from: Hex, step: Hex, most: Int) -> Int {
  from_on_map = @orientation.to_map(from)
  step_on_map = @orientation.to_map(step)
  heading = @layout.heading(step_on_map)
  most.partition_point(count => {
    (x, y) = @offset_to(from_on_map.plus(Hex(count * step_on_map.q, count * step_on_map.r)))
    x * heading.x + y * heading.y < 0.0
  })
}

fn Circle.has(self, cell: Hex) -> Bool {
  (x, y) = @offset_to(@orientation.to_map(cell))

  // Most cells that a search tries are far off, and the first two tests are cheaper.
  x.abs() <= @radius and y.abs() <= @radius and x.hypot(y) <= @radius
}

// This goes by the center that a caller would get, so a circle of no size there has its cell.
fn Circle.offset_to(self, cell_on_map: Hex) -> (F64, F64) {
  Point { x, y } = @layout.center(cell_on_map)
  (x - @center.x, y - @center.y)
}
