// Cells of an endless plane of hexagons, and the geometry that doesn't depend on any map.

// A cell, or the offset from one cell to another, on two slanted axes. When the hexagons are drawn
// with a point at the top, q grows to the east and r grows to the southeast.
pub data Hex { q: Int, r: Int }

Hex is Shown {
  fn text(self) -> Text { "({@q}, {@r})" }
}

// The six ways out of a cell, in clockwise order. The names suit hexagons that have a point at the
// top. With a flat top, each one is drawn 30 degrees further clockwise.
pub type Direction = east | southeast | southwest | west | northwest | northeast

// The two axes of a Hex, and the third one, s, which is -q - r.
pub type Axis = q | r | s

pub fn Hex.new(q: Int, r: Int) -> Hex { Hex { q, r } }

pub fn Hex.s(self) -> Int { -@q - @r }

pub fn Hex.plus(self, offset: Hex) -> Hex { Hex(@q + offset.q, @r + offset.r) }

pub fn Hex.minus(self, offset: Hex) -> Hex { Hex(@q - offset.q, @r - offset.r) }

// Returns the cell that's `count` steps away in a straight line.
pub fn Hex.step(self, direction: Direction, count: Int = 1) -> Hex {
  offset = direction.offset()
  Hex(@q + offset.q * count, @r + offset.r * count)
}

// Returns the number of steps between this cell and (0, 0).
pub fn Hex.length(self) -> Int { max(max(@q.abs(), @r.abs()), @s().abs()) }

// Returns the number of steps between two cells.
pub fn Hex.distance_to(self, other: Hex) -> Int { other.minus(self).length() }

// Returns the six cells that touch this one, clockwise from the east.
pub fn Hex.neighbors(self) -> List<Hex> {
  claim every cell: Hex { lists_once_if(result, cell, steps_between(self, cell) == 1) }

  Direction.all.map(direction => @step(direction))
}

// Returns the cells that are exactly `radius` steps away, clockwise from the east.
pub fn Hex.ring(self, radius: Int) -> List<Hex> {
  claim every cell: Hex {
    lists_once_if(result, cell, steps_between(self, cell) == radius)
  }

  var cells = List<Hex>()
  @walk_ring(radius, (cell, place) => {
    invariant every other: Hex {
      lists_once_if(cells, other, @is_walked(other, radius, radius, place))
    }

    cells.push(cell)
  })

  cells
}

// Returns the cells that are at most `radius` steps away: this one, and then each ring in turn.
pub fn Hex.spiral(self, radius: Int) -> List<Hex> {
  claim every cell: Hex {
    lists_once_if(result, cell, steps_between(self, cell) <= radius)
  }

  var cells = List<Hex>()
  for distance in 0..=radius {
    @walk_ring(distance, (cell, place) => {
      invariant every other: Hex {
        lists_once_if(cells, other, @is_walked(other, 0, distance, place))
      }

      cells.push(cell)
    })
  }

  cells
}

// Visits each cell of a ring with its place in the ring, by which a proof can say what's been done.
internal fn Hex.walk_ring(self, radius: Int, visit: fn(Hex, Int)) {
  if radius == 0 { visit(self, 0) }
  if radius <= 0 { return }
  for side, direction in Direction.all {
    corner = @step(direction, radius)
    along = direction.rotated(2)
    for count in 0..radius { visit(corner.step(along, count), side * radius + count) }
  }
}

// Returns the cells that a straight line passes, one for each step, including both ends. Where it
// runs exactly between two cells, it takes the one with the greater r, or else the greater q, so
// the way back has the same cells.
pub fn Hex.line_to(self, end: Hex) -> List<Hex> {
  claim is_line(result, self, end)

  @line_preferring(end, _ => true)
}

// This is `line_to`, except that a tie goes the other way if its usual cell isn't wanted.
internal fn Hex.line_preferring(self, end: Hex, is_wanted: fn(Hex) -> Bool) -> List<Hex> {
  claim is_line(result, self, end)
  claim every step, taken in result {
    every other: Hex {
      if passes(self, end, step, other) and is_wanted(other) { is_wanted(taken) }
    }
  }

  Bearing { length, corner, past_corner } = end.minus(self).bearing()
  sideways = corner.rotated(2)

  proof only_the_ends_are_passed_there(self, end)

  // The line is to the side of the cell's center by `error / (2 * length)` of a step.
  var cells: List<Hex> = [self], cell = self, error = 0
  for done in 0..length {
    invariant cells.size == done + 1 and (-length < error <= length or length == 0)
    invariant past_corner > 0 or error == 0
    invariant is_beside(self, end, done, cell, sideways, error)
    invariant cells[done] == cell or (error == length and is_step(cell, sideways, cells[done]))
    invariant cells[0] == self and is_unbroken(cells)
    invariant every step, taken in cells { passes(self, end, step, taken) }

    cell = cell.step(corner)
    error += 2 * past_corner
    if error > length {
      cell = cell.step(sideways)
      error -= 2 * length
    }

    proof only_a_tie_passes_two_cells(self, end, done + 1, cell, sideways, error)
    next = if error == length { break_tie(cell, cell.step(sideways), is_wanted) } else { cell }
    cells.push(next)
  }

  cells
}

// Returns the cell that `line_preferring` has at one step, without walking there.
internal fn Hex.cell_on_line(self, end: Hex, step: Int, is_wanted: fn(Hex) -> Bool) -> Hex {
  proved require 0 <= step <= steps_between(self, end)
  proved require reach(@q, @r) <= 1 << 56, reach(end.q, end.r) <= 1 << 56

  claim never panics
  claim passes(self, end, step, result)
  claim every other: Hex {
    if passes(self, end, step, other) and is_wanted(other) { is_wanted(result) }
  }

  Bearing { length, corner, past_corner } = end.minus(self).bearing()
  if length == 0 { return self }

  // By then the line has gone `drift / length` steps sideways. A half is rounded down here.
  sideways = corner.rotated(2)
  drift = i128(step) * past_corner
  aside = (2 * drift + length - 1) / (2 * length)
  prove 0 <= aside <= step
  cell = @step(corner, step).step(sideways, Int(aside))
  error = Int(2 * (drift - aside * length))

  proof only_a_tie_passes_two_cells(self, end, step, cell, sideways, error)
  if error == length { break_tie(cell, cell.step(sideways), is_wanted) } else { cell }
}

fn break_tie(a: Hex, b: Hex, is_wanted: fn(Hex) -> Bool) -> Hex {
  (usual, other) = if (a.r, a.q) > (b.r, b.q) { (a, b) } else { (b, a) }
  if is_wanted(usual) { usual } else { other }
}

// Locates an offset by its ring, the last corner of that ring before it, and the steps from there.
internal data Bearing { length: Int, corner: Direction, past_corner: Int }

internal fn Hex.bearing(self) -> Bearing {
  claim result.length == reach(@q, @r) and 0 <= result.past_corner < max(result.length, 1)
  claim @q
    == result.length * result.corner.offset().q
      + result.past_corner * result.corner.rotated(2).offset().q
  claim @r
    == result.length * result.corner.offset().r
      + result.past_corner * result.corner.rotated(2).offset().r

  for corner in Direction.all {
    turned = @rotated(-Int(corner))
    if turned.q > 0 and turned.r >= 0 {
      return Bearing { length: turned.q + turned.r, corner, past_corner: turned.r }
    }
  }

  Bearing { length: 0, corner: :east, past_corner: 0 }  // Only (0, 0) has no direction.
}

// Turns clockwise around (0, 0), by 60 degrees for each turn. Negative turns go the other way.
pub fn Hex.rotated(self, turns: Int = 1) -> Hex {
  match turns.floor_mod(6) {
    0 => self
    1 => Hex(-@r, -@s())
    2 => Hex(@s(), @q)
    3 => Hex(-@q, -@r)
    4 => Hex(@r, @s())
    else => Hex(-@s(), -@q)
  }
}

// Keeps one coordinate and swaps the other two. Keeping r swaps left and right when the hexagons
// have a point at the top, and keeping q swaps top and bottom when they have a flat top.
pub fn Hex.mirrored(self, kept: Axis) -> Hex {
  match kept {
    :q => Hex(@q, @s())
    :r => Hex(@s(), @r)
    :s => Hex(@r, @q)
  }
}

// Returns the offset of one step in this direction.
pub fn Direction.offset(self) -> Hex {
  match self {
    :east => Hex(1, 0)
    :southeast => Hex(0, 1)
    :southwest => Hex(-1, 1)
    :west => Hex(-1, 0)
    :northwest => Hex(0, -1)
    :northeast => Hex(1, -1)
  }
}

// Turns clockwise, as `Hex.rotated` does.
pub fn Direction.rotated(self, turns: Int = 1) -> Direction {
  Direction.all[(Int(self) + turns.floor_mod(6)) % 6]
}

pub fn Direction.opposite(self) -> Direction { @rotated(3) }

// This is `Hex.length`, for numbers of any size.
internal spec fn reach(q: Int, r: Int) -> Int {
  max(max(max(q, -q), max(r, -r)), max(q + r, -q - r))
}

// This is `Hex.distance_to`, for cells that are any distance apart.
pub spec fn steps_between(a: Hex, b: Hex) -> Int { reach(b.q - a.q, b.r - a.r) }

// Whether the cells go from one end to the other along the true line, with one for each step.
pub spec fn is_line(cells: [Hex], from: Hex, to: Hex) -> Bool {
  cells.size == steps_between(from, to) + 1
    and cells[0] == from
    and cells[cells.size - 1] == to
    and is_unbroken(cells)
    and every step, cell in cells { passes(from, to, step, cell) }
}

spec fn is_unbroken(cells: [Hex]) -> Bool {
  every step in 1..cells.size { steps_between(cells[step - 1], cells[step]) == 1 }
}

// Whether the true line is within half a step of a cell's center, once it has gone this many steps.
pub spec fn passes(from: Hex, to: Hex, step: Int, cell: Hex) -> Bool {
  (q, r) = miss(from, to, step, cell)
  if from == to { cell == from } else { 2 * reach(q, r) <= steps_between(from, to) }
}

// The offset from a cell's center to the true line's point at a step. It's multiplied by the line's
// length, to keep it whole.
spec fn miss(from: Hex, to: Hex, step: Int, cell: Hex) -> (Int, Int) {
  length = steps_between(from, to)
  (
    step * (to.q - from.q) - length * (cell.q - from.q),
    step * (to.r - from.r) - length * (cell.r - from.r),
  )
}

// Whether that offset is `error / 2` steps to the given side.
spec fn is_beside(from: Hex, to: Hex, step: Int, cell: Hex, side: Direction, error: Int) -> Bool {
  (q, r) = miss(from, to, step, cell)
  2 * q == error * side.offset().q and 2 * r == error * side.offset().r
}

spec fn is_step(from: Hex, direction: Direction, to: Hex) -> Bool {
  to.q - from.q == direction.offset().q and to.r - from.r == direction.offset().r
}

// Whether a list has the cell exactly once if it belongs there, and otherwise doesn't have it.
pub spec fn lists_once_if(cells: [Hex], cell: Hex, belongs: Bool) -> Bool {
  cells.count_of(cell) == if belongs { 1 } else { 0 }
}

// Whether a walk that began with the ring `nearest` has passed a cell, by the time that it comes to
// this place in the ring `radius`.
internal spec fn Hex.is_walked(self, cell: Hex, nearest: Int, radius: Int, place: Int) -> Bool {
  steps = steps_between(self, cell)
  nearest <= steps < radius or (steps == radius and place_in_ring(cell.q - @q, cell.r - @r) < place)
}

// How many cells come before an offset in its ring.
spec fn place_in_ring(q: Int, r: Int) -> Int {
  s = -q - r
  radius = reach(q, r)
  if q > 0 and r >= 0 { return r }
  if s < 0 and q <= 0 { return radius - q }
  if r > 0 and s >= 0 { return 2 * radius + s }
  if q < 0 and r <= 0 { return 3 * radius - r }
  if s > 0 and q >= 0 { return 4 * radius + q }
  5 * radius - s
}

pub proof fn the_opposite_step_leads_back(cell: Hex, direction: Direction) {
  claim cell.step(direction).step(direction.opposite()) == cell
  claim cell.distance_to(cell.step(direction)) == 1
}

// No step gains more than one, and some step always does.
pub proof fn distance_is_the_fewest_steps(from: Hex, to: Hex) {
  claim from.distance_to(to) == steps_between(from, to)
  claim from.distance_to(to) >= 0 and (from.distance_to(to) == 0) == (from == to)
  claim every direction: Direction {
    from.step(direction).distance_to(to) >= from.distance_to(to) - 1
  }

  claim from == to or any direction in Direction.all {
    from.step(direction).distance_to(to) == from.distance_to(to) - 1
  }
}

// Each step east becomes one to the southeast, and each step southeast one to the southwest.
pub proof fn a_turn_is_sixty_degrees_clockwise(cell: Hex, direction: Direction) {
  claim cell.rotated() == Hex(0, 0).step(:southeast, cell.q).step(:southwest, cell.r)
  claim direction.offset().rotated() == direction.rotated().offset()
}

pub proof fn turns_add_up(cell: Hex, turns: Int) {
  require turns < Int.max_value()

  claim cell.rotated(0) == cell
  claim cell.rotated(turns + 1) == cell.rotated(turns).rotated()
}

pub proof fn a_mirror_swaps_the_other_two_axes(cell: Hex) {
  claim cell.mirrored(:q).q == cell.q and cell.mirrored(:q).r == -cell.q - cell.r
  claim cell.mirrored(:r).r == cell.r and cell.mirrored(:r).q == -cell.q - cell.r
  claim cell.mirrored(:s).q == cell.r and cell.mirrored(:s).r == cell.q
}

pub proof fn six_turns_restore_a_cell(cell: Hex) {
  claim cell.rotated().rotated().rotated().rotated().rotated().rotated() == cell
}

pub proof fn turning_never_stretches(a: Hex, b: Hex, turns: Int) {
  claim a.rotated(turns).distance_to(b.rotated(turns)) == a.distance_to(b)
}

pub proof fn mirroring_never_stretches(a: Hex, b: Hex, kept: Axis) {
  claim a.mirrored(kept).distance_to(b.mirrored(kept)) == a.distance_to(b)
  claim a.mirrored(kept).mirrored(kept) == a
}

proof fn only_a_tie_passes_two_cells(
  from: Hex,
  to: Hex,
  step: Int,
  cell: Hex,
  side: Direction,
  error: Int,
) {
  spec length = steps_between(from, to)

  require -length < error <= length, is_beside(from, to, step, cell, side, error)

  claim every other: Hex {
    passes(from, to, step, other)
      == (other == cell or (error == length and is_step(cell, side, other)))
  }
}

internal proof fn only_the_ends_are_passed_there(from: Hex, to: Hex) {
  claim every cell: Hex { passes(from, to, 0, cell) == (cell == from) }
  claim every cell: Hex {
    passes(from, to, steps_between(from, to), cell) == (cell == to)
  }
}
