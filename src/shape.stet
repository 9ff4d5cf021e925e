// The outline of a map: which cells it has, and which slot each of them is stored in.

part circle, counting, cover, line_lemmas, nearby, placing, wrapping

import ./edges { Wrap, WrapError }
import ./grid { Grid, Unbinned }
import ./hex {
  Bearing, Direction, Hex, only_the_ends_are_passed_there, is_line, lists_once_if, passes, reach,
  steps_between,
}
import ./honeycomb { Honeycomb, a_hexagon_settles_its_rows, is_hexagon }
import ./layout { Bounds, Layout, Point }
import ./mesh { Spot, Tops, grains }
import ./orientation { Orientation }
import ./periods { Periods }
import ./rows { Count, Row, Rows, ShapeError, check_size, checked_count, is_in_range }
import ./seams { Seams }
import ./stagger { Stagger }
import ./tiling { Run, Tiling }
import ./wrap_rules { can_join, choose_seams, joins_as_asked }

// The rows and the seams are in row coordinates, and `orientation` converts between those and the
// map's. A rectangle of staggered columns and a cover with flat tops are kept by columns, and any
// other shape by rows. A wrapped hexagon has to know which, or it would wrap the mirror way and
// have other neighbors.
pub type Shape {
  rows: Rows,
  internal readonly orientation: Orientation = :by_rows,
  seams: Seams = :open,
}
  claim @seams.fit(@rows)
  claim if @seams.wrap() is some(wrap) {
    can_join(@rows, wrap) and joins_as_asked(@seams, @rows, wrap)
  }
  claim if @seams is :hexagonal(honeycomb) { honeycomb.orientation == @orientation }

Shape is Equal

// A call needed a cell of the map, and was given this one.
pub data OffMap { cell: Hex }

OffMap is Shown {
  fn text(self) -> Text { "{@cell} is off the map" }
}

// Says where a triangle's odd corner is, when the hexagons are drawn with a point at the top.
pub type Pointing = up | down

// Has the cells whose staggered column is in `0..width` and whose staggered row is in `0..height`.
pub fn Shape.rectangle(width: Int, height: Int, stagger: Stagger = :odd_rows) -> Shape
    fails ShapeError {
  claim if succeeds {
    not result.is_wrapped() and every cell: Hex {
      result.owns(cell)
        == (0 <= stagger.column_of(cell) < width and 0 <= stagger.row_of(cell) < height)
    }
  }

  orientation = stagger.orientation()
  length = checked_count(if orientation is :by_columns { height } else { width })
  lines = checked_count(if orientation is :by_columns { width } else { height })
  check_size(i128(length) * lines)
  count = if length == 0 { 0 } else { lines }
  Shape { rows: Rows(0, count, r => Row { start: -stagger.slant(r), length }), orientation }
}

// Has `side` cells along each edge. Its top corner, or its top left one, is (0, 0).
pub fn Shape.triangle(side: Int, pointing: Pointing = :down) -> Shape fails ShapeError {
  claim if succeeds {
    not result.is_wrapped() and every cell: Hex {
      result.owns(cell) == match pointing {
        :up => cell.q <= 0 and cell.q + cell.r >= 0 and cell.r < side
        :down => cell.q >= 0 and cell.r >= 0 and cell.q + cell.r < side
      }
    }
  }

  check_size(i128(checked_count(side)) * (side + 1) / 2)
  Shape {
    rows: Rows(0, side, r => match pointing {
      :up => Row { start: -r, length: r + 1 }
      :down => Row { start: 0, length: side - r }
    }),
  }
}

// Has the cells that are at most `radius` steps from (0, 0).
pub fn Shape.hexagon(radius: Int) -> Shape fails ShapeError {
  claim if succeeds {
    not result.is_wrapped()
      and every cell: Hex { result.owns(cell) == (reach(cell.q, cell.r) <= radius) }
  }

  width = 2 * checked_count(radius) + 1
  check_size(3 * i128(radius) * (radius + 1) + 1)
  Shape {
    rows: Rows(-radius, width, r => Row { start: -radius - min(r, 0), length: width - r.abs() }),
  }
}

// Has the given rows, whose r goes up from `top`. A row may be empty.
pub fn Shape.of_rows(rows: [Row], top: Int = 0) -> Shape fails ShapeError {
  claim succeeds
    == (is_in_range(top, rows.size)
      and rows.all(row => is_in_range(row.start, row.length))
      and rows.sum(row => row.length) <= 1 << 48)
  claim if succeeds {
    not result.is_wrapped() and every cell: Hex {
      index = cell.r - top
      result.owns(cell)
        == (0 <= index < rows.size and 0 <= cell.q - rows[index].start < rows[index].length)
    }
  }

  Shape { rows: Rows(top, rows.size, r => rows[r - top]) }
}

// Returns the number of cells, which is also the number of slots.
pub fn Shape.size(self) -> Size { @rows.size }

pub fn Shape.has(self, cell: Hex) -> Bool { @slot_of(cell) is not none }

// Returns the map's own name for a cell, which only differs if the cell is beyond a joined edge. It
// returns none if the cell is off the map.
pub fn Shape.locate(self, cell: Hex) -> Hex? {
  claim never panics
  claim if result is some(home) { @owns(home) }
  claim if @owns(cell) { result == cell } else { @is_wrapped() or result is none }
  claim every home: Hex {
    (result == home) == (@owns(home) and @is_same_place(cell, home))
  }

  @orientation.to_map(try @seams.locate(@rows, @orientation.to_rows(cell)))
}

// Returns a cell's position in a flat list, in constant time, or none if it's off the map. Slots go
// row by row, except that they go column by column in a rectangle of staggered columns, or in a
// cover with flat tops.
pub fn Shape.slot_of(self, cell: Hex) -> Size? {
  claim never panics
  claim if result is some(slot) { slot < @size() }

  in_rows = @orientation.to_rows(cell)
  @rows.slot_of(in_rows) else @rows.slot_of(try @seams.fold(@rows, in_rows))
}

// Returns a cell's slot if it's inside the outline itself, without looking across a joined edge.
internal fn Shape.own_slot_of(self, cell: Hex) -> Size? {
  @rows.slot_of(@orientation.to_rows(cell))
}

// Returns the cell that a slot belongs to, by a binary search of the rows.
pub fn Shape.cell_at(self, slot: Int) -> Hex? {
  claim (result is not none) == (0 <= slot < @size())
  claim if result is some(cell) { @slot_of(cell) == slot }

  @orientation.to_map(try @rows.cell_at(slot))
}

// Returns all the cells, in the order of their slots.
pub fn Shape.cells(self) -> List<Hex> {
  claim result.size == @size()
    and every slot, cell in result { @owns(cell) and @slot_of(cell) == slot }

  @map((cell, _) => cell)
}

// Returns the cells that aren't inside the other shape's outline, in the order of their slots.
internal fn Shape.cells_outside(self, other: Shape) -> List<Hex> {
  claim @is_in_slot_order(result)
  claim every cell: Hex { result.has(cell) == (@owns(cell) and not other.owns(cell)) }

  var outside = List<Hex>()
  @walk_slots((cell, slot) => {
    invariant @is_in_slot_order(outside)
    invariant every listed: Hex {
      outside.has(listed) == (@is_stored_before(listed, slot) and not other.owns(listed))
    }

    if other.own_slot_of(cell) is none { outside.push(cell) }
  })

  outside
}

// Returns what `convert` makes of each cell and its slot, in the order of the slots.
internal fn Shape.map<T: Owned, E>(self, convert: fn(Hex, Size) -> T fails E) -> List<T> fails E {
  @rows.map((cell, slot) => convert(@orientation.to_map(cell), slot))
}

// Visits each cell with its slot, in the order of the slots. It stops if `visit` fails.
pub fn Shape.each<E>(self, visit: fn(Hex, Size) fails E) fails E {
  @rows.each((cell, slot) => visit(@orientation.to_map(cell), slot))
}

// This is `each`, for a closure whose invariant names the slot. That takes a plain Int, which also
// has a value between two rows. `each` is faster without one, if its closure indexes by the slot.
fn Shape.walk_slots(self, visit: fn(Hex, Int)) {
  var slot = 0
  for index, span in @rows.spans {
    invariant slot == if index < @rows.spans.size { @rows.spans[index].first_slot } else { @size() }

    for q in span.start..span.start + span.length {
      invariant slot == span.first_slot + (q - span.start)

      visit(@orientation.to_map(Hex(q, @rows.top + index)), slot)
      slot = span.first_slot + (q - span.start) + 1
    }
  }
}

// Returns the cell that's one step away, or none if either cell is off the map.
pub fn Shape.neighbor(self, cell: Hex, direction: Direction) -> Hex? {
  claim never panics
  claim every next: Hex {
    (result == next)
      == (@locate(cell) is some(home)
        and @owns(next)
        and @is_same_place(home.step(direction), next))
  }

  @locate((try @locate(cell)).step(direction))
}

// Returns the other cells that touch this one, clockwise from the east. On a wrapped map that's so
// narrow that a cell lies in two directions, it's listed once.
pub fn Shape.neighbors(self, cell: Hex) -> List<Hex> {
  claim every other: Hex {
    lists_once_if(result, other, @touches(cell, other, Direction.all))
  }

  home = @locate(cell) else return []
  var cells = List<Hex>()
  cells.reserve(6)
  for done, direction in Direction.all {
    invariant every other: Hex {
      lists_once_if(cells, other, @touches(cell, other, Direction.all[..done]))
    }

    if @locate(home.step(direction)) is some(next) and next != home and not cells.has(next) {
      cells.push(next)
    }
  }

  cells
}

// Says how the map repeats, in row coordinates.
internal fn Shape.tiling(self) -> Tiling { @seams.tiling(@rows) }

// Whether a cell is inside the outline itself, and not beyond a joined edge.
pub spec fn Shape.owns(self, cell: Hex) -> Bool { @rows.holds(@orientation.to_rows(cell)) }

// Whether a cell is the map's own, and has an earlier slot than this one.
spec fn Shape.is_stored_before(self, cell: Hex, slot: Int) -> Bool {
  @own_slot_of(cell) is some(own) and own < slot
}

// Whether the cells are the map's own, each with a later slot than those before it.
pub spec fn Shape.is_in_slot_order(self, cells: [Hex]) -> Bool {
  every i, cell in cells {
    @owns(cell) and every j in 0..i { (@slot_of(cells[j]) else 0) < (@slot_of(cell) else 0) }
  }
}

// Whether two cells are equal, or are a whole number of laps apart across the joined edges.
pub spec fn Shape.is_same_place(self, a: Hex, b: Hex) -> Bool {
  @seams.is_same_place(@rows, @orientation.to_rows(a), @orientation.to_rows(b))
}

// Whether `other` is a different cell of the map that's one step away in one of the directions.
pub spec fn Shape.touches(self, cell: Hex, other: Hex, directions: [Direction]) -> Bool {
  @locate(cell) != other and any direction in directions { @neighbor(cell, direction) == other }
}

pub proof fn no_two_cells_share_a_slot(shape: Shape, a: Hex, b: Hex) {
  claim if shape.has(a) and shape.slot_of(a) == shape.slot_of(b) {
    shape.locate(a) == shape.locate(b)
  }
}

pub proof fn a_located_cell_owns_its_slot(shape: Shape, cell: Hex) {
  claim if shape.slot_of(cell) is some(slot) {
    shape.cell_at(slot) == shape.locate(cell)
  } else {
    shape.locate(cell) is none
  }
}

pub proof fn slots_go_in_reading_order(shape: Shape, a: Hex, b: Hex) {
  require shape.owns(a), shape.owns(b)

  claim shape.slot_of(a) is some(slot_a)
    and shape.slot_of(b) is some(slot_b)
    and (slot_a < slot_b)
      == if shape.orientation is :by_columns {
        (a.q, a.r) < (b.q, b.r)
      } else {
        (a.r, a.q) < (b.r, b.q)
      }
}

pub proof fn a_neighbor_leads_back(shape: Shape, cell: Hex, direction: Direction) {
  claim if shape.neighbor(cell, direction) is some(next) {
    shape.neighbor(next, direction.opposite()) == shape.locate(cell)
  }

  if shape.locate(cell) is some(home) and shape.neighbor(cell, direction) is some(next) {
    from = shape.orientation.to_rows(home)
    step = shape.orientation.to_rows(direction.offset())
    shape.seams.leads_back(shape.rows, from, step, shape.orientation.to_rows(next))
  }
}

pub proof fn being_a_neighbor_is_mutual(shape: Shape, a: Hex, b: Hex) {
  require shape.locate(a) == a, shape.neighbors(a).has(b)

  claim shape.neighbors(b).has(a)

  prove every direction in Direction.all {
    if shape.neighbor(a, direction) == b { shape.touches(b, a, Direction.all) }
  } by {
    a_neighbor_leads_back(shape, a, direction)
  }
}
