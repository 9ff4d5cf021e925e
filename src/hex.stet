// Cells of an endless plane of hexagons, and the geometry that doesn't depend on any map.

// A cell, or the offset from one cell to another, on two slanted axes. When the hexagons are drawn
// with a point at the top, q grows to the east and r grows to the southeast.
pub data Hex { q: Int, r: Int }

Hex is Shown {
  fn text(self) -> Text { "({@q}, {@r})" }
}

// The six ways out of a cell, in clockwise order. The names suit hexagons that have a point at the
// top. With a flat top, each one is drawn 30 degrees further clockwise.
pub type Direction = east | southeast | southwest | west | northwest | northeast

// The two axes of a Hex, and the third one, s, which is -q - r.
pub type Axis = q | r | s

pub fn Hex.new(q: Int, r: Int) -> Hex { Hex { q, r } }

pub fn Hex.s(self) -> Int { -@q - @r }

pub fn Hex.plus(self, offset: Hex) -> Hex { Hex(@q + offset.q, @r + offset.r) }

pub fn Hex.minus(self, offset: Hex) -> Hex { Hex(@q - offset.q, @r - offset.r) }

// Returns the cell that's `count` steps away in a straight line.
pub fn Hex.step(self, direction: Direction, count: Int = 1) -> Hex {
  offset = direction.offset()
  Hex(@q + offset.q * count, @r + offset.r * count)
}

// Returns the number of steps between this cell and (0, 0).
pub fn Hex.length(self) -> Int { max(max(@q.abs(), @r.abs()), @s().abs()) }

// Returns the number of steps between two cells.
pub fn Hex.distance_to(self, other: Hex) -> Int { other.minus(self).length() }

// Returns the six cells that touch this one, clockwise from the east.
pub fn Hex.neighbors(self) -> List<Hex> { Direction.all.map(direction => @step(direction)) }

// Turns clockwise around (0, 0), by 60 degrees for each turn. Negative turns go the other way.
pub fn Hex.rotated(self, turns: Int = 1) -> Hex {
  match turns.floor_mod(6) {
    0 => self
    1 => Hex(-@r, -@s())
    2 => Hex(@s(), @q)
    3 => Hex(-@q, -@r)
    4 => Hex(@r, @s())
    else => Hex(-@s(), -@q)
  }
}

// Keeps one coordinate and swaps the other two. Keeping r swaps left and right when the hexagons
// have a point at the top, and keeping q swaps top and bottom when they have a flat top.
pub fn Hex.mirrored(self, kept: Axis) -> Hex {
  match kept {
    :q => Hex(@q, @s())
    :r => Hex(@s(), @r)
    :s => Hex(@r, @q)
  }
}

// Returns the offset of one step in this direction.
pub fn Direction.offset(self) -> Hex {
  match self {
    :east => Hex(1, 0)
    :southeast => Hex(0, 1)
    :southwest => Hex(-1, 1)
    :west => Hex(-1, 0)
    :northwest => Hex(0, -1)
    :northeast => Hex(1, -1)
  }
}

// Turns clockwise, as `Hex.rotated` does.
pub fn Direction.rotated(self, turns: Int = 1) -> Direction {
  Direction.all[(Int(self) + turns.floor_mod(6)) % 6]
}

pub fn Direction.opposite(self) -> Direction { @rotated(3) }

pub proof fn the_opposite_step_leads_back(cell: Hex, direction: Direction) {
  claim cell.step(direction).step(direction.opposite()) == cell
  claim cell.distance_to(cell.step(direction)) == 1
}

pub proof fn six_turns_restore_a_cell(cell: Hex) {
  claim cell.rotated().rotated().rotated().rotated().rotated().rotated() == cell
}

pub proof fn turning_never_stretches(a: Hex, b: Hex, turns: Int) {
  claim a.rotated(turns).distance_to(b.rotated(turns)) == a.distance_to(b)
}

pub proof fn mirroring_never_stretches(a: Hex, b: Hex, kept: Axis) {
  claim a.mirrored(kept).distance_to(b.mirrored(kept)) == a.distance_to(b)
  claim a.mirrored(kept).mirrored(kept) == a
}
