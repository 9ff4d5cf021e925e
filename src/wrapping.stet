// Joins a shape's edges, and undoes them.

part of shape

// Returns this shape with the given edges joined, in place of any that were. Every lookup in it
// then accepts a cell beyond those edges, as another name for the cell that it wraps to.
pub fn Shape.wrapped(self, wrap: Wrap) -> Shape fails WrapError {
  claim never panics
  claim succeeds == @can_wrap(wrap)
  claim if succeeds { result.rows == @rows and result.joined_edges() == wrap }
  claim if succeeds {
    result.orientation == @orientation
      and joins_as_asked(result.seams, @rows, @orientation.wrap_to_rows(wrap))
  }

  claim if succeeds and wrap is :all_edges {
    every cell: Hex { result.locate(cell) is not none }
  }

  Shape { ..self, seams: choose_seams(@rows, @orientation.wrap_to_rows(wrap), @orientation) }
}

// Returns this shape with no edges joined, and the same cells in the same slots.
pub fn Shape.unwrapped(self) -> Shape {
  claim never panics
  claim result.joined_edges() is none and result.size() == @size()
  claim every cell: Hex {
    result.slot_of(cell) == if @owns(cell) { @slot_of(cell) } else { none }
  }

  claim @is_wrapped() or result == self

  Shape { ..self, seams: :open }
}

// Says which edges are joined, as they were given to `wrapped`, or returns none if none are.
pub fn Shape.joined_edges(self) -> Wrap? {
  claim (result is not none) == @is_wrapped()

  @orientation.wrap_to_map(try @seams.wrap())
}

// Returns this shape with the same edges joined as the other has, unless it has joins of its own.
internal fn Shape.wrapped_like(take self, other: Shape) -> Shape fails WrapError {
  if not @is_wrapped() and other.joined_edges() is some(wrap) { @wrapped(wrap) } else { self }
}

pub fn Shape.is_wrapped(self) -> Bool { @seams is not :open }

pub spec fn Shape.can_wrap(self, wrap: Wrap) -> Bool {
  can_join(@rows, @orientation.wrap_to_rows(wrap))
}

// The proofs from here on say what wraparound does to each kind of shape, in the terms that the
// shape was asked for in. They don't restate how edges are joined, so they would catch a mistake in
// that rule itself.

pub proof fn a_rectangle_wraps_unless_its_stagger_is_odd(
  width: Int,
  height: Int,
  stagger: Stagger,
  wrap: Wrap,
) {
  spec is_twisted = match stagger {
    :odd_rows | :even_rows => wrap is not :left_right and height % 2 == 1
    :odd_columns | :even_columns => wrap is not :top_bottom and width % 2 == 1
  }

  spec is_hexagon = width == 1 and height == 1 and wrap is :all_edges

  claim if Shape.rectangle(width, height, stagger) returns shape {
    shape.can_wrap(wrap) == (width > 0 and height > 0 and (not is_twisted or is_hexagon))
  }
}

pub proof fn a_rectangle_wraps_by_its_columns_and_rows(
  width: Int,
  height: Int,
  stagger: Stagger,
  wrap: Wrap,
  cell: Hex,
  home: Hex,
) {
  spec column = stagger.column_of(cell)
  spec row = stagger.row_of(cell)

  require width > 0, height > 0
  require stagger.column_of(home)
    == if wrap is :top_bottom { column } else { column.floor_mod(width) }
  require stagger.row_of(home) == if wrap is :left_right { row } else { row.floor_mod(height) }

  claim if Shape.rectangle(width, height, stagger) returns plain
      and plain.wrapped(wrap) returns shape {
    shape.locate(cell) == plain.locate(home)
  }
}

pub proof fn a_hexagon_wraps_on_all_sides_or_none(radius: Int, wrap: Wrap) {
  require radius > 0

  claim if Shape.hexagon(radius) returns shape { shape.can_wrap(wrap) == (wrap is :all_edges) }
}

// Whether the shape has just the cells of this hexagon, however it was made.
pub spec fn Shape.is_hexagon_at(self, center: Hex, radius: Int) -> Bool {
  @owns(center) and every cell: Hex { @owns(cell) == (steps_between(center, cell) <= radius) }
}

pub proof fn every_hexagon_wraps_the_same_way(plain: Shape, center: Hex, radius: Count) {
  spec periods = Periods { across: Hex(2 * radius + 1, -radius), down: Hex(radius, radius + 1) }

  require plain.is_hexagon_at(center, radius)

  claim every a: Hex {
    every b: Hex {
      if plain.wrapped(:all_edges) returns shape {
        shape.is_same_place(a, b) == periods.make_up(a.q - b.q, a.r - b.r)
      }
    }
  } by {
    by_rows = Honeycomb { center: Hex(0, 0), radius, orientation: :by_rows }
    by_columns = Honeycomb { ..by_rows, orientation: :by_columns }
    by_columns.mirrors(by_rows, a.r - b.r, a.q - b.q)
    by_rows.mirrors(by_columns, a.q - b.q, a.r - b.r)  // This is the other half of the equality.
  }

  a_hexagon_settles_its_rows(plain.rows, plain.orientation.to_rows(center), radius)
  prove if plain.can_wrap(:all_edges) {
    plain.rows.spans.size == 2 * radius + 1 and is_hexagon(plain.rows)
  }
}

pub proof fn hexagons_with_the_same_cells_have_the_same_neighbors(
  a: Shape,
  b: Shape,
  center: Hex,
  radius: Count,
  cell: Hex,
) {
  require a.is_hexagon_at(center, radius), b.is_hexagon_at(center, radius)

  claim if a.wrapped(:all_edges) returns first and b.wrapped(:all_edges) returns second {
    first.agrees_on_neighbors(second, cell)
  }

  every_hexagon_wraps_the_same_way(a, center, radius)
  every_hexagon_wraps_the_same_way(b, center, radius)
  if a.wrapped(:all_edges) returns first and b.wrapped(:all_edges) returns second {
    cells_and_places_settle_neighbors(first, second, cell)
  }
}

// Whether a cell has the same neighbors in both shapes, each in the same direction.
pub spec fn Shape.agrees_on_neighbors(self, other: Shape, cell: Hex) -> Bool {
  (every direction: Direction {
    @neighbor(cell, direction) == other.neighbor(cell, direction)
  })
    and every next: Hex {
      @neighbors(cell).has(next) == other.neighbors(cell).has(next)
    }
}

proof fn cells_and_places_settle_neighbors(first: Shape, second: Shape, cell: Hex) {
  require every home: Hex { first.owns(home) == second.owns(home) }
  require every a: Hex {
    every b: Hex { first.is_same_place(a, b) == second.is_same_place(a, b) }
  }

  claim first.agrees_on_neighbors(second, cell)

  prove every name: Hex { first.locate(name) == second.locate(name) }

  prove every direction: Direction {
    first.neighbor(cell, direction) == second.neighbor(cell, direction)
  }
}

pub proof fn a_triangle_never_wraps(side: Int, pointing: Pointing, wrap: Wrap) {
  require side > 1

  claim if Shape.triangle(side, pointing) returns shape { not shape.can_wrap(wrap) }
}

pub proof fn undone_joins_can_be_made_again(shape: Shape) {
  claim match shape.joined_edges() {
    none => shape.unwrapped() == shape
    some(wrap) => shape.unwrapped().wrapped(wrap) == shape
  }
}
