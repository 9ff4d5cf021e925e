import ./samples {
  all_samples, all_shapes, column_hexagon_of_19, custom_rows, open_shapes, refusal,
}
import ./shape { Shape }
import ./stagger { Stagger, Staggered }

test "a rectangle wraps by its staggered rows and columns, unless their count is odd" {
  width = each(1..=4)
  height = each(1..=4)
  stagger = each(Stagger.all)
  wrap = each(Wrap.all)
  plain = Shape.rectangle(width, height, stagger)
  wraps_columns = wrap is not :top_bottom
  wraps_rows = wrap is not :left_right

  is_refused = match stagger {
    :odd_rows | :even_rows => wraps_rows and height % 2 == 1
    :odd_columns | :even_columns => wraps_columns and width % 2 == 1
  }

  // A single cell is also a hexagon, whose six sides do meet.
  if is_refused and (width, height, wrap) != (1, 1, :all_edges) {
    expect plain.wrapped(wrap) fails :misaligned_edges
    return
  }

  shape = plain.wrapped(wrap)
  expect shape.cells() == plain.cells()
  for cell in Hex(0, 0).spiral(10) {
    Staggered { column, row } = stagger.from_hex(cell)
    home = stagger.to_hex(Staggered {
      column: if wraps_columns { column.floor_mod(width) } else { column },
      row: if wraps_rows { row.floor_mod(height) } else { row },
    })

    expect shape.slot_of(cell) == plain.slot_of(home) and shape.locate(cell) == plain.locate(home)
  }
}

test "a lookup arrives at the cell that's a whole number of periods away" {
  around = each(Hex(0, 0), Hex(1 << 50, 1), Hex(-1 << 50, 1 << 51), Hex(3, -1 << 50))
  for sample in all_samples() {
    for cell in around.spiral(10) { expect sample.shape.locate(cell) == sample.locate(cell) }
  }
}

test "a parallelogram wraps along its two axes" {
  width = each(1..=4)
  height = each(3..=5)
  shape = custom_rows(List.filled(height, (2, width)), top: -1).wrapped(:all_edges)

  for cell in Hex(0, 0).spiral(10) {
    expect shape.locate(cell)
      == Hex((cell.q - 2).floor_mod(width) + 2, (cell.r + 1).floor_mod(height) - 1)
  }
}

test "a parallelogram that leans the other way wraps along its own slant" {
  shape = custom_rows([(0, 4), (-1, 4), (-2, 4)])
  wrap = each(Wrap.top_bottom, Wrap.all_edges)
  expect shape.wrapped(wrap).neighbor(Hex(-2, 2), :southwest) == Hex(0, 0)
}

test "wrapping again replaces the old joins" {
  plain = Shape.rectangle(4, 6, each(Stagger.all))
  wrap = each(Wrap.all)
  expect plain.wrapped(each(Wrap.all)).wrapped(wrap) == plain.wrapped(wrap)
}

test "old joins don't excuse a wrap that would be refused" {
  expect Shape.hexagon(2).wrapped(:all_edges).wrapped(:left_right) fails :hexagon_needs_all_edges
  expect Shape.rectangle(4, 3).wrapped(:left_right).wrapped(:all_edges) fails :misaligned_edges
}

test "a shape that's kept by columns tells its joins in the terms that they were asked in" {
  plain = Shape.rectangle(4, 3, :odd_columns)
  tube = plain.wrapped(:left_right)
  rejoined = tube.wrapped(:top_bottom)
  expect plain.joined_edges() is none
  expect tube.joined_edges() == :left_right and rejoined.joined_edges() == :top_bottom
  expect rejoined.unwrapped() == plain
  expect column_hexagon_of_19().wrapped(:all_edges).joined_edges() == :all_edges
}

test "every shape tells which joins it was given, and can undo them" {
  wrap = each(Wrap.all)
  for plain in open_shapes() {
    expect plain.joined_edges() is none and plain.unwrapped() == plain
    shape = plain.wrapped(wrap) catch _ { continue }
    expect shape.joined_edges() == wrap and shape.unwrapped() == plain
  }
}

test "an open shape takes the joins that another was given, or is refused as they would be" {
  wrap = each(Wrap.all)
  shapes = open_shapes()
  for plain in shapes {
    other = plain.wrapped(wrap) catch _ { continue }
    for shape in shapes {
      reason = refusal(() => shape.wrapped(wrap))
      expect refusal(() => shape.wrapped_like(other)) == reason
      if reason is none { expect shape.wrapped_like(other) == shape.wrapped(wrap) }
    }
  }
}

test "a shape stays as it is if it has joins of its own, or if the other has none" {
  shapes = all_shapes()
  for shape in shapes {
    for other in shapes {
      if shape.is_wrapped() or not other.is_wrapped() { expect shape.wrapped_like(other) == shape }
    }
  }
}

test "a cell at the end of Int's range wraps like any other" {
  far = Hex(Int.max_value(), Int.min_value())
  shape = Shape.rectangle(2, 2).wrapped(:all_edges)
  expect shape.locate(far) == Hex(1, 0)
  expect Shape.rectangle(6, 2).wrapped(:left_right).locate(Hex(Int.min_value(), 1)) == Hex(4, 1)
  expect Shape.rectangle(6, 2).wrapped(:left_right).locate(far) is none
  expect Shape.rectangle(6, 2).wrapped(:top_bottom).locate(far) is none
}
