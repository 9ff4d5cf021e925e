import ./samples { all_samples, custom_rows }
import ./shape { Shape }
import ./stagger { Stagger, Staggered }

test "a rectangle wraps by its staggered rows and columns, unless their count is odd" {
  width = each(1..=4)
  height = each(1..=4)
  stagger = each(Stagger.all)
  wrap = each(Wrap.all)
  plain = Shape.rectangle(width, height, stagger)
  wraps_columns = wrap is not :top_bottom
  wraps_rows = wrap is not :left_right

  is_refused = match stagger {
    :odd_rows | :even_rows => wraps_rows and height % 2 == 1
    :odd_columns | :even_columns => wraps_columns and width % 2 == 1
  }

  // A single cell is also a hexagon, whose six sides do meet.
  if is_refused and (width, height, wrap) != (1, 1, :all_edges) {
    expect plain.wrapped(wrap) fails :misaligned_edges
    return
  }

  shape = plain.wrapped(wrap)
  expect shape.cells() == plain.cells()
  for cell in Hex(0, 0).spiral(10) {
    Staggered { column, row } = stagger.from_hex(cell)
    home = stagger.to_hex(Staggered {
      column: if wraps_columns { column.floor_mod(width) } else { column },
      row: if wraps_rows { row.floor_mod(height) } else { row },
    })

    expect shape.slot_of(cell) == plain.slot_of(home) and shape.locate(cell) == plain.locate(home)
  }
}

test "a lookup arrives at the cell that's a whole number of periods away" {
  around = each(Hex(0, 0), Hex(1 << 50, 1), Hex(-1 << 50, 1 << 51), Hex(3, -1 << 50))
  for sample in all_samples() {
    for cell in around.spiral(10) { expect sample.shape.locate(cell) == sample.locate(cell) }
  }
}

test "a parallelogram wraps along its two axes" {
  width = each(1..=4)
  height = each(3..=5)
  shape = custom_rows(List.filled(height, (2, width)), top: -1).wrapped(:all_edges)

  for cell in Hex(0, 0).spiral(10) {
    expect shape.locate(cell)
      == Hex((cell.q - 2).floor_mod(width) + 2, (cell.r + 1).floor_mod(height) - 1)
  }
}

test "a parallelogram that leans the other way wraps along its own slant" {
  shape = custom_rows([(0, 4), (-1, 4), (-2, 4)])
  wrap = each(Wrap.top_bottom, Wrap.all_edges)
  expect shape.wrapped(wrap).neighbor(Hex(-2, 2), :southwest) == Hex(0, 0)
}

test "a cell at the end of Int's range wraps like any other" {
  far = Hex(Int.max_value(), Int.min_value())
  shape = Shape.rectangle(2, 2).wrapped(:all_edges)
  expect shape.locate(far) == Hex(1, 0)
  expect Shape.rectangle(6, 2).wrapped(:left_right).locate(Hex(Int.min_value(), 1)) == Hex(4, 1)
  expect Shape.rectangle(6, 2).wrapped(:left_right).locate(far) is none
  expect Shape.rectangle(6, 2).wrapped(:top_bottom).locate(far) is none
}
