import ./samples { all_shapes, column_hexagon_of_19, open_shapes, refusal }

test "wrapping again replaces the old joins" {
  plain = Shape.rectangle(4, 6, each(Stagger.all))
  wrap = each(Wrap.all)
  expect plain.wrapped(each(Wrap.all)).wrapped(wrap) == plain.wrapped(wrap)
}

test "old joins don't excuse a wrap that would be refused" {
  expect Shape.hexagon(2).wrapped(:all_edges).wrapped(:left_right) fails :hexagon_needs_all_edges
  expect Shape.rectangle(4, 3).wrapped(:left_right).wrapped(:all_edges) fails :misaligned_edges
}

test "a shape that's kept by columns tells its joins in the terms that they were asked in" {
  plain = Shape.rectangle(4, 3, :odd_columns)
  tube = plain.wrapped(:left_right)
  rejoined = tube.wrapped(:top_bottom)
  expect plain.joined_edges() is none
  expect tube.joined_edges() == :left_right and rejoined.joined_edges() == :top_bottom
  expect rejoined.unwrapped() == plain
  expect column_hexagon_of_19().wrapped(:all_edges).joined_edges() == :all_edges
}

test "every shape tells which joins it was given, and can undo them" {
  wrap = each(Wrap.all)
  for plain in open_shapes() {
    expect plain.joined_edges() is none and plain.unwrapped() == plain
    shape = plain.wrapped(wrap) catch _ { continue }
    expect shape.joined_edges() == wrap and shape.unwrapped() == plain
  }
}

test "an open shape takes the joins that another was given, or is refused as they would be" {
  wrap = each(Wrap.all)
  shapes = open_shapes()
  for plain in shapes {
    other = plain.wrapped(wrap) catch _ { continue }
    for shape in shapes {
      reason = refusal(() => shape.wrapped(wrap))
      expect refusal(() => shape.wrapped_like(other)) == reason
      if reason is none { expect shape.wrapped_like(other) == shape.wrapped(wrap) }
    }
  }
}

test "a shape stays as it is if it has joins of its own, or if the other has none" {
  shapes = all_shapes()
  for shape in shapes {
    for other in shapes {
      if shape.is_wrapped() or not other.is_wrapped() { expect shape.wrapped_like(other) == shape }
    }
  }
}
