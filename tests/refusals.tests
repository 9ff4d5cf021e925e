// Reads the reasons that refused wraps give, through the package's public names.
import hexgrid { Grid, Row, Shape, Wrap, WrapError }
import ../src/sample_layouts { cover_c }

const hexagon_rule = "a hexagon only wraps with all its edges joined"

// Returns the message that a call is refused with, or none if it succeeds.
fn refusal<T>(call: fn() -> T fails WrapError) -> Text? {
  _ = call() catch error { return "{error}" }
  none
}

test "a hexagon that's refused some of its edges is told to join them all" {
  hexagon = each(Shape.hexagon(2), cover_c())
  wrap = each(Wrap.top_bottom, Wrap.left_right)
  expect refusal(() => hexagon.wrapped(wrap)) == hexagon_rule
}

test "a resize to a hexagon is refused for the same reason" {
  tube = Grid.filled(Shape.rectangle(4, 4).wrapped(:top_bottom), 0)
  hexagon = Shape.hexagon(2)
  expect refusal(() => tube.resized(hexagon, 0)) == hexagon_rule
}

test "two rows that don't line up aren't called an odd number" {
  shape = Shape.of_rows([0, 5].map(start => Row { start, length: 3 }))
  expect refusal(() => shape.wrapped(:top_bottom))
    == "the edges can't be joined, as their cells don't line up"
}
