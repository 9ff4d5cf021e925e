// Draws a pinwheel from one blade, and then stamps it over the edge of two maps: one that ends
// there, and one that wraps.
import hexgrid { Grid, Hex, Shape, Stagger, Staggered }

// Draws a map of staggered rows, with two characters for each cell.
fn print_map(title: Str, map: Grid<Char>) {
  cells = map.shape.cells()
  left = cells.map(cell => 2 * cell.q + cell.r).min() else return
  Console.print(title)
  for row in cells.chunks_by(cell => cell.r) {
    indent = " ".repeat(2 * row[0].q + row[0].r - left + 2)
    Console.print(indent + row.filter_map(cell => "{try map.get(cell)}").join(" "))
  }
}

fn main() {
  center = Hex(0, 0)
  var workshop = Grid.filled(Shape.hexagon(4), Char('.'))
  blade_cells = center.line_to(Hex(3, 0)) + [Hex(2, 1)]
  for cell in blade_cells { workshop.set(cell, '#') }
  workshop.set(center, 'O')

  blade = workshop.copy_region(center, blade_cells)
  for turns in [2, 4] { _ = workshop.stamp(center, blade.rotated(turns)) }
  print_map("One blade, stamped at three turns:", workshop)

  pinwheel = workshop.copy_around(center, 3).mirrored(:r)
  near_edge = Stagger.odd_rows.to_hex(Staggered { column: 10, row: 3 })
  shape = Shape.rectangle(12, 7)

  var board = Grid.filled(shape, Char('~'))
  unwritten = board.stamp(near_edge, pinwheel)
  print_map("Mirrored onto a board, where {unwritten.outside.size} cells fall off:", board)

  var world = Grid.filled(shape.wrapped(:left_right), Char('~'))
  _ = world.stamp(near_edge, pinwheel)
  print_map("The same, with the left and right edges joined:", world)

  _ = shape.wrapped(:top_bottom) catch e { Console.print("Top to bottom, {e}") }
}
