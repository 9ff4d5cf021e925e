// Why a line on a map has the right cells, even if it skips the steps that are off the map.

part of shape

proof fn Shape.a_path_follows_its_line(self, path: [Hex], start: Hex, end: Hex) {
  spec cells = path.filter_map(cell => @locate(cell))

  require @has(start), @has(end), is_line(path, start, end)
  require every step, cell in path { @is_taken(start, end, step, cell) }

  claim @follows_line(cells, start, end)

  @locating_keeps_the_ends(path)
  prove @skips_nothing(cells, start, end) by {
    prove every step in 0..=steps_between(start, end) {
      every cell: Hex {
        if passes(start, end, step, cell) and @has(cell) {
          passes(start, end, step, path[step])
            and @locate(path[step]) is some(home)
            and cells.has(home)
        }
      }
    }
  }
}

proof fn Shape.locating_keeps_the_ends(self, path: [Hex]) {
  spec cells = path.filter_map(cell => @locate(cell))

  claim every cell in path {
    if @locate(cell) is some(home) { cells.has(home) }
  }

  claim if path.first() is some(cell) and @has(cell) { cells.first() == @locate(cell) }
  claim if path.last() is some(cell) and @has(cell) { cells.last() == @locate(cell) }
}

proof fn Shape.every_cell_is_listed(self, cell: Hex) {
  require @owns(cell)

  claim @cells().has(cell)
}

proof fn Shape.the_other_steps_are_off_the_map(
  self,
  start: Hex,
  end: Hex,
  steps: [Int],
  taken: [Hex],
) {
  spec length = steps_between(start, end)

  require @is_direct(start, end), length <= 1 << 52, @covers_distances(steps, start, length)
  require taken.size == steps.size
  require every i, step in steps { taken[i] == @line_at(start, end, step) }

  claim @follows_line(taken.filter_map(cell => @locate(cell)), start, end)

  // This is the path that taking every step would give.
  path = range_list(0, length + 1).map(step => @line_at(start, end, step))
  prove every step in 1..path.size { steps_between(path[step - 1], path[step]) == 1 } by {
    the_next_cell_passed_is_a_neighbor(start, end, step, path[step - 1], path[step])
  }

  only_the_ends_are_passed_there(start, end)
  @a_path_follows_its_line(path, start, end)
  prove every step, cell in path {
    if @has(cell) { steps.has(step) }
  } by {
    @a_cell_is_passed_at_its_distance(start, end, step, cell)
  }

  @skipping_loses_nothing(path, steps, taken)
}

// A shortcut to a cell on the way would be a shortcut to the end.
proof fn Shape.a_cell_is_passed_at_its_distance(self, start: Hex, end: Hex, step: Int, cell: Hex) {
  require @is_direct(start, end),
    0 <= step <= steps_between(start, end),
    passes(start, end, step, cell)

  claim if @locate(cell) is some(home) { @shortest(start, home).length() == step }

  a_line_never_detours(start, end, step, cell)
  if @locate(cell) is some(home) and @locate(end) is some(last) {
    prove steps_between(start, end) <= 1 << 53
    prove @shortest(start, home).length() <= step
    nearest = start.plus(@shortest(start, home))
    other_end = end.minus(cell).plus(nearest)
    a = @orientation.to_rows(cell.minus(home))
    b = @orientation.to_rows(nearest.minus(home))
    c = @orientation.to_rows(end.minus(last))
    @seams.periods(@rows).subtract(a.q, a.r, b.q, b.r)
    @seams.periods(@rows).subtract(c.q, c.r, a.q - b.q, a.r - b.r)
    prove @locate(other_end) == last
  }
}

proof fn Shape.skipping_loses_nothing(self, path: [Hex], steps: [Int], taken: [Hex]) {
  decreases path.size

  require rise_within(steps, path.size - 1), taken.size == steps.size
  require every i, step in steps { taken[i] == path[step] }
  require every step, cell in path {
    if @has(cell) { steps.has(step) }
  }

  claim taken.filter_map(cell => @locate(cell)) == path.filter_map(cell => @locate(cell))

  if not path.is_empty() {
    kept = if steps.last() == path.size - 1 { steps.size - 1 } else { steps.size }
    @skipping_loses_nothing(path[..path.size - 1], steps[..kept], taken[..kept])
  }
}

proof fn a_line_never_detours(from: Hex, to: Hex, step: Int, cell: Hex) {
  spec length = steps_between(from, to)

  require 0 <= step <= length, passes(from, to, step, cell)

  claim steps_between(from, cell) == step and steps_between(cell, to) == length - step

  if from != to {
    an_axis_keeps_pace(length, to.q - from.q, step, cell.q - from.q)
    an_axis_keeps_pace(length, to.r - from.r, step, cell.r - from.r)
    an_axis_keeps_pace(
      length,
      to.q + to.r - from.q - from.r,
      step,
      cell.q + cell.r - from.q - from.r,
    )
  }
}

proof fn the_next_cell_passed_is_a_neighbor(from: Hex, to: Hex, step: Int, cell: Hex, next: Hex) {
  spec length = steps_between(from, to)

  require 0 < step <= length, passes(from, to, step - 1, cell), passes(from, to, step, next)

  claim steps_between(cell, next) == 1

  a_line_never_detours(from, to, step - 1, cell)
  a_line_never_detours(from, to, step, next)
  an_axis_never_jumps(length, to.q - from.q, step, cell.q - from.q, next.q - from.q)
  an_axis_never_jumps(length, to.r - from.r, step, cell.r - from.r, next.r - from.r)
}

// This is `passes` on one axis, along which the whole line goes `total` and the cell is at `gone`.
spec fn is_near(length: Int, total: Int, step: Int, gone: Int) -> Bool {
  length > 0
    and -length <= total <= length
    and -length <= 2 * (step * total - length * gone) <= length
}

proof fn an_axis_keeps_pace(length: Int, total: Int, step: Int, gone: Int) {
  require 0 <= step <= length, is_near(length, total, step, gone)

  claim -step <= gone <= step and step - length <= total - gone <= length - step
}

proof fn an_axis_never_jumps(length: Int, total: Int, step: Int, gone: Int, next: Int) {
  require is_near(length, total, step - 1, gone), is_near(length, total, step, next)

  claim -1 <= next - gone <= 1
}
