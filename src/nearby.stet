// Distances, rings, spirals and lines on a map. They go as the crow flies, so they cross a bay in
// the outline, and on a wrapped map they take the shortest way around.

part of shape

// Returns the shortest offset that leads from one cell to the other.
pub fn Shape.offset_between(self, from: Hex, to: Hex) -> Hex fails OffMap {
  claim never panics
  claim succeeds == (@has(from) and @has(to))
  claim if @locate(from) is some(start) and @locate(to) is some(end) {
    succeeds and @is_shortest(start, result, end)
  }

  start = @home_of(from)
  @shortest(start, @home_of(to))
}

pub fn Shape.distance(self, from: Hex, to: Hex) -> Int fails OffMap {
  claim never panics
  claim succeeds == (@has(from) and @has(to))
  claim if succeeds { result == @offset_between(from, to).length() }

  @offset_between(from, to).length()
}

// Returns the map's cells whose distance is exactly `radius`, clockwise from the east.
pub fn Shape.ring(self, center: Hex, radius: Int) -> List<Hex> fails OffMap {
  claim succeeds == @has(center)
  claim if succeeds {
    every cell: Hex {
      lists_once_if(result, cell, @owns(cell) and @distance(center, cell) == radius)
    }
  }

  home = @home_of(center)
  if radius < 0 { return [] }

  // A walk visits `6 * radius` places, on the map or off it. Once that's more than six for each
  // cell of the map, a scan takes over, so that the time is limited by the map whatever the radius.
  if radius <= @size() {
    @walk_rings(home, radius, radius)
  } else {
    @scan_rings(home, radius, radius)
  }
}

// Returns the map's cells whose distance is at most `radius`: the center, and then each ring.
pub fn Shape.spiral(self, center: Hex, radius: Int) -> List<Hex> fails OffMap {
  claim succeeds == @has(center)
  claim if succeeds {
    every cell: Hex {
      lists_once_if(result, cell, @owns(cell) and @distance(center, cell) <= radius)
    }
  }

  home = @home_of(center)

  // A walk visits about `3 * radius * radius` places, so this is the same limit as in `ring`, of
  // six for each cell of the map.
  if radius <= (2 * @size()).isqrt() {
    @walk_rings(home, 0, radius)
  } else {
    @scan_rings(home, 0, radius)
  }
}

// Lists some rings by walking around each of them. Its time depends on the radius alone.
fn Shape.walk_rings(self, center: Hex, nearest: Int, farthest: Int) -> List<Hex> {
  proved require @owns(center), nearest >= 0

  claim every cell: Hex {
    lists_once_if(result, cell, @is_in_rings(center, cell, nearest, farthest))
  }

  var cells = List<Hex>()
  for radius in nearest..=farthest {
    center.walk_ring(radius, (cell, place) => {
      invariant every other: Hex {
        lists_once_if(
          cells,
          other,
          @owns(other)
            and center.is_walked(center.plus(@shortest(center, other)), nearest, radius, place),
        )
      }

      // A walk on a wrapped map can reach a cell in several ways, and only one of them counts.
      if @locate(cell) is some(home) and @shortest(center, home) == cell.minus(center) {
        cells.push(home)
      }
    })
  }

  cells
}

// Gives the same list as `walk_rings`, by measuring every cell. Its time depends on the map alone,
// so it's used when the rings are mostly off the map.
fn Shape.scan_rings(self, center: Hex, nearest: Int, farthest: Int) -> List<Hex> {
  proved require @owns(center)

  claim every cell: Hex {
    lists_once_if(result, cell, @is_in_rings(center, cell, nearest, farthest))
  }

  var found = List<(Bearing, Hex)>()
  @walk_slots((cell, slot) => {
    invariant every other: Hex {
      belongs = @is_stored_before(other, slot) and @is_in_rings(center, other, nearest, farthest)
      lists_once_if(found.map(((_, listed)) => listed), other, belongs)
    }

    offset = @shortest(center, cell)
    if nearest <= offset.length() <= farthest { found.push((offset.bearing(), cell)) }
  })

  found.sort_by(((bearing, _)) => (bearing.length, Int(bearing.corner), bearing.past_corner))
  found.map(((_, cell)) => cell)
}

// Returns the map's cells on the straight line between two of them, including both. Where the line
// runs exactly between a cell of the map and one that's off it, it takes the one on the map.
pub fn Shape.line(self, from: Hex, to: Hex) -> List<Hex> fails OffMap {
  claim succeeds == (@has(from) and @has(to))
  claim if succeeds {
    result.first() == @locate(from) and result.last() == @locate(to)
  }

  claim if succeeds and @locate(from) is some(start) {
    @follows_line(result, start, start.plus(@offset_between(from, to)))
  }

  start = @home_of(from)
  end = start.plus(@offset_between(start, to))
  if start.distance_to(end) <= @size() { @walk_line(start, end) } else { @scan_line(start, end) }
}

// Lists a line by taking each of its steps. Its time depends on the length alone.
fn Shape.walk_line(self, start: Hex, end: Hex) -> List<Hex> {
  proved require @has(start), @has(end)

  claim @follows_line(result, start, end)

  path = start.line_preferring(end, cell => @has(cell))
  proof @a_path_follows_its_line(path, start, end)
  path.filter_map(cell => @locate(cell))
}

// Gives the same list as `walk_line`, in a time that depends on the map alone. A line takes the
// shortest way, so it can only reach a cell at the step that's the cell's distance.
fn Shape.scan_line(self, start: Hex, end: Hex) -> List<Hex> {
  proved require @is_direct(start, end)

  claim @follows_line(result, start, end)

  steps = @distances_from(start, start.distance_to(end))
  taken = steps.map(step => @line_at(start, end, step))
  proof @the_other_steps_are_off_the_map(start, end, steps, taken)
  taken.filter_map(cell => @locate(cell))
}

// Returns where a line is after this many steps, which may be off the map.
fn Shape.line_at(self, start: Hex, end: Hex, step: Int) -> Hex {
  proved require @owns(start), 0 <= step <= steps_between(start, end) <= 1 << 52

  claim never panics
  claim @is_taken(start, end, step, result)

  start.cell_on_line(end, step, cell => @has(cell))
}

// Returns the distances at which the map has a cell, in rising order and up to `farthest`.
fn Shape.distances_from(self, center: Hex, farthest: Int) -> List<Int> {
  proved require @owns(center)

  claim @covers_distances(result, center, farthest)

  var distances = @cells().map(cell => @shortest(center, cell).length())
  prove every cell: Hex {
    if @owns(cell) { distances.has(@shortest(center, cell).length()) }
  } by {
    @every_cell_is_listed(cell)
  }

  distances.retain(distance => distance <= farthest)
  distances.sort()
  prove every distance in distances { 0 <= distance <= farthest }
  distances.dedup()
  distances
}

internal fn Shape.home_of(self, cell: Hex) -> Hex fails OffMap {
  @locate(cell) else fail OffMap { cell }
}

// Returns the offset between two of the map's own cells, crossing any joined edges that shorten it.
fn Shape.shortest(self, from: Hex, to: Hex) -> Hex {
  proved require @owns(from), @owns(to)

  claim never panics
  claim @is_shortest(from, result, to)

  direct_in_rows = @orientation.to_rows(to.minus(from))
  offset_in_rows = @seams.shortest(@rows, direct_in_rows)
  offset = @orientation.to_map(offset_in_rows)
  prove every end: Hex { @is_same_place(end, to) == @is_same_place(to, end) } by {
    (a, b) = (@orientation.to_rows(end), @orientation.to_rows(to))
    @seams.periods(@rows).reverse(a.q - b.q, a.r - b.r)
  }

  prove @is_same_place(to, from.plus(offset))
  prove every end: Hex {
    if @is_same_place(to, end) { reach(offset.q, offset.r) <= steps_between(from, end) }
  } by {
    (a, b) = (@orientation.to_rows(end), @orientation.to_rows(from))
    @seams.periods(@rows).is_no_shorter(a.q - b.q, a.r - b.r, offset_in_rows, direct_in_rows)
  }

  offset
}

spec fn Shape.is_in_rings(self, center: Hex, cell: Hex, nearest: Int, farthest: Int) -> Bool {
  @owns(center) and @owns(cell) and nearest <= @shortest(center, cell).length() <= farthest
}

// Whether the distances rise, and include that of each cell that's within `farthest` of the center.
spec fn Shape.covers_distances(self, distances: [Int], center: Hex, farthest: Int) -> Bool {
  @owns(center) and rise_within(distances, farthest) and every cell: Hex {
    if @is_in_rings(center, cell, 0, farthest) { distances.has(@shortest(center, cell).length()) }
  }
}

spec fn rise_within(steps: [Int], last: Int) -> Bool {
  every i, step in steps {
    0 <= step <= last and every j in 0..i { steps[j] < step }
  }
}

// A line on the plane, which may have more cells than a List in code could hold.
spec data Path { cells: List<Hex> }

// Whether the cells are those of a line on the plane, less any that are off the map.
pub spec fn Shape.follows_line(self, cells: [Hex], start: Hex, end: Hex) -> Bool {
  cells.first() == @locate(start)
    and cells.last() == @locate(end)
    and @skips_nothing(cells, start, end)
    and any path: Path {
      is_line(path.cells, start, end) and cells == path.cells.filter_map(cell => @locate(cell))
    }
}

// Whether `end` is where the shortest way from `start` to some cell of the map comes out.
spec fn Shape.is_direct(self, start: Hex, end: Hex) -> Bool {
  @owns(start) and @locate(end) is some(home) and end == start.plus(@shortest(start, home))
}

// Whether the true line passes a cell at this step, and it's on the map if any such cell is.
spec fn Shape.is_taken(self, start: Hex, end: Hex, step: Int, cell: Hex) -> Bool {
  passes(start, end, step, cell) and every other: Hex {
    if passes(start, end, step, other) and @has(other) { @has(cell) }
  }
}

// Whether, at each step where the true line passes a cell of the map, such a cell is listed.
pub spec fn Shape.skips_nothing(self, cells: [Hex], start: Hex, end: Hex) -> Bool {
  every step in 0..=steps_between(start, end) {
    every cell: Hex {
      if passes(start, end, step, cell) and @has(cell) {
        any taken: Hex {
          passes(start, end, step, taken) and @locate(taken) is some(home) and cells.has(home)
        }
      }
    }
  }
}

// Whether an offset leads from one of the map's own cells to another, and no shorter one does.
pub spec fn Shape.is_shortest(self, from: Hex, offset: Hex, to: Hex) -> Bool {
  reach(offset.q, offset.r) <= steps_between(from, to)
    and @owns(from)
    and @owns(to)
    and @locate(from.plus(offset)) == to
    and every end: Hex {
      if @locate(end) == to { reach(offset.q, offset.r) <= steps_between(from, end) }
    }
}

pub proof fn distance_is_the_same_both_ways(shape: Shape, a: Hex, b: Hex) {
  require shape.owns(a), shape.owns(b)

  claim shape.distance(a, b) == shape.distance(b, a)
  claim (shape.distance(a, b) == 0) == (a == b)

  shape.the_way_back_is_no_longer(a, b)
  shape.the_way_back_is_no_longer(b, a)  // So neither way is longer than the other.
}

proof fn Shape.the_way_back_is_no_longer(self, from: Hex, to: Hex) {
  require @owns(from), @owns(to)

  claim @distance(to, from) <= @distance(from, to)

  offset = @offset_between(from, to)
  lap = @orientation.to_rows(from.plus(offset).minus(to))
  @seams.periods(@rows).reverse(lap.q, lap.r)
  prove @locate(to.minus(offset)) == from
}

// A map on which no cell had any neighbors would keep the rule that being one is mutual.
pub proof fn the_neighbors_are_one_step_away(shape: Shape, a: Hex, b: Hex) {
  require shape.owns(a)

  claim shape.neighbors(a).has(b) == (shape.owns(b) and shape.distance(a, b) == 1)

  if shape.owns(b) {
    offset = shape.offset_between(a, b)
    prove offset.length() != 1 or any direction in Direction.all { direction.offset() == offset }
  }
}
