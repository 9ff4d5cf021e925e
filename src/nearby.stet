// Distances, rings, spirals and lines on a map. They go as the crow flies, so they cross a bay in
// the outline, and on a wrapped map they take the shortest way around.

part of shape

// Returns the shortest offset that leads from one cell to the other.
pub fn Shape.offset_between(self, from: Hex, to: Hex) -> Hex fails OffMap {
  start = @home_of(from)
  @shortest(@home_of(to).minus(start))
}

pub fn Shape.distance(self, from: Hex, to: Hex) -> Int fails OffMap {
  @offset_between(from, to).length()
}

// Returns the map's cells whose distance is exactly `radius`, clockwise from the east.
pub fn Shape.ring(self, center: Hex, radius: Int) -> List<Hex> fails OffMap {
  home = @home_of(center)
  if radius < 0 { return [] }
  if radius <= @size() { @walk(home, radius, radius) } else { @scan(home, radius, radius) }
}

// Returns the map's cells whose distance is at most `radius`: the center, and then each ring.
pub fn Shape.spiral(self, center: Hex, radius: Int) -> List<Hex> fails OffMap {
  home = @home_of(center)
  if radius <= (2 * @size()).isqrt() { @walk(home, 0, radius) } else { @scan(home, 0, radius) }
}

// Returns the map's cells on the straight line between two of them, including both. Where the line
// runs exactly between a cell of the map and one that's off it, it takes the one on the map.
pub fn Shape.line(self, from: Hex, to: Hex) -> List<Hex> fails OffMap {
  start = @home_of(from)
  end = start.plus(@offset_between(start, to))
  start.line_preferring(end, cell => @has(cell)).filter_map(cell => @locate(cell))
}

// Lists some rings by walking around each of them. Its time depends on the radius alone.
fn Shape.walk(self, center: Hex, nearest: Int, farthest: Int) -> List<Hex> {
  var cells = List<Hex>()
  for radius in nearest..=farthest {
    center.walk_ring(radius, (cell, _) => {
      // A walk on a wrapped map can reach a cell in several ways, and only one of them counts.
      if @locate(cell) is some(home) and @shortest(home.minus(center)) == cell.minus(center) {
        cells.push(home)
      }
    })
  }

  cells
}

// Gives the same list as `walk`, by measuring every cell. Its time depends on the map alone, so
// it's used when the rings are mostly off the map.
fn Shape.scan(self, center: Hex, nearest: Int, farthest: Int) -> List<Hex> {
  var found = List<(Bearing, Hex)>()
  @each((cell, _) => {
    offset = @shortest(cell.minus(center))
    if nearest <= offset.length() <= farthest { found.push((offset.bearing(), cell)) }
  })

  found.sort_by(((bearing, _)) => (bearing.length, Int(bearing.corner), bearing.past_corner))
  found.map(((_, cell)) => cell)
}

internal fn Shape.home_of(self, cell: Hex) -> Hex fails OffMap {
  @locate(cell) else fail OffMap { cell }
}

// Shortens the offset between two of the map's own cells, by crossing any joined edges that help.
fn Shape.shortest(self, offset: Hex) -> Hex { @swapped(@seams.shortest(@rows, @swapped(offset))) }
