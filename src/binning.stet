// Puts items that have points into the cells of a grid.

part of grid

// The list positions of the items that weren't binned, in order. An item is `outside` if its point
// is off the map, and `unusable` if its point isn't finite or is too far out.
pub data Unbinned { outside: List<Int> = [], unusable: List<Int> = [] }

// Calls `add` for each item in order, with the value of the cell that its point is in. It stops if
// `add` fails, and the items before that one stay in the grid.
pub fn Grid.bin<T: Owned, Item, E>(
  edit self,
  layout: Layout,
  items: [Item],
  point_of: fn(Item) -> Point,
  add: fn(edit T, Item) fails E,
) -> Unbinned fails E {
  claim @shape == old @shape
  claim if succeeds {
    result.reports(@shape, layout, items.map(item => point_of(item)))
  }

  var unbinned = Unbinned {}
  for position, item in items {
    match layout.cell_under(point_of(item)) {
      none => unbinned.unusable.push(position)
      some(cell) => match @shape.slot_of(cell) {
        none => unbinned.outside.push(position)
        some(slot) => add(edit @slots[slot], item)
      }
    }
  }

  unbinned
}

// Whether these are the positions of just the points that have no cell, in order and by their
// reason.
pub spec fn Unbinned.reports(self, shape: Shape, layout: Layout, points: [Point]) -> Bool {
  positions = range_list(0, points.size)
  @unusable == positions.filter(at => layout.cell_under(points[at]) is none)
    and @outside
      == positions.filter(at => layout.cell_under(points[at]) is some(cell) and not shape.has(cell))
}
