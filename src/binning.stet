// Puts items that have points into the cells of a grid.

part of grid

// The list positions of the items that weren't binned, in order. An item is `outside` if its point
// is off the map, and `unusable` if its point isn't finite or is too far out.
pub data Unbinned { outside: List<Int> = [], unusable: List<Int> = [] }

// Calls `add` for each item in order, with the value of the cell that its point is in. It stops if
// `add` fails, and the items before that one stay in the grid.
pub fn Grid.bin<T: Owned, Item, E>(
  edit self,
  layout: Layout,
  items: [Item],
  point_of: fn(Item) -> Point,
  add: fn(edit T, Item) fails E,
) -> Unbinned fails E {
  var unbinned = Unbinned {}
  for position, item in items {
    match layout.cell_under(point_of(item)) {
      none => unbinned.unusable.push(position)
      some(cell) => match @shape.slot_of(cell) {
        none => unbinned.outside.push(position)
        some(slot) => add(edit @slots[slot], item)
      }
    }
  }

  unbinned
}
