// A value for each cell of a shape, in one flat list.

import ./hex { Hex }
import ./shape { OffMap, Shape }

pub type Grid<T: Owned> { pub readonly shape: Shape, slots: List<T> }
  claim @slots.size == @shape.size()

Grid is Equal

// A list of values didn't have one for each cell.
pub data WrongCount { cells: Int, values: Int }

WrongCount is Shown {
  fn text(self) -> Text {
    "the shape has {@cells} cells, but there are {@values} values"
  }
}

pub fn Grid.filled<T: Owned + Copy>(take shape: Shape, value: T) -> Grid<T> {
  slots = List.filled(shape.size(), value)
  Grid { shape, slots }
}

// Calls `value_at` for each cell, in the order of the slots.
pub fn Grid.filled_by<T: Owned, E>(take shape: Shape, value_at: fn(Hex) -> T fails E) -> Grid<T>
    fails E {
  slots = shape.map((cell, _) => value_at(cell))
  Grid { shape, slots }
}

// Takes a value for each cell, in the order of the slots.
pub fn Grid.of_values(take shape: Shape, take values: List<T>) -> Grid<T> fails WrongCount {
  if values.size != shape.size() { fail WrongCount { cells: shape.size(), values: values.size } }
  Grid { shape, slots: values }
}

// Returns all the values, in the order of the slots. They can be changed in place.
pub fn Grid.values(self) -> edit [T] { @slots[..] }

// Returns a cell's value, which can be changed in place, or none if the cell is off the map.
pub fn Grid.get(self, cell: Hex) -> edit T? { @slots[try @shape.slot_of(cell)] }

pub fn Grid.set(edit self, cell: Hex, take value: T) fails OffMap {
  claim fails == (not @shape.has(cell)), @shape == old @shape
  claim if succeeds { identical(@get(cell), some(old value)) } else { identical(self, old self) }
  claim every other: Hex {
    @shape.slot_of(other) == @shape.slot_of(cell) or identical(@get(other), (old self).get(other))
  }

  slot = @shape.slot_of(cell) else fail OffMap { cell }
  @slots[slot] = value
}

// Visits each cell with its value, in the order of the slots. It stops if `visit` fails.
pub fn Grid.each<T: Owned, E>(self, visit: fn(Hex, T) fails E) fails E {
  @shape.each((cell, slot) => visit(cell, @slots[slot]))
}

// Returns a grid of the same shape, whose values are worked out from this one's.
pub fn Grid.map<T: Owned, U: Owned, E>(self, convert: fn(Hex, T) -> U fails E) -> Grid<U> fails E {
  Grid { shape: @shape, slots: @shape.map((cell, slot) => convert(cell, @slots[slot])) }
}
