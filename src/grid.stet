// A value for each cell of a shape, in one flat list.

part binning

import ./edges { WrapError }
import ./hex { Hex }
import ./layout { Layout, Point }
import ./region { Offset, Region }
import ./shape { OffMap, Shape }

pub type Grid<T: Owned> { pub readonly shape: Shape, slots: List<T> }
  claim @slots.size == @shape.size()

Grid is Equal

// A list of values didn't have one for each cell.
pub data WrongCount { cells: Int, values: Int }

WrongCount is Shown {
  fn text(self) -> Text {
    "the shape has {@cells} cells, but there are {@values} values"
  }
}

pub fn Grid.filled<T: Owned + Copy>(take shape: Shape, value: T) -> Grid<T> {
  claim result.shape == shape and every held in result.slots { identical(held, value) }

  slots = List.filled(shape.size(), value)
  Grid { shape, slots }
}

// Calls `value_at` for each cell, in the order of the slots.
pub fn Grid.filled_by<T: Owned, E>(take shape: Shape, value_at: fn(Hex) -> T fails E) -> Grid<T>
    fails E {
  claim if succeeds { result.shape == shape }
  claim if succeeds {
    every cell: Hex {
      if shape.owns(cell) and value_at(cell) returns value {
        identical(result.get(cell), some(value))
      }
    }
  }

  slots = shape.map((cell, _) => value_at(cell))
  Grid { shape, slots }
}

// Takes a value for each cell, in the order of the slots.
pub fn Grid.of_values(take shape: Shape, take values: List<T>) -> Grid<T> fails WrongCount {
  claim succeeds == (values.size == shape.size())
  claim if succeeds { result.shape == shape and identical(result.slots, values) }

  if values.size != shape.size() { fail WrongCount { cells: shape.size(), values: values.size } }
  Grid { shape, slots: values }
}

// Returns all the values, in the order of the slots. They can be changed in place.
pub fn Grid.values(self) -> edit [T] { @slots[..] }

// Returns a cell's value, which can be changed in place, or none if the cell is off the map.
pub fn Grid.get(self, cell: Hex) -> edit T? { @slots[try @shape.slot_of(cell)] }

pub fn Grid.set(edit self, cell: Hex, take value: T) fails OffMap {
  claim fails == (not @shape.has(cell)), @shape == old @shape
  claim if succeeds { identical(@get(cell), some(old value)) } else { identical(self, old self) }
  claim every other: Hex {
    @shape.slot_of(other) == @shape.slot_of(cell) or identical(@get(other), (old self).get(other))
  }

  slot = @shape.slot_of(cell) else fail OffMap { cell }
  @slots[slot] = value
}

// Visits each cell with its value, in the order of the slots. It stops if `visit` fails.
pub fn Grid.each<T: Owned, E>(self, visit: fn(Hex, T) fails E) fails E {
  @shape.each((cell, slot) => visit(cell, @slots[slot]))
}

// Returns a grid of the same shape, whose values are worked out from this one's.
pub fn Grid.map<T: Owned, U: Owned, E>(self, convert: fn(Hex, T) -> U fails E) -> Grid<U> fails E {
  claim if succeeds { result.shape == @shape }
  claim if succeeds {
    every cell: Hex {
      if @shape.owns(cell)
          and @get(cell) is some(value)
          and convert(cell, value) returns converted {
        identical(result.get(cell), some(converted))
      }
    }
  }

  Grid { shape: @shape, slots: @shape.map((cell, slot) => convert(cell, @slots[slot])) }
}

// Returns a grid of another shape, and the cells that were cut off, in the order of their old
// slots. A cell that's inside both outlines keeps its value, and the others get `fill`. The same
// edges are joined as before, unless the shape has joins of its own. It fails if those edges
// wouldn't meet.
pub fn Grid.resized<T: Owned + Copy>(self, take shape: Shape, fill: T) -> (Grid<T>, List<Hex>)
    fails WrapError {
  claim if shape.is_wrapped() or not @shape.is_wrapped() { succeeds and result.0.shape == shape }

  // Whichever joins the old map was given, the new one gets just what `wrapped` would give it.
  claim if not shape.is_wrapped() and @shape.joined_edges() is some(wrap) {
    succeeds == shape.can_wrap(wrap) and if succeeds { result.0.shape == shape.wrapped(wrap) }
  }

  claim if succeeds {
    every cell: Hex {
      result.0.shape.owns(cell) == shape.owns(cell)
        and if shape.owns(cell) {
          result.0.shape.slot_of(cell) == shape.slot_of(cell)
            and identical(
              result.0.get(cell),
              if @shape.owns(cell) { @get(cell) } else { some(fill) },
            )
        }
    }
  }

  claim if succeeds {
    @shape.is_in_slot_order(result.1) and every cell: Hex {
      result.1.has(cell) == (@shape.owns(cell) and not shape.owns(cell))
    }
  }

  // No cell is lost without a report, and none that's reported is still there.
  claim if succeeds {
    every cell: Hex {
      is_kept = result.0.shape.locate(cell) == cell and identical(result.0.get(cell), @get(cell))
      if @shape.locate(cell) == cell { is_kept != result.1.has(cell) }
    }
  }

  grid = Grid.filled_by(shape.wrapped_like(@shape), cell => match @shape.own_slot_of(cell) {
    some(slot) => @slots[slot]
    none => fill
  })

  cut_off = @shape.cells_outside(grid.shape)
  (grid, cut_off)
}

// Copies the cells at these offsets from the anchor, leaving out any that are off the map. The
// offsets are kept as they're given, so a region that lies across a joined edge stays in one piece.
pub fn Grid.copy_region<T: Owned + Copy>(self, anchor: Offset, offsets: [Hex]) -> Region<T> {
  claim every offset: Offset {
    identical(
      result.get(offset),
      if offsets.has(offset) { @get(anchor.plus(offset)) } else { none },
    )
  }

  var region = Region<T>.new()
  for offset in offsets {
    if @get(anchor.plus(offset)) is some(value) { region.set(offset, value) }
  }

  region
}

// Copies each cell within `radius` of the center once, with the center as the anchor.
pub fn Grid.copy_around<T: Owned + Copy>(self, center: Hex, radius: Int) -> Region<T> fails OffMap {
  claim succeeds == @shape.has(center)
  claim if succeeds {
    every cell: Hex {
      if @shape.owns(cell) and @shape.distance(center, cell) <= radius {
        identical(result.get(@shape.offset_between(center, cell)), @get(cell))
      }
    }
  }

  claim if succeeds {
    every offset, _ in result.cells {
      offset.length() <= radius and any cell: Hex {
        @shape.owns(cell) and offset == @shape.offset_between(center, cell)
      }
    }
  }

  cells = @shape.spiral(center, radius)
  offsets = cells.map(cell => @shape.offset_between(center, cell))
  anchor = @shape.home_of(center)
  prove every cell: Hex {
    cells.has(cell) == (@shape.owns(cell) and @shape.distance(center, cell) <= radius)
  }

  prove every index, cell in cells {
    offsets[index] == @shape.offset_between(center, cell)
      and Offset.of(offsets[index]) is not none
      and offsets[index].length() <= radius
      and @shape.slot_of(anchor.plus(offsets[index])) == @shape.slot_of(cell)
  }

  region = @copy_region(anchor, offsets)
  prove every index, cell in cells { identical(region.get(offsets[index]), @get(cell)) }
  prove every offset, _ in region.cells { offsets.has(offset) }
  region
}

// The cells of a stamp that weren't written, as the places where they landed before any wrapping.
// A cell is `overlapping` if it wrapped onto one that the same stamp had already written.
pub data Unwritten { outside: List<Hex> = [], overlapping: List<Hex> = [] }

// Writes a region with its anchor at the given cell, which may itself be off the map.
pub fn Grid.stamp<T: Owned + Copy>(edit self, anchor: Offset, region: Region<T>) -> Unwritten {
  claim @shape == old @shape
  claim every offset, value in region.cells {
    cell = anchor.plus(offset)
    if not @shape.has(cell) {
      result.outside.has(cell)
    } else {
      identical(@get(cell), some(value)) or result.overlapping.has(cell)
    }
  }

  // Of the cells that land on one slot, just the first is written, and just the others overlap.
  claim every index, entry in region.cells.entry_list() {
    result.overlapping.has(anchor.plus(entry.key))
      == lands_again(@shape, anchor, region.cells.keys(), index)
  }

  claim every cell in result.outside + result.overlapping {
    any offset, _ in region.cells { cell == anchor.plus(offset) }
  }

  claim every cell: Hex {
    result.outside.count_of(cell) + result.overlapping.count_of(cell) <= 1
  }

  claim every cell in result.outside { not @shape.has(cell) }
  claim @shape.is_wrapped() or result.overlapping.is_empty()
  claim every slot in 0..@slots.size {
    identical(@slots[slot], (old @slots)[slot])
      or any offset, _ in region.cells { @shape.slot_of(anchor.plus(offset)) == slot }
  }

  var unwritten = Unwritten {}, written = Set<Size>()
  spec offsets = region.cells.keys()
  spec var count = 0
  for offset, value in region.cells {
    invariant 0 <= count <= offsets.size
      and every index, its_offset in offsets { _rest.has(its_offset) == (index >= count) }
    invariant every slot: Size {
      written.has(slot)
        == (@shape.is_wrapped()
          and any index in 0..count { @shape.slot_of(anchor.plus(offsets[index])) == slot })
    }

    invariant every index, its_offset in offsets {
      unwritten.overlapping.has(anchor.plus(its_offset))
        == (index < count and lands_again(@shape, anchor, offsets, index))
    }

    invariant every cell: Hex {
      unwritten.outside.count_of(cell) + unwritten.overlapping.count_of(cell) <= 1
    }

    invariant every later: Offset {
      if _rest.has(later) {
        not unwritten.outside.has(anchor.plus(later))
          and not unwritten.overlapping.has(anchor.plus(later))
      }
    }

    invariant @shape == old @shape and @slots.size == @shape.size()
    invariant every done, its_value in region.cells {
      landing = anchor.plus(done)
      _rest.has(done) or match @shape.slot_of(landing) {
        none => unwritten.outside.has(landing)
        some(slot) => unwritten.overlapping.has(landing)
          or (identical(@slots[slot], its_value) and (written.has(slot) or not @shape.is_wrapped()))
      }
    }

    prove offsets[count] == offset
    spec count += 1
    cell = anchor.plus(offset)
    match @shape.slot_of(cell) {
      none => unwritten.outside.push(cell)
      some(slot) if written.has(slot) => unwritten.overlapping.push(cell)
      some(slot) => {
        @slots[slot] = value
        if @shape.is_wrapped() { written.add(slot) }
      }
    }
  }

  unwritten
}

// Whether an offset lands on a cell of the map that an earlier one has landed on.
pub spec fn lands_again(shape: Shape, anchor: Offset, offsets: [Offset], index: Int) -> Bool {
  0 <= index < offsets.size
    and shape.slot_of(anchor.plus(offsets[index])) is some(slot)
    and any earlier in 0..index { shape.slot_of(anchor.plus(offsets[earlier])) == slot }
}

pub proof fn the_flat_list_has_each_value_at_its_slot(grid: Grid<Int>, cell: Hex) {
  claim grid.values().size == grid.shape.size()
  claim if grid.shape.slot_of(cell) is some(slot) {
    grid.get(cell) == grid.values()[slot]
  } else {
    grid.get(cell) is none
  }
}
