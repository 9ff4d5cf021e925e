// A loose piece of a map, which can be turned, mirrored and stamped back.

import ./hex { Axis, Hex }

const max_reach = (1 << 62) - 1

// A Hex that's less than 2^62 steps from (0, 0), so that it can be turned, or added to another,
// without overflow. Any such Hex can be passed as one, and `Offset.of` checks one from outside.
pub type Offset = Hex
  where -max_reach <= it.q <= max_reach
    and -max_reach <= it.r <= max_reach
    and -max_reach <= it.q + it.r <= max_reach

// Values at any offsets from an anchor, which is (0, 0) and needn't have a value itself. The cells
// stay in the order they were added, but `==` ignores that order.
pub type Region<T: Owned> { internal cells: Map<Offset, T> }

Region is Equal

pub fn Region.new() -> Region<T> { Region { cells: Map() } }

pub fn Region.filled<T: Owned + Copy>(offsets: [Hex], value: T) -> Region<T> {
  claim every offset: Offset {
    identical(result.get(offset), if offsets.has(offset) { some(value) } else { none })
  }

  Region { cells: Map.of(offsets, offset => (Offset(offset), value)) }
}

pub fn Region.size(self) -> Size { @cells.size }

pub fn Region.offsets(self) -> List<Hex> {
  claim result.size == @size()
  claim every offset: Hex { result.has(offset) == (@get(offset) is not none) }

  @cells.map((offset, _) => Hex(offset.q, offset.r))
}

// Returns the value at an offset, which can be changed in place.
pub fn Region.get(self, offset: Hex) -> edit T? { @cells.get(try Offset.of(offset)) }

// Adds a cell, or replaces its value.
pub fn Region.set(edit self, offset: Offset, take value: T) {
  claim identical(@get(offset), some(old value))
  claim every other: Hex {
    other == offset or identical(@get(other), (old self).get(other))
  }

  @cells[offset] = value
}

// Visits each offset with its value. It stops if `visit` fails.
pub fn Region.each<T: Owned, E>(self, visit: fn(Hex, T) fails E) fails E {
  for offset, value in @cells { visit(offset, value) }
}

// Turns clockwise around the anchor, by 60 degrees for each turn. Negative turns go the other way.
pub fn Region.rotated<T: Owned + Copy>(self, turns: Int = 1) -> Region<T> {
  claim every offset: Offset { identical(result.get(offset.rotated(turns)), @get(offset)) }
  claim result.size() == @size()

  @moved(offset => offset.rotated(turns))
}

// Mirrors every offset, as `Hex.mirrored` does. Turning the result gives the other mirror images.
pub fn Region.mirrored<T: Owned + Copy>(self, kept: Axis) -> Region<T> {
  claim every offset: Offset { identical(result.get(offset.mirrored(kept)), @get(offset)) }
  claim result.size() == @size()

  @moved(offset => offset.mirrored(kept))
}

// Puts each value at a new offset, in the same order. `move` mustn't take two offsets to one.
fn Region.moved<T: Owned + Copy>(self, move: fn(Offset) -> Offset) -> Region<T> {
  var cells = Map<Offset, T>()
  cells.reserve(@cells.size)
  for offset, value in @cells {
    invariant every from: Offset {
      if _rest.has(from) {
        not cells.has(move(from))
      } else {
        identical(cells.get(move(from)), @cells.get(from))
      }
    }

    cells[move(offset)] = value
  }

  Region { cells }
}

pub proof fn six_turns_restore_a_region(region: Region<Int>) {
  claim region.rotated().rotated().rotated().rotated().rotated().rotated() == region

  // Taking half a circle at a time keeps the search short.
  three_turns_negate_each_offset(region)
  three_turns_negate_each_offset(region.rotated().rotated().rotated())
}

proof fn three_turns_negate_each_offset(region: Region<Int>) {
  claim every offset: Offset {
    region.rotated().rotated().rotated().get(Hex(-offset.q, -offset.r)) == region.get(offset)
  }
}

pub proof fn mirroring_twice_restores_a_region(region: Region<Int>, kept: Axis) {
  claim region.mirrored(kept).mirrored(kept) == region
}
