// Numbers the cells of a stack of rows, in reading order and with no gaps. Every shape is kept as
// one of these, so a lookup costs the same in all of them.

import ./hex { Hex }

// A List holds at most this many items. The same bound on a shape's coordinates leaves room for any
// arithmetic on its cells.
internal const limit = 1 << 48

internal type Coordinate = Int where -limit <= it <= limit
internal type Count = Int where 0 <= it <= limit

// An unbroken run of cells, whose q goes up from `start`.
pub data Row { start: Int, length: Int }

pub type ShapeError = negative_size(Int) | too_large

ShapeError is Shown {
  fn text(self) -> Text {
    match self {
      :negative_size(size) => "a shape can't have a size of {size}"
      :too_large => "a shape can't have more than 2^48 cells, or a coordinate beyond 2^48"
    }
  }
}

internal fn checked_count(size: Int) -> Count fails ShapeError {
  if size < 0 { fail :negative_size(size) }
  Count.of(size) else fail :too_large
}

// Refuses a shape by its number of cells, before any rows are built. `Rows.new` would refuse it
// too, but only after it had built them up to the limit, which can take more memory than there is.
internal fn check_size(cells: i128) fails ShapeError {
  if cells > limit { fail :too_large }
}

internal data Span { start: Coordinate, length: Count, first_slot: Count }

internal type Rows {
  pub readonly top: Coordinate,
  pub readonly spans: List<Span>,
  pub readonly size: Count,
}
  claim are_packed(@spans, @size) and is_in_range(@top, @spans.size)

Rows is Equal

// Each span's slots begin where those of the one before it end, and together they fill `0..size`.
spec fn are_packed(spans: [Span], size: Int) -> Bool {
  (if spans.is_empty() { size == 0 } else { spans[0].first_slot == 0 })
    and (every i, span in spans {
      span.first_slot + span.length
        == if i + 1 < spans.size { spans[i + 1].first_slot } else { size }
    })
    and (every i, span in spans {
      span.first_slot + span.length <= size
        and every j in i + 1..spans.size { span.first_slot + span.length <= spans[j].first_slot }
    })
}

// Builds `count` rows, from the one whose r is `top`. `row_at` is given each row's r.
internal fn Rows.new(top: Int, count: Int, row_at: fn(Int) -> Row) -> Rows fails ShapeError {
  claim if succeeds { result.top == top and result.spans.size == count }
  claim if succeeds {
    every index, span in result.spans {
      span.start == row_at(top + index).start and span.length == row_at(top + index).length
    }
  }

  check_extent(top, count)

  var spans = List<Span>(), size: Count = 0
  for r in top..top + count {
    Row { start, length } = row_at(r)
    check_extent(start, length)
    spans.push(Span { start, length, first_slot: size })
    size = checked_count(size + length)
  }

  Rows { top, spans, size }
}

fn check_extent(start: Int, length: Int) fails ShapeError {
  if not (-limit <= start <= limit + 1 - max(checked_count(length), 1)) { fail :too_large }
}

internal fn Rows.slot_of(self, cell: Hex) -> Size? {
  claim (result is not none) == @holds(cell)
  claim if result is some(slot) { slot < @size }

  if not (@top <= cell.r < @top + @spans.size) { return none }
  span = @spans[cell.r - @top]
  if not (span.start <= cell.q < span.start + span.length) { return none }
  span.first_slot + (cell.q - span.start)
}

internal fn Rows.has(self, cell: Hex) -> Bool { @slot_of(cell) is not none }

internal fn Rows.cell_at(self, slot: Int) -> Hex? {
  claim (result is not none) == (0 <= slot < @size)
  claim if result is some(cell) { @slot_of(cell) == slot }

  if not (0 <= slot < @size) { return none }
  index = @spans.partition_point(span => span.first_slot <= slot) - 1
  span = @spans[index]
  Hex(span.start + (slot - span.first_slot), @top + index)
}

// Visits each cell with its slot, in the order of the slots.
internal fn Rows.each<E>(self, visit: fn(Hex, Size) fails E) fails E {
  for index, span in @spans {
    for along in 0..span.length {
      visit(Hex(span.start + along, @top + index), span.first_slot + along)
    }
  }
}

internal fn Rows.map<T: Owned, E>(self, convert: fn(Hex, Size) -> T fails E) -> List<T> fails E {
  claim if succeeds { result.size == @size }
  claim if succeeds {
    every cell: Hex {
      if @slot_of(cell) is some(slot) and convert(cell, slot) returns value {
        identical(result[slot], value)
      }
    }
  }

  var values = List<T>()
  values.reserve(@size)
  for index, span in @spans {
    invariant values.size == if index < @spans.size { @spans[index].first_slot } else { @size }
    invariant every cell: Hex {
      if @slot_of(cell) is some(slot) and slot < values.size and convert(cell, slot) returns value {
        identical(values[slot], value)
      }
    }

    for along in 0..span.length {
      invariant values.size == span.first_slot + along

      values.push(convert(Hex(span.start + along, @top + index), span.first_slot + along))
    }
  }

  values
}

internal spec fn Rows.holds(self, cell: Hex) -> Bool {
  0 <= cell.r - @top < @spans.size
    and 0 <= cell.q - @spans[cell.r - @top].start < @spans[cell.r - @top].length
}

// Whether a run of coordinates starts and ends within 2^48 of 0.
pub spec fn is_in_range(start: Int, length: Int) -> Bool {
  0 <= length <= 1 << 48 and -(1 << 48) <= start <= 1 << 48 and start + length - 1 <= 1 << 48
}
