// Converts between the two slanted axes and the staggered rows and columns of a printed map.

import ./hex { Hex }
import ./orientation { Orientation }

// Says which rows are pushed half a cell to the right, or which columns half a cell down. Staggered
// rows suit hexagons with a point at the top, and staggered columns suit those with a flat top.
pub type Stagger = odd_rows | even_rows | odd_columns | even_columns

// A cell as a column and a row. Which cell that is depends on the Stagger.
pub data Staggered { column: Int, row: Int }

pub fn Staggered.new(column: Int, row: Int) -> Staggered { Staggered { column, row } }

pub fn Stagger.to_hex(self, cell: Staggered) -> Hex {
  if @orientation() is :by_columns {
    Hex(cell.column, cell.row - @slant(cell.column))
  } else {
    Hex(cell.column - @slant(cell.row), cell.row)
  }
}

pub fn Stagger.from_hex(self, cell: Hex) -> Staggered {
  if @orientation() is :by_columns {
    Staggered { column: cell.q, row: cell.r + @slant(cell.q) }
  } else {
    Staggered { column: cell.q + @slant(cell.r), row: cell.r }
  }
}

internal fn Stagger.orientation(self) -> Orientation {
  if self is :odd_columns | :even_columns { :by_columns } else { :by_rows }
}

// Returns how many whole cells the slanted axis has drifted by at this row or column.
internal fn Stagger.slant(self, line: Int) -> Int {
  match self {
    :odd_rows | :odd_columns => line.floor_div(2)
    :even_rows | :even_columns => line - line.floor_div(2)
  }
}

// These two are `from_hex`, for cells whose column or row may be too large for an Int.
pub spec fn Stagger.column_of(self, cell: Hex) -> Int {
  match self {
    :odd_rows => cell.q + cell.r.floor_div(2)
    :even_rows => cell.q + (cell.r + 1).floor_div(2)
    :odd_columns | :even_columns => cell.q
  }
}

pub spec fn Stagger.row_of(self, cell: Hex) -> Int {
  match self {
    :odd_rows | :even_rows => cell.r
    :odd_columns => cell.r + cell.q.floor_div(2)
    :even_columns => cell.r + (cell.q + 1).floor_div(2)
  }
}

pub proof fn from_hex_gives_that_column_and_row(stagger: Stagger, cell: Hex) {
  claim stagger.from_hex(cell).column == stagger.column_of(cell)
  claim stagger.from_hex(cell).row == stagger.row_of(cell)
}

pub proof fn conversions_undo_each_other(stagger: Stagger, cell: Hex, staggered: Staggered) {
  claim stagger.to_hex(stagger.from_hex(cell)) == cell
  claim stagger.from_hex(stagger.to_hex(staggered)) == staggered
}

// A cell's center is q + r/2 cells to the right if the top is a point, and r + q/2 cells down if
// it's flat. Both sides are doubled here, to keep them whole.
pub proof fn only_the_named_lines_are_pushed(stagger: Stagger, column: Int, row: Int) {
  spec cell = stagger.to_hex(Staggered { column, row })

  claim match stagger {
    :odd_rows => cell.r == row and 2 * cell.q + cell.r == 2 * column + row.floor_mod(2)
    :even_rows => cell.r == row and 2 * cell.q + cell.r == 2 * column - row.floor_mod(2)
    :odd_columns => cell.q == column and 2 * cell.r + cell.q == 2 * row + column.floor_mod(2)
    :even_columns => cell.q == column and 2 * cell.r + cell.q == 2 * row - column.floor_mod(2)
  }
}
