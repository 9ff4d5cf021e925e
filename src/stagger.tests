expect Stagger.odd_rows.to_hex(Staggered { column: 3, row: 5 }) == Hex(1, 5)
expect Stagger.even_rows.to_hex(Staggered { column: 3, row: 5 }) == Hex(0, 5)
expect Stagger.odd_columns.to_hex(Staggered { column: 3, row: 5 }) == Hex(3, 4)
expect Stagger.even_columns.to_hex(Staggered { column: 3, row: 5 }) == Hex(3, 3)

// A cell's center is q + r/2 cells to the right if the top is a point, and r + q/2 cells down if
// it's flat. Both sides are doubled here, to keep them whole.
test "only the rows or columns that a stagger names are pushed, by half a cell" {
  column = each(-3..=3)
  row = each(-3..=3)
  stagger = each(Stagger.all)
  cell = stagger.to_hex(Staggered { column, row })
  expect stagger.from_hex(cell) == Staggered { column, row }

  match stagger {
    :odd_rows => expect (2 * cell.q + cell.r, cell.r) == (2 * column + row.abs() % 2, row)
    :even_rows => expect (2 * cell.q + cell.r, cell.r) == (2 * column - row.abs() % 2, row)
    :odd_columns => expect (cell.q, 2 * cell.r + cell.q) == (column, 2 * row + column.abs() % 2)
    :even_columns => expect (cell.q, 2 * cell.r + cell.q) == (column, 2 * row - column.abs() % 2)
  }
}
