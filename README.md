# hexgrid
This package stores maps of hexagonal cells, for board games, coverage planners and binned charts.
You pick a rectangle, a triangle, a hexagon or your own rows, and it keeps a value for each cell in
one flat list, with no slot wasted. It finds neighbors, rings, spirals and lines, and it can copy a
region, turn or mirror it, and stamp it back. A map can wrap around at its edges. A layout puts the
cells at x and y, so that you can draw a map, click on it and bin data into it.

## Making a map
Add the package to a program with `stet add PATH/TO/THIS/FOLDER local/hexgrid`. Then make a `Shape`,
which says which cells there are, and fill a `Grid`, which holds a value for each of them.

```stet
import local/hexgrid { Grid, Hex, Shape, Stagger, Staggered }

fn main() {
  // A map of 8 columns and 6 rows, whose left and right edges are joined.
  shape = Shape.rectangle(8, 6, :odd_rows).wrapped(:left_right)
  var map = Grid.filled(shape, "sea")

  town = Stagger.odd_rows.to_hex(Staggered { column: 0, row: 2 })
  map.set(town, "town")
  for cell in shape.neighbors(town) { map.set(cell, "farm") }
  Console.print("{map.get(town.step(:west)) else "nothing"}")  // farm, from across the edge

  // Copy the town and its farms, turn them 60 degrees, and stamp them on the top row.
  village = map.copy_around(town, 1).rotated(1)
  unwritten = map.stamp(Hex(4, 0), village)
  Console.print("{unwritten.outside}")  // [(4, -1), (5, -1)]
}
```
demo/main.stet is a longer program, which draws its maps in the terminal.

## Coordinates
A `Hex(q, r)` is a cell, or an offset between two. Here are (0, 0) and its neighbors, with a point at
the top of each hexagon. Positive turns are clockwise.

        (0, -1)   (1, -1)          northwest   northeast
    (-1, 0)  (0, 0)  (1, 0)      west                east
        (-1, 1)   (0, 1)           southwest   southeast

A `Stagger` converts to and from a column and a row, by `from_hex` and `to_hex`. Use `odd_rows` or
`even_rows` for pointed tops, and `odd_columns` or `even_columns` for flat tops.

## Calls
A cell's *slot* is its position in a grid's flat list. Slots go row by row, except that they go column
by column in a rectangle of staggered columns and in a cover with flat tops (see Points).

| Type | What it is | Its calls |
|-|-|-|
| `Hex` | A cell of the endless plane | `plus`, `minus`, `step`, `length`, `distance_to`, `neighbors`, `ring`, `spiral`, `line_to`, `rotated`, `mirrored` |
| `Shape` | A map's outline | Made by `rectangle`, `triangle`, `hexagon`, `of_rows`, `wrapped` and `unwrapped`. It has `is_wrapped`, `joined_edges`, `size`, `has`, `locate`, `slot_of`, `cell_at`, `cells`, `each`, `neighbor`, `neighbors`, `distance`, `offset_between`, `ring`, `spiral`, `line`. With a layout, it's also made by `covering`, and has `cell_under`, `bounds`, `counts`, `circle` |
| `Grid<T>` | A value for each cell of a shape | Made by `filled`, `filled_by` and `of_values`. It has `shape`, `get`, `set`, `values`, `each`, `map`, `resized`, `copy_region`, `copy_around`, `stamp`, `bin` |
| `Region<T>` | Values at offsets from an anchor | Made by `new`, `filled` or a grid. It has `size`, `offsets`, `get`, `set`, `each`, `rotated`, `mirrored` |
| `Layout` | Where the cells are drawn | Made by `new` and `regular`. It has `tops`, `width`, `height`, `origin`, `center`, `corners`, `cell_under` |

For an outline of your own, give `Shape.of_rows` a `Row` for each r, with its first q as `start` and
its number of cells as `length`. This page calls those *custom rows*.

A Hex's rings, spirals and lines ignore any map. A Shape's have only the map's cells, each once, and
take the shortest way around if it wraps. They fail with `OffMap` if a center or an end is off the
map. For such a center, use `Set.of(center.spiral(2).filter_map(cell => shape.locate(cell)))`. The
Set drops any cell that's reached twice around a wrapped map.

A lookup takes constant time. Beside its values, a grid keeps three numbers for each row. The time
and memory that a map's ring, spiral or line takes are limited by its number of cells, however large
the radius is or however far apart the ends are.

## Regions and stamps
A `Region` is a loose piece of a map. It holds values at offsets from an *anchor*, which is the cell
that it turns around. `copy_around` copies the cells within a radius, and `copy_region` copies those
at the offsets that you list. `stamp` writes a region with its anchor at a cell of your choice, and
returns the cells that it didn't write. Those are `outside` if they landed off the map, and
`overlapping` if they wrapped onto a cell that the same stamp had already written.

Offsets and anchors have the type `Offset`, which is a `Hex` that's less than 2^62 steps from (0, 0),
so that two can be added without overflow. You can pass a plain `Hex` as one, as the example does, but
the call panics if it's too far out. For a cell that comes from untrusted data, call `Offset.of(cell)`
first, which returns none if it's too far.

## Wraparound
`wrapped` joins a shape's opposite edges, so that a step over one arrives at the other. It fails
unless the edges meet cell for cell, as the table says. A single cell counts as both a rectangle and
a hexagon, and a shape with no cells can't wrap. One from `covering` counts as custom rows, which are
on their side if the tops are flat.

| Shape | `:left_right` | `:top_bottom` | `:all_edges` |
|-|-|-|-|
| Rectangle of staggered rows | Yes | If its height is even | If both are allowed |
| Rectangle of staggered columns | If its width is even | Yes | If both are allowed |
| Hexagon | No | No | Yes |
| Triangle | No | No | No |
| Custom rows | If they're all the same length | If the top row fits straight below the bottom one, or they form a parallelogram of two or more rows | If both are allowed, or they form a hexagon |

Rows form a parallelogram if they're all the same length, and each is half a cell to the same side of
the one above, whether left or right. It wraps along that slant. But two such rows are also a
rectangle, and wrap straight down.

The `WrapError` says why a wrap was refused.

| Case | Why |
|-|-|
| `:no_cells` | The shape has no cells |
| `:hexagon_needs_all_edges` | A hexagon of radius 1 or more only wraps with all its edges joined |
| `:hexagon_has_empty_rows` | Custom rows spell such a hexagon, but have an empty row above or below it |
| `:unequal_edges` | The rows that would be joined differ in length, or are empty |
| `:misaligned_edges` | The edges don't line up, and the number of staggered rows or columns is odd |
| `:offset_edges` | They don't line up, though that number is even |

`joined_edges` gives `:left_right`, `:top_bottom` or `:all_edges`, just as you passed it to `wrapped`,
or none if no edges are joined. `unwrapped` gives the shape without its joins, with the same cells in
the same slots, and never fails.

## Resizing
`resized` takes a new shape, of any kind, and a value for new cells. It gives a new grid, and the
cells that were cut off. The old grid stays as it was.

```stet
import local/hexgrid { Grid, Hex, Shape }

fn main() {
  world = Grid<Int>.of_values(Shape.rectangle(3, 2).wrapped(:left_right), [1, 2, 3, 4, 5, 6])

  // Make it a column narrower and a row taller, with 0 in the new cells.
  (map, cut_off) = world.resized(Shape.rectangle(2, 3), 0)
  Console.print("{map.values()}, without {cut_off}")  // [1, 2, 4, 5, 0, 0], without [(2, 0), (2, 1)]
  Console.print("{map.get(Hex(-1, 0)) else 0}")  // 2, as the world is still round
}
```
- A cell that's inside both outlines, by its own q and r, keeps its value. Nothing moves or wraps.
- A cell is cut off if it isn't inside the new outline. They're listed in the old map's slot order.
- The new map has the same edges joined as the old one. If the shape that you pass has joined edges
  of its own, it has those instead.
- **It fails with a `WrapError`** if the new shape can't take the old map's joins, by the table above.
  So a map whose top and bottom are joined can't get an odd number of staggered rows, and no wrapped
  map can become empty.
- Its time is in proportion to the cells and rows of the two maps.

To get past a refused resize, pass a shape with other joins, or undo the map's joins first.

```stet
import local/hexgrid { Grid, Shape }

fn main() {
  world = Grid<Int>.of_values(Shape.rectangle(3, 2).wrapped(:all_edges), [1, 2, 3, 4, 5, 6])
  taller = Shape.rectangle(3, 3)

  (map, _) = world.resized(taller, 0) catch refusal {
    // An editor would ask first. Here the edges are "all_edges".
    if world.shape.joined_edges() is some(edges) { Console.print("Unjoining {edges}: {refusal}") }
    flat = Grid<Int>.of_values(world.shape.unwrapped(), world.values())
    flat.resized(taller, 0)
  }

  Console.print("{map.values()}")  // [1, 2, 3, 4, 5, 6, 0, 0, 0]
}
```

## Points
A `Layout` says where each cell is drawn, and which cell is under a point. This example makes a binned
chart, from raw points to the corners to draw. Its shape is a *cover*, which has the cells that touch
a box.

```stet
import local/hexgrid { Bounds, Layout, Point, Shape }

fn main() {
  // Each point is a trip, by its minutes and its fare in cents.
  trips = [Point(1.0, 40.0), Point(2.0, 90.0), Point(14.0, 620.0), Point(95.0, 4000.0)]

  // A cell is 10 minutes wide and 800 cents high. The axes go up to 30 minutes and 2000 cents.
  layout = Layout(:pointed, 10.0, 800.0)
  shape = Shape.covering(layout, Bounds(Point(0.0, 0.0), Point(30.0, 2000.0)))
  (counts, unbinned) = shape.counts(layout, trips)

  // The first line is "2 in [(0, -400), (5, -200), (5, 200), (0, 400), (-5, 200), (-5, -200)]".
  counts.each((cell, count) => if count > 0 { Console.print("{count} in {layout.corners(cell)}") })
  Console.print("off the chart: {unbinned.outside}, unusable: {unbinned.unusable}")  // [3] and []

  // For a sum or a mean, fold each batch into a grid by your own function.
  var fares = counts.map((_, _) => 0.0)
  missed = fares.bin(layout, trips, trip => trip, (edit total, trip) => total += trip.y)
  Console.print("{fares.values()[0]} cents, with {missed.outside.size} left out")  // 130 and 1
}
```
A layout has `:pointed` or `:flat` tops, a cell's width and height, and an origin, which is the
center of cell (0, 0). y grows downward. `Layout.regular` takes the length of a side instead.

| Tops | A cell's center, from the origin | Its corners go clockwise from |
|-|-|-|
| `:pointed` | (width × (q + r/2), height × 3r/4) | The top |
| `:flat` | (width × 3q/4, height × (r + q/2)) | The right |

- `cell_under` gives the cell whose hexagon contains a point. On an edge or a corner, that's the one
  with the greater r, and then the greater q. Within rounding error of an edge, it may be either. On
  a map, a point beyond a joined edge wraps, and any other that's off the map has no cell.
- `bounds` is the smallest box around a map's corners, or none if it has no cells.
- `counts` and `bin` return the list positions of what's `outside` the map and of what's `unusable`.
- `Shape.covering` has the cells that touch a box, which may be a line or a point. It fails with a
  `BoxError` if the box is reversed or has an unusable corner, and with `ShapeError.too_large` if it
  needs more than 2^48 cells. Like any shape it takes 24 bytes a row (or a column, with flat tops),
  so limit a box that comes from untrusted data.
- `circle` lists the cells whose centers are within a distance of a point, plus a billionth of that
  distance, across joined edges and in the order of their slots. The point may be off the map. It
  fails with a `CircleError` for an unusable point or a NaN distance. Its time goes by the rows that
  it spans and the cells that it lists, and is also limited by the map's number of cells, however
  large the distance is.
- The extra billionth keeps each cell whose center is on the rim, so a range of whole cells needs no
  padding. Rounding may still decide at the outer rim, a billionth further out, or where the
  coordinates (the point's, or the layout's origin) are millions of times the distance. A distance of
  0 only reaches a center that's exactly at the point, and a negative one gives no cells.

**Limits.** A point is *unusable* if it isn't finite, or if it's more than 10^12 widths from the
origin in x or 10^12 heights in y. It then has no cell, even on a wrapped map. A layout fails with a
`LayoutError` unless its width and height are from 10^-280 to 10^280, and its origin is within 10^11
widths and heights of zero.

## Equality
Two **shapes** are equal if they have the same cells and the same edges joined, and their slots both
go by rows or both by columns. So a cover with flat tops never equals a `Shape.hexagon`. Custom rows
also need the same `top` and the same empty rows, each with the same `start`. To compare just the
cells, use `Set.of(a.cells()) == Set.of(b.cells())`.

Two **regions** are equal if they have equal values at the same offsets, in whatever order those were
set. A stamp goes in that order, so equal regions may report their cells in different orders, and may
write different values where a stamp wraps onto itself.

## What's proved
In short, these are proved:
- Every cell has exactly one slot, and no slot is wasted.
- A map only wraps if its edges meet cell for cell, and being a neighbor is always mutual.
- Rings and spirals have just the right cells, and a line skips no cell of the map.
- Six turns restore a region. A stamp or a resize reports each cell that it doesn't write or keep.
- Each point is either counted in one cell or reported.

Tests alone check which cells a circle has, how far rounding moves a point, which reason a refused wrap
gives, and the order of the cells in a ring. Nothing is proved about time or memory. The rest of this
page has the details.

**Cells and slots**
- Each shape has just the cells that were asked for. Custom rows are refused only for a negative
  length, more than 2^48 cells or a coordinate beyond 2^48.
- Every cell of a shape has exactly one slot, every slot belongs to a cell, and a grid has one value
  for each slot, which is its place in `values`. Setting a cell changes no other.
- Converting to staggered rows and columns, and back, gives the same cell. Each stagger pushes just
  the rows or columns that it names.

**Wraparound**
- A wrap is accepted just when the table above allows it. It joins the edges that were asked for and
  no others, and they meet cell for cell. With all of them joined, no cell is off the map.
- Going around the map any number of times leads back to the same cell. So if a rectangle is 8
  columns wide and its sides are joined, columns -8, 8 and 16 are all column 0.
- With all its edges joined, a hexagon of radius n repeats by (2n + 1, -n), however it was made. So
  two such hexagons with the same cells agree on every cell's neighbors.
- `joined_edges` gives the joins that were asked for. `unwrapped` keeps each cell in its slot, never
  panics, and leaves a shape without joins as it is. Joining those edges again restores the shape.

**Neighbors, distances, rings and lines**, in every shape and across every joined edge
- A cell's neighbors are the cells at distance 1, each listed once, and being a neighbor is mutual.
  A step goes in the direction that was asked for, and the opposite step leads back.
- `offset_between` leads from one cell to the other, and no shorter offset does. `distance` is its
  length, as the crow flies, and is the same both ways.
- A ring or a spiral has each cell at its distance exactly once, and no other, on a map or the plane.
- A line on the plane goes from one end to the other a step at a time, and keeps within half a step
  of the straight line between their centers.
- A line on a map is such a line, less the cells that are off the map. It skips no cell of the map.
  Where it runs exactly between two cells, it takes one that's on the map if either is.
- A map's distances, rings, spirals and lines fail only for a center or an end that's off the map.
- Finding a cell's slot, its neighbor in a direction or a distance on a map never panics, whatever
  the coordinates.

**Regions**
- A turn is 60 degrees clockwise, and a mirror keeps the coordinate that it's named for. Both move
  each value with its cell, and keep the distances between cells. Six turns restore a region, and so
  do two mirrors.
- A copy has just the cells that were asked for and are on the map, with their values.
- Each cell of a stamp is either written or reported once, and the rest of the map is left alone. A
  cell is reported just if it lands off the map (`outside`), or wraps onto a place that an earlier
  cell of the stamp took (`overlapping`).
- A grid that's filled or mapped keeps its shape, with the same edges joined, and each cell gets the
  value that was made for it.
- A filled region has just the offsets that were given, and setting one changes no other. `offsets`
  lists just those that have a value.

**Resizing**
- The new map has just the new shape's cells, in that shape's slot order. Each one that's inside the
  old outline keeps its value, and the others get the value that was given.
- The cells that are cut off are just the old ones outside the new outline, each once and in the old
  slot order. So each old cell either keeps its value or is reported, and never both.
- The new map has the same edges joined as the old one, unless the shape that you pass has joins of
  its own, which it keeps.
- A resize fails just when the new shape has no joins of its own and can't take the old map's.

**Points.** Floating-point rounding may move a point before its cell is chosen. That it moves only a
tiny part of a cell is tested, and not proved.
- A layout's `cell_under` gives the cell whose hexagon contains the point, after that rounding. A tie
  goes to the greater r and then the greater q. It never panics, whatever the point. Which cell a
  map's `cell_under` gives is only tested.
- Neighbors give exactly the same numbers for the two corners that they share.
- A cell's center lies in that cell, if it's less than 10^12 steps from (0, 0) and the width and
  height are from 10^-30 to 10^30.
- Each count is the number of points under that cell. Every other point is reported once, in order,
  as outside or as unusable.
- A map that covers a box is unwrapped, and has a cell for every point of the box, rounding included.
  Rounding aside, it has just the cells that touch the box. `covering` gives a `BoxError` just when
  the box is reversed or has an unusable corner.
- A circle lists its cells in the order of their slots, and none twice. It fails just for an unusable
  point or a NaN distance. Which cells it has is only tested.

**Where the proofs stop**
- Grids and regions are proved for a few types of value, such as Int, and not for every type.
- `map` and `filled_by` are proved for functions that only work out a value, and change nothing.
- `bin` is proved for counting points. With a function of your own, it's only tested.
- A call is only proved not to panic where a rule above says so. Arithmetic on a Hex panics if it
  overflows, as an Int's does.
- Nothing is proved about time or memory. A map that's within the limits but too big for memory isn't
  refused, and ends the program.

## What's only tested
These are checked by tests, and aren't proved.
- Which sizes a rectangle, a triangle or a hexagon accepts, and which failure and message a refused
  call gives.
- The order of the cells in a ring, a spiral, a region, a list of neighbors or a stamp's report.
- Which cell a line takes in a tie if both are on the map, and that it's the same in both directions.
- Which of two equally short ways around a wrapped map is taken.
- Which shapes are equal, and which regions.
- What `each` passes to its closure, and that `filled_by` calls its own once for each cell, in order.
- That a resize is quick.
- That a huge shape is refused, and a wide bay is crossed, in little memory.
- The numbers in centers, corners and bounds, which layouts are accepted, and which points are usable.
- That rounding moves a point very little, and that a center lies in a cell of an extreme size.
- That `bin` calls your own function once for each item on the map, in order, with its cell's value.
- Which boxes are too large to cover.
- That a circle misses no cell, even on its rim, and has none that's too far, and that it's quick.

The tests also compare lookups, distances, rings, lines, copies, stamps, resizes, counts and circles
with plain models, on small shapes of every kind.

## What's checked at run time
These are checked on every call, which panics if they don't hold.
- That a region's offsets, and an anchor, are less than 2^62 steps from (0, 0).
- That each cell that a circle finds is on the map.
