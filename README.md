# hexgrid
Dense storage for maps of hexagonal cells. Pick a rectangle, a triangle, a hexagon or your own rows,
and get one flat list that's addressed by two slanted axes. It has neighbors, rings, spirals and
lines, regions that you can turn, mirror and stamp back, and optional wraparound.

Add it to a program with `stet add PATH/TO/THIS/FOLDER local/hexgrid`.

```stet
import local/hexgrid { Grid, Hex, Shape, Stagger, Staggered }

fn main() {
  // A map of 8 columns and 6 rows, whose left and right edges are joined.
  shape = Shape.rectangle(8, 6, :odd_rows).wrapped(:left_right)
  var map = Grid.filled(shape, "sea")

  town = Stagger.odd_rows.to_hex(Staggered { column: 0, row: 2 })
  map.set(town, "town")
  for cell in shape.neighbors(town) { map.set(cell, "farm") }
  Console.print("{map.get(town.step(:west)) else "nothing"}")  // farm, from across the edge

  // Copy the town and its farms, turn them 60 degrees, and stamp them on the top row.
  village = map.copy_around(town, 1).rotated(1)
  unwritten = map.stamp(Hex(4, 0), village)
  Console.print("{unwritten.outside}")  // [(4, -1), (5, -1)]
}
```
demo/main.stet is a longer program, which draws its maps in the terminal.

## Coordinates
A `Hex(q, r)` is a cell, or an offset between two. Here are (0, 0) and its neighbors, with a point at
the top of each hexagon. Positive turns are clockwise.

        (0, -1)   (1, -1)          northwest   northeast
    (-1, 0)  (0, 0)  (1, 0)      west                east
        (-1, 1)   (0, 1)           southwest   southeast

A `Stagger` converts to and from a column and a row, by `from_hex` and `to_hex`. Use `odd_rows` or
`even_rows` for pointed tops, and `odd_columns` or `even_columns` for flat tops.

## Calls
| Type | What it is | Its calls |
|-|-|-|
| `Hex` | A cell of the endless plane | `plus`, `minus`, `step`, `length`, `distance_to`, `neighbors`, `ring`, `spiral`, `line_to`, `rotated`, `mirrored` |
| `Shape` | A map's outline | Made by `rectangle`, `triangle`, `hexagon`, `of_rows` and `wrapped`. It has `size`, `has`, `locate`, `slot_of`, `cell_at`, `cells`, `each`, `neighbor`, `neighbors`, `distance`, `offset_between`, `ring`, `spiral`, `line` |
| `Grid<T>` | A value for each cell of a shape | Made by `filled`, `filled_by` and `of_values`. It has `shape`, `get`, `set`, `values`, `each`, `map`, `copy_region`, `copy_around`, `stamp` |
| `Region<T>` | Values at offsets from an anchor | Made by `new`, `filled` or a grid. It has `size`, `offsets`, `get`, `set`, `each`, `rotated`, `mirrored` |

A Hex's rings, spirals and lines ignore any map. A Shape's have only the map's cells, each once, and
take the shortest way around if it wraps. They fail with `OffMap` if a center or an end is off the
map. For such a center, use `center.spiral(2).filter_map(cell => shape.locate(cell))`.

A lookup takes constant time. Beside its values, a grid keeps three numbers for each row.

## Wraparound
`wrapped` fails unless the table allows it. A single cell counts as both a rectangle and a hexagon.

| Shape | `:left_right` | `:top_bottom` | `:all_edges` |
|-|-|-|-|
| Rectangle of staggered rows | Yes | If its height is even | If both are allowed |
| Rectangle of staggered columns | If its width is even | Yes | If both are allowed |
| Hexagon | No | No | Yes |
| Triangle | No | No | No |
| Custom rows | If they're all the same length | If the top row fits straight below the bottom one, or they form a parallelogram of two or more rows | If both are allowed, or they form a hexagon |

## What's proved
- Every cell of a shape has exactly one slot, every slot belongs to a cell, and a grid has one value
  for each slot. Setting a cell changes no other.
- Being a neighbor is mutual, in every shape and across every joined edge. A step, and then the
  opposite step, lead back to the same cell.
- Edges are only joined if they meet cell for cell. With all of them joined, no cell of the plane is
  off the map.
- Finding a cell's slot, or its neighbor in a direction, never panics, whatever the coordinates.
- Turning or mirroring a region moves each value with its cell, and keeps the distances between
  cells. Six turns restore a region, and so do two mirrors.
- Each cell of a stamp is written or reported. Those reported as outside really are, and cells that
  the stamp didn't land on are left alone.
- Converting to staggered rows and columns, and back, gives the same cell.

The proofs about grids and regions are checked with Int as the value. Arithmetic on a Hex panics if
it overflows, as an Int's does, and the proofs cover the calls that don't.

## What's only tested
- Which cells each shape has, which way each stagger, turn and mirror goes, which wraps are accepted,
  and which cell a wrapped lookup arrives at.
- Distances on a map, rings, spirals and lines, against plain models on many small shapes.
- Filling, visiting and copying, the order of a region's cells, and which cells of a stamp overlap.
