# Notes

## Open questions about the spec
- **Are custom rows a hexagon if they spell one, with empty rows above or below it?** Every hexagon
  should wrap, however it was made, but an empty row at the top or the bottom stops any wrap, and
  which shapes can wrap isn't to change. Here such rows are refused, with a message that gives both
  the rule for hexagons and the empty rows.

## Rules that must always hold
1. Every cell of my map has exactly one slot, and every slot belongs to a cell.
2. If a cell is my neighbor, then I am its neighbor, across a wrapped edge too.
3. Six turns give me back exactly the region that I had, and so does mirroring it twice.
4. Each cell of a stamp is either written or reported to me, and the rest of my map is left alone.
5. A map only wraps if its edges meet cell for cell.
6. Converting a cell to staggered rows and columns, and back, gives me the same cell.
7. A ring or a spiral never misses a cell or counts one twice, and a line never jumps over a cell of
   the map.
8. Each point that I bin goes into exactly one cell or is reported to me, and a map that covers a box
   loses no point of that box.
9. A cell's center lies in that cell, and cells that share a corner give exactly the same numbers for
   it.
10. A circle never misses a cell or lists one twice, however the map wraps. That includes a cell whose
    center is on its rim, unless the coordinates are millions of times the distance.
11. When I resize my map, each of its cells either keeps its value or is reported to me as cut off,
    and never both.
12. Two hexagons with the same cells, and all their edges joined, agree on every cell's neighbors.
13. If I undo a shape's joins, and then join the edges that it told me were joined, I have the shape
    that I began with.

## Other rules
- A shape may have no cells, and then can't wrap. One with a negative size, more than 2^48 cells (the
  most that a list holds) or a coordinate beyond 2^48 is refused. So is a rectangle with a side over
  2^48, even if its other side is 0.
- A custom row is one unbroken run of cells, or is empty. A region can be any set of cells.
- Slots go row by row. They go column by column in a rectangle of staggered columns, and in a shape
  that covers a box with flat tops.
- Edges are joined straight across, straight down, along the slant of a parallelogram, or around a
  hexagon. Any other join is refused, even where a twisted one exists, and so is a slanted join of
  rows that differ in length. Custom rows are judged as rows, so a rectangle of staggered columns may
  not wrap if it's spelled that way, and an empty row at the top or the bottom stops any wrap.
- A parallelogram of two rows wraps straight down, so a map of 4 by 2 takes (0, 2) to (1, 0), where
  one of 4 by 3 takes (0, 3) to (0, 0).
- On a wrapped map, every call accepts a cell beyond a joined edge, and `has` is true of it.
- A ring starts in the east and goes clockwise. A negative radius gives no cells.
- A hexagon can wrap in two ways, which are mirror images. Here one of radius n repeats by
  (2n + 1, -n), however it was made, so a step east from its east corner arrives at its southwest
  corner.
- Whenever a hexagon of radius 1 or more is refused a wrap, in a resize too, the message says that a
  hexagon only wraps with all its edges joined. A message only suggests an odd number of staggered
  rows or columns if that number is odd.
- Wrapping a shape again replaces its joins.
- Distances and lines go as the crow flies. A line across a bay in custom rows leaves out the cells
  that are off the map, so it has fewer than `distance + 1`.
- Of two equally short ways around the sides of a wrapped map, the one that runs more squarely across
  its rows (or staggered columns) is taken. Any other tie goes to the way that crosses no edge.
- A line has the same cells in both directions. Where it runs exactly between two cells, it prefers
  one that's on the map, and then the greater r, and then the greater q.
- `neighbors` never lists a cell twice, or the cell itself, however narrow a wrapped map is.
  `neighbor` may return either, since it answers for one direction.
- A cell that's off the map has no neighbors, and is left out of a copied region.
- A stamp reports its unwritten cells by where they landed, before any wrapping. If it wraps onto
  itself, the first cell to land is kept, and the later ones are reported apart from those outside.
- A region's offsets and anchors have to be less than 2^62 steps from (0, 0). Storing an offset
  that's further, or passing such an anchor, is a panic, before anything changes. `copy_region` may
  panic on such an offset even if it's off the map.
- A point on an edge or a corner goes to the greater r, and then the greater q, before any wrapping,
  and even if that cell is off the map.
- A cell beyond the limit on points still has a center and corners, but they're unusable points.
- Any layout goes with any shape, even pointed tops with staggered columns.
- A box's cover has every cell that touches the box, even at a border that belongs to its neighbor.
- A box with an unusable corner is refused for that, even if it's also reversed. A circle with an
  unusable point is refused for that, whatever its distance.
- If my function fails while items are folded into a grid, the earlier items stay in it.
- A resize goes by each cell's own q and r, and never looks across a joined edge of either map.
- A resize keeps which edges are joined, and not how: left and right stay left and right between
  staggered rows and columns, and all edges stay all edges between a rectangle and a hexagon. Joins
  that the new shape has replace the old ones, and aren't added to them.
- A resize is refused if the new shape has no joins of its own and can't take the old map's, so that
  a round world never turns flat without a word. It gives the `WrapError` that `wrapped` would.
