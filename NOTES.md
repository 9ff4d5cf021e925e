# Notes

## Rules that must always hold
1. Every cell of my map has exactly one slot, and every slot belongs to a cell.
2. If a cell is my neighbor, then I am its neighbor, across a wrapped edge too.
3. Six turns give me back exactly the region that I had, and so does mirroring it twice.
4. Each cell of a stamp is either written or reported to me, and the rest of my map is left alone.
5. A map only wraps if its edges meet cell for cell.
6. Converting a cell to staggered rows and columns, and back, gives me the same cell.
7. A ring or a spiral never misses a cell or counts one twice, and a line never jumps over a cell of
   the map.
8. Each point that I bin goes into exactly one cell or is reported to me, and a map that covers a box
   loses no point of that box.
9. A cell's center lies in that cell, and cells that share a corner give exactly the same numbers for
   it.
10. A circle never misses a cell or lists one twice, however the map wraps. That includes a cell whose
    center is on its rim, unless the coordinates are millions of times the distance.
11. When I resize my map, each of its cells either keeps its value or is reported to me as cut off,
    and never both.
12. Two hexagons with the same cells, and all their edges joined, agree on every cell's neighbors,
    however they were made. Of the two ways to wrap a hexagon, which are mirror images, both take the
    one where a step east from the east corner arrives at the southwest corner.
13. If I undo a shape's joins, and then join the edges that it told me were joined, I have the shape
    that I began with.

## Other rules
**Shapes and grids**
- A shape with a negative size, more than 2^48 cells (the most that a list holds) or a coordinate
  beyond 2^48 is refused. So is a rectangle with a side over 2^48, even if its other side is 0.
- A custom row is one unbroken run of cells, or is empty. A region can be any set of cells.
- `filled_by` calls my function once for each cell, in slot order, and stops if it fails.

**Wraparound**
- Custom rows are judged as rows, so a rectangle of staggered columns may not wrap if it's spelled
  that way. An empty row at the top or the bottom stops any wrap, even if the other rows spell a
  hexagon.
- Wrapping a shape again replaces its joins.
- On a wrapped map, every call accepts a cell beyond a joined edge, and `has` is true of it.
- Whenever a hexagon of radius 1 or more is refused a wrap, the message says that a hexagon only wraps
  with all its edges joined. A message only suggests an odd number of staggered rows or columns if
  that number is odd.
- A resize keeps which edges are joined, and not how: left and right stay left and right between
  staggered rows and columns, and all edges stay all edges between a rectangle and a hexagon. If it
  can't keep them, it gives the `WrapError` that `wrapped` would, so that a round world never turns
  flat without a word.

**Neighbors, rings and lines**
- A cell that's off the map has no neighbors.
- On a narrow wrapped map, `neighbor` may give the cell itself, or the same cell in two directions.
  `neighbors` never does.
- A ring starts in the east and goes clockwise. A negative radius gives no cells.
- Of two equally short ways around the sides of a wrapped map, the one that runs more squarely across
  its rows (or staggered columns) is taken. Any other tie goes to the way that crosses no edge.
- A line has the same cells in both directions. Where it runs exactly between two cells, it prefers
  one that's on the map, and then the greater r, and then the greater q.

**Stamps**
- A stamp reports its unwritten cells by where they landed, before any wrapping.
- An offset or an anchor that's too far from (0, 0) panics before anything changes. `copy_region` may
  panic on such an offset even if it's off the map.

**Points**
- A point on an edge or a corner is given its cell before any wrapping, and even if that cell is off
  the map.
- A cell beyond the limit on points still has a center and corners, but they're unusable points.
- Any layout goes with any shape, even pointed tops with staggered columns.
- A box's cover has a cell that only touches the box at a border that belongs to its neighbor.
- A box with an unusable corner is refused for that, even if it's also reversed. A circle with an
  unusable point is refused for that, whatever its distance.
- If my function fails while items are folded into a grid, the earlier items stay in it.
