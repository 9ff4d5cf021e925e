# Reviews

## 2027-01-08, at 80b029e: no bug found
**What I tried,** from a separate program that imports the package:
- About 210,000 calls against a model in exact arithmetic, on small random shapes of every kind and
  wrap. They were resizes between kinds, rings, spirals, neighbors, lines both ways, turned and
  mirrored stamps, bounds, covers, whole pixels on edges and corners, and circles just inside and
  outside each cell's distance. All agreed.
- Circles, rings and spirals on maps of 2 to 4 million cells, square and thin, changing the radius,
  the wrap and the cells' proportions. The slowest of 880 took 3.3 s, and listed 2 million cells.
  Copying, turning and stamping 1.9 million cells took 0.8 s.
- Ints at the ends of their range as a radius, a cell and a number of turns, and far centers in the
  smallest and largest layouts.
- Eight types of value, closures that fail or keep state, and README.md's three programs.

**For the owner to decide.** I saw each of these. None is plainly wrong, but each could hurt a user.
1. **Should a circle allow for rounding at its rim?** With `Layout.regular(:pointed, 10.0)` on
   `Shape.hexagon(12)`, a circle of `layout.width()` around a cell's center should just reach its six
   neighbors. It has 7 cells at (0, 0), 3 at (3, 0) and 4 at (2, 1). Of the 331 cells within 10 steps
   of (0, 0), 214 get fewer than 7. The differences are only rounding, but masts with the same range
   then cover different patterns.
2. **Should a resize fail when the new shape can't take the old joins?** This is NOTES.md's open
   question. A map of 3 by 2 with all its edges joined can't be made one row taller, and no wrapped
   map can become 0 by 0. Nothing is lost. But no call unwraps a shape or says which of its edges are
   joined, so an editor has to remember how the map was made to get round it.
3. **Should a map that's too big for memory be refused?** It ends the program, so an editor would lose
   unsaved work to a mistyped size. Resizing a grid of Ints to `Shape.rectangle(10_000_000,
   10_000_000)` stops with "The program ran out of memory". So does `counts` of two points, (0, 0) and
   (10^7, 10^7), on the map that covers them with cells of 1 by 1.
4. **Should a parallelogram that's trimmed to two rows keep its slanted join?** Take three rows of 4
   that start at q = 0, with the top and bottom joined. A step southeast from the last cell arrives at
   (3, 0). After a resize to two such rows, that step from the last cell is off the map.
5. **Should `bin` say how far it got when the caller's function fails?** Adding 1, 2 and 3 to a cell,
   and failing at the third, leaves 3 there, as NOTES.md says. Trying the batch again would count the
   first two twice.

## 2027-01-08, at 227c231: one small bug
**The bug: a hexagon that comes from a cover with flat tops wraps the mirror way.**
- Input: `Shape.covering(Layout.regular(:flat, 10.0), Bounds(Point(-20.0, -26.0), Point(20.0, 26.0)))`
  has just the 19 cells of `Shape.hexagon(2)`. Wrap it with `:all_edges`, and step east from (2, 0).
- Right answer: (-2, 2). NOTES.md says that a hexagon of radius n repeats by (2n + 1, -n), and makes
  no exception. `Shape.hexagon(2)` gives that, and so does a pointed cover with the same cells.
- It gave (0, -2). A resize shows it too. Fill a wrapped `Shape.hexagon(2)` with 1 to 19, and resize
  it to that cover. Nothing is cut off, but looking up (3, 0) now gives 1 where it gave 17, and
  (2, 0) and (-2, 1) are no longer neighbors.
- It's rare, and loses no data. I only found such covers with a radius of 1 or 2.

**What I tried,** where the last review didn't look. All of it was right.
- About 39,000 random shapes, including covers, custom rows with gaps or jumps of hundreds of cells,
  and rows near 2^48. I checked the order of rings and spirals, lines in reverse, stamping a copy
  back, 845,000 clicks near corners, and 140,000 circles against a search, with cells from about
  10^-270 to 10^270 wide and stretched up to 600 to 1.
- That no line has a gap, between any two cells of small rectangles and covers.
- Circles, spirals and lines across the joins of shapes with up to 2^48 cells.
- The tests as JavaScript, as Wasm and optimized, and releases of the package and of an importer.
- That edits in place don't reach a copy, a region or a resized map, and four tasks copying one grid.
- A small call for every cell, on maps of up to 4 million, to look for hidden copies. The times grew
  with the number of calls alone. A circle of 7 cells was the slowest, at 9 microseconds. No pattern
  of a million offsets slowed a region.

**For the owner to decide,** beside the five above. I saw each of these.
1. **Should a map be easy to save?** A record that holds a `Hex`, `Shape`, `Grid` or `Region` can't be
   `Json`. No call gives a shape's joins or says which way its slots run, so an editor has to save
   how the shape was made, beside `values()`.
2. **Should a point on the map's own border be on the map?** With `Layout(:pointed, 2.0, 4.0)`,
   `Shape.hexagon(0).counts` of that cell's six corners counts two, and reports four as outside.
   NOTES.md says so, but a chart that isn't made by `covering` leaves out data on some of its border.
3. **Should a line say that it left the map?** With three custom rows that start at q = 0 and have
   lengths 1, 0 and 1, the line from (0, 0) to (0, 2) is just those two cells. A game that checks each
   listed cell for a clear path would cross the gap, unless it compares the count with `distance`.
4. **What should `==` mean?** That shape isn't equal to one with the same cells whose empty row starts
   at 5. And equal regions can stamp differently. One with 1 at (0, 0) and 2 at (2, 0), stamped at
   (0, 0) on a map of 2 by 1 with its sides joined, writes whichever was set first.
5. **Should a far anchor be a panic?** On that wrapped map, `get(Hex(1 << 62, 0))` gives a value, but
   a stamp there panics, as NOTES.md says. An anchor from outside needs `Offset.of` first.
6. **Should rings be quicker on a long, thin map?** Listing every ring around (0, 0) in turn takes
   0.2 s at 5,000 by 4 and 3.6 s at 20,000 by 4, so it grows with the square of the length. One
   `spiral` lists the same 80,000 cells in 5 ms. Each call keeps to README.md's limit.
