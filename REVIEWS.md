# Reviews

## 2027-01-08, at 80b029e: no bug found
**What I tried,** from a separate program that imports the package:
- About 210,000 calls against a model in exact arithmetic, on small random shapes of every kind and
  wrap. They were resizes between kinds, rings, spirals, neighbors, lines both ways, turned and
  mirrored stamps, bounds, covers, whole pixels on edges and corners, and circles just inside and
  outside each cell's distance. All agreed.
- Circles, rings and spirals on maps of 2 to 4 million cells, square and thin, changing the radius,
  the wrap and the cells' proportions. The slowest of 880 took 3.3 s, and listed 2 million cells.
  Copying, turning and stamping 1.9 million cells took 0.8 s.
- Ints at the ends of their range as a radius, a cell and a number of turns, and far centers in the
  smallest and largest layouts.
- Eight types of value, closures that fail or keep state, and README.md's three programs.

**For the owner to decide.** I saw each of these. None is plainly wrong, but each could hurt a user.
1. **Should a circle allow for rounding at its rim?** With `Layout.regular(:pointed, 10.0)` on
   `Shape.hexagon(12)`, a circle of `layout.width()` around a cell's center should just reach its six
   neighbors. It has 7 cells at (0, 0), 3 at (3, 0) and 4 at (2, 1). Of the 331 cells within 10 steps
   of (0, 0), 214 get fewer than 7. The differences are only rounding, but masts with the same range
   then cover different patterns.
2. **Should a resize fail when the new shape can't take the old joins?** This is NOTES.md's open
   question. A map of 3 by 2 with all its edges joined can't be made one row taller, and no wrapped
   map can become 0 by 0. Nothing is lost. But no call unwraps a shape or says which of its edges are
   joined, so an editor has to remember how the map was made to get round it.
3. **Should a map that's too big for memory be refused?** It ends the program, so an editor would lose
   unsaved work to a mistyped size. Resizing a grid of Ints to `Shape.rectangle(10_000_000,
   10_000_000)` stops with "The program ran out of memory". So does `counts` of two points, (0, 0) and
   (10^7, 10^7), on the map that covers them with cells of 1 by 1.
4. **Should a parallelogram that's trimmed to two rows keep its slanted join?** Take three rows of 4
   that start at q = 0, with the top and bottom joined. A step southeast from the last cell arrives at
   (3, 0). After a resize to two such rows, that step from the last cell is off the map.
5. **Should `bin` say how far it got when the caller's function fails?** Adding 1, 2 and 3 to a cell,
   and failing at the third, leaves 3 there, as NOTES.md says. Trying the batch again would count the
   first two twice.
