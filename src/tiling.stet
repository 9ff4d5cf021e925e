// How a wrapped map repeats, in a form that lets a whole run of cells be wrapped at once.

import ./hex { Hex }

// The cells of row `r` whose q is in `start..end`.
internal data Run { r: Int, start: Int, end: Int }

// If there's a width, each row of the plane repeats after that many cells. If there's a `down`, the
// rows repeat by that offset. With both, `farthest` is a limit on the steps between any two cells.
internal data Tiling { width: Int? = none, down: Hex? = none, farthest: Int? = none }

// Returns how many of an offset lead back to the same cell, if all the edges are joined.
internal fn Tiling.repeats_after(self, offset: Hex) -> Int? {
  width = try @width
  down = try @down
  to_same_row = down.r / down.r.gcd(offset.r)
  drift = to_same_row * offset.q - to_same_row * offset.r / down.r * down.q
  to_same_row * (width / width.gcd(drift))
}

// Returns runs that stand for the same cells of the map as these do, but that reach each of them
// at most twice.
internal fn Tiling.merge(self, runs: [Run]) -> List<Run> {
  var folded = runs.map(run => @fold(run)), merged = List<Run>()
  folded.sort_by(run => (run.r, run.start))
  for run in folded {
    if edit merged.last() is some(last) and last.r == run.r and run.start <= last.end {
      last.end = max(last.end, run.end)
    } else {
      merged.push(run)
    }
  }

  merged
}

// Moves a run to start within one lap of (0, 0) each way, and cuts it to one lap.
fn Tiling.fold(self, run: Run) -> Run {
  var r = run.r, start = i128(run.start), length = run.end - run.start
  if @down is some(down) {
    start -= i128(r.floor_div(down.r)) * down.q
    r = r.floor_mod(down.r)
  }

  if @width is some(width) {
    start = start.floor_mod(width)
    length = min(length, width)
  }

  Run { r, start: Int(start), end: Int(start) + length }
}
