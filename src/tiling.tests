import ./samples { Sample, all_samples }

fn Sample.reached_by(self, runs: [Run]) -> List<Hex> {
  runs
    .flat_map(run => List.filled_by(run.end - run.start, along => Hex(run.start + along, run.r)))
    .filter_map(cell => @shape.locate(@shape.orientation.to_map(cell)))
}

type Small = Int where -20 <= it <= 20
type Few = List<(Small, Small, Small)> where it.size <= 12

test "merged runs reach the same cells, and none more than twice" (picks: Few) {
  runs = picks.map(((r, start, length)) => Run { r, start, end: start + length.abs() })
  for sample in all_samples() {
    reached = sample.reached_by(sample.shape.tiling().merge(runs))
    expect Set.of(reached) == Set.of(sample.reached_by(runs))
    expect sample.cells.all(cell => reached.count(other => other == cell) <= 2)
  }
}

test "an offset first leads back after as many as the tiling says" {
  offset = each(Hex(1, 0), Hex(0, 1), Hex(-1, 2), Hex(2, -1))
  for sample in all_samples() {
    count = sample.shape.tiling().repeats_after(offset)
    expect (count is none) == (sample.periods.size < 2)
    for laps in 1..=(count else 0) {
      expect sample.repeats_by(
        sample.shape.orientation.to_map(Hex(laps * offset.q, laps * offset.r))
      ) == (laps == count)
    }
  }
}

test "no two cells are further apart than the tiling says" {
  for sample in all_samples() {
    farthest = sample.shape.tiling().farthest else continue
    expect sample.shape.spiral(sample.cells[0], farthest).size == sample.cells.size
  }
}
