// Why no fewer steps reach the cutoff. None of this is compiled.

part of ladders

// The most that `steps` can score from `at` on, if `count` of them are in that section.
spec fn through(ladder: Ladder, best: [List<Score>], steps: Int, at: Int, count: Int) -> Int {
  (ladder.get(count)?.units else 0) + cell(best, steps - count, at + 1)
}

spec fn cell(best: [List<Score>], steps: Int, at: Int) -> Int {
  row = best.get(steps) else return 0
  row.get(at)?.units else 0
}

spec fn is_cell(ladders: [Ladder], best: [List<Score>], steps: Int, at: Int) -> Bool {
  ladder = ladders.get(at) else return false
  most = cell(best, steps, at)
  counts = min(ladder.size, steps + 1)
  headroom.is_within(most, ladders[at..].sum(extent))
    and (every count in 0..counts { through(ladder, best, steps, at, count) <= most })
    and any count in 0..counts { through(ladder, best, steps, at, count) == most }
}

spec fn is_table(ladders: [Ladder], best: [List<Score>]) -> Bool {
  every steps, row in best {
    row.size == ladders.size + 1
      and row[ladders.size] == 0
      and every at in 0..ladders.size { is_cell(ladders, best, steps, at) }
  }
}

proof fn cells_fit(ladders: [Ladder], best: [List<Score>], at: Int) {
  require can_add_up(ladders), is_table(ladders, best), 0 <= at < ladders.size
  claim every row in best {
    headroom.is_within(row[at + 1].units, Int.max_value() - extent(ladders[at]))
  }
}

proof fn nothing_beats(ladders: [Ladder], best: [List<Score>], counts: [Int], at: Int) {
  require is_table(ladders, best), are_rungs(ladders, counts), 0 <= at <= ladders.size
  require counts[at..].sum() < best.size
  claim score_at(ladders, counts) - score_at(ladders[..at], counts[..at])
    <= cell(best, counts[at..].sum(), at)
  decreases ladders.size - at

  if at < ladders.size {
    nothing_beats(ladders, best, counts, at + 1)
    prove is_cell(ladders, best, counts[at..].sum(), at)
  }
}
