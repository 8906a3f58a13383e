// Shares out the fewest steps among the sections. Taking the largest gain each time won't do, since
// a section that's under its floor may gain nothing from one step and the most from two.

part lemmas/ladders

import ./definitions { Score }
import ./headroom

// What a section scores with no steps, with its best one, with its best two, and so on.
pub type Ladder = List<Score>

// What the ladders score with these numbers of steps.
pub spec fn score_at(ladders: [Ladder], counts: [Int]) -> Int {
  ladder = ladders.last() else return 0
  count = counts.last() else return 0
  score_at(ladders[..ladders.size - 1], counts[..counts.size - 1])
    + (ladder.get(count)?.units else 0)
}

pub spec fn are_rungs(ladders: [Ladder], counts: [Int]) -> Bool {
  counts.size == ladders.size and every at, count in counts { 0 <= count < ladders[at].size }
}

// How far from zero a ladder goes.
pub spec fn extent(ladder: Ladder) -> Int {
  claim result >= 0 and every rung in ladder { -result <= rung.units <= result }

  units = ladder.map(rung => rung.units)
  max(max(units.max() else 0, -(units.min() else 0)), 0)
}

pub spec fn can_add_up(ladders: [Ladder]) -> Bool {
  ladders.sum(extent) <= Int.max_value() and every ladder in ladders { ladder.size > 0 }
}

// No way of reaching the cutoff has fewer steps.
pub spec fn needs_at_least(ladders: [Ladder], cutoff: Score, steps: Int) -> Bool {
  every counts: List<Int> {
    if are_rungs(ladders, counts) and score_at(ladders, counts) >= cutoff.units {
      counts.sum() >= steps
    }
  }
}

// How many steps to take in each section. They're the fewest that reach the cutoff, and then those
// that score the most, and then those with more in earlier sections. The cutoff has to be in reach.
pub fn fewest_steps(ladders: [Ladder], cutoff: Score) -> List<Size> {
  proved require can_add_up(ladders)
  claim never panics
  claim are_rungs(ladders, result) and score_at(ladders, result) >= cutoff.units
  claim needs_at_least(ladders, cutoff, result.sum())

  // best[steps][at] is the most that the sections from `at` on can score with up to that many
  // steps.
  var best = List<List<Score>>()
  while best.last() is not some(row) or row[0] < cutoff {
    invariant is_table(ladders, best)
    invariant every steps in 0..best.size - 1 { best[steps][0] < cutoff }

    add_row(edit best, ladders)
  }

  var counts = List<Size>(), left = best.size - 1
  for at, ladder in ladders {
    invariant 0 <= left < best.size and counts.sum() + left == best.size - 1
    invariant are_rungs(ladders[..at], counts)
    invariant score_at(ladders[..at], counts) + best[left][at].units >= cutoff.units

    proof cells_fit(ladders, best, at)
    var count = min(left, ladder.size - 1)
    while ladder[count] + best[left - count][at + 1] < best[left][at] {
      invariant any c in 0..=count { through(ladder, best, left, at, c) == best[left][at].units }

      count -= 1
    }

    counts.push(count)
    left -= count
  }

  prove every other: List<Int> {
    if are_rungs(ladders, other) and other.sum() < best.size - 1 {
      score_at(ladders, other) < cutoff.units
    }
  } by {
    nothing_beats(ladders, best, other, 0)
  }

  counts
}

// Adds the row for one more step.
fn add_row(edit best: List<List<Score>>, ladders: [Ladder]) {
  proved require can_add_up(ladders), is_table(ladders, best)
  claim never panics
  claim is_table(ladders, best) and best.size == old best.size + 1
  claim best[..best.size - 1] == old best

  steps = best.size
  best.push(List.filled(ladders.size + 1, Score(0)))
  for at, ladder in reverse ladders {
    invariant best.size == steps + 1 and best[..steps] == old best
    invariant best[steps].size == ladders.size + 1 and best[steps][ladders.size] == 0
    invariant every s in at..ladders.size { is_cell(ladders, best, steps, s) }

    prove ladders[at..].sum(extent)
      == extent(ladder) + ladders[at + 1..].sum(extent)
      <= ladders.sum(extent)
    prove every k in 0..=steps {
      headroom.is_within(best[k][at + 1].units, ladders[at + 1..].sum(extent))
    }

    var most = ladder[0] + best[steps][at + 1]
    for count in 1..min(ladder.size, steps + 1) {
      invariant every c in 0..count { through(ladder, best, steps, at, c) <= most.units }
      invariant any c in 0..count { through(ladder, best, steps, at, c) == most.units }

      most = max(most, ladder[count] + best[steps - count][at + 1])
    }

    best[steps][at] = most
  }
}
