// Shares out the fewest steps among the sections. Taking the largest gain each time won't do, since
// a section that's under its floor may gain nothing from one step and the most from two.

import ./definitions { Score }

// What a section scores with no steps, with its best one, with its best two, and so on.
pub type Ladder = List<Score>

// How many steps to take in each section. They're the fewest that reach the cutoff, and then those
// that score the most, and then those with more in earlier sections. The cutoff has to be in reach.
pub fn fewest_steps(ladders: [Ladder], cutoff: Score) -> List<Size> {
  // best[steps][at] is the most that the sections from `at` on can score with up to that many
  // steps.
  var best = List<List<Score>>()
  while best.last() is not some(row) or row[0] < cutoff { best.push(next_row(ladders, best)) }

  var counts = List<Size>(), left = best.size - 1
  for at, ladder in ladders {
    var count = min(left, ladder.size - 1)
    while ladder[count] + best[left - count][at + 1] < best[left][at] { count -= 1 }
    counts.push(count)
    left -= count
  }

  counts
}

// The row for one more step than `best` has a row for.
fn next_row(ladders: [Ladder], best: [List<Score>]) -> List<Score> {
  var row = List.filled(ladders.size + 1, Score(0))
  for at, ladder in reverse ladders {
    var most = ladder[0] + row[at + 1]
    for count in 1..min(ladder.size, best.size + 1) {
      most = max(most, ladder[count] + best[best.size - count][at + 1])
    }

    row[at] = most
  }

  row
}
