import random

test "two steps that gain nothing alone can beat the largest single gain" {
  expect fewest_steps([[0, 7, 8], [0, 0, 25]], 20) == [0, 2]
  expect fewest_steps([[0, 7, 8], [0, 0, 25]], 7) == [1, 0]
}

test "a cutoff that's reached already takes no steps" {
  expect fewest_steps([[5, 9], [-2, 0]], 3) == [0, 0]
  expect fewest_steps([], 0) == []
}

test "the higher score wins, and then the earlier section" {
  expect fewest_steps([[0, 5], [0, 6], [0, 6]], 5) == [0, 1, 0]
  expect fewest_steps([[0, 0, 10], [0, 5], [0, 5]], 10) == [2, 0, 0]
  expect fewest_steps([[0, 5], [0, 0, 10], [0, 5]], 10) == [1, 0, 1]
}

// Every way of sharing out steps, with more in earlier sections first.
fn every_share(ladders: [Ladder]) -> List<List<Size>> {
  first = ladders.first() else return [[]]
  var shares = List<List<Size>>()
  for count in reverse 0..first.size {
    for rest in every_share(ladders[1..]) { shares.push([count] + rest) }
  }

  shares
}

fn score_of(ladders: [Ladder], counts: [Size]) -> Score {
  List.filled_by(ladders.size, at => ladders[at][counts[at]]).sum()
}

test "the search agrees with trying every share" {
  var rng = random.new(1)
  for _ in 0..1000 {
    ladders = List.filled_by(1 + rng.below(4), _ => {
      List.filled_by(1 + rng.below(5), _ => Score(1) * (rng.below(9) - 3)).sorted()
    })

    shares = every_share(ladders)
    cutoff = score_of(ladders, shares[rng.below(shares.size)])
    enough = shares.filter(counts => score_of(ladders, counts) >= cutoff)
    expect enough.min_by(counts => (counts.sum(), -score_of(ladders, counts)))
      == fewest_steps(ladders, cutoff)
  }
}
