// Puts the ranges among some conditions in order, so that they needn't be compared pair by pair.

import ./conditions { Condition, Range }
import ./rules

pub spec fn is_in(number: F64, range: Range) -> Bool { rules.meets(:number(number), :range(range)) }

pub spec fn is_among(number: F64, ranges: [Range]) -> Bool {
  any range in ranges { is_in(number, range) }
}

pub spec fn is_usable(range: Range) -> Bool { Condition.range(range).is_usable() }

pub spec fn are_usable(conditions: [read Condition]) -> Bool {
  every condition in conditions { condition.is_usable() }
}

pub spec fn are_ascending(ranges: [Range]) -> Bool {
  (every range in ranges { is_usable(range) }) and every j in 0..ranges.size {
    every i in 0..j { ranges[i].least() <= ranges[j].least() }
  }
}

// The ends of the range at a position among the conditions. It sorts faster than the range would.
data Placed { at: Size, least: F64, greatest: F64 }

spec fn Placed.is_from(self, conditions: [read Condition]) -> Bool {
  @at < conditions.size
    and conditions[@at] is :range(range)
    and identical(@least, range.least())
    and identical(@greatest, range.greatest())
}

// From the lowest up, with ties in the conditions' order.
fn ascending(conditions: [read Condition]) -> List<Placed> {
  proved require are_usable(conditions)
  claim never panics
  claim every placed in result { placed.is_from(conditions) }
  claim every at, condition in conditions {
    if condition is :range(_) {
      any placed in result { placed.at == at }
    }
  }

  claim every j in 0..result.size {
    every i in 0..j { result[i].least <= result[j].least }
  }

  var found = List<Placed>()
  found.reserve(conditions.count(condition => condition is :range(_)))
  for at, condition in conditions {
    if condition is :range(range) {
      found.push(Placed { at, least: range.least(), greatest: range.greatest() })
    }
  }

  found.sort_with((a, b) => a.least < b.least)
  found
}

// The conditions' ranges from the lowest up, with those that overlap or touch made into one.
pub fn joined(conditions: [read Condition]) -> List<Range> {
  proved require are_usable(conditions)
  claim never panics
  claim are_ascending(result)
  claim every number: F64 {
    is_among(number, result) == any each in conditions { rules.meets(:number(number), each) }
  }

  sorted = ascending(conditions)
  var apart = List<Range>()
  apart.reserve(sorted.size)
  for at, next in sorted {
    invariant every number: F64 {
      is_among(number, apart)
        == any done in sorted[..at] { rules.meets(:number(number), conditions[done.at]) }
    }

    :range(range) = conditions[next.at] else panic("only ranges are placed")
    add_highest(edit apart, range)
  }

  apart
}

// Adds a range that starts no lower than the others, as part of the last if they overlap or touch.
fn add_highest(edit apart: List<Range>, next: Range) {
  proved require are_ascending(apart), is_usable(next)
  proved require every range in apart { range.least() <= next.least() }
  claim never panics
  claim are_ascending(apart) and every range in apart { range.least() <= next.least() }
  claim every number: F64 {
    is_among(number, apart) == (is_among(number, old apart) or is_in(number, next))
  }

  if edit apart.last() is some(last) and next.least() <= last.greatest().nextafter(F64.infinity()) {
    if next.greatest() > last.greatest() {
      last = Range { ..last, at_most: next.at_most, below: next.below }
    }
  } else {
    apart.push(next)
  }
}

// The positions of two conditions that share a number, the earlier first.
pub fn find_overlap(conditions: [read Condition]) -> (Size, Size)? {
  proved require are_usable(conditions)
  claim if result is some((earlier, later)) { earlier <= later < conditions.size }
  claim if result is none {
    every j in 0..conditions.size {
      every i in 0..j {
        if conditions[j] is :range(_) { rules.are_apart(conditions[i], conditions[j]) }
      }
    }
  }

  sorted = ascending(conditions)
  for next in 1..sorted.size {
    invariant every j in 0..min(next, sorted.size) {
      every i in 0..j { sorted[i].greatest < sorted[j].least }
    }

    lower = sorted[next - 1]
    upper = sorted[next]
    if lower.greatest >= upper.least { return (min(lower.at, upper.at), max(lower.at, upper.at)) }
  }

  none
}
