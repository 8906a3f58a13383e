// The values that set off any of a field's knockouts, gathered once so that each band needn't be
// compared with each knockout. A missing value is left out, since no step asks for one.

import ./conditions { Condition, Range, Value }
import ./coverage { Coverage }
import ./definitions { Knockout }
import ./plan_rules
import ./rules

// The ranges are ascending, with at least one number between each and the next.
pub type Barred { covered: Coverage, numbers: List<Range> }
  claim are_ascending(@numbers)

pub spec fn Barred.has(self, value: Value) -> Bool {
  if value is :number(number) { is_among(number, @numbers) } else { @covered.has(value) }
}

pub spec fn Barred.is_for(self, field: Text, knockouts: [Knockout]) -> Bool {
  every value: Value {
    if value is not :missing {
      @has(value) == not plan_rules.is_clear(value, field, knockouts)
    }
  }
}

pub spec fn are_usable(knockouts: [Knockout]) -> Bool {
  every knockout in knockouts {
    if knockout.when is some(when) { when.is_usable() }
  }
}

spec fn is_among(number: F64, ranges: [Range]) -> Bool {
  any range in ranges { is_in(number, range) }
}

spec fn is_in(number: F64, range: Range) -> Bool { rules.meets(:number(number), :range(range)) }

spec fn is_usable(range: Range) -> Bool { Condition.range(range).is_usable() }

spec fn are_ascending(ranges: [Range]) -> Bool {
  (every range in ranges { is_usable(range) }) and every j in 0..ranges.size {
    every i in 0..j { ranges[i].least() <= ranges[j].least() }
  }
}

// The knockouts have to be those of one field of a Card.
pub fn Barred.new(knockouts: [Knockout]) -> Barred {
  proved require are_usable(knockouts)
  claim never panics
  claim every value: Value {
    result.has(value) == any knockout in knockouts { plan_rules.sets_off(value, knockout) }
  }

  var covered = Coverage(), numbers = List<Range>()
  for at, knockout in knockouts {
    invariant every range in numbers { is_usable(range) }
    invariant every value: Value {
      (if value is :number(number) { is_among(number, numbers) } else { covered.has(value) })
        == any done in knockouts[..at] { plan_rules.sets_off(value, done) }
    }

    when = knockout.when else continue
    covered.add(when)
    if when is :range(range) { numbers.push(range) }
  }

  numbers.sort_with((a, b) => a.least() < b.least())
  Barred { covered, numbers: joined(numbers) }
}

// Joins the ranges that overlap or touch. They have to be in order of their least numbers.
fn joined(ranges: [Range]) -> List<Range> {
  proved require are_ascending(ranges)
  claim are_ascending(result)
  claim every number: F64 { is_among(number, result) == is_among(number, ranges) }

  var apart = List<Range>()
  for at, next in ranges {
    invariant are_ascending(apart)
    invariant every range in apart { at > 0 and range.least() <= ranges[at - 1].least() }
    invariant every number: F64 { is_among(number, apart) == is_among(number, ranges[..at]) }

    if edit apart.last() is some(last)
        and next.least() <= last.greatest().nextafter(F64.infinity()) {
      if next.greatest() > last.greatest() {
        last = Range { ..last, at_most: next.at_most, below: next.below }
      }
    } else {
      apart.push(next)
    }
  }

  apart
}

pub fn Barred.has_text(self, text: Text) -> Bool {
  claim result == @has(:text(text))

  @covered.has_text(text)
}

// Whether some value meets a usable condition and sets off no knockout.
pub fn Barred.leaves_open(self, when: Condition) -> Bool {
  claim never panics
  claim result or every value: Value {
    if rules.meets(value, when) { @has(value) }
  }

  claim if when is :flag(flag) { result == not @has(:flag(flag)) }

  range = match when {
    :range(range) => range
    else => return not @covered.has_all(when)
  }

  nearest = @numbers.get(@numbers.partition_point(each => each.greatest() < range.least()))
  taken = nearest else return true
  not (taken.least() <= range.least() and range.greatest() <= taken.greatest())
}

// The stretches of a usable range that set off no knockout, from the lowest up.
pub fn Barred.open_stretches(self, range: Range) -> List<Range> {
  proved require is_usable(range)
  claim never panics
  claim every stretch in result { is_usable(stretch) }
  claim every number: F64 {
    is_among(number, result) == (is_in(number, range) and not @has(:number(number)))
  }

  claim if every number: F64 { not (is_in(number, range) and @has(:number(number))) } {
    identical(result, [range])
  }

  var stretches = List<Range>(), rest = range
  for at, taken in @numbers {
    invariant is_usable(rest) and every stretch in stretches { is_usable(stretch) }
    invariant every number: F64 {
      (is_among(number, stretches) or is_in(number, rest))
        == (is_in(number, range) and not is_among(number, @numbers[..at]))
    }

    invariant every number: F64 {
      if is_among(number, stretches) { at > 0 and number < @numbers[at - 1].least() }
    }

    invariant (stretches.size == 0 and identical(rest, range))
      or any number: F64 { is_in(number, range) and is_among(number, @numbers) }

    if taken.greatest() < rest.least() or rest.greatest() < taken.least() { continue }
    if rest.least() < taken.least() { stretches.push(rest.under(taken)) }
    if rest.greatest() <= taken.greatest() { return stretches }
    rest = rest.over(taken)
  }

  stretches.push(rest)
  stretches
}

// Whether a field that no characteristic scores has a value that sets off none of its knockouts.
pub fn leave_any_value(knockouts: [Knockout]) -> Bool {
  proved require are_usable(knockouts)
  claim never panics
  claim result or every value: Value {
    if value is not :missing
        and every knockout in knockouts { rules.can_test(value, knockout.when) } {
      any knockout in knockouts { plan_rules.sets_off(value, knockout) }
    }
  }

  barred = Barred(knockouts)
  when = knockouts.first_where(knockout => knockout.when is not none)?.when else return true
  match when.kind() {
    :number => barred.leaves_open(:range(Range {}))
    :text => barred.leaves_open(:none_of([]))
    :flag => barred.leaves_open(:flag(true)) or barred.leaves_open(:flag(false))
  }
}
