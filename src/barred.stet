// The values that set off any of a field's knockouts, gathered once so that each band needn't be
// compared with each knockout. A missing value is left out, since no step asks for one.

import ./conditions { Condition, Range, Value }
import ./coverage { Coverage }
import ./definitions { Knockout }
import ./plan_rules
import ./rules

// The ranges are ascending, with at least one number between each and the next.
pub type Barred { covered: Coverage, numbers: List<Range> }

pub spec fn Barred.has(self, value: Value) -> Bool {
  if value is :number(number) { is_among(number, @numbers) } else { @covered.has(value) }
}

spec fn is_among(number: F64, ranges: [Range]) -> Bool {
  any range in ranges { rules.meets(:number(number), :range(range)) }
}

// The knockouts have to be those of one field of a Card.
pub fn Barred.new(knockouts: [Knockout]) -> Barred {
  claim never panics
  claim every value: Value {
    if result.has(value) {
      any knockout in knockouts { plan_rules.sets_off(value, knockout) }
    }
  }

  claim every text: Text {
    every knockout in knockouts {
      if plan_rules.sets_off(:text(text), knockout) { result.has(:text(text)) }
    }
  }

  var covered = Coverage(), numbers = List<Range>()
  for knockout in knockouts {
    invariant every value: Value {
      if covered.has(value) {
        any each in knockouts { plan_rules.sets_off(value, each) }
      }
    }

    invariant every number: F64 {
      if is_among(number, numbers) {
        any each in knockouts { plan_rules.sets_off(:number(number), each) }
      }
    }

    when = knockout.when else continue
    covered.add(when)
    if when is :range(range) { numbers.push(range) }
  }

  numbers.sort_with((a, b) => a.least() < b.least())
  Barred { covered, numbers: joined(numbers) }
}

// Joins the ranges that overlap or touch. They have to be in order of their least numbers.
fn joined(ranges: [Range]) -> List<Range> {
  claim every number: F64 {
    if is_among(number, result) { is_among(number, ranges) }
  }

  var apart = List<Range>()
  for next in ranges {
    if edit apart.last() is some(last)
        and next.least() <= last.greatest().nextafter(F64.infinity()) {
      if next.greatest() > last.greatest() {
        last = Range { ..last, at_most: next.at_most, below: next.below }
      }
    } else {
      apart.push(next)
    }
  }

  apart
}

pub fn Barred.has_text(self, text: Text) -> Bool {
  claim result == @has(:text(text))

  @covered.has_text(text)
}

// Whether some value meets a usable condition and sets off no knockout.
pub fn Barred.leaves_open(self, when: Condition) -> Bool {
  claim never panics
  claim result or every value: Value {
    if rules.meets(value, when) { @has(value) }
  }

  range = match when {
    :range(range) => range
    else => return not @covered.has_all(when)
  }

  nearest = @numbers.get(@numbers.partition_point(each => each.greatest() < range.least()))
  taken = nearest else return true
  not (taken.least() <= range.least() and range.greatest() <= taken.greatest())
}

// The stretches of a usable range that set off no knockout, from the lowest up.
pub fn Barred.open_stretches(self, range: Range) -> List<Range> {
  var stretches = List<Range>(), rest = range
  for taken in @numbers {
    if taken.greatest() < rest.least() or rest.greatest() < taken.least() { continue }
    if rest.least() < taken.least() { stretches.push(rest.under(taken)) }
    if rest.greatest() <= taken.greatest() { return stretches }
    rest = rest.over(taken)
  }

  stretches.push(rest)
  stretches
}

// Whether a field that no characteristic scores has a value that sets off none of its knockouts.
pub fn leave_any_value(knockouts: [Knockout]) -> Bool {
  claim never panics
  claim result or every value: Value {
    if value is not :missing
        and every knockout in knockouts { rules.can_test(value, knockout.when) } {
      any knockout in knockouts { plan_rules.sets_off(value, knockout) }
    }
  }

  barred = Barred(knockouts)
  when = knockouts.first_where(knockout => knockout.when is not none)?.when else return true
  match when.kind() {
    :number => barred.leaves_open(:range(Range {}))
    :text => barred.leaves_open(:none_of([]))
    :flag => barred.leaves_open(:flag(true)) or barred.leaves_open(:flag(false))
  }
}
