// The values that set off any of a field's knockouts, gathered once so that each band needn't be
// compared with each knockout. A missing value is left out, since no step asks for one.

import ./conditions { Condition, Range, Value }
import ./coverage { Coverage }
import ./definitions { Knockout }
import ./plan_rules
import ./rules

// Every number from `least` to `greatest`.
data Stretch { least: F64, greatest: F64 }

// The stretches are ascending, with at least one number between each and the next.
pub type Barred { covered: Coverage, numbers: List<Stretch> }

pub spec fn Barred.has(self, value: Value) -> Bool {
  if value is :number(number) { is_among(number, @numbers) } else { @covered.has(value) }
}

spec fn is_among(number: F64, stretches: [Stretch]) -> Bool {
  number.is_finite() and any stretch in stretches { stretch.least <= number <= stretch.greatest }
}

// The knockouts have to be those of one field of a Card.
pub fn Barred.new(knockouts: [Knockout]) -> Barred {
  claim never panics
  claim every value: Value {
    if result.has(value) {
      any knockout in knockouts { plan_rules.sets_off(value, knockout) }
    }
  }

  claim every text: Text {
    every knockout in knockouts {
      if plan_rules.sets_off(:text(text), knockout) { result.has(:text(text)) }
    }
  }

  var covered = Coverage(), numbers = List<Stretch>()
  for knockout in knockouts {
    invariant every value: Value {
      if covered.has(value) {
        any each in knockouts { plan_rules.sets_off(value, each) }
      }
    }

    invariant every stretch in numbers {
      every number: F64 {
        if number.is_finite() and stretch.least <= number <= stretch.greatest {
          any each in knockouts { plan_rules.sets_off(:number(number), each) }
        }
      }
    }

    when = knockout.when else continue
    covered.add(when)
    if when is :range(range) {
      numbers.push(Stretch { least: range.least(), greatest: range.greatest() })
    }
  }

  numbers.sort_with((a, b) => a.least < b.least)
  Barred { covered, numbers: joined(numbers) }
}

// Joins the stretches that overlap or touch. They have to be in order of their least numbers.
fn joined(stretches: [Stretch]) -> List<Stretch> {
  claim every number: F64 {
    if is_among(number, result) { is_among(number, stretches) }
  }

  var apart = List<Stretch>()
  for next in stretches {
    if edit apart.last() is some(last) and next.least <= last.greatest.nextafter(F64.infinity()) {
      if next.greatest > last.greatest { last.greatest = next.greatest }
    } else {
      apart.push(next)
    }
  }

  apart
}

pub fn Barred.has_text(self, text: Text) -> Bool {
  claim result == @has(:text(text))

  @covered.has_text(text)
}

// Whether some value meets a usable condition and sets off no knockout.
pub fn Barred.leaves_open(self, when: Condition) -> Bool {
  claim never panics
  claim result or every value: Value {
    if rules.meets(value, when) { @has(value) }
  }

  range = match when {
    :range(range) => range
    else => return not @covered.has_all(when)
  }

  nearest = @numbers.get(@numbers.partition_point(stretch => stretch.greatest < range.least()))
  stretch = nearest else return true
  not (stretch.least <= range.least() and range.greatest() <= stretch.greatest)
}

// Whether a field that no characteristic scores has a value that sets off none of its knockouts.
pub fn leave_any_value(knockouts: [Knockout]) -> Bool {
  claim never panics
  claim result or every value: Value {
    if value is not :missing
        and every knockout in knockouts { rules.can_test(value, knockout.when) } {
      any knockout in knockouts { plan_rules.sets_off(value, knockout) }
    }
  }

  barred = Barred(knockouts)
  when = knockouts.first_where(knockout => knockout.when is not none)?.when else return true
  match when.kind() {
    :number => barred.leaves_open(:range(Range {}))
    :text => barred.leaves_open(:none_of([]))
    :flag => barred.leaves_open(:flag(true)) or barred.leaves_open(:flag(false))
  }
}
