// The values that set off any of a field's knockouts, gathered once so that each band needn't be
// compared with each knockout. A missing value is left out, since no step asks for one.

import ./conditions { Condition, Range }
import ./coverage { Coverage }
import ./definitions { Knockout }

// Every number from `least` to `greatest`.
data Stretch { least: F64, greatest: F64 }

// The stretches are ascending, with at least one number between each and the next.
pub type Barred { covered: Coverage, numbers: List<Stretch> }

// The knockouts have to be those of one field of a Card.
pub fn Barred.new(knockouts: [Knockout]) -> Barred {
  var covered = Coverage(), numbers = List<Stretch>()
  for knockout in knockouts {
    when = knockout.when else continue
    covered.add(when)
    if when is :range(range) {
      numbers.push(Stretch { least: range.least(), greatest: range.greatest() })
    }
  }

  numbers.sort_with((a, b) => a.least < b.least)
  Barred { covered, numbers: joined(numbers) }
}

// Joins the stretches that overlap or touch. They have to be in order of their least numbers.
fn joined(stretches: [Stretch]) -> List<Stretch> {
  var apart = List<Stretch>()
  for next in stretches {
    if edit apart.last() is some(last) and next.least <= last.greatest.nextafter(F64.infinity()) {
      if next.greatest > last.greatest { last.greatest = next.greatest }
    } else {
      apart.push(next)
    }
  }

  apart
}

// Whether some value meets a usable condition and sets off no knockout.
pub fn Barred.leaves_open(self, when: Condition) -> Bool {
  range = match when {
    :range(range) => range
    else => return not @covered.has_all(when)
  }

  nearest = @numbers.get(@numbers.partition_point(stretch => stretch.greatest < range.least()))
  nearest is not some(stretch)
    or range.least() < stretch.least
    or stretch.greatest < range.greatest()
}

// Whether a field that no characteristic scores has a value that sets off none of its knockouts.
pub fn leave_any_value(knockouts: [Knockout]) -> Bool {
  barred = Barred(knockouts)
  when = knockouts.first_where(knockout => knockout.when is not none)?.when else return true
  match when.kind() {
    :number => barred.leaves_open(:range(Range {}))
    :text => barred.leaves_open(:none_of([]))
    :flag => barred.leaves_open(:flag(true)) or barred.leaves_open(:flag(false))
  }
}
