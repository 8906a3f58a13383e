// The values that some conditions match between them, such as a field's bands or its knockouts. A
// card may have many thousands of either, and comparing every pair would take minutes. So texts go
// by Sets, and numbers by a binary search.

import ./conditions { Condition, Range, Value }
import ./definitions { Characteristic }
import ./ranges
import ./rules

pub type Coverage {
  texts: Set<Text> = Set(),
  // If this is given, every text that isn't in it is covered too.
  texts_except: Set<Text>? = none,
  flags: List<Bool> = [],
  // There's at least one number between each range and the next.
  numbers: List<Range> = [],
}
  claim ranges.are_ascending(@numbers)

pub spec fn Coverage.has(self, value: Value) -> Bool {
  match value {
    :text(text) => @texts.has(text) or (@texts_except is some(except) and not except.has(text))
    :flag(flag) => @flags.has(flag)
    :number(number) => ranges.is_among(number, @numbers)
    :missing => false
  }
}

pub fn Coverage.new(conditions: [read Condition]) -> Coverage {
  proved require ranges.are_usable(conditions)
  claim never panics
  claim every value: Value {
    result.has(value) == any condition in conditions { rules.meets(value, condition) }
  }

  var covered = Coverage { numbers: ranges.joined(conditions) }
  for condition in conditions { covered.add_texts_or_flag(condition) }

  covered
}

// The values that a characteristic has a band for.
pub fn of_bands(characteristic: Characteristic) -> Coverage {
  proved require every band in characteristic.bands { band.when.is_usable() }
  claim never panics
  claim every value: Value {
    result.has(value) == any band in characteristic.bands { rules.meets(value, band.when) }
  }

  Coverage(characteristic.conditions())
}

// Ranges aren't added one at a time, since they have to be sorted.
fn Coverage.add_texts_or_flag(edit self, condition: Condition) {
  claim every value: Value {
    @has(value)
      == ((old self).has(value) or (value is not :number(_) and rules.meets(value, condition)))
  }

  match condition {
    :range(_) => {}
    :one_of(texts) => @texts.extend(texts)
    :none_of(texts) => {
      var except = Set.of(texts)
      if @texts_except is some(earlier) { except.retain_all(earlier) }
      @texts_except = except
    }
    :flag(flag) => @flags.push(flag)
  }
}

pub fn Coverage.has_text(self, text: Text) -> Bool {
  claim result == @has(:text(text))

  @texts.has(text) or (@texts_except is some(except) and not except.has(text))
}

// The first of the covered ranges that isn't wholly under this one.
fn Coverage.nearest(self, range: Range) -> read Range? {
  @numbers.get(@numbers.partition_point(each => each.greatest() < range.least()))
}

// Whether a usable condition matches some value that's covered.
pub fn Coverage.overlaps(self, condition: Condition) -> Bool {
  claim result
    or condition is :range(_)
    or every value: Value { not (@has(value) and rules.meets(value, condition)) }

  match condition {
    :range(range) => @nearest(range) is some(covered) and covered.least() <= range.greatest()
    :one_of(texts) => texts.any(text => @has_text(text))
    :none_of(texts) => @texts_except is not none or not Set.of(texts).has_all(@texts)
    :flag(flag) => @flags.has(flag)
  }
}

// Whether every value that a usable condition matches is covered.
pub fn Coverage.has_all(self, condition: Condition) -> Bool {
  claim never panics
  claim if result {
    every value: Value {
      if rules.meets(value, condition) { @has(value) }
    }
  }

  claim if condition is :flag(flag) { result == @has(:flag(flag)) }

  match condition {
    :range(range) => @nearest(range) is some(covered)
      and covered.least() <= range.least()
      and range.greatest() <= covered.greatest()
    :one_of(texts) => texts.all(text => @has_text(text))
    :none_of(texts) => {
      // No list has every text.
      except = @texts_except else return false
      unmatched = Set.of(texts)
      except.all(text => unmatched.has(text) or @texts.has(text))
    }
    :flag(flag) => @flags.has(flag)
  }
}

// The stretches of a usable range that aren't covered, from the lowest up.
pub fn Coverage.gaps_in(self, range: Range) -> List<Range> {
  proved require ranges.is_usable(range)
  claim never panics
  claim every stretch in result { ranges.is_usable(stretch) }
  claim every number: F64 {
    ranges.is_among(number, result) == (ranges.is_in(number, range) and not @has(:number(number)))
  }

  claim if every number: F64 { not (ranges.is_in(number, range) and @has(:number(number))) } {
    identical(result, [range])
  }

  var stretches = List<Range>(), rest = range
  for at, taken in @numbers {
    invariant ranges.is_usable(rest) and every stretch in stretches { ranges.is_usable(stretch) }
    invariant every number: F64 {
      (ranges.is_among(number, stretches) or ranges.is_in(number, rest))
        == (ranges.is_in(number, range) and not ranges.is_among(number, @numbers[..at]))
    }

    invariant every number: F64 {
      if ranges.is_among(number, stretches) { at > 0 and number < @numbers[at - 1].least() }
    }

    invariant (stretches.size == 0 and identical(rest, range)) or any number: F64 {
      ranges.is_in(number, range) and ranges.is_among(number, @numbers)
    }

    if taken.greatest() < rest.least() or rest.greatest() < taken.least() { continue }
    if rest.least() < taken.least() { stretches.push(rest.under(taken)) }
    if rest.greatest() <= taken.greatest() { return stretches }
    rest = rest.over(taken)
  }

  stretches.push(rest)
  stretches
}

// The positions of two conditions that share a value, the earlier first.
pub fn find_overlap(conditions: [read Condition]) -> (Size, Size)? {
  proved require ranges.are_usable(conditions)
  claim if result is some((earlier, later)) { earlier <= later < conditions.size }
  claim if result is none {
    every j in 0..conditions.size {
      every i in 0..j { rules.are_apart(conditions[i], conditions[j]) }
    }
  }

  ranges.find_overlap(conditions) else find_shared_text_or_flag(conditions)
}

fn find_shared_text_or_flag(conditions: [read Condition]) -> (Size, Size)? {
  claim if result is some((earlier, later)) { earlier < later < conditions.size }
  claim if result is none {
    every j in 0..conditions.size {
      every i in 0..j {
        conditions[j] is :range(_) or rules.are_apart(conditions[i], conditions[j])
      }
    }
  }

  var covered = Coverage {}
  for at, condition in conditions {
    invariant every done in conditions[..at] {
      every value: Value {
        if rules.meets(value, done) { value is :number(_) or covered.has(value) }
      }
    }

    // The earlier conditions are only gone through one by one to say which of them overlaps.
    if covered.overlaps(condition) {
      var matched = Coverage {}
      matched.add_texts_or_flag(condition)
      if conditions[..at].find_where(other => matched.overlaps(other)) is some(earlier) {
        return (earlier, at)
      }
    }

    covered.add_texts_or_flag(condition)
  }

  none
}
