// The texts and flags that some conditions match between them. Texts go by Sets, since a card may
// list many thousands of codes, and comparing every pair of those would take minutes. Numbers are
// left to spans.stet.

import ./conditions { Condition, Value }
import ./definitions { Band }
import ./rules

pub type Coverage {
  texts: Set<Text> = Set(),
  // If this is given, every text that isn't in it is covered too.
  texts_except: Set<Text>? = none,
  flags: List<Bool> = [],
}

pub fn Coverage.new() -> Coverage { Coverage {} }

pub spec fn Coverage.has(self, value: Value) -> Bool {
  match value {
    :text(text) => @texts.has(text) or (@texts_except is some(except) and not except.has(text))
    :flag(flag) => @flags.has(flag)
    :number(_) | :missing => false
  }
}

pub fn Coverage.add(edit self, condition: Condition) {
  claim every value: Value {
    value is :number(_) or @has(value) == ((old self).has(value) or rules.meets(value, condition))
  }

  match condition {
    :range(_) => {}
    :one_of(texts) => @texts.extend(texts)
    :none_of(texts) => {
      var except = Set.of(texts)
      if @texts_except is some(earlier) { except.retain_all(earlier) }
      @texts_except = except
    }
    :flag(flag) => @flags.push(flag)
  }
}

pub fn Coverage.has_text(self, text: Text) -> Bool {
  claim result == @has(:text(text))

  @texts.has(text) or (@texts_except is some(except) and not except.has(text))
}

// Whether the condition matches some value that's covered.
pub fn Coverage.overlaps(self, condition: Condition) -> Bool {
  claim result or every value: Value { not (@has(value) and rules.meets(value, condition)) }

  match condition {
    :range(_) => false
    :one_of(texts) => texts.any(text => @has_text(text))
    :none_of(texts) => @texts_except is not none or not Set.of(texts).has_all(@texts)
    :flag(flag) => @flags.has(flag)
  }
}

// Whether every value that the condition matches is covered.
pub fn Coverage.has_all(self, condition: Condition) -> Bool {
  claim if result {
    every value: Value {
      if rules.meets(value, condition) { @has(value) }
    }
  }

  match condition {
    :range(_) => false
    :one_of(texts) => texts.all(text => @has_text(text))
    :none_of(texts) => {
      // No list has every text.
      except = @texts_except else return false
      unmatched = Set.of(texts)
      except.all(text => unmatched.has(text) or @texts.has(text))
    }
    :flag(flag) => @flags.has(flag)
  }
}

// The positions of two bands that share a text or a flag, the earlier first.
pub fn find_overlap(bands: [Band]) -> (Size, Size)? {
  claim if result is some((earlier, later)) { earlier < later < bands.size }
  claim if result is none {
    every j in 0..bands.size {
      every i in 0..j {
        bands[j].when is :range(_) or rules.are_apart(bands[i].when, bands[j].when)
      }
    }
  }

  var covered = Coverage()
  for at, band in bands {
    invariant every done in bands[..at] {
      every value: Value {
        if rules.meets(value, done.when) { value is :number(_) or covered.has(value) }
      }
    }

    // The earlier bands are only gone through one by one to say which of them overlaps.
    if covered.overlaps(band.when) {
      var matched = Coverage()
      matched.add(band.when)
      if bands[..at].find_where(other => matched.overlaps(other.when)) is some(earlier) {
        return (earlier, at)
      }
    }

    covered.add(band.when)
  }

  none
}
