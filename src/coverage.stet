// The values that some conditions match between them. Texts go by Sets, since a card may list
// many thousands of codes, and comparing every pair of those would take minutes.

import ./conditions { Condition, Range, Value }
import ./rules

pub type Coverage {
  texts: Set<Text> = Set(),
  // If this is given, every text that isn't in it is covered too.
  texts_except: Set<Text>? = none,
  ranges: List<Range> = [],
  flags: List<Bool> = [],
}

pub fn Coverage.new() -> Coverage { Coverage {} }

pub spec fn Coverage.has(self, value: Value) -> Bool {
  match value {
    :number(_) => any range in @ranges { rules.meets(value, :range(range)) }
    :text(text) => @texts.has(text) or (@texts_except is some(except) and not except.has(text))
    :flag(flag) => @flags.has(flag)
    :missing => false
  }
}

pub fn Coverage.add(edit self, condition: Condition) {
  claim every value: Value {
    @has(value) == ((old self).has(value) or rules.meets(value, condition))
  }

  match condition {
    :range(range) => @ranges.push(range)
    :one_of(texts) => @texts.extend(texts)
    :none_of(texts) => {
      var except = Set.of(texts)
      if @texts_except is some(earlier) { except.retain_all(earlier) }
      @texts_except = except
    }
    :flag(flag) => @flags.push(flag)
  }
}

pub fn Coverage.has_text(self, text: Text) -> Bool {
  claim result == @has(:text(text))

  @texts.has(text) or (@texts_except is some(except) and not except.has(text))
}

// Whether the condition matches some value that's covered. All the conditions have to be usable.
pub fn Coverage.overlaps(self, condition: Condition) -> Bool {
  claim result or every value: Value { not (@has(value) and rules.meets(value, condition)) }

  match condition {
    :range(range) => @ranges.any(covered => covered.overlaps(range))
    :one_of(texts) => texts.any(text => @has_text(text))
    :none_of(texts) => @texts_except is not none or not Set.of(texts).has_all(@texts)
    :flag(flag) => @flags.has(flag)
  }
}
