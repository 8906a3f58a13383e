// The values that a record holds, and the conditions that bands and knockouts put on them.

import json { Json, RawJson }
import ./rules

// What a record says about one field. `missing` is an answer: there's no value to be had.
pub type Value = number(F64) | text(Text) | flag(Bool) | missing

// JSON has no NaN or infinity, and the usual string for one would be read back as a text.
data NotFinite is Json { not_finite: F64 } where not not_finite.is_finite()

// In JSON a value is a plain number, string or Boolean, and null is a missing one.
pub Value is StandIn {
  fn stand_in(self) -> RawJson {
    match self {
      :number(number) if number.is_finite() => json.encode_raw(number)
      :number(number) => json.encode_raw(NotFinite { not_finite: number })
      :text(text) => json.encode_raw(text)
      :flag(flag) => json.encode_raw(flag)
      :missing => json.encode_raw(json.Tree.null)
    }
  }

  rejection = "must be a number, a string, true, false or null"

  fn from_stand_in(take raw: RawJson) -> Value? {
    if raw.text() == "null" { return :missing }
    if json.unquote(raw.text()) is some(text) { return :text(text) }
    if json.try_decode<Bool>(raw.text()) is some(flag) { return :flag(flag) }
    if json.try_decode<F64>(raw.text()) is some(number) { return :number(number) }
    :number(try json.try_decode<NotFinite>(raw.text())?.not_finite)
  }
}

pub type Kind = number | text | flag

// The numbers that are within every edge that's given.
pub data Range is Json {
  at_least: F64? = none,
  above: F64? = none,
  at_most: F64? = none,
  below: F64? = none,
}

// Text is compared exactly, so case and spaces matter.
pub type Condition = range(Range) | one_of(List<Text>) | none_of(List<Text>) | flag(Bool)
pub Condition is Json

pub fn Value.kind(self) -> Kind? {
  match self {
    :number(_) => :number
    :text(_) => :text
    :flag(_) => :flag
    :missing => none
  }
}

pub fn Condition.kind(self) -> Kind {
  match self {
    :range(_) => :number
    :one_of(_) | :none_of(_) => :text
    :flag(_) => :flag
  }
}

// This goes through the whole of a list. A card's calls use card_index.stet, which doesn't.
pub fn Condition.matches(self, value: Value) -> Bool {
  claim result == rules.meets(value, self)

  // A missing value isn't read as 0, as empty text or as false.
  claim if value is :missing { not result }

  match self {
    :range(range) => value is :number(number) and range.has(number)
    :one_of(texts) => value is :text(text) and texts.has(text)
    :none_of(texts) => value is :text(text) and not texts.has(text)
    :flag(wanted) => value is :flag(flag) and flag == wanted
  }
}

// Whether some value matches, and every edge is a finite number.
internal fn Condition.is_usable(self) -> Bool {
  claim if result { rules.has_finite_edges(self) }

  match self {
    :range(range) => range.has_finite_edges() and range.least() <= range.greatest()
    :one_of(texts) => not texts.is_empty()
    :none_of(_) | :flag(_) => true
  }
}

fn Range.has(self, number: F64) -> Bool {
  if @at_least is some(edge) and number < edge { return false }
  if @above is some(edge) and number <= edge { return false }
  if @at_most is some(edge) and number > edge { return false }
  if @below is some(edge) and number >= edge { return false }
  number.is_finite()
}

fn Range.has_finite_edges(self) -> Bool {
  [@at_least, @above, @at_most, @below].all(edge => edge is not some(number) or number.is_finite())
}

// The least finite number that the lower edges allow, or infinity if there's none.
internal fn Range.least(self) -> F64 {
  claim every number: F64 {
    if @has(number) { not (result > number) }
  }

  least = @at_least else -F64.max_value()
  if @above is some(edge) and edge >= least { edge.nextafter(F64.infinity()) } else { least }
}

internal fn Range.greatest(self) -> F64 {
  claim every number: F64 {
    if @has(number) { not (result < number) }
  }

  greatest = @at_most else F64.max_value()
  if @below is some(edge) and edge <= greatest { edge.nextafter(-F64.infinity()) } else { greatest }
}

// The part of this range that's under the other, which has to start inside it. Its new edge is the
// other's own number, and not the one next to that, since a person will read it.
internal fn Range.under(self, other: Range) -> Range {
  if other.above is some(edge) and edge >= (other.at_least else edge) {
    Range { ..self, at_most: edge, below: none }
  } else {
    Range { ..self, at_most: none, below: other.at_least }
  }
}

// The part of this range that's over the other, which has to end inside it.
internal fn Range.over(self, other: Range) -> Range {
  if other.below is some(edge) and edge <= (other.at_most else edge) {
    Range { ..self, at_least: edge, above: none }
  } else {
    Range { ..self, at_least: none, above: other.at_most }
  }
}
