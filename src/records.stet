// Records, and the checks that one has to pass before it's scored.

import ./card_checks
import ./card_index { IndexedCard }
import ./conditions { Kind, Value }
import ./definitions { Characteristic, Definition, Knockout }
import ./rules

// A value for each field that has been answered. Fields that the card doesn't use are ignored.
pub type Record = Map<Text, Value>

// None of these holds the value, which may be private and so shouldn't reach a log.
pub type RecordError =
  | unanswered(field: Text)
  | wrong_kind(field: Text, expected: Kind)
  | not_finite(field: Text)
  | no_band(field: Text)
  | blank(field: Text)

RecordError is Shown {
  fn text(self) -> Text {
    match self {
      :unanswered(field) => "{field} has no value, and isn't marked as missing"
      :wrong_kind(field, expected) => "{field} has to be a {expected.name} value"
      :not_finite(field) => "{field} isn't a finite number"
      :no_band(field) => "no band of {field} has its value"
      :blank(field) => "{field} is blank, and can be marked as missing if it has no value"
    }
  }
}

// The fields that the card uses and the record doesn't have: those that earn points first.
pub fn unanswered(card: IndexedCard, record: Record) -> List<Text> {
  claim result.is_empty() == rules.is_finished(card.definition, record)
  claim rules.are_the_unanswered(result, card.definition, record)

  all = card.fields().all
  var fields = List<Text>()
  for field in all {
    invariant fields.all_distinct(each => each) and every other: Text {
      fields.has(other) == (all.has(other) and not _rest.has(other) and not record.has(other))
    }

    if not record.has(field) { fields.push(field) }
  }

  fields
}

// The first fault wins, in the order of these three loops. An unanswered field has none.
pub fn check_values(card: IndexedCard, record: Record) {
  claim succeeds == rules.has_valid_values(card.definition, record)

  for at, section in card.definition.sections {
    invariant every done in card.definition.sections[..at] {
      every each in done.characteristics { can_score(each, record, card.definition) }
    }

    for each in section.characteristics {
      if record.get(each.field) is some(value) { check_scored(card, each, value) }
    }
  }

  for knockout in card.definition.knockouts {
    if record.get(knockout.field) is some(value) { check_tested(knockout, value) }
  }

  // This comes last, since a blank is the wrong kind if any knockout expects a number or a flag.
  for field in card.fields().unscored {
    if record.get(field) is some(value) { check_not_blank(card, field, value) }
  }
}

spec fn can_score(characteristic: Characteristic, record: Record, definition: Definition) -> Bool {
  if record.get(characteristic.field) is some(value) {
    rules.points(characteristic, value) is not none
      and not rules.is_unlisted_blank(characteristic.field, value, definition)
  }
}

fn check_scored(card: IndexedCard, characteristic: Characteristic, value: Value) {
  proved require card.has_bands(characteristic), card_checks.has_usable_bands(characteristic)
  claim succeeds
    == (rules.points(characteristic, value) is not none
      and not rules.is_unlisted_blank(characteristic.field, value, card.definition))

  field = characteristic.field
  check_kind(field, value, characteristic.kind())
  check_finite(field, value)
  check_not_blank(card, field, value)
  if card.points_for(characteristic, value) is none { fail RecordError.no_band(field) }
}

// Otherwise the text "true" would get past a knockout on a flag, and a NaN past one on a missing
// value.
fn check_tested(knockout: Knockout, value: Value) {
  claim succeeds == rules.can_test(value, knockout.when)

  if knockout.when is some(when) { check_kind(knockout.field, value, when.kind()) }
  check_finite(knockout.field, value)
}

fn check_kind(field: Str, value: Value, expected: Kind) {
  if value.kind() is some(kind) and kind != expected {
    fail RecordError.wrong_kind(field, expected)
  }
}

fn check_finite(field: Str, value: Value) {
  if value is :number(number) and not number.is_finite() { fail RecordError.not_finite(field) }
}

fn check_not_blank(card: IndexedCard, field: Text, value: Value) {
  claim fails == rules.is_unlisted_blank(field, value, card.definition)

  if value is :text(text)
      and card.fields().is_unlisted_blank(field, text, proof_only(card.definition)) {
    fail RecordError.blank(field)
  }
}
