// Records, and the checks that one has to pass before it's scored.

import ./card_index { IndexedCard }
import ./conditions { Kind, Value }
import ./definitions { Characteristic, Definition }
import ./rules

// A value for each field that has been answered. Fields that the card doesn't use are ignored.
pub type Record = Map<Text, Value>

// None of these holds the value, which may be private and so shouldn't reach a log.
pub type RecordError =
  | unanswered(field: Text)
  | wrong_kind(field: Text, expected: Kind)
  | not_finite(field: Text)
  | no_band(field: Text)
  | blank(field: Text)

RecordError is Shown {
  fn text(self) -> Text {
    match self {
      :unanswered(field) => "{field} has no value, and isn't marked as missing"
      :wrong_kind(field, expected) => "{field} has to be a {expected.name} value"
      :not_finite(field) => "{field} isn't a finite number"
      :no_band(field) => "no band of {field} has its value"
      :blank(field) => "{field} is blank, and can be marked as missing if it has no value"
    }
  }
}

// The fields that the card uses and the record doesn't have: those that earn points first.
pub fn unanswered(definition: Definition, record: Record) -> List<Text> {
  claim result.is_empty() == rules.is_finished(definition, record)
  claim rules.are_the_unanswered(result, definition, record)

  var fields = Set<Text>()
  for at, section in definition.sections {
    invariant every field: Text {
      fields.has(field)
        == (not record.has(field)
          and any done in definition.sections[..at] { rules.is_scored_in(field, done) })
    }

    for index, characteristic in section.characteristics {
      invariant every field: Text {
        fields.has(field)
          == (not record.has(field)
            and ((any done in definition.sections[..at] { rules.is_scored_in(field, done) })
              or any done in section.characteristics[..index] { done.field == field }))
      }

      if not record.has(characteristic.field) { fields.add(characteristic.field) }
    }
  }

  spec scored = fields
  for at, knockout in definition.knockouts {
    invariant every field: Text {
      fields.has(field)
        == (scored.has(field)
          or (not record.has(field)
            and any done in definition.knockouts[..at] { done.field == field }))
    }

    if not record.has(knockout.field) { fields.add(knockout.field) }
  }

  prove every field: Text {
    fields.has(field) == (rules.is_used(field, definition) and not record.has(field))
  }

  fields.keys()
}

// Each field that the card uses, once. An empty record leaves them all unanswered.
pub fn used_fields(definition: Definition) -> List<Text> {
  claim never panics
  claim every field: Text { result.has(field) == rules.is_used(field, definition) }

  unanswered(definition, Record())
}

pub fn check_values(card: IndexedCard, record: Record) {
  claim succeeds == rules.has_valid_values(card.definition, record)

  blanks = unlisted_blanks(card, record)
  for at, section in card.definition.sections {
    invariant every done in card.definition.sections[..at] {
      every each in done.characteristics {
        if record.get(each.field) is some(value) {
          rules.points(each, value) is not none and not blanks.has(each.field)
        }
      }
    }

    for index, characteristic in section.characteristics {
      invariant every each in section.characteristics[..index] {
        if record.get(each.field) is some(value) {
          rules.points(each, value) is not none and not blanks.has(each.field)
        }
      }

      if record.get(characteristic.field) is some(value) {
        check_can_score(characteristic, card, value, blanks.has(characteristic.field))
      }
    }
  }

  // Otherwise the text "true" would get past a knockout on a flag, and a NaN past one on a missing
  // value.
  for at, knockout in card.definition.knockouts {
    invariant every done in card.definition.knockouts[..at] {
      if record.get(done.field) is some(value) { rules.can_test(value, done.when) }
    }

    if record.get(knockout.field) is some(value) {
      if knockout.when is some(when) { check_kind(knockout.field, value, when.kind()) }
      check_finite(knockout.field, value)
    }
  }

  // This comes last, since a later knockout on the same field may expect a number or a flag.
  for at, knockout in card.definition.knockouts {
    invariant every done in card.definition.knockouts[..at] { not blanks.has(done.field) }

    if blanks.has(knockout.field) { fail RecordError.blank(knockout.field) }
  }
}

// The fields that the card uses and that hold a blank.
fn blank_fields(definition: Definition, record: Record) -> Set<Text> {
  claim every field: Text {
    result.has(field) == (rules.is_used(field, definition) and rules.is_blank(field, record))
  }

  var blanks = Set<Text>()
  for at, section in definition.sections {
    invariant every field: Text {
      blanks.has(field)
        == (rules.is_blank(field, record)
          and any done in definition.sections[..at] { rules.is_scored_in(field, done) })
    }

    spec before = blanks
    for index, characteristic in section.characteristics {
      invariant every field: Text {
        blanks.has(field)
          == (before.has(field)
            or (rules.is_blank(field, record)
              and any done in section.characteristics[..index] { done.field == field }))
      }

      if is_blank(characteristic.field, record) { blanks.add(characteristic.field) }
    }
  }

  // Thousands of knockouts may share a field, and its text may start with a long run of spaces.
  var seen = Set<Text>()
  spec scored = blanks
  for at, knockout in definition.knockouts {
    invariant every field: Text {
      seen.has(field) == any done in definition.knockouts[..at] { done.field == field }
    }

    invariant every field: Text {
      blanks.has(field)
        == (scored.has(field) or (seen.has(field) and rules.is_blank(field, record)))
    }

    if seen.add(knockout.field) and is_blank(knockout.field, record) { blanks.add(knockout.field) }
  }

  blanks
}

fn is_blank(field: Str, record: Record) -> Bool {
  record.get(field) is some(:text(text)) and text.is_blank()
}

// Those of the blank fields whose text none of their own bands or knockouts lists.
fn unlisted_blanks(card: IndexedCard, record: Record) -> Set<Text> {
  claim never panics
  claim every field: Text {
    result.has(field)
      == (rules.is_used(field, card.definition)
        and rules.is_unlisted_blank(field, card.definition, record))
  }

  var blanks = blank_fields(card.definition, record)
  spec all = blanks
  for at, section in card.definition.sections {
    invariant every other: Text {
      blanks.has(other)
        == (all.has(other) and not any done in card.definition.sections[..at] {
          rules.section_lists(done, other, record)
        })
    }

    spec before = blanks
    for index, characteristic in section.characteristics {
      invariant every other: Text {
        blanks.has(other)
          == (before.has(other) and not any done in section.characteristics[..index] {
            rules.bands_list(done, other, record)
          })
      }

      field = characteristic.field
      if blanks.has(field) and card.bands_list(characteristic, record[field]) {
        _ = blanks.swap_remove(field)
      }
    }
  }

  spec unbanded = blanks
  for at, knockout in card.definition.knockouts {
    invariant every other: Text {
      blanks.has(other)
        == (unbanded.has(other) and not any done in card.definition.knockouts[..at] {
          rules.knockout_lists(done, other, record)
        })
    }

    field = knockout.field
    if blanks.has(field) and card.knockout_lists(at, record[field]) {
      _ = blanks.swap_remove(field)
    }
  }

  blanks
}

fn check_can_score(
  characteristic: Characteristic,
  card: IndexedCard,
  value: Value,
  is_unlisted_blank: Bool,
) {
  proved require card.has_bands(characteristic)
  claim succeeds == (not is_unlisted_blank and rules.points(characteristic, value) is not none)

  if not is_unlisted_blank and card.points_for(characteristic, value) is not none { return }

  // Any band will do for the kind, since a card's check has made them all the same.
  if characteristic.bands.first() is some(band) {
    check_kind(characteristic.field, value, band.when.kind())
  }

  check_finite(characteristic.field, value)
  if is_unlisted_blank { fail RecordError.blank(characteristic.field) }
  fail RecordError.no_band(characteristic.field)
}

fn check_kind(field: Str, value: Value, expected: Kind) {
  if value.kind() is some(kind) and kind != expected {
    fail RecordError.wrong_kind(field, expected)
  }
}

fn check_finite(field: Str, value: Value) {
  if value is :number(number) and not number.is_finite() { fail RecordError.not_finite(field) }
}
