// The terms that the claims on aims are stated in. Like those in rules.stet, they're never
// compiled, and they call none of the code that they judge.

import ./advice { Step }
import ./conditions { Condition, Value }
import ./definitions { Characteristic, Definition, Knockout, Section }
import ./plan_rules
import ./records { Record }
import ./rules

pub spec fn is_on_a_list(text: Text, knockouts: [Knockout]) -> Bool {
  any knockout in knockouts { knockout.when is some(when) and rules.lists_text(when, text) }
}

pub spec fn is_of_characteristic(text: Text, each: Characteristic) -> Bool {
  text == each.field or text == each.reason or any band in each.bands { text == band.label }
}

pub spec fn is_of_section(text: Text, section: Section) -> Bool {
  text == section.name or any each in section.characteristics { is_of_characteristic(text, each) }
}

pub spec fn is_of_knockout(text: Text, knockout: Knockout) -> Bool {
  text == knockout.field or text == knockout.grade or text == knockout.reason
}

// A knockout lists the text, and it's none of the card's own names and wordings.
pub spec fn is_card_secret(text: Text, definition: Definition) -> Bool {
  opaque
  is_on_a_list(text, definition.knockouts)
    and not (any section in definition.sections { is_of_section(text, section) })
    and not (any knockout in definition.knockouts { is_of_knockout(text, knockout) })
    and not plan_rules.is_earnable(text, definition)
}

// The text is the record's value for a field that the card uses.
pub spec fn is_own_value(text: Text, definition: Definition, record: Record) -> Bool {
  opaque
  any field: Text {
    rules.is_used(field, definition) and record.get(field) is some(:text(value)) and text == value
  }
}

pub spec fn is_secret(text: Text, definition: Definition, record: Record) -> Bool {
  is_card_secret(text, definition) and not is_own_value(text, definition, record)
}

pub spec fn has_no_secret(condition: Condition, definition: Definition, record: Record) -> Bool {
  every text: Text {
    if rules.lists_text(condition, text) { not is_secret(text, definition, record) }
  }
}

// A value that meets the aim, has a band and sets off no knockout is in the band that's wanted.
pub spec fn leads_to(
  aim: Condition,
  wanted: Condition,
  characteristic: Characteristic,
  knockouts: [Knockout],
) -> Bool {
  every value: Value {
    if rules.meets(value, aim)
        and (any band in characteristic.bands { rules.meets(value, band.when) })
        and plan_rules.is_clear(value, characteristic.field, knockouts) {
      rules.meets(value, wanted)
    }
  }
}

// Each value that meets the condition sets off no knockout.
pub spec fn is_all_clear(condition: Condition, field: Text, knockouts: [Knockout]) -> Bool {
  every value: Value {
    if rules.meets(value, condition) { plan_rules.is_clear(value, field, knockouts) }
  }
}

// An aim of texts to avoid takes every value that makes the step. Any other takes some value, and
// only those that make it.
pub spec fn can_be_followed(
  aim: Condition,
  wanted: Condition,
  field: Text,
  knockouts: [Knockout],
) -> Bool {
  if aim is :none_of(_) {
    every value: Value {
      if rules.meets(value, wanted) and plan_rules.is_clear(value, field, knockouts) {
        rules.meets(value, aim)
      }
    }
  } else {
    (any value: Value { rules.meets(value, aim) })
      and is_all_clear(aim, field, knockouts)
      and every value: Value {
        if rules.meets(value, aim) { rules.meets(value, wanted) }
      }
  }
}

// `named` has the present value and then the other texts, or just the texts if it's missing.
pub spec fn is_led_by(now: Value, named: [Text], texts: [Text]) -> Bool {
  if now is :text(first) {
    named == [first] + texts.filter(text => text != first)
  } else {
    named == texts
  }
}

// The aim leaves out no more than it has to, given that its band has no secret.
pub spec fn says_enough(
  aim: Condition?,
  wanted: Condition,
  now: Value,
  field: Text,
  knockouts: [Knockout],
) -> Bool {
  if wanted is :none_of(texts) {
    aim is some(:none_of(named)) and is_led_by(now, named, texts)
  } else {
    (if is_all_clear(wanted, field, knockouts) { identical(aim, some(wanted)) })
      and if aim is none {
        every value: Value {
          not (rules.meets(value, wanted) and plan_rules.is_clear(value, field, knockouts))
        }
      }
  }
}

// What's true of the aim for a band with the condition `wanted`.
pub spec fn is_aim_for(
  aim: Condition?,
  wanted: Condition,
  characteristic: Characteristic,
  definition: Definition,
  record: Record,
) -> Bool {
  opaque
  field = characteristic.field
  now = record.get(field) else return false
  (if has_no_secret(wanted, definition, record) {
    says_enough(aim, wanted, now, field, definition.knockouts)
  })
    and if aim is some(given) {
      has_no_secret(given, definition, record)
        and not rules.meets(now, given)
        and leads_to(given, wanted, characteristic, definition.knockouts)
        and can_be_followed(given, wanted, field, definition.knockouts)
    }
}

pub spec fn has_right_aim(step: Step, definition: Definition, record: Record) -> Bool {
  opaque
  (step.band is none and step.aim is none) or any section in definition.sections {
    any each in section.characteristics {
      each.field == step.field and any band in each.bands {
        step.band == band.label and is_aim_for(step.aim, band.when, each, definition, record)
      }
    }
  }
}
