// The texts that a plan mustn't show, since they would give away part of a knockout's list.

import ./aim_rules
import ./card_index { IndexedCard }
import ./definitions { Definition, Knockout, Section }
import ./records { Record }

// The texts that a knockout lists, on any field, and whether to ban them or to allow them. The
// card's own names and wordings aren't secret.
pub fn of_card(definition: Definition) -> Set<Text> {
  claim never panics
  claim every text: Text {
    result.has(text) == aim_rules.is_card_secret(text, definition)
  }

  var secret = on_lists(definition.knockouts)
  spec listed = secret
  for at, section in definition.sections {
    invariant every text: Text {
      secret.has(text)
        == (listed.has(text)
          and not any done in definition.sections[..at] { aim_rules.is_of_section(text, done) })
    }

    spare_section(edit secret, section)
  }

  spec unscored = secret
  for at, knockout in definition.knockouts {
    invariant every text: Text {
      secret.has(text)
        == (unscored.has(text)
          and not any done in definition.knockouts[..at] { aim_rules.is_of_knockout(text, done) })
    }

    secret.swap_remove(knockout.field)
    secret.swap_remove(knockout.grade)
    secret.swap_remove(knockout.reason)
  }

  for grade in definition.grades { secret.swap_remove(grade.name) }
  secret.swap_remove(definition.lowest_grade)
  secret
}

fn on_lists(knockouts: [Knockout]) -> Set<Text> {
  claim every text: Text { result.has(text) == aim_rules.is_on_a_list(text, knockouts) }

  var found = Set<Text>()
  for knockout in knockouts {
    if knockout.when is some(:one_of(listed)) | some(:none_of(listed)) { found.extend(listed) }
  }

  found
}

fn spare_section(edit secret: Set<Text>, section: Section) {
  claim every text: Text {
    secret.has(text) == ((old secret).has(text) and not aim_rules.is_of_section(text, section))
  }

  for at, each in section.characteristics {
    invariant every text: Text {
      secret.has(text)
        == ((old secret).has(text) and not any done in section.characteristics[..at] {
          aim_rules.is_of_characteristic(text, done)
        })
    }

    secret.swap_remove(each.field)
    secret.swap_remove(each.reason)
    spec before = secret
    for index, band in each.bands {
      invariant every text: Text {
        secret.has(text)
          == (before.has(text) and not any done in each.bands[..index] { text == done.label })
      }

      secret.swap_remove(band.label)
    }
  }

  secret.swap_remove(section.name)
}

// Those of the secrets that are the record's own values. Only the fields that the card uses count,
// or a record could try out guesses in all the others. Each is read once, since its text may be
// long, and thousands of knockouts may share it.
pub fn held_by(record: Record, secret: Set<Text>, card: IndexedCard) -> Set<Text> {
  claim never panics
  claim every text: Text {
    result.has(text) == (secret.has(text) and aim_rules.is_own_value(text, card.definition, record))
  }

  fields = card.fields().all
  var held = Set<Text>()
  for field in fields {
    invariant every text: Text {
      held.has(text)
        == (secret.has(text) and any done in fields {
          not _rest.has(done) and record.get(done) is some(:text(value)) and text == value
        })
    }

    if record.get(field) is some(:text(text)) and secret.has(text) { held.add(text) }
  }

  held
}
