// The texts that a plan mustn't show, since they would give away part of a knockout's list.

import ./definitions { Definition }
import ./records { Record }

// Those of the texts that a knockout lists, on any field, and whether to ban them or to allow them.
// The record's own values and the card's own names and wordings aren't secret.
pub fn among(texts: Set<Text>, definition: Definition, record: Record) -> Set<Text> {
  var secret = Set<Text>()
  for knockout in definition.knockouts {
    if knockout.when is some(:one_of(listed)) | some(:none_of(listed)) {
      secret.extend(listed.filter(text => texts.has(text)))
    }
  }

  if secret.is_empty() { return secret }

  for section in definition.sections {
    secret.swap_remove(section.name)
    for each in section.characteristics {
      spare_field(edit secret, each.field, record)
      secret.swap_remove(each.reason)
      for band in each.bands { secret.swap_remove(band.label) }
    }
  }

  for knockout in definition.knockouts {
    spare_field(edit secret, knockout.field, record)
    secret.swap_remove(knockout.grade)
    secret.swap_remove(knockout.reason)
  }

  for grade in definition.grades { secret.swap_remove(grade.name) }
  secret.swap_remove(definition.lowest_grade)
  secret
}

// Only the fields that the card uses count, or a record could try out guesses in all the others.
fn spare_field(edit secret: Set<Text>, field: Text, record: Record) {
  secret.swap_remove(field)
  if record.get(field) is some(:text(text)) { secret.swap_remove(text) }
}
