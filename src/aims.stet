// Says what values put a field in its new band, as far as that gives no knockout's list away.

part lemmas/aims

import ./advice { Step }
import ./aim_rules
import ./barred { Barred }
import ./conditions { Condition, Value }
import ./coverage { Coverage }
import ./definitions { Band, Characteristic, Definition, Knockout }
import ./openings { OpenBands }
import ./plan_rules
import ./records { Record }
import ./rules
import ./secrets

// What all the aims of one plan go by. The knockouts are only needed if some text is secret.
pub type Aims { secret: Set<Text>, knockouts: Map<Text, List<Knockout>> }

// For steps on these fields. Only their texts are looked for, since a ban list may be very long.
pub fn Aims.new(fields: [Text], open: OpenBands, definition: Definition, record: Record) -> Aims {
  claim never panics
  claim result.are_for(fields, open, definition, record)

  secret = secrets.among(listed_texts(fields, open), definition, record)
  if secret.is_empty() { return Aims { secret, knockouts: Map() } }
  Aims { secret, knockouts: openings.by_field(definition.knockouts) }
}

fn listed_texts(fields: [Text], open: OpenBands) -> Set<Text> {
  claim never panics
  claim every field in fields {
    if open.get(field) is some(bands) {
      every band in bands {
        every text: Text {
          if aim_rules.lists(band.when, text) { result.has(text) }
        }
      }
    }
  }

  var listed = Set<Text>()
  for field in fields {
    bands = open.get(field) else continue
    for band in bands {
      if band.when is :one_of(texts) | :none_of(texts) { listed.extend(texts) }
    }
  }

  listed
}

// A band's condition without its secret texts, or none if that would mislead. `open` has all of the
// field's open bands.
pub fn Aims.of_band(self, field: Text, when: Condition, open: [Band]) -> Condition? {
  claim never panics
  claim @allow(result, field, when, open)

  :one_of(texts) | :none_of(texts) = when else return when
  hidden = texts.filter(text => @secret.has(text))
  if hidden.is_empty() { return when }

  shown = texts.filter(text => not @secret.has(text))
  barred = Barred(@knockouts.get(field) else [])
  if when is :one_of(_) {
    // There has to be something left to choose.
    return if shown.any(text => not barred.has_text(text)) { :one_of(shown) } else { none }
  }

  // A text to avoid can only go unsaid if it's ruled out anyway, by a knockout or for want of a
  // band.
  banded = covered_by(open)
  if hidden.any(text => banded.has_text(text) and not barred.has_text(text)) { return none }
  :none_of(shown)
}

fn covered_by(bands: [Band]) -> Coverage {
  claim never panics
  claim every text: Text {
    result.has(:text(text)) == any band in bands { rules.meets(:text(text), band.when) }
  }

  var covered = Coverage()
  for band in bands { covered.add(band.when) }
  covered
}
