// Says what values put a field in its new band, as far as that gives no knockout's list away.

import ./barred { Barred }
import ./conditions { Condition }
import ./coverage { Coverage }
import ./definitions { Band, Definition, Knockout }
import ./openings { OpenBands }
import ./records { Record }
import ./secrets

// What all the aims of one plan go by. The knockouts are only needed if some text is secret.
pub type Aims { secret: Set<Text>, knockouts: Map<Text, List<Knockout>> }

// For steps on these fields. Only their texts are looked for, since a ban list may be very long.
pub fn Aims.new(fields: [Text], open: OpenBands, definition: Definition, record: Record) -> Aims {
  secret = secrets.among(listed_texts(fields, open), definition, record)
  if secret.is_empty() { return Aims { secret, knockouts: Map() } }
  Aims { secret, knockouts: openings.by_field(definition.knockouts) }
}

fn listed_texts(fields: [Text], open: OpenBands) -> Set<Text> {
  var listed = Set<Text>()
  for field in fields {
    bands = open.get(field) else continue
    for band in bands {
      if band.when is :one_of(texts) | :none_of(texts) { listed.extend(texts) }
    }
  }

  listed
}

// A band's condition without its secret texts, or none if that would mislead. `open` has all of the
// field's open bands.
pub fn Aims.of_band(self, field: Text, when: Condition, open: [Band]) -> Condition? {
  :one_of(texts) | :none_of(texts) = when else return when
  hidden = texts.filter(text => @secret.has(text))
  if hidden.is_empty() { return when }

  shown = texts.filter(text => not @secret.has(text))
  barred = Barred(@knockouts.get(field) else [])
  if when is :one_of(_) {
    // There has to be something left to choose.
    return if shown.any(text => not barred.has_text(text)) { :one_of(shown) } else { none }
  }

  // A text to avoid can only go unsaid if it's ruled out anyway, by a knockout or for want of a
  // band.
  var banded = Coverage()
  for band in open { banded.add(band.when) }
  if hidden.any(text => banded.has_text(text) and not barred.has_text(text)) { return none }
  :none_of(shown)
}
