// Says what values put a field in its new band, as far as that gives no knockout's list away.

import ./barred { Barred }
import ./conditions { Condition }
import ./coverage { Coverage }
import ./definitions { Band, Definition, Knockout }
import ./openings
import ./records { Record }
import ./secrets

// What all the aims of one plan go by.
pub type Aims { secret: Set<Text>, knockouts: Map<Text, List<Knockout>> }

pub fn Aims.new(definition: Definition, record: Record) -> Aims {
  Aims {
    secret: secrets.secret_texts(definition, record),
    knockouts: openings.by_field(definition.knockouts),
  }
}

// A band's condition without its secret texts, or none if that would mislead. `open` has all of the
// field's open bands.
pub fn Aims.of_band(self, field: Text, when: Condition, open: [Band]) -> Condition? {
  :one_of(texts) | :none_of(texts) = when else return when
  hidden = texts.filter(text => @secret.has(text))
  if hidden.is_empty() { return when }

  shown = texts.filter(text => not @secret.has(text))
  barred = Barred(@knockouts.get(field) else [])
  if when is :one_of(_) {
    // There has to be something left to choose.
    return if shown.any(text => not barred.has_text(text)) { :one_of(shown) } else { none }
  }

  // A text to avoid can only go unsaid if it's ruled out anyway, by a knockout or for want of a
  // band.
  var banded = Coverage()
  for band in open { banded.add(band.when) }
  if hidden.any(text => banded.has_text(text) and not barred.has_text(text)) { return none }
  :none_of(shown)
}
