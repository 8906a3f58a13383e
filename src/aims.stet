// Says what values put a field in its new band and set off no knockout, as far as that gives no
// knockout's list away.

part lemmas/aims

import ./advice { Step }
import ./aim_rules
import ./barred { Barred }
import ./conditions { Condition, Range, Value }
import ./coverage { Coverage }
import ./definitions { Band, Characteristic, Definition, Knockout }
import ./openings { OpenBands }
import ./plan_rules
import ./records { Record }
import ./rules
import ./secrets

// What all the aims of one plan go by.
pub type Aims { secret: Set<Text>, knockouts: Map<Text, List<Knockout>> }

// For steps on these fields. Only their texts are looked for, since a ban list may be very long.
pub fn Aims.new(fields: [Text], open: OpenBands, definition: Definition, record: Record) -> Aims {
  claim never panics
  claim result.are_for(fields, open, definition, record)

  secret = secrets.among(listed_texts(fields, open), definition, record)
  Aims { secret, knockouts: openings.by_field(definition.knockouts) }
}

fn listed_texts(fields: [Text], open: OpenBands) -> Set<Text> {
  claim never panics
  claim every field in fields {
    if open.get(field) is some(bands) {
      every band in bands {
        every text: Text {
          if aim_rules.lists(band.when, text) { result.has(text) }
        }
      }
    }
  }

  var listed = Set<Text>()
  for field in fields {
    bands = open.get(field) else continue
    for band in bands {
      if band.when is :one_of(texts) | :none_of(texts) { listed.extend(texts) }
    }
  }

  listed
}

// The aim for a step from the value `now` to a band with the condition `when`, or none if all that
// could be said would mislead. `open` has all of the field's open bands.
pub fn Aims.of_band(self, field: Text, now: Value, when: Condition, open: [Band]) -> Condition? {
  claim never panics
  claim @allow(result, field, when, open)

  barred = Barred(@knockouts.get(field) else [])
  match when {
    :range(range) => :range(try nearest(barred.open_stretches(range), now))
    :flag(_) => when
    :one_of(texts) => {
      offered = texts.filter(text => not @secret.has(text) and not barred.has_text(text))
      if offered.is_empty() { none } else { :one_of(offered) }
    }
    :none_of(texts) => {
      // A text to avoid can only go unsaid if it's ruled out anyway, by a knockout or for want of a
      // band.
      banded = covered_by(open)
      if texts.any(
        text => @secret.has(text) and banded.has_text(text) and not barred.has_text(text)
      ) {
        return none
      }

      :none_of(led_by(now, texts.filter(text => not @secret.has(text))))
    }
  }
}

// The first stretch above the value, or else the last. For a missing value, it's the first.
fn nearest(stretches: [Range], now: Value) -> Range? {
  :number(number) = now else return stretches.first()
  stretches.first_where(stretch => stretch.least() > number) else stretches.last()
}

// The texts with the value at their head, and nowhere else, unless it's missing.
fn led_by(now: Value, take texts: List<Text>) -> List<Text> {
  :text(first) = now else return texts
  [first] + texts.filter(text => text != first)
}

fn covered_by(bands: [Band]) -> Coverage {
  claim never panics
  claim every text: Text {
    result.has(:text(text)) == any band in bands { rules.meets(:text(text), band.when) }
  }

  var covered = Coverage()
  for band in bands { covered.add(band.when) }
  covered
}
