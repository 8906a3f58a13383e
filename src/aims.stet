// Says what values put a field in its new band and set off no knockout, as far as that gives no
// knockout's list away. All that doesn't depend on the record is worked out once, for the card.

import ./advice { Step }
import ./aim_rules
import ./barred { Barred }
import ./conditions { Condition, Range, Value }
import ./coverage { Coverage }
import ./definitions { Band, Characteristic, Definition, Knockout }
import ./openings
import ./plan_rules
import ./records { Record }
import ./rules
import ./screens { Screened }
import ./secrets

pub type Aims { secret: Set<Text>, fields: Map<Text, FieldAims> }

// A scored field's outlines, by their bands' labels.
type FieldAims { barred: Barred, outlines: Map<Text, Outline> }

// A band's condition, made ready for any record. Texts to choose from are just those that set off
// no knockout. `needed` has the secret texts to avoid that can't go unsaid.
type Outline =
  | range(Range)
  | flag(Bool)
  | one_of(Screened)
  | none_of(avoided: Screened, needed: Set<Text>)

pub fn Aims.new(definition: Definition) -> Aims {
  claim never panics

  secret = secrets.of_card(definition)
  knockouts = openings.by_field(definition.knockouts)
  var fields = Map<Text, FieldAims>()
  for section in definition.sections {
    for each in section.characteristics {
      fields[each.field] = FieldAims(each.bands, knockouts.get(each.field) else [], secret)
    }
  }

  Aims { secret, fields }
}

fn FieldAims.new(bands: [Band], knockouts: [Knockout], secret: Set<Text>) -> FieldAims {
  barred = Barred(knockouts)
  banded = covered_by(bands)
  outlines = Map.of(bands, band => (band.label, Outline(band.when, barred, banded, secret)))
  FieldAims { barred, outlines }
}

fn covered_by(bands: [Band]) -> Coverage {
  claim never panics
  claim every text: Text {
    result.has(:text(text)) == any band in bands { rules.meets(:text(text), band.when) }
  }

  var covered = Coverage()
  for band in bands { covered.add(band.when) }
  covered
}

fn Outline.new(when: Condition, barred: Barred, banded: Coverage, secret: Set<Text>) -> Outline {
  match when {
    :range(range) => :range(range)
    :flag(flag) => :flag(flag)
    :one_of(texts) => :one_of(Screened(texts.filter(text => not barred.has_text(text)), secret))
    :none_of(texts) => {
      // A text to avoid can only go unsaid if it's ruled out anyway, by a knockout or for want of a
      // band.
      needed = texts.filter(
        text => secret.has(text) and banded.has_text(text) and not barred.has_text(text)
      )
      :none_of(Screened(texts, secret), Set.of(needed))
    }
  }
}

// The card's secrets that are the record's own values, and so may be shown to it.
pub fn Aims.known_to(self, record: Record, definition: Definition) -> Set<Text> {
  claim never panics

  secrets.held_by(record, @secret, definition)
}

// The aim for a step from the value `now` to the band with this label, or none if all that could be
// said would mislead.
pub fn Aims.of_band(self, field: Text, label: Text, now: Value, known: Set<Text>) -> Condition? {
  claim never panics

  @fields[field].of_band(label, now, known)
}

fn FieldAims.of_band(self, label: Text, now: Value, known: Set<Text>) -> Condition? {
  match @outlines[label] {
    :range(range) => :range(try nearest(@barred.open_stretches(range), now))
    :flag(flag) => if @barred.leaves_open(:flag(flag)) { :flag(flag) } else { none }
    :one_of(allowed) => {
      offered = allowed.shown(known)
      if offered.is_empty() { none } else { :one_of(offered) }
    }
    :none_of(avoided, needed) => {
      if known.has_all(needed) { :none_of(led_by(now, avoided.shown(known))) } else { none }
    }
  }
}

// The first stretch above the value, or else the last. For a missing value, it's the first.
fn nearest(stretches: [Range], now: Value) -> Range? {
  :number(number) = now else return stretches.first()
  stretches.first_where(stretch => stretch.least() > number) else stretches.last()
}

// The texts with the value at their head, and nowhere else, unless it's missing.
fn led_by(now: Value, take texts: List<Text>) -> List<Text> {
  :text(first) = now else return texts
  [first] + texts.filter(text => text != first)
}
