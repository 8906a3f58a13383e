// Says what values put a field in its new band and set off no knockout, as far as that gives no
// knockout's list away. All that doesn't depend on the record is worked out once, for the card.

part lemmas/aims

import ./advice { Step }
import ./aim_rules
import ./barred { Barred, is_barred_on }
import ./card_checks
import ./card_index { IndexedCard }
import ./conditions { Condition, Range, Value }
import ./coverage { Coverage }
import ./definitions { Band, Characteristic, Definition }
import ./openings { OpenBands }
import ./plan_rules
import ./records { Record }
import ./rules
import ./screens { Screened }
import ./secrets
import ./tallies { Points }

pub type Aims { secret: Set<Text>, fields: Map<Text, FieldAims> }

// A scored field's outlines, by their bands' labels.
type FieldAims { taken: Frozen<Coverage>, outlines: Map<Text, Outline> }

// A band's condition, made ready for any record. Texts to choose from are just those that set off
// no knockout. `needed` has the secret texts to avoid that can't go unsaid.
type Outline =
  | range(Range)
  | flag(Bool)
  | one_of(Screened)
  | none_of(avoided: Screened, needed: Set<Text>)

pub fn Aims.new(definition: Definition, barred: Barred) -> Aims {
  proved require tallies.fields_differ(definition.sections), rules.is_unambiguous(definition)
  proved require card_checks.has_usable_conditions(definition), barred.is_for(definition.knockouts)
  claim never panics
  claim result.are_for(definition)

  secret = secrets.of_card(definition)
  var fields = Map<Text, FieldAims>()
  for at, section in definition.sections {
    invariant every s in 0..at {
      every done in definition.sections[s].characteristics {
        fields.get(done.field) is some(own) and own.are_for(done, definition)
      }
    }

    for each in section.characteristics {
      fields[each.field] = FieldAims(each, barred, secret, proof_only(definition))
    }
  }

  Aims { secret, fields }
}

fn FieldAims.new(
  characteristic: Characteristic,
  barred: Barred,
  secret: Set<Text>,
  definition: ProofOnly<Definition>,
) -> FieldAims {
  proved require barred.is_for(definition.knockouts), are_secrets(secret, definition)
  proved require rules.are_separate(characteristic.bands),
    card_checks.has_usable_bands(characteristic)
  claim never panics
  claim result.are_for(characteristic, definition)

  bands = characteristic.bands
  taken = barred.on(characteristic.field, proof_only(definition.knockouts))
  var outlines = Map<Text, Outline>()
  outlines.reserve(bands.size)
  for at, band in bands {
    invariant every done in bands[..at] {
      outlines.get(done.label) is some(outline)
        and outline.is_for(done.when, taken, bands, definition)
    }

    outlines[band.label] = Outline(band.when, characteristic, taken, secret)
  }

  FieldAims { taken, outlines }
}

fn Outline.new(
  when: Condition,
  characteristic: Characteristic,
  taken: Coverage,
  secret: Set<Text>,
) -> Outline {
  proved require card_checks.has_usable_bands(characteristic)

  match when {
    :range(range) => :range(range)
    :flag(flag) => :flag(flag)
    :one_of(texts) => :one_of(Screened(texts.filter(text => not taken.has_text(text)), secret))
    :none_of(texts) => {
      // A text to avoid can only go unsaid if it's ruled out anyway, by a knockout or for want of a
      // band. Only one band of a field can be of this kind, so this is worked out once.
      banded = coverage.of_bands(characteristic)
      needed = texts.filter(
        text => secret.has(text) and banded.has_text(text) and not taken.has_text(text)
      )
      :none_of(Screened(texts, secret), Set.of(needed))
    }
  }
}

// The card's secrets that are the record's own values, and so may be shown to it.
pub fn Aims.known_to(self, record: Record, card: IndexedCard) -> Set<Text> {
  proved require @are_for(card.definition)
  claim never panics
  claim are_known(result, card.definition, record)

  secrets.held_by(record, @secret, card)
}

// The aim for a step from the value `now` to the band with this label, or none if all that could be
// said would mislead.
pub fn Aims.of_band(self, field: Text, label: Text, now: Value, known: Set<Text>) -> Condition? {
  proved require @has_outline(field, label)
  claim never panics
  claim @outline_may_give(result, field, label, now, known)

  @fields[field].of_band(label, now, known)
}

fn FieldAims.of_band(self, label: Text, now: Value, known: Set<Text>) -> Condition? {
  proved require @has_outline(label)
  claim never panics
  claim @outlines[label].may_give(result, @taken, now, known)

  match @outlines[label] {
    :range(range) => open_stretch(range, @taken, now)
    :flag(flag) => if @taken.has_all(:flag(flag)) { none } else { :flag(flag) }
    :one_of(allowed) => {
      offered = allowed.shown(known)
      if offered.is_empty() { none } else { :one_of(offered) }
    }
    :none_of(avoided, needed) => {
      if known.has_all(needed) { :none_of(led_by(now, avoided.shown(known))) } else { none }
    }
  }
}

// The first stretch above the value, or else the last. For a missing value, it's the first.
fn open_stretch(range: Range, taken: Coverage, now: Value) -> Condition? {
  proved require Condition.range(range).is_usable()
  claim never panics
  claim is_open_part(result, :range(range), taken)

  stretches = taken.gaps_in(range)
  stretch = try (stretches.first_where(each => now is not :number(number) or each.least() > number)
    else stretches.last())
  prove rules.meets(:number(stretch.least()), :range(stretch))
  :range(stretch)
}

// The texts with the value at their head, and nowhere else, unless it's missing.
fn led_by(now: Value, take texts: List<Text>) -> List<Text> {
  claim aim_rules.is_led_by(now, result, old texts)

  :text(first) = now else return texts
  [first] + texts.filter(text => text != first)
}
