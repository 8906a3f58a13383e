// An index of a card's texts and fields, for finding a record's values in its bands and knockouts.
// Their lists are sorted once, when the card is made, so that no call has to go through one. They
// aren't Sets, since a record's text may be very long, and would be hashed again for each of them.

import ./card_checks
import ./conditions { Condition, Value }
import ./definitions { Characteristic, Definition, Knockout }
import ./records { Record }
import ./rules
import ./tallies
import ./used_fields { UsedFields }

// The texts that one condition lists, if any.
type Sorted { texts: List<Text> }
  claim @texts.is_sorted()

fn Sorted.new(when: Condition?) -> Sorted {
  claim result.is_for(when)

  Sorted {
    texts: if when is some(:one_of(texts)) | some(:none_of(texts)) { texts.sorted() } else { [] },
  }
}

spec fn Sorted.is_for(self, when: Condition?) -> Bool {
  every text: Text {
    @texts.has(text) == (when is some(given) and rules.lists_text(given, text))
  }
}

fn Sorted.has(self, value: Value) -> Bool {
  claim never panics
  claim result == (value is :text(text) and @texts.has(text))

  :text(text) = value else return false
  @texts.get(@texts.partition_point(each => each < text)) == text
}

// Whether the value meets the condition that these texts came from.
fn Sorted.matches(self, when: Condition, value: Value) -> Bool {
  proved require @is_for(when)
  claim never panics
  claim result == rules.meets(value, when)

  match when {
    :one_of(_) => @has(value)
    :none_of(_) => value is :text(_) and not @has(value)
    :range(_) | :flag(_) => when.matches(value)
  }
}

pub type CardIndex {
  // There's an entry for each band of each scored field, and for each knockout, in the card's
  // order.
  bands: Map<Text, List<Sorted>>,
  knockouts: List<Sorted>,
  fields: UsedFields,
}

pub spec fn CardIndex.is_for(self, definition: Definition) -> Bool {
  @fields.are_for(definition)
    and @has_knockouts(definition.knockouts)
    and every section in definition.sections {
      every each in section.characteristics { @has_bands(each) }
    }
}

spec fn CardIndex.has_bands(self, characteristic: Characteristic) -> Bool {
  opaque
  @bands.get(characteristic.field) is some(sorted) and are_for_bands(sorted, characteristic)
}

spec fn are_for_bands(sorted: [Sorted], characteristic: Characteristic) -> Bool {
  opaque
  sorted.size == characteristic.bands.size
    and every at, band in characteristic.bands { sorted[at].is_for(band.when) }
}

spec fn CardIndex.has_knockouts(self, knockouts: [Knockout]) -> Bool {
  opaque
  @knockouts.size == knockouts.size
    and every at, knockout in knockouts { @knockouts[at].is_for(knockout.when) }
}

pub fn CardIndex.new(definition: Definition) -> CardIndex {
  proved require tallies.fields_differ(definition.sections)
  claim never panics
  claim result.is_for(definition)

  var bands = Map<Text, List<Sorted>>()
  for at, section in definition.sections {
    invariant every s in 0..at {
      every done in definition.sections[s].characteristics {
        bands.get(done.field) is some(sorted) and are_for_bands(sorted, done)
      }
    }

    for each in section.characteristics { bands[each.field] = sorted_bands(each) }
  }

  knockouts = definition.knockouts.map(knockout => Sorted(knockout.when))
  CardIndex { bands, knockouts, fields: UsedFields(definition) }
}

fn sorted_bands(characteristic: Characteristic) -> List<Sorted> {
  claim are_for_bands(result, characteristic)

  characteristic.bands.map(band => Sorted(band.when))
}

// A checked definition together with its index, which is all that the scoring code needs of a Card.
// It borrows both, since a Card has to keep its definition as a field of its own.
pub type IndexedCard { pub readonly definition: read Definition, index: read CardIndex }
  claim card_checks.is_checked(@definition) and @index.is_for(@definition)

pub fn IndexedCard.new(definition: Definition, index: CardIndex) -> IndexedCard {
  proved require card_checks.is_checked(definition), index.is_for(definition)
  claim never panics
  claim identical(result.definition, definition)

  IndexedCard { definition, index }
}

pub fn IndexedCard.fields(self) -> read UsedFields {
  claim never panics
  claim result.are_for(@definition)

  @index.fields
}

// This holds for each of the card's own characteristics.
pub spec fn IndexedCard.has_bands(self, characteristic: Characteristic) -> Bool {
  @index.has_bands(characteristic)
}

// The position of the value's band.
pub fn IndexedCard.find_band(self, characteristic: Characteristic, value: Value) -> Size? {
  proved require @has_bands(characteristic)
  claim never panics
  claim result == characteristic.bands.find_where(band => rules.meets(value, band.when))

  if value is not :text(_) {
    return characteristic.bands.find_where(band => band.when.matches(value))
  }

  sorted = @index.bands[characteristic.field]
  for at, band in characteristic.bands {
    if sorted[at].matches(band.when, value) { return at }
  }

  none
}

// Returns none for a value that's in no band.
pub fn IndexedCard.points_for(self, characteristic: Characteristic, value: Value) -> Int? {
  proved require @has_bands(characteristic)
  claim never panics
  claim result == rules.points(characteristic, value)

  if value is :missing { return characteristic.if_missing }
  characteristic.bands[try @find_band(characteristic, value)].points
}

// Whether the record has an answer that the knockout at a position applies to.
pub fn IndexedCard.knocks_out(self, at: Size, record: Record) -> Bool {
  proved require at < @definition.knockouts.size
  claim never panics
  claim result == rules.knocks_out(@definition.knockouts[at], record)

  knockout = @definition.knockouts[at]
  value = record.get(knockout.field) else return false
  if value is :missing { return knockout.if_missing }
  knockout.when is some(when) and @index.knockouts[at].matches(when, value)
}
