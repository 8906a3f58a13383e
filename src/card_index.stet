// Finds a record's values in a card's bands and knockouts. Their lists are sorted once, when the
// card is made, so that no call has to go through one. They aren't Sets, since a record's text may
// be very long, and would be hashed again for each of them.

import ./conditions { Condition, Value }
import ./definitions { Characteristic, Definition, Knockout, Section }
import ./records { Record }
import ./rules
import ./tallies

// The texts that one condition lists, if any.
type Sorted { texts: List<Text> }
  claim @texts.is_sorted()

fn Sorted.new(when: Condition?) -> Sorted {
  claim result.is_for(when)

  Sorted {
    texts: if when is some(:one_of(texts)) | some(:none_of(texts)) { texts.sorted() } else { [] },
  }
}

spec fn Sorted.is_for(self, when: Condition?) -> Bool {
  every text: Text {
    @texts.has(text) == (when is some(given) and rules.lists(given, some(:text(text))))
  }
}

fn Sorted.has(self, value: Value) -> Bool {
  claim never panics
  claim result == (value is :text(text) and @texts.has(text))

  :text(text) = value else return false
  @texts.get(@texts.partition_point(each => each < text)) == text
}

// Whether the value meets the condition that these texts came from.
fn Sorted.matches(self, when: Condition, value: Value) -> Bool {
  proved require @is_for(when)
  claim never panics
  claim result == rules.meets(value, when)

  match when {
    :one_of(_) => @has(value)
    :none_of(_) => value is :text(_) and not @has(value)
    :range(_) | :flag(_) => when.matches(value)
  }
}

// There's an entry for each band of each scored field, and for each knockout, in the card's order.
pub type CardIndex { bands: Map<Text, List<Sorted>>, knockouts: List<Sorted> }

pub spec fn CardIndex.are_for(self, definition: Definition) -> Bool {
  @have_sections(definition.sections) and @have_knockouts(definition.knockouts)
}

pub spec fn CardIndex.have_sections(self, sections: [Section]) -> Bool {
  every section in sections {
    every each in section.characteristics { @have_bands(each) }
  }
}

pub spec fn CardIndex.have_bands(self, characteristic: Characteristic) -> Bool {
  opaque
  @bands.get(characteristic.field) is some(sorted) and are_for_bands(sorted, characteristic)
}

spec fn are_for_bands(sorted: [Sorted], characteristic: Characteristic) -> Bool {
  opaque
  sorted.size == characteristic.bands.size
    and every at, band in characteristic.bands { sorted[at].is_for(band.when) }
}

pub spec fn CardIndex.have_knockouts(self, knockouts: [Knockout]) -> Bool {
  opaque
  @knockouts.size == knockouts.size
    and every at, knockout in knockouts { @knockouts[at].is_for(knockout.when) }
}

pub fn CardIndex.new(definition: Definition) -> CardIndex {
  proved require tallies.fields_differ(definition.sections)
  claim never panics
  claim result.are_for(definition)

  var bands = Map<Text, List<Sorted>>()
  for at, section in definition.sections {
    invariant every s in 0..at {
      every done in definition.sections[s].characteristics {
        bands.get(done.field) is some(sorted) and are_for_bands(sorted, done)
      }
    }

    for each in section.characteristics { bands[each.field] = sorted_bands(each) }
  }

  CardIndex { bands, knockouts: definition.knockouts.map(knockout => Sorted(knockout.when)) }
}

fn sorted_bands(characteristic: Characteristic) -> List<Sorted> {
  claim are_for_bands(result, characteristic)

  characteristic.bands.map(band => Sorted(band.when))
}

// The position of the value's band.
pub fn CardIndex.find_band(self, characteristic: Characteristic, value: Value) -> Size? {
  proved require @have_bands(characteristic)
  claim never panics
  claim result == characteristic.bands.find_where(band => rules.meets(value, band.when))

  if value is not :text(_) {
    return characteristic.bands.find_where(band => band.when.matches(value))
  }

  sorted = @bands[characteristic.field]
  for at, band in characteristic.bands {
    if sorted[at].matches(band.when, value) { return at }
  }

  none
}

// Returns none for a value that's in no band.
pub fn CardIndex.points_for(self, characteristic: Characteristic, value: Value) -> Int? {
  proved require @have_bands(characteristic)
  claim never panics
  claim result == rules.points(characteristic, value)

  if value is :missing { return characteristic.if_missing }
  characteristic.bands[try @find_band(characteristic, value)].points
}

// Whether the value is one of some band's own texts, be that to match it or to leave it out.
pub fn CardIndex.bands_list(self, characteristic: Characteristic, value: Value) -> Bool {
  proved require @have_bands(characteristic)
  claim never panics
  claim result == any band in characteristic.bands { rules.lists(band.when, value) }

  @bands[characteristic.field].any(sorted => sorted.has(value))
}

// The same for the knockout at a position.
pub fn CardIndex.knockout_lists(
  self,
  knockouts: ProofOnly<[Knockout]>,
  at: Size,
  value: Value,
) -> Bool {
  proved require @have_knockouts(knockouts), at < knockouts.size
  claim never panics
  claim result == (knockouts[at].when is some(when) and rules.lists(when, value))

  @knockouts[at].has(value)
}

// Whether the record has an answer that the knockout at a position applies to.
pub fn CardIndex.knocks_out(self, knockouts: [Knockout], at: Size, record: Record) -> Bool {
  proved require @have_knockouts(knockouts), at < knockouts.size
  claim never panics
  claim result == rules.knocks_out(knockouts[at], record)

  knockout = knockouts[at]
  value = record.get(knockout.field) else return false
  if value is :missing { return knockout.if_missing }
  knockout.when is some(when) and @knockouts[at].matches(when, value)
}
