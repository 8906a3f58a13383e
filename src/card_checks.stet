// Refuses a definition that's ambiguous, or has a part that could never apply.

import ./barred
import ./conditions { Condition, Kind }
import ./coverage { Coverage }
import ./definitions { Characteristic, Definition, Grade, Section }
import ./headroom
import ./rules

pub type CardError =
  | duplicate_section(Text)
  | duplicate_field(Text)
  | negative_weight(section: Text)
  | floor_above_cap(section: Text)
  | no_bands(field: Text)
  | duplicate_band(field: Text, band: Text)
  | unusable_band(field: Text, band: Text)
  | mixed_kinds(field: Text)
  | overlapping_bands(field: Text, first: Text, second: Text)
  | baseline_out_of_reach(field: Text)
  | unusable_knockout(field: Text)
  | grade_out_of_order(Text)
  | too_many_points(section: Text)

CardError is Shown {
  fn text(self) -> Text {
    match self {
      :duplicate_section(name) => "two sections are named {name}"
      :duplicate_field(field) => "two characteristics score {field}"
      :negative_weight(section) => "the weight of {section} is negative"
      :floor_above_cap(section) => "the floor of {section} is above its cap"
      :no_bands(field) => "{field} has no bands"
      :duplicate_band(field, band) => "{field} has two bands labeled {band}"
      :unusable_band(field, band) =>
        "the band {band} of {field} matches nothing, or has an edge that isn't finite"
      :mixed_kinds(field) => "{field} is compared with more than one kind of value"
      :overlapping_bands(field, first, second) =>
        "the bands {first} and {second} of {field} overlap"
      :baseline_out_of_reach(field) => "the baseline of {field} is more than any answer earns"
      :unusable_knockout(field) => "a knockout on {field} tests for a value that it can't have"
      :grade_out_of_order(name) => "the cutoff of grade {name} isn't below the one before it"
      :too_many_points(section) => "with {section}, a score could be too large to hold"
    }
  }
}

pub spec fn has_usable_conditions(definition: Definition) -> Bool {
  barred.are_usable(definition.knockouts) and every section in definition.sections {
    every each in section.characteristics { has_usable_bands(each) }
  }
}

// There's a band, and all of them are usable and of one kind.
pub spec fn has_usable_bands(characteristic: Characteristic) -> Bool {
  opaque
  characteristic.bands.first() is some(first) and every band in characteristic.bands {
    band.when.is_usable() and band.when.kind() == first.when.kind()
  }
}

// What the rest of the package relies on in a definition.
pub spec fn is_checked(definition: Definition) -> Bool {
  rules.is_well_formed(definition)
    and rules.is_unambiguous(definition)
    and headroom.scores_fit(definition.sections)
    and has_usable_conditions(definition)
}

pub fn check_definition(definition: Definition) {
  claim if succeeds { is_checked(definition) }

  var names = Set<Text>(), fields = Set<Text>()
  for at, section in definition.sections {
    invariant every done in definition.sections[..at] { names.has(done.name) }
    invariant definition.sections[..at].all_distinct(done => done.name)
    invariant every done in definition.sections[..at] {
      every each in done.characteristics {
        rules.are_separate(each.bands) and has_usable_bands(each)
      }
    }

    invariant every done in definition.sections[..at] {
      every each in done.characteristics { headroom.has_sound_baseline(each) }
    }

    if names.has(section.name) { fail CardError.duplicate_section(section.name) }
    names.add(section.name)
    check_section(section)

    for index, characteristic in section.characteristics {
      invariant fields.keys()
        == rules.scored_fields(definition.sections[..at])
          + section.characteristics[..index].map(each => each.field)
      invariant every each in section.characteristics[..index] {
        rules.are_separate(each.bands) and has_usable_bands(each)
      }

      invariant every each in section.characteristics[..index] { headroom.has_sound_baseline(each) }

      // If two characteristics shared a field, no record might reach the bounds of its score.
      if fields.has(characteristic.field) { fail CardError.duplicate_field(characteristic.field) }
      fields.add(characteristic.field)
      check_bands(characteristic)
      check_baseline(characteristic)
    }
  }

  check_knockouts(definition)
  check_grades(definition.grades)
  check_scores_fit(definition.sections)
}

fn check_section(section: Section) {
  if section.weight < 0 { fail CardError.negative_weight(section.name) }
  if section.floor is some(floor) and section.cap is some(cap) and floor > cap {
    fail CardError.floor_above_cap(section.name)
  }
}

// Gaps between bands are allowed, since they're how a card says that a value makes no sense.
fn check_bands(characteristic: Characteristic) {
  claim if succeeds {
    characteristic.bands.size > 0
      and rules.are_separate(characteristic.bands)
      and has_usable_bands(characteristic)
  }

  field = characteristic.field
  first = characteristic.bands.first() else fail CardError.no_bands(field)
  var labels = Set<Str>()
  labels.reserve(characteristic.bands.size)
  for at, band in characteristic.bands {
    invariant characteristic.bands[..at].all_distinct(done => done.label)
    invariant every done in characteristic.bands[..at] { labels.has(done.label) }
    invariant every done in characteristic.bands[..at] {
      done.when.is_usable() and done.when.kind() == first.when.kind()
    }

    if not band.when.is_usable() { fail CardError.unusable_band(field, band.label) }
    if band.when.kind() != first.when.kind() { fail CardError.mixed_kinds(field) }
    if labels.has(band.label) { fail CardError.duplicate_band(field, band.label) }
    labels.add(band.label)
  }

  bands = characteristic.bands
  if coverage.find_overlap(characteristic.conditions()) is some((earlier, later)) {
    fail CardError.overlapping_bands(field, bands[earlier].label, bands[later].label)
  }
}

// Otherwise every record would be blamed for points that nobody can earn.
fn check_baseline(characteristic: Characteristic) {
  claim if succeeds and characteristic.bands.size > 0 {
    headroom.has_sound_baseline(characteristic)
  }

  if characteristic.baseline is some(baseline) and baseline > characteristic.most_points() {
    fail CardError.baseline_out_of_reach(characteristic.field)
  }
}

// A knockout that can't apply is a slip that would let the records it's meant for through.
fn check_knockouts(definition: Definition) {
  proved require every section in definition.sections {
    every each in section.characteristics { has_usable_bands(each) }
  }

  claim if succeeds { barred.are_usable(definition.knockouts) }

  var scored = Map<Str, read Characteristic>()
  for section in definition.sections {
    invariant every _, done in scored { has_usable_bands(done) }

    for each in section.characteristics { scored[each.field] = each }
  }

  // These are filled in for a field when a knockout first needs them.
  var kinds = Map<Str, Kind>(), banded = Map<Str, Coverage>()
  for knockout in definition.knockouts {
    field = knockout.field
    when = knockout.when else {
      if knockout.if_missing { continue }
      fail CardError.unusable_knockout(field)
    }

    if not when.is_usable() { fail CardError.unusable_knockout(field) }
    characteristic = scored.get(field)
    kind = characteristic?.kind() else kinds.get_or_insert(field, when.kind())
    if when.kind() != kind { fail CardError.mixed_kinds(field) }

    own = characteristic else continue
    values = banded.get_or_insert_by(field, () => coverage.of_bands(own))
    if not is_within_bands(when, values) { fail CardError.unusable_knockout(field) }
  }
}

fn is_within_bands(when: Condition, banded: Coverage) -> Bool {
  // One misspelled text lets through records that should be knocked out, or the other way round.
  is_misspelled =
    when is :one_of(texts) | :none_of(texts) and texts.any(text => not banded.has_text(text))
  not is_misspelled and banded.overlaps(when)
}

fn check_grades(grades: [Grade]) {
  claim if succeeds { grades.strictly_sorted((a, b) => a.at_least > b.at_least) }

  for at in 1..grades.size {
    if grades[at].at_least >= grades[at - 1].at_least {
      fail CardError.grade_out_of_order(grades[at].name)
    }
  }
}

// Refusing the card here means that no record can make scoring overflow.
fn check_scores_fit(sections: [Section]) {
  proved require every section in sections { rules.has_sound_limits(section) }
  claim succeeds == (sections.sum(headroom.room) <= Int.max_value())

  var room = i128(Int.max_value())
  for at, section in sections {
    invariant room >= 0 and room == Int.max_value() - sections[..at].sum(headroom.room)

    // An adjustment or a loss can run from one extreme to the other. A section's points are added
    // up even if its weight is zero.
    span = 2 * furthest_from_zero(section)
    units = i128(max(section.weight.units, 1))
    if span > room / units { fail CardError.too_many_points(section.name) }
    room -= span * units
  }
}

// No sum of the section's points is further from zero than this, before or after it's capped.
fn furthest_from_zero(section: Section) -> i128 {
  proved require rules.has_sound_limits(section)
  claim result == headroom.section_reach(section)

  var total: i128 = 0
  for at, characteristic in section.characteristics {
    invariant total == section.characteristics[..at].sum(headroom.reach)
    invariant 0 <= total <= at * (1 << 63)

    total += furthest_points(characteristic)
  }

  max(total, magnitude(section.capped(0)))
}

fn furthest_points(characteristic: Characteristic) -> i128 {
  claim result == headroom.reach(characteristic)
  claim 0 <= result <= 1 << 63

  var furthest = magnitude(characteristic.if_missing)
  for band in characteristic.bands { furthest = max(furthest, magnitude(band.points)) }

  furthest
}

fn magnitude(points: Int) -> i128 { max(i128(points), -i128(points)) }
