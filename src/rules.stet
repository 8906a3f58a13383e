// The rules that the claims are stated in. They're never compiled, and they call none of the code
// that they judge, so that one slip can't change both.

import ./conditions { Condition, Value }
import ./definitions { Band, Characteristic, Definition, Knockout, Score, Section }
import ./ratings { Adjustment, Contribution, Rating }
import ./reasons { AppliedKnockout, Loss, Reason }
import ./records { Record }

pub spec fn meets(value: Value, condition: Condition) -> Bool {
  match value {
    :number(number) => condition is :range(range)
      and number.is_finite()
      and not (range.at_least is some(edge) and number < edge)
      and not (range.above is some(edge) and number <= edge)
      and not (range.at_most is some(edge) and number > edge)
      and not (range.below is some(edge) and number >= edge)
    :text(text) => (condition is :one_of(listed) and listed.has(text))
      or (condition is :none_of(excluded) and not excluded.has(text))
    :flag(flag) => condition is :flag(wanted) and flag == wanted
    :missing => false
  }
}

// What a value earns, or none if it's in no band.
pub spec fn points(characteristic: Characteristic, value: Value) -> Int? {
  if value is :missing { return characteristic.if_missing }
  at = characteristic.bands.find_where(band => meets(value, band.when)) else return none
  characteristic.bands[at].points
}

// A record that's rated has points for every characteristic, so neither 0 here is ever counted.
pub spec fn earned(characteristic: Characteristic, record: Record) -> Int {
  value = record.get(characteristic.field) else return 0
  points(characteristic, value) else 0
}

pub spec fn within_limits(section: Section, total: Int) -> Int {
  raised = max(total, section.floor else total)
  min(raised, section.cap else raised)
}

pub spec fn section_points(section: Section, record: Record) -> Int {
  within_limits(section, section.characteristics.sum(each => earned(each, record)))
}

// The score, in a Score's smallest units.
pub spec fn score_units(sections: [Section], record: Record) -> Int {
  sections.sum(section => section.weight.units * section_points(section, record))
}

pub spec fn is_well_formed(definition: Definition) -> Bool {
  every section in definition.sections { has_sound_limits(section) }
}

pub spec fn has_sound_limits(section: Section) -> Bool {
  section.weight >= 0
    and not (section.floor is some(floor) and section.cap is some(cap) and floor > cap)
}

pub spec fn has_finite_edges(condition: Condition) -> Bool {
  if condition is :range(range) {
    (range.at_least else 0.0).is_finite()
      and (range.above else 0.0).is_finite()
      and (range.at_most else 0.0).is_finite()
      and (range.below else 0.0).is_finite()
  }
}

// No value meets both.
pub spec fn are_apart(a: Condition, b: Condition) -> Bool {
  opaque
  every value: Value { not (meets(value, a) and meets(value, b)) }
}

pub spec fn are_separate(bands: [Band]) -> Bool {
  every j in 0..bands.size {
    every i in 0..j {
      are_apart(bands[i].when, bands[j].when) and bands[i].label != bands[j].label
    }
  }
}

pub spec fn scored_fields(sections: [Section]) -> [Text] {
  sections.flat_map(section => section.characteristics.map(each => each.field))
}

// A value is in at most one band, a name picks out one section, characteristic or band, and the
// first cutoff that a score reaches is the highest.
pub spec fn is_unambiguous(definition: Definition) -> Bool {
  opaque
  definition.sections.all_distinct(section => section.name)
    and scored_fields(definition.sections).all_distinct(field => field)
    and (every section in definition.sections {
      every each in section.characteristics { are_separate(each.bands) }
    })
    and definition.grades.strictly_sorted((a, b) => a.at_least > b.at_least)
}

pub spec fn knocks_out(knockout: Knockout, record: Record) -> Bool {
  value = record.get(knockout.field) else return false
  (value is :missing and knockout.if_missing)
    or (knockout.when is some(when) and meets(value, when))
}

// An AppliedKnockout, with a wording that has no limit.
pub spec data KnockoutLine { field: Text, value: Value, grade: Text, reason: Text }

pub spec fn knockout_line(listed: AppliedKnockout) -> KnockoutLine {
  KnockoutLine {
    field: listed.field,
    value: listed.value,
    grade: listed.grade,
    reason: listed.reason,
  }
}

// A knockout only applies to a field that's answered, so the `:missing` here is never listed.
pub spec fn as_applied(knockout: Knockout, record: Record) -> KnockoutLine {
  KnockoutLine {
    field: knockout.field,
    value: record.get(knockout.field) else :missing,
    grade: knockout.grade,
    reason: knockout_wording(knockout, record),
  }
}

pub spec fn is_missing(field: Text, record: Record) -> Bool { record.get(field) is some(:missing) }

pub spec fn knockout_wording(knockout: Knockout, record: Record) -> Text {
  if is_missing(knockout.field, record) and knockout.when is not none {
    "No value for {knockout.field}"
  } else {
    knockout.reason
  }
}

pub spec fn loss_wording(characteristic: Characteristic, record: Record) -> Text {
  if is_missing(characteristic.field, record) {
    "No value for {characteristic.field}"
  } else {
    characteristic.reason
  }
}

// The knockouts that a rating has to list.
pub spec fn applied_knockouts(knockouts: [Knockout], record: Record) -> [KnockoutLine] {
  knockouts.filter(each => knocks_out(each, record)).map(each => as_applied(each, record))
}

// The first knockout that applies decides the grade, and is the first reason.
pub spec fn follows_first_knockout(rating: Rating, knockouts: [Knockout], record: Record) -> Bool {
  if knockouts.find_where(knockout => knocks_out(knockout, record)) is some(at) {
    rating.grade == knockouts[at].grade
      and rating.reasons.size > 0
      and rating.reasons[0] is :knockout(first)
      and identical(knockout_line(first), as_applied(knockouts[at], record))
  } else {
    rating.grade == rating.grade_by_points and every reason in rating.reasons { reason is :loss(_) }
  }
}

// The name of the first grade whose cutoff the score reaches.
pub spec fn grade_by_points(definition: Definition, units: Int) -> Str {
  at = definition.grades.find_where(grade => grade.at_least.units <= units)
    else return definition.lowest_grade
  definition.grades[at].name
}

// A Contribution or an Adjustment, with amounts that have no limit.
pub spec data Line {
  section: Text,
  field: Text,
  value: Value?,
  band: Text?,
  points: Int,
  units: Int,
}

pub spec data AdjustmentLine { section: Text, points: Int, units: Int }

pub spec fn line(listed: Contribution) -> Line {
  Line {
    section: listed.section,
    field: listed.field,
    value: listed.value,
    band: listed.band,
    points: listed.points,
    units: listed.weighted.units,
  }
}

pub spec fn adjustment_line(listed: Adjustment) -> AdjustmentLine {
  AdjustmentLine { section: listed.section, points: listed.points, units: listed.weighted.units }
}

// The contributions that a rating has to list.
pub spec fn lines(sections: [Section], record: Record) -> [Line] {
  sections.flat_map(section => section_lines(section, record))
}

pub spec fn section_lines(section: Section, record: Record) -> [Line] {
  section.characteristics.map(each => line_for(section, each, record))
}

pub spec fn line_for(section: Section, characteristic: Characteristic, record: Record) -> Line {
  Line {
    section: section.name,
    field: characteristic.field,
    value: record.get(characteristic.field),
    band: band_label(characteristic, record),
    points: earned(characteristic, record),
    units: section.weight.units * earned(characteristic, record),
  }
}

pub spec fn band_label(characteristic: Characteristic, record: Record) -> Text? {
  value = record.get(characteristic.field) else return none
  at = characteristic.bands.find_where(band => meets(value, band.when)) else return none
  characteristic.bands[at].label
}

// The adjustments that a rating has to list.
pub spec fn adjustments(sections: [Section], record: Record) -> [AdjustmentLine] {
  sections.flat_map(section => section_adjustments(section, record))
}

pub spec fn section_adjustments(section: Section, record: Record) -> [AdjustmentLine] {
  change =
    section_points(section, record) - section.characteristics.sum(each => earned(each, record))
  if change == 0 { return [] }
  [AdjustmentLine { section: section.name, points: change, units: section.weight.units * change }]
}

// A card's characteristic has a band, so the 0 here is never counted.
pub spec fn baseline(characteristic: Characteristic) -> Int {
  characteristic.baseline else (characteristic.bands.map(band => band.points).max() else 0)
}

pub spec fn shortfall(characteristic: Characteristic, record: Record) -> Int {
  max(baseline(characteristic) - earned(characteristic, record), 0)
}

// What the section would gain, within its cap and floor, if all of its shortfalls were made up.
pub spec fn section_shortfall(section: Section, record: Record) -> Int {
  mended = section.characteristics.sum(each => earned(each, record))
    + section.characteristics.sum(each => shortfall(each, record))
  within_limits(section, mended) - section_points(section, record)
}

// A Loss, with an amount that has no limit.
pub spec data LossLine { section: Text, field: Text, reason: Text, units: Int }

pub spec fn loss_line(loss: Loss) -> LossLine {
  LossLine { section: loss.section, field: loss.field, reason: loss.reason, units: loss.lost.units }
}

pub spec fn loss_on(section: Section, characteristic: Characteristic, record: Record) -> LossLine {
  LossLine {
    section: section.name,
    field: characteristic.field,
    reason: loss_wording(characteristic, record),
    units: section.weight.units
      * min(shortfall(characteristic, record), section_shortfall(section, record)),
  }
}

pub spec fn section_losses(section: Section, record: Record) -> [LossLine] {
  section.characteristics.map(each => loss_on(section, each, record)).filter(line => line.units > 0)
}

// The losses that a rating has to list, in the card's order.
pub spec fn losses(sections: [Section], record: Record) -> [LossLine] {
  sections.flat_map(section => section_losses(section, record))
}

// The losses among some reasons.
pub spec fn losses_among(reasons: [Reason]) -> [LossLine] {
  reasons.flat_map(reason => if reason is :loss(loss) { [loss_line(loss)] } else { [] })
}

pub spec fn knockouts_among(reasons: [Reason]) -> [AppliedKnockout] {
  reasons.flat_map(reason => if reason is :knockout(knockout) { [knockout] } else { [] })
}

// Whether `listed` has each of `due` once and nothing else, with equal losses in the same order.
pub spec fn are_same_losses(listed: [LossLine], due: [LossLine]) -> Bool {
  opaque
  is_permutation(listed, due) and every j in 0..listed.size {
    every i in 0..j {
      if listed[i].units == listed[j].units { appears_before(due, listed[i], listed[j]) }
    }
  }
}

pub spec fn is_scored_in(field: Text, section: Section) -> Bool {
  any each in section.characteristics { each.field == field }
}

pub spec fn is_scored(field: Text, definition: Definition) -> Bool {
  any section in definition.sections { is_scored_in(field, section) }
}

pub spec fn is_used(field: Text, definition: Definition) -> Bool {
  is_scored(field, definition) or any knockout in definition.knockouts { knockout.field == field }
}

// Whether `fields` has each field that the card uses and the record lacks, once, and no others.
pub spec fn are_the_unanswered(fields: [Text], definition: Definition, record: Record) -> Bool {
  fields.all_distinct(field => field) and every field: Text {
    fields.has(field) == (is_used(field, definition) and not record.has(field))
  }
}

pub spec fn is_answered(section: Section, record: Record) -> Bool {
  every each in section.characteristics { record.has(each.field) }
}

pub spec fn is_finished(definition: Definition, record: Record) -> Bool {
  (every section in definition.sections { is_answered(section, record) })
    and every knockout in definition.knockouts { record.has(knockout.field) }
}

// Every answer has a band, or is missing, and is finite and of the kind that its knockouts test.
// None is a blank that the card doesn't list.
pub spec fn has_valid_values(definition: Definition, record: Record) -> Bool {
  (every section in definition.sections {
    every each in section.characteristics {
      if record.get(each.field) is some(value) { points(each, value) is not none }
    }
  })
    and (every knockout in definition.knockouts {
      if record.get(knockout.field) is some(value) { can_test(value, knockout.when) }
    })
    and every field: Text {
      if is_used(field, definition) and record.get(field) is some(value) {
        not is_unlisted_blank(field, value, definition)
      }
    }
}

pub spec fn is_unlisted_blank(field: Text, value: Value, definition: Definition) -> Bool {
  value is :text(text) and text.is_blank() and not is_listed_on(field, text, definition)
}

// A band or a knockout on the field lists the text.
pub spec fn is_listed_on(field: Text, text: Text, definition: Definition) -> Bool {
  (any section in definition.sections { is_listed_by_bands(field, text, section.characteristics) })
    or is_listed_by_knockouts(field, text, definition.knockouts)
}

pub spec fn is_listed_by_bands(field: Text, text: Text, characteristics: [Characteristic]) -> Bool {
  any each in characteristics {
    each.field == field and any band in each.bands { lists_text(band.when, text) }
  }
}

pub spec fn is_listed_by_knockouts(field: Text, text: Text, knockouts: [Knockout]) -> Bool {
  any knockout in knockouts {
    knockout.field == field and knockout.when is some(when) and lists_text(when, text)
  }
}

// The text is one of the condition's own, be that to match it or to leave it out.
pub spec fn lists_text(condition: Condition, text: Text) -> Bool {
  condition is :one_of(texts) | :none_of(texts) and texts.has(text)
}

pub spec fn can_test(value: Value, condition: Condition?) -> Bool {
  match value {
    :number(number) => condition is none | some(:range(_)) and number.is_finite()
    :text(_) => condition is none | some(:one_of(_)) | some(:none_of(_))
    :flag(_) => condition is none | some(:flag(_))
    :missing => true
  }
}

// What a characteristic earns, if an unanswered field gets its best answer, or else its worst.
pub spec fn extreme(characteristic: Characteristic, record: Record, is_best: Bool) -> Int {
  if record.has(characteristic.field) { return earned(characteristic, record) }
  worth = characteristic.bands.map(band => band.points)
  if_missing = characteristic.if_missing
  if is_best {
    max(worth.max() else if_missing, if_missing)
  } else {
    min(worth.min() else if_missing, if_missing)
  }
}

pub spec fn section_extreme(section: Section, record: Record, is_best: Bool) -> Int {
  section.weight.units
    * within_limits(section, section.characteristics.sum(each => extreme(each, record, is_best)))
}

// Whether `grades` has that of each knockout that could be the first to apply.
pub spec fn has_forced_grades(grades: [Text], knockouts: [Knockout], record: Record) -> Bool {
  every at, knockout in knockouts {
    if (not record.has(knockout.field) or knocks_out(knockout, record))
        and none_knocks_out(knockouts[..at], record) {
      grades.has(knockout.grade)
    }
  }
}

pub spec fn none_knocks_out(knockouts: [Knockout], record: Record) -> Bool {
  every knockout in knockouts { not knocks_out(knockout, record) }
}

// Whether `grades` has that of the lowest score, and each whose cutoff is on the way to the
// highest.
pub spec fn has_earned_grades(
  grades: [Text],
  definition: Definition,
  lowest: Score,
  highest: Score,
) -> Bool {
  (any name in grades { name == grade_by_points(definition, lowest.units) })
    and every grade in definition.grades {
      if lowest < grade.at_least <= highest { grades.has(grade.name) }
    }
}

// Whether a knockout could still force the grade, or else some score within the bounds earns it.
pub spec fn is_open(
  name: Text,
  definition: Definition,
  record: Record,
  lowest: Score,
  highest: Score,
) -> Bool {
  could_be_forced(name, definition.knockouts, record)
    or (none_knocks_out(definition.knockouts, record)
      and could_be_earned(name, definition, lowest, highest))
}

pub spec fn could_be_forced(name: Text, knockouts: [Knockout], record: Record) -> Bool {
  any at, knockout in knockouts {
    knockout.grade == name
      and (not record.has(knockout.field) or knocks_out(knockout, record))
      and none_knocks_out(knockouts[..at], record)
  }
}

pub spec fn could_be_earned(
  name: Text,
  definition: Definition,
  lowest: Score,
  highest: Score,
) -> Bool {
  name == grade_by_points(definition, lowest.units)
    or any grade in definition.grades { grade.name == name and lowest < grade.at_least <= highest }
}
