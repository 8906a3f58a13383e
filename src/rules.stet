// The rules that the claims are stated in. They're never compiled, and they call none of the code
// that they judge, so that one slip can't change both.

import ./conditions { Condition, Value }
import ./definitions { Characteristic, Definition, Knockout, Score, Section }
import ./records { Record }

pub spec fn meets(value: Value, condition: Condition) -> Bool {
  match value {
    :number(number) => condition is :range(range)
      and number.is_finite()
      and not (range.at_least is some(edge) and number < edge)
      and not (range.above is some(edge) and number <= edge)
      and not (range.at_most is some(edge) and number > edge)
      and not (range.below is some(edge) and number >= edge)
    :text(text) => (condition is :one_of(listed) and listed.has(text))
      or (condition is :none_of(excluded) and not excluded.has(text))
    :flag(flag) => condition is :flag(wanted) and flag == wanted
    :missing => false
  }
}

// What a value earns, or none if it's in no band.
pub spec fn points(characteristic: Characteristic, value: Value) -> Int? {
  if value is :missing { return characteristic.if_missing }
  at = characteristic.bands.find_where(band => meets(value, band.when)) else return none
  characteristic.bands[at].points
}

// A record that's rated has points for every characteristic, so neither 0 here is ever counted.
pub spec fn earned(characteristic: Characteristic, record: Record) -> Int {
  value = record.get(characteristic.field) else return 0
  points(characteristic, value) else 0
}

pub spec fn within_limits(section: Section, total: Int) -> Int {
  raised = max(total, section.floor else total)
  min(raised, section.cap else raised)
}

pub spec fn section_points(section: Section, record: Record) -> Int {
  within_limits(section, section.characteristics.sum(each => earned(each, record)))
}

// The score, in a Score's smallest units.
pub spec fn score_units(sections: [Section], record: Record) -> Int {
  sections.sum(section => section.weight.units * section_points(section, record))
}

pub spec fn is_well_formed(definition: Definition) -> Bool {
  every section in definition.sections {
    section.weight >= 0
      and not (section.floor is some(floor) and section.cap is some(cap) and floor > cap)
  }
}

pub spec fn knocks_out(knockout: Knockout, record: Record) -> Bool {
  value = record.get(knockout.field) else return false
  (value is :missing and knockout.if_missing)
    or (knockout.when is some(when) and meets(value, when))
}

// The name of the first grade whose cutoff the score reaches.
pub spec fn grade_by_points(definition: Definition, units: Int) -> Str {
  at = definition.grades.find_where(grade => grade.at_least.units <= units)
    else return definition.lowest_grade
  definition.grades[at].name
}

// The field, points and weighted units of each contribution that a rating has to list.
pub spec fn lines(sections: [Section], record: Record) -> [(Text, Int, Int)] {
  sections.flat_map(section => section_lines(section, record))
}

pub spec fn section_lines(section: Section, record: Record) -> [(Text, Int, Int)] {
  section.characteristics.map(
    each => (each.field, earned(each, record), section.weight.units * earned(each, record))
  )
}

pub spec fn is_answered(section: Section, record: Record) -> Bool {
  every each in section.characteristics { record.has(each.field) }
}

pub spec fn is_finished(definition: Definition, record: Record) -> Bool {
  (every section in definition.sections { is_answered(section, record) })
    and every knockout in definition.knockouts { record.has(knockout.field) }
}

// Every answer has a band, or is missing, and is finite and of the kind that its knockouts test.
pub spec fn has_valid_values(definition: Definition, record: Record) -> Bool {
  (every section in definition.sections {
    every each in section.characteristics {
      if record.get(each.field) is some(value) { points(each, value) is not none }
    }
  })
    and every knockout in definition.knockouts {
      if record.get(knockout.field) is some(value) { can_test(value, knockout.when) }
    }
}

pub spec fn can_test(value: Value, condition: Condition?) -> Bool {
  match value {
    :number(number) => condition is none | some(:range(_)) and number.is_finite()
    :text(_) => condition is none | some(:one_of(_)) | some(:none_of(_))
    :flag(_) => condition is none | some(:flag(_))
    :missing => true
  }
}

// What a characteristic earns, if an unanswered field gets its best answer, or else its worst.
pub spec fn extreme(characteristic: Characteristic, record: Record, is_best: Bool) -> Int {
  if record.has(characteristic.field) { return earned(characteristic, record) }
  worth = characteristic.bands.map(band => band.points)
  if_missing = characteristic.if_missing
  if is_best {
    max(worth.max() else if_missing, if_missing)
  } else {
    min(worth.min() else if_missing, if_missing)
  }
}

pub spec fn section_extreme(section: Section, record: Record, is_best: Bool) -> Int {
  section.weight.units
    * within_limits(section, section.characteristics.sum(each => extreme(each, record, is_best)))
}

// Whether `grades` has that of each knockout that could be the first to apply.
pub spec fn has_forced_grades(grades: [Text], knockouts: [Knockout], record: Record) -> Bool {
  every at, knockout in knockouts {
    if (not record.has(knockout.field) or knocks_out(knockout, record))
        and none_knocks_out(knockouts[..at], record) {
      grades.has(knockout.grade)
    }
  }
}

pub spec fn none_knocks_out(knockouts: [Knockout], record: Record) -> Bool {
  every knockout in knockouts { not knocks_out(knockout, record) }
}

// Whether `grades` has that of the lowest score, and each whose cutoff is on the way to the
// highest.
pub spec fn has_earned_grades(
  grades: [Text],
  definition: Definition,
  lowest: Score,
  highest: Score,
) -> Bool {
  (any name in grades { name == grade_by_points(definition, lowest.units) })
    and every grade in definition.grades {
      if lowest < grade.at_least <= highest { grades.has(grade.name) }
    }
}
