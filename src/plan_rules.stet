// The terms that the claims on plans are stated in. Like those in rules.stet, they're never
// compiled, and they call none of the code that they judge.

import ./advice { Advice, Plan, Step }
import ./aim_rules
import ./conditions { Value }
import ./definitions { Characteristic, Definition, Knockout, Section }
import ./ratings { Rating }
import ./records { Record }
import ./rules

pub spec fn sets_off(value: Value, knockout: Knockout) -> Bool {
  knockout.when is some(when) and rules.meets(value, when)
}

// A step may ask for this value.
pub spec fn is_clear(value: Value, field: Text, knockouts: [Knockout]) -> Bool {
  value is not :missing
    and every knockout in knockouts { knockout.field != field or not sets_off(value, knockout) }
}

pub spec fn can_rate(definition: Definition, record: Record) -> Bool {
  rules.is_finished(definition, record) and rules.has_valid_values(definition, record)
}

pub spec fn is_earnable(name: Text, definition: Definition) -> Bool {
  name == definition.lowest_grade or any grade in definition.grades { grade.name == name }
}

// The score reaches the cutoff of some grade with that name.
pub spec fn reaches(units: Int, target: Text, definition: Definition) -> Bool {
  target == definition.lowest_grade
    or any grade in definition.grades { grade.name == target and grade.at_least.units <= units }
}

// Points can earn the grade, and none with its name is below all of those with the target's.
pub spec fn is_at_least(name: Text, target: Text, definition: Definition) -> Bool {
  is_earnable(name, definition)
    and (target == definition.lowest_grade
      or (name != definition.lowest_grade and any at, grade in definition.grades {
        grade.name == target and every lower in definition.grades[at + 1..] { lower.name != name }
      }))
}

pub spec fn has_step(steps: [Step], field: Text) -> Bool {
  any step in steps { step.field == field }
}

// What a characteristic earns after the steps. A step's band is one of its own, so the 0 here is
// never counted.
pub spec fn earned_after(characteristic: Characteristic, record: Record, steps: [Step]) -> Int {
  step = steps.last() else return rules.earned(characteristic, record)
  if step.field != characteristic.field {
    return earned_after(characteristic, record, steps[..steps.size - 1])
  }

  at = characteristic.bands.find_where(band => step.band == band.label) else return 0
  characteristic.bands[at].points
}

pub spec fn score_after(sections: [Section], record: Record, steps: [Step]) -> Int {
  claim if steps.size == 0 { result == rules.score_units(sections, record) }

  sections.sum(section => {
    section.weight.units * rules.within_limits(
      section,
      section.characteristics.sum(each => earned_after(each, record, steps)),
    )
  })
}

// Each step's gain is the change in the score, once the steps before it are made.
pub spec fn has_exact_gains(steps: [Step], sections: [Section], record: Record) -> Bool {
  every count in 0..=steps.size {
    score_after(sections, record, steps[..count])
      == rules.score_units(sections, record) + steps[..count].sum(step => step.gain.units)
  }
}

// The steps are on different fields, none of them fixed, and show the record's own values.
pub spec fn are_allowed(steps: [Step], record: Record, fixed: [Text]) -> Bool {
  steps.all_distinct(step => step.field) and every step in steps {
    not fixed.has(step.field)
      and record.get(step.field) is some(value)
      and identical(value, step.value)
  }
}

// The plan has a step for each knockout that applies, and its score earns its grade and its target.
pub spec fn earns_its_target(plan: Plan, definition: Definition, record: Record) -> Bool {
  (every knockout in definition.knockouts {
    if rules.knocks_out(knockout, record) { has_step(plan.steps, knockout.field) }
  })
    and plan.grade == rules.grade_by_points(definition, plan.score.units)
    and reaches(plan.score.units, plan.target, definition)
}

pub spec fn differs(field: Text, record: Record, other: Record) -> Bool {
  not identical(record.get(field), other.get(field))
}

// `after` has a value in each step's band that sets off no knockout, and is otherwise the record.
pub spec fn makes_steps(
  after: Record,
  steps: [Step],
  definition: Definition,
  record: Record,
) -> Bool {
  (every field: Text { has_step(steps, field) or not differs(field, record, after) })
    and (every step in steps {
      after.get(step.field) is some(value) and is_clear(value, step.field, definition.knockouts)
    })
    and every section in definition.sections {
      every each in section.characteristics { is_in_its_band(each, after, steps) }
    }
}

pub spec fn is_in_its_band(characteristic: Characteristic, after: Record, steps: [Step]) -> Bool {
  every step in steps {
    if step.field == characteristic.field {
      step.band is not none and step.band == rules.band_label(characteristic, after)
    }
  }
}

// `other` earns the target by points, with no knockout. It keeps the record's fixed fields, and has
// no missing value that the record hasn't.
pub spec fn is_way_to(
  target: Text,
  other: Record,
  definition: Definition,
  record: Record,
  fixed: [Text],
) -> Bool {
  opaque
  can_rate(definition, other)
    and rules.none_knocks_out(definition.knockouts, other)
    and reaches(rules.score_units(definition.sections, other), target, definition)
    and every field: Text {
      if differs(field, record, other) {
        not fixed.has(field) and other.get(field) is not some(:missing)
      }
    }
}

// How many of the record's fields are different in `other`.
pub spec fn changes(record: Record, other: Record) -> Int {
  record.keys().count(field => differs(field, record, other))
}

// What's true of the answer for a record whose grade is below its target.
pub spec fn is_right_from_below(
  answer: Advice,
  definition: Definition,
  record: Record,
  target: Text,
  fixed: [Text],
) -> Bool {
  match answer {
    :plan(plan) => plan.target == target
      and are_allowed(plan.steps, record, fixed)
      and (every step in plan.steps { aim_rules.has_right_aim(step, definition, record) })
      and has_exact_gains(plan.steps, definition.sections, record)
      and plan.score.units == score_after(definition.sections, record, plan.steps)
      and earns_its_target(plan, definition, record)
      and every other: Record {
        if is_way_to(target, other, definition, record, fixed) {
          changes(record, other) >= plan.steps.size
        }
      }
    :out_of_reach(_) => every other: Record {
      not is_way_to(target, other, definition, record, fixed)
    }
  }
}

// Points can earn the target, and the card uses each fixed field.
pub spec fn can_ask_for(target: Text, fixed: [Text], definition: Definition) -> Bool {
  is_earnable(target, definition) and every field in fixed { rules.is_used(field, definition) }
}

// What's true of the answer for a record with this rating.
pub spec fn is_right(
  answer: Advice,
  rating: Rating,
  definition: Definition,
  record: Record,
  target: Text,
  fixed: [Text],
) -> Bool {
  if is_at_least(rating.grade, target, definition) {
    answer is :plan(plan)
      and plan.steps.size == 0
      and plan.target == target
      and plan.score == rating.score
      and plan.grade == rating.grade
  } else {
    is_right_from_below(answer, definition, record, target, fixed)
  }
}
