// The rules that span several calls, or that say what harm can't happen. This file is only here for
// its proofs, and the package's users can't import it.

import ./scorecard {
  Adjustment, Band, Card, Characteristic, Contribution, Definition, Grade, Rating, Record, Section,
  Step,
}
import ./src/aim_rules
import ./src/plan_rules
import ./src/rules { LossLine }

// A missing value is listed with the card's points for a missing value, whatever its bands are.
pub proof fn missing_gets_its_own_points(
  card: Card,
  record: Record,
  section: Section,
  characteristic: Characteristic,
) {
  require any each in card.definition.sections { identical(each, section) }
  require any each in section.characteristics { identical(each, characteristic) }
  require record.get(characteristic.field) is some(:missing)
  claim if card.rate(record) returns rating {
    any line in rating.contributions {
      line.field == characteristic.field
        and line.band is none
        and line.points == characteristic.if_missing
    }
  }

  if card.rate(record) returns rating {
    is_listed(rating.contributions, card.definition.sections, record, section, characteristic)
  }
}

// A value is listed with the label and points of any band that it's in, and not only of the first.
pub proof fn value_gets_its_band(
  card: Card,
  record: Record,
  section: Section,
  characteristic: Characteristic,
  band: Band,
) {
  require any each in card.definition.sections { identical(each, section) }
  require any each in section.characteristics { identical(each, characteristic) }
  require any each in characteristic.bands { identical(each, band) }
  require record.get(characteristic.field) is some(value) and rules.meets(value, band.when)
  claim if card.rate(record) returns rating {
    any line in rating.contributions {
      line.field == characteristic.field and line.band == band.label and line.points == band.points
    }
  }

  prove rules.are_separate(characteristic.bands)

  if card.rate(record) returns rating {
    is_listed(rating.contributions, card.definition.sections, record, section, characteristic)
  }
}

proof fn is_listed(
  listed: [Contribution],
  sections: [Section],
  record: Record,
  section: Section,
  characteristic: Characteristic,
) {
  require identical(listed.map(rules.line), rules.lines(sections, record))
  require any each in sections { identical(each, section) }
  require any each in section.characteristics { identical(each, characteristic) }
  claim any line in listed {
    identical(rules.line(line), rules.line_for(section, characteristic, record))
  }
}

// A blank gets no score and no bounds, unless a band or a knockout on its field has that very text.
pub proof fn blank_gets_nothing(card: Card, record: Record, field: Text, text: Text) {
  require rules.is_used(field, card.definition)
  require record.get(field) is some(:text(given)) and given == text and text.is_blank()
  claim if card.rate(record) returns _ or card.bounds(record) returns _ {
    (any section in card.definition.sections {
      any each in section.characteristics {
        each.field == field and any band in each.bands {
          band.when is :one_of(texts) | :none_of(texts) and texts.has(text)
        }
      }
    })
      or any knockout in card.definition.knockouts {
        knockout.field == field
          and knockout.when is some(:one_of(texts)) | some(:none_of(texts))
          and texts.has(text)
      }
  }
}

// A knockout's reason has only the record's own value, and the card's own names and wording, or
// that there's no value.
pub proof fn reason_gives_no_list_away(card: Card, record: Record) {
  claim if card.rate(record) returns rating {
    every reason in rating.reasons {
      if reason is :knockout(shown) {
        any knockout in card.definition.knockouts {
          record.get(knockout.field) is some(value)
            and shown.field == knockout.field
            and identical(shown.value, value)
            and shown.grade == knockout.grade
            and shown.reason == rules.knockout_wording(knockout, record)
        }
      }
    }
  }

  if card.rate(record) returns rating {
    listed = rules.knockouts_among(rating.reasons)
    prove every shown in listed {
      any knockout in card.definition.knockouts {
        rules.knocks_out(knockout, record)
          and identical(rules.knockout_line(shown), rules.as_applied(knockout, record))
      }
    }

    prove every reason in rating.reasons {
      if reason is :knockout(shown) {
        any each in listed { identical(each, shown) }
      }
    }
  }
}

// A reason about a missing value says only that there's no value, unless its words were written for
// a missing value alone.
pub proof fn missing_value_is_not_called_bad(card: Card, record: Record) {
  claim if card.rate(record) returns rating {
    every reason in rating.reasons {
      if reason is :loss(loss) and record.get(loss.field) is some(:missing) {
        loss.reason == "No value for {loss.field}"
      }
    }
  }

  claim if card.rate(record) returns rating {
    every reason in rating.reasons {
      if reason is :knockout(shown) and record.get(shown.field) is some(:missing) {
        shown.reason == "No value for {shown.field}" or any knockout in card.definition.knockouts {
          knockout.field == shown.field
            and knockout.when is none
            and knockout.reason == shown.reason
        }
      }
    }
  }

  no_false_blame(card, record)
  reason_gives_no_list_away(card, record)
}

// A score earns the grade with the highest cutoff that it reaches.
pub proof fn score_gets_its_best_grade(card: Card, record: Record, grade: Grade) {
  require card.definition.grades.has(grade)
  claim if card.rate(record) returns rating
      and grade.at_least <= rating.score
      and every other in card.definition.grades {
        other.at_least <= grade.at_least or rating.score < other.at_least
      } {
    rating.grade_by_points == grade.name
  }
}

// No loss blames a characteristic that earned its baseline, or for more than it fell short, or for
// points that its section's cap would have taken anyway.
pub proof fn no_false_blame(card: Card, record: Record) {
  claim if card.rate(record) returns rating {
    every reason in rating.reasons {
      if reason is :loss(loss) {
        any section in card.definition.sections { is_fair(rules.loss_line(loss), section, record) }
      }
    }
  }

  sections = card.definition.sections
  losses_are_fair(sections, record)
  if card.rate(record) returns rating {
    listed = rules.losses_among(rating.reasons)
    prove is_permutation(listed, rules.losses(sections, record))
    prove every line in listed {
      any section in sections { is_fair(line, section, record) }
    }

    prove every reason in rating.reasons {
      if reason is :loss(loss) { listed.has(rules.loss_line(loss)) }
    }
  }
}

pub spec fn is_fair(loss: LossLine, section: Section, record: Record) -> Bool {
  weight = section.weight.units
  loss.section == section.name
    and (any each in section.characteristics {
      loss.field == each.field
        and loss.reason == rules.loss_wording(each, record)
        and 0 < loss.units <= weight * (rules.baseline(each) - rules.earned(each, record))
    })
    and if section.cap is some(cap) {
      loss.units <= weight * (cap - rules.section_points(section, record))
    }
}

proof fn losses_are_fair(sections: [Section], record: Record) {
  require every section in sections { rules.has_sound_limits(section) }
  claim every line in rules.losses(sections, record) {
    any section in sections { is_fair(line, section, record) }
  }

  prove every section in sections {
    every line in rules.section_losses(section, record) { is_fair(line, section, record) }
  }
}

// If reaching some baselines would raise a record's score, it's given a loss as a reason.
pub proof fn no_silent_loss(card: Card, record: Record, better: Record) {
  require every section in card.definition.sections {
    stays_within_baselines(section, record, better)
  }

  claim if card.rate(record) returns rating
      and card.rate(better) returns raised
      and raised.score > rating.score {
    any reason in rating.reasons { reason is :loss(_) }
  }

  sections = card.definition.sections
  if card.rate(record) returns rating
      and every reason in rating.reasons { reason is not :loss(_) } {
    prove rules.losses(sections, record).size == 0
    prove every section in sections { rules.section_losses(section, record).size == 0 }
    prove every section in sections {
      section.weight.units * rules.section_points(section, better)
        <= section.weight.units * rules.section_points(section, record)
    } by {
      nothing_to_gain(section, record, better)
    }
  }
}

// Where `better` earns more than `record`, it earns no more than the baseline.
pub spec fn stays_within_baselines(section: Section, record: Record, better: Record) -> Bool {
  every each in section.characteristics {
    rules.earned(each, better) <= max(rules.earned(each, record), rules.baseline(each))
  }
}

proof fn nothing_to_gain(section: Section, record: Record, better: Record) {
  require rules.has_sound_limits(section), stays_within_baselines(section, record, better)
  require rules.section_losses(section, record).size == 0
  claim section.weight.units * rules.section_points(section, better)
    <= section.weight.units * rules.section_points(section, record)

  all = section.characteristics
  prove every each in all { rules.loss_on(section, each, record).units <= 0 }
}

// What's listed under a section's name adds up to what the section counts for, which is within its
// cap and its floor.
pub proof fn listed_section_keeps_its_limits(card: Card, record: Record, at: Int) {
  require 0 <= at < card.definition.sections.size

  spec section = card.definition.sections[at]
  claim if card.rate(record) returns rating {
    points = listed_points(rating, section.name)
    points == rules.section_points(section, record)
      and (section.floor else points) <= points <= (section.cap else points)
      and listed_units(rating, section.name) == section.weight.units * points
  }

  sections = card.definition.sections
  prove sections.all_distinct(each => each.name)
  only_its_own_lines(sections, record, section.name)
  only_one(sections, at)
  prove identical(
    rules.lines(sections, record).filter(line => line.section == section.name),
    rules.section_lines(section, record),
  )
  prove rules.adjustments(sections, record).filter(line => line.section == section.name)
    == rules.section_adjustments(section, record)
  if card.rate(record) returns rating {
    sums_go_by_lines(rating.contributions, rating.adjustments, section.name)
    section_lines_add_up(section, record)
  }
}

proof fn section_lines_add_up(section: Section, record: Record) {
  spec lines = rules.section_lines(section, record)
  spec adjustments = rules.section_adjustments(section, record)
  claim lines.sum(line => line.points) + adjustments.sum(line => line.points)
    == rules.section_points(section, record)
  claim lines.sum(line => line.units) + adjustments.sum(line => line.units)
    == section.weight.units * rules.section_points(section, record)

  sum_scaled(lines, section.weight.units, line => line.points, line => line.units)
}

proof fn sums_go_by_lines(contributions: [Contribution], adjustments: [Adjustment], name: Text) {
  spec lines = contributions.map(rules.line).filter(line => line.section == name)
  spec changes = adjustments.map(rules.adjustment_line).filter(line => line.section == name)
  claim contributions.filter(line => line.section == name).sum(line => line.points)
    == lines.sum(line => line.points)
  claim contributions.filter(line => line.section == name).sum(line => line.weighted.units)
    == lines.sum(line => line.units)
  claim adjustments.filter(line => line.section == name).sum(line => line.points)
    == changes.sum(line => line.points)
  claim adjustments.filter(line => line.section == name).sum(line => line.weighted.units)
    == changes.sum(line => line.units)
}

pub spec fn listed_points(rating: Rating, section: Text) -> Int {
  rating.contributions.filter(line => line.section == section).sum(line => line.points)
    + rating.adjustments.filter(line => line.section == section).sum(line => line.points)
}

pub spec fn listed_units(rating: Rating, section: Text) -> Int {
  rating.contributions.filter(line => line.section == section).sum(line => line.weighted.units)
    + rating.adjustments.filter(line => line.section == section).sum(line => line.weighted.units)
}

proof fn only_one(sections: [Section], at: Int) {
  require 0 <= at < sections.size, sections.all_distinct(each => each.name)
  claim identical(sections.filter(each => each.name == sections[at].name), [sections[at]])
}

proof fn only_its_own_lines(sections: [Section], record: Record, name: Text) {
  spec named = sections.filter(each => each.name == name)
  claim identical(
    rules.lines(sections, record).filter(line => line.section == name),
    rules.lines(named, record),
  )
  claim rules.adjustments(sections, record).filter(line => line.section == name)
    == rules.adjustments(named, record)

  if sections.last() is some(last) {
    only_its_own_lines(sections[..sections.size - 1], record, name)
    prove identical(sections, sections[..sections.size - 1] + [last])
    if last.name == name {
      filter_all(rules.section_lines(last, record), line => line.section == name)
    } else {
      filter_none(rules.section_lines(last, record), line => line.section == name)
    }
  }
}

// No answers, however good, score more than the caps allow.
pub proof fn caps_limit_the_score(card: Card, record: Record) {
  require every section in card.definition.sections { section.cap is not none }
  claim if card.rate(record) returns rating {
    rating.score.units
      <= card.definition.sections.sum(section => section.weight.units * (section.cap else 0))
  }
}

// However a record is finished, its score and its grade are within the bounds that it was given.
pub proof fn bounds_hold(card: Card, partial: Record, finished: Record) {
  require extends(finished, partial)
  claim if card.bounds(partial) returns bounds and card.rate(finished) returns rating {
    bounds.lowest <= rating.score <= bounds.highest
  }

  claim if card.bounds(partial) returns bounds and card.rate(finished) returns rating {
    bounds.grades.has(rating.grade)
  }

  sections = card.definition.sections
  if rules.is_finished(card.definition, finished)
      and rules.has_valid_values(card.definition, finished) {
    prove every section in sections {
      rules.section_extreme(section, partial, false)
        <= section.weight.units * rules.section_points(section, finished)
        <= rules.section_extreme(section, partial, true)
    } by {
      section_is_bounded(section, partial, finished)
    }
  }
}

// Once a knockout applies, and those before it are answered and don't, its grade is the only one.
pub proof fn knockout_settles_the_grade(card: Card, record: Record, at: Int) {
  spec knockouts = card.definition.knockouts

  require 0 <= at < knockouts.size and rules.knocks_out(knockouts[at], record)
  require every earlier in knockouts[..at] {
    record.has(earlier.field) and not rules.knocks_out(earlier, record)
  }

  claim if card.bounds(record) returns bounds { bounds.grades == [knockouts[at].grade] }

  if card.bounds(record) returns bounds {
    prove every name in bounds.grades { name == knockouts[at].grade }
    prove bounds.grades.has(knockouts[at].grade)
    prove bounds.grades.size == 1
  }
}

// A finished record's bounds are just its score and its grade.
pub proof fn finished_bounds_are_exact(card: Card, record: Record) {
  claim if card.bounds(record) returns bounds and card.rate(record) returns rating {
    bounds.lowest == rating.score
      and bounds.highest == rating.score
      and bounds.grades == [rating.grade]
  }

  if card.bounds(record) returns bounds and card.rate(record) returns rating {
    prove every section in card.definition.sections {
      rules.section_extreme(section, record, false)
          == section.weight.units * rules.section_points(section, record)
        and rules.section_extreme(section, record, true)
          == section.weight.units * rules.section_points(section, record)
    }

    prove every name in bounds.grades { name == rating.grade }
    bounds_hold(card, record, record)
    prove bounds.grades.size == 1
  }
}

// A record that has bounds can always be rated, once `finish` has marked the rest as missing.
pub proof fn finished_record_is_rated(card: Card, partial: Record) {
  claim if card.bounds(partial) returns _ and card.finish(partial) returns finished {
    extends(finished, partial)
      and rules.is_finished(card.definition, finished)
      and rules.has_valid_values(card.definition, finished)
  }
}

pub spec fn extends(finished: Record, partial: Record) -> Bool {
  every field: Text {
    if partial.has(field) { identical(finished.get(field), partial.get(field)) }
  }
}

proof fn section_is_bounded(section: Section, partial: Record, finished: Record) {
  require extends(finished, partial), section.weight >= 0
  require every each in section.characteristics {
    finished.get(each.field) is some(value) and rules.points(each, value) is not none
  }

  claim rules.section_extreme(section, partial, false)
    <= section.weight.units * rules.section_points(section, finished)
    <= rules.section_extreme(section, partial, true)

  prove every each in section.characteristics {
    rules.extreme(each, partial, false)
      <= rules.earned(each, finished)
      <= rules.extreme(each, partial, true)
  }
}

// Any values that make a plan's steps, and set off no knockout, get the score and the grade that it
// promised.
pub proof fn plan_keeps_its_promise(
  card: Card,
  record: Record,
  target: Text,
  fixed: List<Text>,
  after: Record,
) {
  claim if card.rate(record) returns _
      and card.plan(record, target, fixed) returns answer
      and answer is :plan(plan)
      and plan_rules.makes_steps(after, plan.steps, card.definition, record)
      and card.rate(after) returns rating {
    rating.score == plan.score and rating.grade == plan.grade
  }

  definition = card.definition
  if card.rate(record) returns before
      and card.plan(record, target, fixed) returns answer
      and answer is :plan(plan)
      and plan_rules.makes_steps(after, plan.steps, definition, record)
      and card.rate(after) returns rating {
    steps_give_their_score(definition, record, plan.steps, after)
    if plan_rules.is_at_least(before.grade, target, definition) {
      prove plan_rules.score_after(definition.sections, record, plan.steps)
        == rules.score_units(definition.sections, record)
      prove every knockout in definition.knockouts {
        rules.knocks_out(knockout, after) == rules.knocks_out(knockout, record)
      }

      prove rating.grade == before.grade
    } else {
      prove rules.none_knocks_out(definition.knockouts, after)
    }
  }
}

proof fn steps_give_their_score(
  definition: Definition,
  record: Record,
  steps: [Step],
  after: Record,
) {
  require rules.is_unambiguous(definition), plan_rules.makes_steps(after, steps, definition, record)
  claim rules.score_units(definition.sections, after)
    == plan_rules.score_after(definition.sections, record, steps)

  prove every section in definition.sections {
    every each in section.characteristics {
      rules.earned(each, after) == plan_rules.earned_after(each, record, steps)
    }
  } by {
    steps_give_their_points(each, record, steps, after)
  }

  prove every section in definition.sections {
    section.characteristics.sum(each => rules.earned(each, after))
      == section.characteristics.sum(each => plan_rules.earned_after(each, record, steps))
  }
}

proof fn steps_give_their_points(
  characteristic: Characteristic,
  record: Record,
  steps: [Step],
  after: Record,
) {
  require rules.are_separate(characteristic.bands),
    plan_rules.is_in_its_band(characteristic, after, steps)
  require plan_rules.has_step(steps, characteristic.field)
    or not plan_rules.differs(characteristic.field, record, after)
  claim rules.earned(characteristic, after)
    == plan_rules.earned_after(characteristic, record, steps)

  if steps.last() is some(last) and last.field != characteristic.field {
    steps_give_their_points(characteristic, record, steps[..steps.size - 1], after)
  }
}

// If some record earns the target with no knockout, keeps the fixed fields and makes no value
// missing, the target isn't called out of reach, and the plan has no more steps than that has
// changes.
pub proof fn no_shorter_way(
  card: Card,
  record: Record,
  target: Text,
  fixed: List<Text>,
  other: Record,
) {
  require every field: Text {
    identical(other.get(field), record.get(field))
      or (not fixed.has(field) and other.get(field) is not some(:missing))
  }

  claim if card.rate(record) returns _
      and card.plan(record, target, fixed) returns answer
      and card.rate(other) returns rating
      and rules.none_knocks_out(card.definition.knockouts, other)
      and rating.grade == target {
    answer is :plan(plan) and plan.steps.size <= plan_rules.changes(record, other)
  }

  if card.rate(other) returns rating
      and rules.none_knocks_out(card.definition.knockouts, other)
      and rating.grade == target {
    prove plan_rules.is_way_to(target, other, card.definition, record, fixed)
  }
}

// Any value that meets a step's aim, is accepted and sets off no knockout is in that step's band.
pub proof fn aim_leads_to_its_band(
  card: Card,
  record: Record,
  target: Text,
  fixed: List<Text>,
  step: Step,
  after: Record,
) {
  require step.aim is some(aim) and after.get(step.field) is some(value) and rules.meets(value, aim)
  require every knockout in card.definition.knockouts {
    knockout.field != step.field or not rules.knocks_out(knockout, after)
  }

  claim if card.rate(record) returns _
      and card.plan(record, target, fixed) returns answer
      and answer is :plan(plan)
      and (any each in plan.steps { identical(each, step) })
      and card.rate(after) returns rating {
    any line in rating.contributions { line.field == step.field and line.band == step.band }
  }

  steps_have_right_aims(card, record, target, fixed)
  definition = card.definition
  if card.rate(after) returns rating and aim_rules.has_right_aim(step, definition, record) {
    prove every section in definition.sections {
      every each in section.characteristics {
        every band in each.bands {
          if each.field == step.field
              and aim_rules.is_aim_for(step.aim, band.when, each, definition, record) {
            any line in rating.contributions {
              line.field == step.field and line.band == band.label
            }
          }
        }
      }
    } by {
      value_gets_its_band(card, after, section, each, band)
    }
  }
}

// A text in an aim is on no knockout's list, unless it's the record's own value, or one of the
// card's own names or wordings.
pub proof fn aim_gives_no_list_away(card: Card, record: Record, target: Text, fixed: List<Text>) {
  claim if card.rate(record) returns _
      and card.plan(record, target, fixed) returns answer
      and answer is :plan(plan) {
    every step in plan.steps {
      if step.aim is some(:one_of(texts)) | some(:none_of(texts)) {
        every text in texts { not aim_rules.is_secret(text, card.definition, record) }
      }
    }
  }

  steps_have_right_aims(card, record, target, fixed)
}

// Nobody is told to aim for the value that they already have.
pub proof fn aim_asks_for_a_change(card: Card, record: Record, target: Text, fixed: List<Text>) {
  claim if card.rate(record) returns _
      and card.plan(record, target, fixed) returns answer
      and answer is :plan(plan) {
    every step in plan.steps {
      if step.aim is some(aim) and record.get(step.field) is some(value) {
        not rules.meets(value, aim)
      }
    }
  }

  steps_have_right_aims(card, record, target, fixed)
}

// Nobody is knocked out for a value that meets their aim, unless it's one of texts to avoid.
pub proof fn aim_sets_off_no_knockout(
  card: Card,
  record: Record,
  target: Text,
  fixed: List<Text>,
  step: Step,
  after: Record,
) {
  require step.aim is some(aim)
    and aim is not :none_of(_)
    and after.get(step.field) is some(value)
    and rules.meets(value, aim)
  claim if card.rate(record) returns _
      and card.plan(record, target, fixed) returns answer
      and answer is :plan(plan)
      and any each in plan.steps { identical(each, step) } {
    every knockout in card.definition.knockouts {
      knockout.field != step.field or not rules.knocks_out(knockout, after)
    }
  }

  steps_have_right_aims(card, record, target, fixed)
}

proof fn steps_have_right_aims(card: Card, record: Record, target: Text, fixed: List<Text>) {
  claim if card.rate(record) returns _
      and card.plan(record, target, fixed) returns answer
      and answer is :plan(plan) {
    every step in plan.steps { aim_rules.has_right_aim(step, card.definition, record) }
  }
}
