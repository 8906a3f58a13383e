// The lemmas that the promises are proved with. None of them is a promise itself.

part of proved

proof fn is_listed(
  listed: [Contribution],
  sections: [Section],
  record: Record,
  section: Section,
  characteristic: Characteristic,
) {
  require identical(listed.map(rules.line), rules.lines(sections, record))
  require any each in sections { identical(each, section) }
  require any each in section.characteristics { identical(each, characteristic) }
  claim any line in listed {
    identical(rules.line(line), rules.line_for(section, characteristic, record))
  }
}

proof fn losses_are_fair(sections: [Section], record: Record) {
  require every section in sections { rules.has_sound_limits(section) }
  claim every line in rules.losses(sections, record) {
    any section in sections { is_fair(line, section, record) }
  }

  prove every section in sections {
    every line in rules.section_losses(section, record) { is_fair(line, section, record) }
  }
}

proof fn nothing_to_gain(section: Section, record: Record, better: Record) {
  require rules.has_sound_limits(section), stays_within_baselines(section, record, better)
  require rules.section_losses(section, record).size == 0
  claim section.weight.units * rules.section_points(section, better)
    <= section.weight.units * rules.section_points(section, record)

  all = section.characteristics
  prove every each in all { rules.loss_on(section, each, record).units <= 0 }
}

proof fn section_lines_add_up(section: Section, record: Record) {
  spec lines = rules.section_lines(section, record)
  spec adjustments = rules.section_adjustments(section, record)
  claim lines.sum(line => line.points) + adjustments.sum(line => line.points)
    == rules.section_points(section, record)
  claim lines.sum(line => line.units) + adjustments.sum(line => line.units)
    == section.weight.units * rules.section_points(section, record)

  sum_scaled(lines, section.weight.units, line => line.points, line => line.units)
}

proof fn sums_go_by_lines(contributions: [Contribution], adjustments: [Adjustment], name: Text) {
  spec lines = contributions.map(rules.line).filter(line => line.section == name)
  spec changes = adjustments.map(rules.adjustment_line).filter(line => line.section == name)
  claim contributions.filter(line => line.section == name).sum(line => line.points)
    == lines.sum(line => line.points)
  claim contributions.filter(line => line.section == name).sum(line => line.weighted.units)
    == lines.sum(line => line.units)
  claim adjustments.filter(line => line.section == name).sum(line => line.points)
    == changes.sum(line => line.points)
  claim adjustments.filter(line => line.section == name).sum(line => line.weighted.units)
    == changes.sum(line => line.units)
}

proof fn only_one(sections: [Section], at: Int) {
  require 0 <= at < sections.size, sections.all_distinct(each => each.name)
  claim identical(sections.filter(each => each.name == sections[at].name), [sections[at]])
}

proof fn only_its_own_lines(sections: [Section], record: Record, name: Text) {
  spec named = sections.filter(each => each.name == name)
  claim identical(
    rules.lines(sections, record).filter(line => line.section == name),
    rules.lines(named, record),
  )
  claim rules.adjustments(sections, record).filter(line => line.section == name)
    == rules.adjustments(named, record)

  if sections.last() is some(last) {
    only_its_own_lines(sections[..sections.size - 1], record, name)
    prove identical(sections, sections[..sections.size - 1] + [last])
    if last.name == name {
      filter_all(rules.section_lines(last, record), line => line.section == name)
    } else {
      filter_none(rules.section_lines(last, record), line => line.section == name)
    }
  }
}

proof fn section_is_bounded(section: Section, partial: Record, finished: Record) {
  require extends(finished, partial), section.weight >= 0
  require every each in section.characteristics {
    finished.get(each.field) is some(value) and rules.points(each, value) is not none
  }

  claim rules.section_extreme(section, partial, false)
    <= section.weight.units * rules.section_points(section, finished)
    <= rules.section_extreme(section, partial, true)

  prove every each in section.characteristics {
    rules.extreme(each, partial, false)
      <= rules.earned(each, finished)
      <= rules.extreme(each, partial, true)
  }
}

proof fn steps_give_their_score(
  definition: Definition,
  record: Record,
  steps: [Step],
  after: Record,
) {
  require rules.is_unambiguous(definition), plan_rules.makes_steps(after, steps, definition, record)
  claim rules.score_units(definition.sections, after)
    == plan_rules.score_after(definition.sections, record, steps)

  prove every section in definition.sections {
    every each in section.characteristics {
      rules.earned(each, after) == plan_rules.earned_after(each, record, steps)
    }
  } by {
    steps_give_their_points(each, record, steps, after)
  }

  prove every section in definition.sections {
    section.characteristics.sum(each => rules.earned(each, after))
      == section.characteristics.sum(each => plan_rules.earned_after(each, record, steps))
  }
}

proof fn steps_give_their_points(
  characteristic: Characteristic,
  record: Record,
  steps: [Step],
  after: Record,
) {
  require rules.are_separate(characteristic.bands),
    plan_rules.is_in_its_band(characteristic, after, steps)
  require plan_rules.has_step(steps, characteristic.field)
    or not plan_rules.differs(characteristic.field, record, after)
  claim rules.earned(characteristic, after)
    == plan_rules.earned_after(characteristic, record, steps)

  if steps.last() is some(last) and last.field != characteristic.field {
    steps_give_their_points(characteristic, record, steps[..steps.size - 1], after)
  }
}

proof fn steps_have_right_aims(card: Card, record: Record, target: Text, fixed: List<Text>) {
  claim if card.rate(record) returns _
      and card.plan(record, target, fixed) returns answer
      and answer is :plan(plan) {
    every step in plan.steps { aim_rules.has_right_aim(step, card.definition, record) }
  }
}
