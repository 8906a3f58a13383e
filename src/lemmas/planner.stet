// Why a plan is right. None of this is compiled.

part of planner

spec fn can_plan(definition: Definition, record: Record) -> Bool {
  headroom.scores_fit(definition.sections)
    and rules.is_unambiguous(definition)
    and plan_rules.can_rate(definition, record)
}

spec fn is_cutoff(cutoff: Score, target: Text, definition: Definition) -> Bool {
  every units: Int {
    plan_rules.reaches(units, target, definition) == (units >= cutoff.units)
  }
}

// These are the fields on which a knockout applies.
spec fn are_forced(fields: [Text], knockouts: [Knockout], record: Record) -> Bool {
  fields.all_distinct(field => field) and every field: Text {
    fields.has(field) == any knockout in knockouts {
      knockout.field == field and rules.knocks_out(knockout, record)
    }
  }
}

// These are the record's points, once the forced fields are in their best open bands.
spec fn is_start(
  points: Points,
  sections: [Section],
  record: Record,
  forced: [Text],
  open: OpenBands,
) -> Bool {
  every section in sections {
    every each in section.characteristics {
      points.get(each.field)
        == if forced.has(each.field) and openings.best(each.field, open) is some(best) {
          best
        } else {
          rules.earned(each, record)
        }
    }
  }
}

spec fn Request.is_answered_by(self, answer: Advice) -> Bool {
  plan_rules.is_right_from_below(answer, @card.definition, @record, @target, @fixed)
}

spec fn Request.is_met_by(self, other: Record) -> Bool {
  plan_rules.is_way_to(@target, other, @card.definition, @record, @fixed)
}

spec fn Request.has_no_way(self) -> Bool {
  every other: Record { not @is_met_by(other) }
}

// The draft has the request's open bands, and starts from its record's points.
spec fn Draft.is_for(self, request: Request) -> Bool {
  definition = request.card.definition
  openings.are_own_bands(@open, definition.sections)
    and openings.leave_none_out(@open, definition, request.fixed)
    and identical(@now.sections, definition.sections)
    and identical(@after.sections, definition.sections)
    and follows(@now.points, definition.sections, request.record, [])
}

// Just the forced fields are moved, each to its best open band if it has one.
spec fn Draft.is_first_for(self, request: Request) -> Bool {
  definition = request.card.definition
  @is_for(request)
    and are_forced(@fields, definition.knockouts, request.record)
    and is_start(@after.points, definition.sections, request.record, @fields, @open)
    and every field: Text {
      @after.points.get(field) == climbs.moved(field, @fields, @now.points, @open)
    }
}

spec fn Draft.can_move_all(self, request: Request) -> Bool {
  every field in @fields {
    if @open.get(field) is some(bands) { bands.size > 0 } else { not request.fixed.has(field) }
  }
}

// The fields are in open bands, and that reaches the cutoff.
spec fn Draft.reaches(self, cutoff: Score) -> Bool {
  openings.are_own_bands(@open, @after.sections)
    and identical(@now.sections, @after.sections)
    and has_moved(@after.points, @fields, @now.points, @open)
    and @after.score >= cutoff
}

// The fields may all have steps, and include the forced ones. No way to the target changes fewer,
// and however they're eased, each still has to change.
spec fn are_right_fields(fields: [Text], now: Points, open: OpenBands, request: Request) -> Bool {
  opaque
  definition = request.card.definition
  record = request.record
  fields.all_distinct(field => field)
    and (every field in fields { record.has(field) and not request.fixed.has(field) })
    and (every knockout in definition.knockouts {
      if rules.knocks_out(knockout, record) { fields.has(knockout.field) }
    })
    and (every other: Record {
      if request.is_met_by(other) { plan_rules.changes(record, other) >= fields.size }
    })
    and every eased: Points {
      if has_moved(eased, fields, now, open)
          and tallies.score_of(definition.sections, eased) >= request.cutoff.units {
        every field in fields { aims.has_to_change(field, eased, definition, record) }
      }
    }
}

proof fn fewest_fields_are_right(request: Request, first: Draft, others: [Text], after: Points) {
  spec definition = request.card.definition
  spec start = first.after.points
  spec open = first.open

  require first.is_first_for(request), first.can_move_all(request)
  require others.all_distinct(field => field), climbs.can_gain(others, start, open)
  require climbs.score_if(others, definition.sections, start, open) >= request.cutoff.units
  require every picked: List<Text> {
    if climbs.score_if(picked, definition.sections, start, open) >= request.cutoff.units {
      others.size <= picked.size
    }
  }

  require every field: Text { after.get(field) == climbs.moved(field, others, start, open) }

  spec fields = first.fields + others
  claim are_right_fields(fields, first.now.points, open, request)
  claim has_moved(after, fields, first.now.points, open)
  claim tallies.score_of(definition.sections, after) >= request.cutoff.units

  (record, cutoff, fixed) = (request.record, request.cutoff, request.fixed)
  (forced, now) = (first.fields, first.now.points)
  climbs.gains_are_made(definition.sections, others, start, after, open)
  fields_are_allowed(definition, record, fixed, open, forced, others, now, start, after)
  prove every other: Record {
    if request.is_met_by(other) { plan_rules.changes(record, other) >= fields.size }
  } by {
    way_is_bounded(request, first, other)
  }

  prove every eased: Points {
    every field in fields {
      if has_moved(eased, fields, now, open)
          and tallies.score_of(definition.sections, eased) >= cutoff.units {
        aims.has_to_change(field, eased, definition, record)
      }
    }
  } by {
    step_is_needed(definition, record, cutoff, open, forced, others, now, start, eased, field)
  }
}

proof fn fields_are_allowed(
  definition: Definition,
  record: Record,
  fixed: [Text],
  open: OpenBands,
  forced: [Text],
  others: [Text],
  now: Points,
  start: Points,
  after: Points,
) {
  require rules.is_finished(definition, record), are_forced(forced, definition.knockouts, record)
  require openings.are_own_bands(open, definition.sections),
    openings.leave_none_out(open, definition, fixed)
  require every field in forced {
    if open.get(field) is some(bands) { bands.size > 0 } else { not fixed.has(field) }
  }

  require others.all_distinct(field => field), climbs.can_gain(others, start, open)
  require every field: Text { start.get(field) == climbs.moved(field, forced, now, open) }
  require every field: Text { after.get(field) == climbs.moved(field, others, start, open) }

  spec fields = forced + others
  claim fields.all_distinct(field => field) and has_moved(after, fields, now, open)
  claim every field in fields { record.has(field) and not fixed.has(field) }
}

// Any way to the target changes each forced field, and scores no more than if the other fields that
// it changes made their gains.
proof fn way_is_bounded(request: Request, first: Draft, other: Record) {
  spec definition = request.card.definition
  spec record = request.record
  spec fixed = request.fixed
  spec open = first.open
  spec forced = first.fields
  spec start = first.after.points

  require first.is_first_for(request), request.is_met_by(other)

  spec picked = record.keys()
    .filter(field => plan_rules.differs(field, record, other) and not forced.has(field))
  claim every field in forced {
    not openings.is_stuck(field, open, definition.knockouts, fixed)
  }

  claim climbs.score_if(picked, definition.sections, start, open) >= request.cutoff.units
  claim plan_rules.changes(record, other) >= forced.size + picked.size

  sections = definition.sections
  prove every field in forced {
    record.has(field)
      and plan_rules.differs(field, record, other)
      and not openings.is_stuck(field, open, definition.knockouts, fixed)
  } by {
    forced_field_moves(definition, record, other, fixed, open, field)
  }

  prove every section in sections {
    section.weight.units * rules.section_points(section, other)
      <= tallies.units_for(section, climbs.total_if(picked, section, start, open))
  } by {
    section_is_bounded(definition, record, other, fixed, open, forced, picked, start, section)
  }

  score_fits(sections, other)
  pigeonhole(
    forced + picked,
    field => field,
    record.keys().filter(field => plan_rules.differs(field, record, other)),
  )
}

// `other` has no knockout, and where it differs from the record, it has what a step may ask for.
spec fn only_steps_apart(
  definition: Definition,
  record: Record,
  other: Record,
  fixed: [Text],
) -> Bool {
  plan_rules.can_rate(definition, other)
    and rules.none_knocks_out(definition.knockouts, other)
    and every field: Text {
      if plan_rules.differs(field, record, other) and other.get(field) is some(value) {
        not fixed.has(field) and plan_rules.is_clear(value, field, definition.knockouts)
      }
    }
}

proof fn forced_field_moves(
  definition: Definition,
  record: Record,
  other: Record,
  fixed: [Text],
  open: OpenBands,
  field: Text,
) {
  require only_steps_apart(definition, record, other, fixed)
  require openings.leave_none_out(open, definition, fixed),
    openings.are_own_bands(open, definition.sections)
  require any knockout in definition.knockouts {
    knockout.field == field and rules.knocks_out(knockout, record)
  }

  claim record.has(field) and plan_rules.differs(field, record, other)
  claim not openings.is_stuck(field, open, definition.knockouts, fixed)
}

proof fn section_is_bounded(
  definition: Definition,
  record: Record,
  other: Record,
  fixed: [Text],
  open: OpenBands,
  forced: [Text],
  picked: [Text],
  start: Points,
  section: Section,
) {
  require any each in definition.sections { identical(each, section) }
  require section.weight >= 0, rules.is_answered(section, record)
  require only_steps_apart(definition, record, other, fixed),
    openings.leave_none_out(open, definition, fixed)
  require is_start(start, definition.sections, record, forced, open)
  require every field in forced { plan_rules.differs(field, record, other) }
  require every field: Text {
    if record.has(field) and plan_rules.differs(field, record, other) {
      forced.has(field) or picked.has(field)
    }
  }

  claim section.weight.units * rules.section_points(section, other)
    <= tallies.units_for(section, climbs.total_if(picked, section, start, open))

  all = section.characteristics
  prove every each in all {
    if plan_rules.differs(each.field, record, other) {
      openings.offers(open, each.field, rules.earned(each, other))
    }
  }

  prove every each in all {
    rules.earned(each, other)
      <= (start.get(each.field) else 0)
        + if picked.has(each.field) { climbs.gain(each.field, start, open) } else { 0 }
  }
}

proof fn there_is_no_way(request: Request, first: Draft, highest: Score) {
  spec definition = request.card.definition
  spec start = first.after.points

  require first.is_first_for(request)
  require every picked: List<Text> {
    climbs.score_if(picked, definition.sections, start, first.open) <= highest.units
  }

  require highest < request.cutoff or any field in first.fields {
    openings.is_stuck(field, first.open, definition.knockouts, request.fixed)
  }

  claim request.has_no_way()

  prove every other: Record {
    if request.is_met_by(other) { false }
  } by {
    way_is_bounded(request, first, other)
  }
}

proof fn score_fits(sections: [Section], record: Record) {
  require headroom.scores_fit(sections)
  claim headroom.is_within(rules.score_units(sections, record), Int.max_value())

  prove every section in sections {
    headroom.is_within(
      section.weight.units * rules.section_points(section, record),
      headroom.room(section),
    )
  } by {
    headroom.total_fits(
      section,
      record,
      section.characteristics.map(each => rules.earned(each, record)),
    )
  }

  headroom.sum_fits(
    sections,
    section => section.weight.units * rules.section_points(section, record),
    headroom.room,
  )
}

// The fields earn the points of open bands, if they're scored, and the others are as they were.
spec fn has_moved(points: Points, fields: [Text], before: Points, open: OpenBands) -> Bool {
  every field: Text {
    if fields.has(field) and open.has(field) {
      points.get(field) is some(earned) and openings.offers(open, field, earned)
    } else {
      points.get(field) == before.get(field)
    }
  }
}

// A step that's eased still changes its field, or else fewer steps would reach the cutoff.
proof fn step_is_needed(
  definition: Definition,
  record: Record,
  cutoff: Score,
  open: OpenBands,
  forced: [Text],
  others: [Text],
  now: Points,
  start: Points,
  after: Points,
  field: Text,
) {
  spec sections = definition.sections

  require headroom.scores_fit(sections), are_forced(forced, definition.knockouts, record)
  require follows(now, sections, record, []), is_start(start, sections, record, forced, open)
  require has_moved(after, forced + others, now, open), (forced + others).has(field)
  require tallies.score_of(sections, after) >= cutoff.units
  require every picked: List<Text> {
    if climbs.score_if(picked, sections, start, open) >= cutoff.units { others.size <= picked.size }
  }

  claim aims.has_to_change(field, after, definition, record)

  if not forced.has(field) and after.get(field) == now.get(field) {
    rest = others.filter(other => other != field)
    prove rest.size < others.size
    prove every section in sections {
      every each in section.characteristics {
        (after.get(each.field) else 0)
          <= (start.get(each.field) else 0)
            + if rest.has(each.field) { climbs.gain(each.field, start, open) } else { 0 }
      }
    }

    prove every section in sections {
      tallies.units_for(section, tallies.total_of(section, after))
        <= tallies.units_for(section, climbs.total_if(rest, section, start, open))
    } by {
      tallies.more_is_no_worse(
        section,
        tallies.total_of(section, after),
        climbs.total_if(rest, section, start, open),
      )
    }

    prove climbs.score_if(rest, sections, start, open) >= cutoff.units
  }
}

// These are the points after the steps.
spec fn follows(points: Points, sections: [Section], record: Record, steps: [Step]) -> Bool {
  every section in sections {
    every each in section.characteristics {
      points.get(each.field) == plan_rules.earned_after(each, record, steps)
    }
  }
}

proof fn score_follows_steps(sections: [Section], points: Points, record: Record, steps: [Step]) {
  require follows(points, sections, record, steps)
  claim tallies.score_of(sections, points) == plan_rules.score_after(sections, record, steps)

  prove every section in sections {
    tallies.total_of(section, points)
      == section.characteristics.sum(each => plan_rules.earned_after(each, record, steps))
  }
}

proof fn one_more_step(
  sections: [Section],
  open: OpenBands,
  before: Points,
  after: Points,
  record: Record,
  steps: [Step],
  step: Step,
) {
  require openings.are_own_bands(open, sections), follows(before, sections, record, steps)
  require every section in sections {
    every each in section.characteristics { rules.are_separate(each.bands) }
  }

  require every field: Text { field == step.field or after.get(field) == before.get(field) }
  require if open.get(step.field) is some(bands) {
    any band in bands {
      step.band == band.label and after.get(step.field) == band.points
    }
  }

  claim follows(after, sections, record, steps + [step])
}

proof fn one_more_gain(sections: [Section], record: Record, steps: [Step], step: Step) {
  require plan_rules.has_exact_gains(steps, sections, record)
  require step.gain.units
    == plan_rules.score_after(sections, record, steps + [step])
      - plan_rules.score_after(sections, record, steps)
  claim plan_rules.has_exact_gains(steps + [step], sections, record)
}
