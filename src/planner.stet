// Works out the fewest steps that bring a record to a grade.

part lemmas/planner

import ./advice { Advice, OutOfReach, Plan, PlanError, Step }
import ./aim_rules
import ./aims { Aims }
import ./barred { Barred }
import ./card_checks
import ./card_index { IndexedCard }
import ./climbs
import ./conditions { Condition }
import ./definitions { Definition, Knockout, Score, Section }
import ./headroom
import ./openings { OpenBands, Openings }
import ./plan_rules
import ./ratings { Rating }
import ./reasons { AppliedKnockout }
import ./records { Record }
import ./rules
import ./tallies { Points, Tally }

// The knockouts that apply, by field, in the order of a rating's reasons.
type Applied = Map<Text, List<AppliedKnockout>>

// Every score reaches this.
const no_cutoff = Score.units(Int.min_value())

// What all the plans on one card go by. It's worked out once, since it takes the card's whole
// lists.
pub type Planner { openings: Openings, aims: Aims }

// A record that's below its target. A score earns the target just if it reaches the cutoff.
type Request {
  card: IndexedCard,
  record: read Record,
  target: read Text,
  cutoff: Score,
  fixed: [Text],
}
  claim can_plan(@card.definition, @record) and is_cutoff(@cutoff, @target, @card.definition)

// A plan that's being worked out. `after` is what `now` becomes once each of the fields has a step.
type Draft { open: OpenBands, fields: List<Text>, now: Tally, after: Tally }

pub spec fn Planner.is_for(self, definition: Definition) -> Bool {
  @openings.are_for(definition) and @aims.are_for(definition)
}

pub fn Planner.new(definition: Definition) -> Planner {
  proved require tallies.fields_differ(definition.sections), rules.is_unambiguous(definition)
  proved require card_checks.has_usable_conditions(definition)
  claim never panics
  claim result.is_for(definition)

  barred = Barred(definition.knockouts)
  Planner { openings: Openings(definition, barred), aims: Aims(definition, barred) }
}

// `rating` is the record's own.
pub fn Planner.advise(
  self,
  card: IndexedCard,
  record: Record,
  rating: Rating,
  target: Text,
  fixed: [Text],
) -> Advice {
  proved require can_plan(card.definition, record), @is_for(card.definition)
  proved require rating.score.units == rules.score_units(card.definition.sections, record)
  claim never panics
  claim succeeds == plan_rules.can_ask_for(target, fixed, card.definition)
  claim if succeeds {
    plan_rules.is_right(result, rating, card.definition, record, target, fixed)
  }

  rank = rank_of(card.definition, target) else fail PlanError.unknown_target(target)
  check_fields(card, fixed)
  if rank_of(card.definition, rating.grade) is some(reached) and reached <= rank {
    return :plan(Plan { target, steps: [], score: rating.score, grade: rating.grade })
  }

  cutoff = card.definition.grades.get(rank)?.at_least else no_cutoff
  @search(Request { card, record, target, cutoff, fixed })
}

// How many grades are above the lowest one with this name, or none if points can't earn it.
fn rank_of(definition: Definition, name: Text) -> Size? {
  if name == definition.lowest_grade { return definition.grades.size }
  definition.grades.find_last_where(grade => grade.name == name)
}

fn check_fields(card: IndexedCard, fixed: [Text]) {
  claim never panics
  claim succeeds == every field in fixed { rules.is_used(field, card.definition) }

  if fixed.first_where(field => not card.fields().all.has(field)) is some(field) {
    fail PlanError.unknown_field(field)
  }
}

fn Planner.search(self, request: Request) -> Advice {
  proved require @is_for(request.card.definition)
  claim never panics
  claim request.is_answered_by(result)

  knockouts = reasons.applied_knockouts(request.card, request.record)
  applied = applied_by_field(knockouts)
  var draft = @move_forced_fields(request, applied.keys())
  if @out_of_reach(request, draft, knockouts) is some(answer) { return :out_of_reach(answer) }

  draft.add_fewest_fields(request)
  draft.ease(request.cutoff)
  :plan(@plan_from(request, draft, applied))
}

fn applied_by_field(knockouts: [AppliedKnockout]) -> Applied {
  claim never panics
  claim every field: Text {
    result.has(field) == any knockout in knockouts { knockout.field == field }
  }

  knockouts.group_by(knockout => knockout.field)
}

// The first draft, with each field that's knocked out in its best open band.
fn Planner.move_forced_fields(self, request: Request, take forced: List<Text>) -> Draft {
  from request

  proved require @is_for(request.card.definition)
  proved require are_forced(forced, request.card.definition.knockouts, request.record)
  claim never panics
  claim result.is_first_for(request)

  open = @openings.open_bands(request.fixed, proof_only(request.card.definition))
  now = Tally(request.card, request.record)
  var after = copy now
  climbs.move_to_best(edit after, forced, open)
  Draft { open, fields: forced, now, after }
}

// The answer if a knockout can't be cleared, or if even the highest score is too low.
fn Planner.out_of_reach(
  self,
  request: Request,
  draft: Draft,
  knockouts: [AppliedKnockout],
) -> OutOfReach? {
  proved require @is_for(request.card.definition), draft.is_first_for(request)
  claim never panics
  claim if result is none { draft.can_move_all(request) } else { request.has_no_way() }

  stuck = @openings.stuck_fields(
    draft.fields,
    draft.open,
    request.fixed,
    proof_only(request.card.definition),
  )
  highest = climbs.highest(draft.after, draft.open)
  if stuck.is_empty() and highest >= request.cutoff { return none }

  prove if not stuck.is_empty() { stuck.has(stuck.keys()[0]) }
  proof there_is_no_way(request, draft, highest)
  wordings = knockouts.filter(each => stuck.has(each.field)).map(each => each.reason)
  OutOfReach { target: request.target, knockouts: wordings, highest }
}

// Moves as few other fields to their best open bands as will reach the cutoff.
fn Draft.add_fewest_fields(edit self, request: Request) {
  proved require @is_first_for(request), @can_move_all(request)
  claim never panics
  claim @is_for(request) and @reaches(request.cutoff)
  claim are_right_fields(@fields, @now.points, @open, request)

  others = climbs.fewest_fields(@after, @open, request.cutoff)
  climbs.move_to_best(edit @after, others, @open)
  proof fewest_fields_are_right(request, old self, others, @after.points)
  @fields.append(others)
}

// Asks no more of each step than the cutoff needs, from the last step to the first.
fn Draft.ease(edit self, cutoff: Score) {
  proved require @reaches(cutoff)
  claim never panics
  claim @reaches(cutoff) and identical(self, Draft { ..old self, after: @after })

  for field in reverse @fields {
    if least_needed(field, @after, @now, @open, cutoff) is some(points) {
      @after.set(field, points)
    }
  }
}

// The fewest points of an open band that reach the cutoff, and are no less than the field earns
// now.
fn least_needed(field: Text, after: Tally, now: Tally, open: OpenBands, cutoff: Score) -> Int? {
  proved require openings.are_own_bands(open, after.sections),
    identical(now.sections, after.sections)
  claim never panics
  claim if result is some(points) {
    openings.offers(open, field, points)
      and tallies.can_hold(after.sections, field, points)
      and after.score_with(field, points) >= cutoff
  }

  bands = try open.get(field)
  prove every band in bands { tallies.can_hold(after.sections, field, band.points) } by {
    openings.offered_points_fit(open, after.sections, field, band.points)
  }

  var least: Int? = none
  for band in bands {
    invariant if least is some(points) {
      openings.offers(open, field, points)
        and tallies.can_hold(after.sections, field, points)
        and after.score_with(field, points) >= cutoff
    }

    if band.points >= now.points[field] and after.score_with(field, band.points) >= cutoff {
      least = min(least else band.points, band.points)
    }
  }

  least
}

// The plan that makes a finished draft's moves, with their aims and gains.
fn Planner.plan_from(self, request: Request, take draft: Draft, applied: Applied) -> Plan {
  proved require @is_for(request.card.definition),
    draft.is_for(request),
    draft.reaches(request.cutoff)
  proved require are_right_fields(draft.fields, draft.now.points, draft.open, request)
  claim never panics
  claim request.is_answered_by(:plan(result))

  (definition, record) = (request.card.definition, request.record)
  Draft { open, fields, now, after } = take draft
  known = @aims.known_to(record, request.card)
  proof aims.open_bands_have_outlines(@aims, open, definition)
  steps = steps_between(now, after, fields, open, applied, @aims, known, record)
  prove every step in steps { aim_rules.has_right_aim(step, definition, record) } by {
    aims.step_has_right_aim(@aims, step, open, after.points, known, definition, record)
  }

  prove plan_rules.are_allowed(steps, record, request.fixed)
  prove every field in fields { plan_rules.has_step(steps, field) }
  grade = definition.grade_for(after.score)
  Plan { target: request.target, steps, score: after.score, grade }
}

// A step for each of the fields, which takes its points from those in `now` to those in `after`.
// Its band is the first open one with those points.
fn steps_between(
  take now: Tally,
  after: Tally,
  fields: [Text],
  open: OpenBands,
  applied: Applied,
  aiming: Aims,
  known: Set<Text>,
  record: Record,
) -> List<Step> {
  proved require openings.are_own_bands(open, after.sections),
    identical(now.sections, after.sections)
  proved require has_moved(after.points, fields, now.points, open),
    every field in fields { record.has(field) }
  proved require aiming.has_outline_for_each(open)
  proved require every section in after.sections {
    every each in section.characteristics {
      rules.are_separate(each.bands) and now.points.get(each.field) == rules.earned(each, record)
    }
  }

  claim never panics
  claim result.size == fields.size and every at, step in result {
    step.field == fields[at] and identical(step.value, record[fields[at]])
  }

  claim every step in result { aiming.step_follows_outline(step, open, after.points, known) }
  claim plan_rules.has_exact_gains(result, after.sections, record)
  claim plan_rules.score_after(after.sections, record, result) == after.score.units

  var steps = List<Step>()
  proof score_follows_steps(after.sections, now.points, record, steps)
  for at, field in fields {
    invariant steps.size == at and every done, step in steps {
      step.field == fields[done] and identical(step.value, record[fields[done]])
    }

    // The tally is the record once the steps so far are made.
    invariant follows(now.points, after.sections, record, steps)
    invariant now.score.units == plan_rules.score_after(after.sections, record, steps)
    invariant plan_rules.has_exact_gains(steps, after.sections, record)
    invariant every other: Text {
      now.points.get(other)
        == if fields[..at].has(other) {
          after.points.get(other)
        } else {
          (old now.points).get(other)
        }
    }

    before = now.score
    spec earlier = now.points
    var band: Text? = none, aim: Condition? = none
    if open.get(field) is some(bands) {
      points = after.points[field]
      chosen = bands.first_where(each => each.points == points) else panic("a band has the points")
      band = chosen.label
      aim = aiming.of_band(field, chosen.label, record[field], known)
      proof openings.offered_points_fit(open, now.sections, field, points)
      now.set(field, points)
    }

    clears = (applied.get(field) else []).map(knockout => knockout.reason)
    step = Step { field, value: record[field], band, aim, clears, gain: now.score - before }
    proof one_more_step(after.sections, open, earlier, now.points, record, steps, step)
    proof score_follows_steps(after.sections, now.points, record, steps + [step])
    proof one_more_gain(after.sections, record, steps, step)
    steps.push(step)
  }

  prove follows(after.points, after.sections, record, steps)
  steps
}
