// Works out the fewest steps that bring a record to a grade.

import ./advice { Advice, OutOfReach, Plan, PlanError, Step }
import ./barred { Barred }
import ./definitions { Band, Definition, Knockout, Score, Section }
import ./ladders { Ladder }
import ./ratings { Rating }
import ./reasons { AppliedKnockout }
import ./records { Record }
import ./tallies { Tally }

// For each scored field, the bands that a step may move it to. Both are in the card's order.
type OpenBands = Map<Text, List<Band>>

// The knockouts that apply, by field, in the order of a rating's reasons.
type Applied = Map<Text, List<AppliedKnockout>>

// Every score reaches this.
const no_cutoff = Score.units(Int.min_value())

// `rating` is the record's own.
pub fn advise(
  definition: Definition,
  record: Record,
  rating: Rating,
  target: Text,
  fixed: [Text],
) -> Advice {
  rank = rank_of(definition, target) else fail PlanError.unknown_target(target)
  check_fields(definition, fixed)
  if rank_of(definition, rating.grade) is some(reached) and reached <= rank {
    return :plan(Plan { target, steps: [], score: rating.score, grade: rating.grade })
  }

  cutoff = definition.grades.get(rank)?.at_least else no_cutoff
  search(definition, record, target, cutoff, Set.of(fixed))
}

// How many grades are above the lowest one with this name, or none if points can't earn it.
fn rank_of(definition: Definition, name: Text) -> Size? {
  if name == definition.lowest_grade { return definition.grades.size }
  definition.grades.find_last_where(grade => grade.name == name)
}

fn check_fields(definition: Definition, fixed: [Text]) {
  // An empty record leaves every field that the card uses unanswered.
  used = Set.of(records.unanswered(definition, Record()))
  if fixed.first_where(field => not used.has(field)) is some(field) {
    fail PlanError.unknown_field(field)
  }
}

fn search(
  definition: Definition,
  record: Record,
  target: Text,
  cutoff: Score,
  fixed: Set<Text>,
) -> Advice {
  knockouts = definition.knockouts.group_by(knockout => knockout.field)
  open = open_bands(definition.sections, knockouts, fixed)
  reasons_now = reasons.applied_knockouts(definition.knockouts, record)
  applied = reasons_now.group_by(knockout => knockout.field)
  stuck = Set.of(applied.keys().filter(field => not can_move(field, open, knockouts, fixed)))

  now = Tally(definition.sections, record)
  var after = copy now
  move_to_best(edit after, applied.keys(), open)

  gainers = definition.sections.map(section => gainers_in(section, after, open))
  (climbs, highest) = climb(after, gainers, open)
  if not stuck.is_empty() or highest < cutoff {
    wordings = reasons_now.filter(each => stuck.has(each.field)).map(each => each.reason)
    return :out_of_reach(OutOfReach { target, knockouts: wordings, highest })
  }

  var chosen = Set<Text>()
  for at, count in ladders.fewest_steps(climbs, cutoff) { chosen.extend(gainers[at][..count]) }
  others = open.keys().filter(field => chosen.has(field))
  move_to_best(edit after, others, open)

  fields = applied.keys() + others
  ease(edit after, fields, now, open, cutoff)
  steps = steps_between(now, after, fields, open, applied, record)
  :plan(Plan { target, steps, score: after.score, grade: definition.grade_for(after.score) })
}

fn open_bands(
  sections: [Section],
  knockouts: Map<Text, List<Knockout>>,
  fixed: Set<Text>,
) -> OpenBands {
  var open = OpenBands()
  for section in sections {
    for each in section.characteristics {
      values = Barred(knockouts.get(each.field) else [])
      open[each.field] =
        each.bands.filter(band => not fixed.has(each.field) and values.leaves_open(band.when))
    }
  }

  open
}

// Whether there's any step for a field that has knockouts.
fn can_move(
  field: Text,
  open: OpenBands,
  knockouts: Map<Text, List<Knockout>>,
  fixed: Set<Text>,
) -> Bool {
  if open.get(field) is some(bands) { return not bands.is_empty() }
  not fixed.has(field) and barred.leave_any_value(knockouts[field])
}

// The points of a field's best open band, if it has one.
fn best_points(field: Text, open: OpenBands) -> Int? {
  bands = try open.get(field)
  bands.map(band => band.points).max()
}

fn move_to_best(edit tally: Tally, fields: [Text], open: OpenBands) {
  for field in fields {
    if best_points(field, open) is some(best) { tally.set(field, best) }
  }
}

// The section's fields that have points to gain, from the most down, with ties in the card's order.
fn gainers_in(section: Section, tally: Tally, open: OpenBands) -> List<Text> {
  var gains = List<(Text, Int)>()
  for each in section.characteristics {
    if best_points(each.field, open) is some(best) and best > tally.points[each.field] {
      gains.push((each.field, best - tally.points[each.field]))
    }
  }

  gains.sort_with((a, b) => a.1 > b.1)
  gains.map(gain => gain.0)
}

// Moves each section's gainers in turn. Returns the sections' ladders, and the score at their tops.
fn climb(take tally: Tally, gainers: [List<Text>], open: OpenBands) -> (List<Ladder>, Score) {
  var climbs = List<Ladder>()
  for at, fields in gainers {
    var ladder: Ladder = [tally.section_score(at)]
    for field in fields {
      move_to_best(edit tally, [field], open)
      ladder.push(tally.section_score(at))
    }

    climbs.push(ladder)
  }

  (climbs, tally.score)
}

// Asks no more of each step than the cutoff needs, from the last step to the first.
fn ease(edit after: Tally, fields: [Text], now: Tally, open: OpenBands, cutoff: Score) {
  for field in reverse fields {
    bands = open.get(field) else continue
    enough = bands
      .map(band => band.points)
      .filter(points => points >= now.points[field] and after.score_with(field, points) >= cutoff)
    if enough.min() is some(least) { after.set(field, least) }
  }
}

// A step for each of the fields, which takes its points from those in `now` to those in `after`.
fn steps_between(
  take now: Tally,
  after: Tally,
  fields: [Text],
  open: OpenBands,
  applied: Applied,
  record: Record,
) -> List<Step> {
  var steps = List<Step>()
  for field in fields {
    before = now.score
    var band: Text? = none
    if open.get(field) is some(bands) {
      points = after.points[field]
      band = bands.first_where(each => each.points == points)?.label
      now.set(field, points)
    }

    clears = (applied.get(field) else []).map(knockout => knockout.reason)
    steps.push(Step { field, value: record[field], band, clears, gain: now.score - before })
  }

  steps
}
