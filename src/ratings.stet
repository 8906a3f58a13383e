// Scores a finished record, and keeps the lines that add up to its score.

import json { Json }
import ./card_index { IndexedCard }
import ./conditions { Value }
import ./definitions { Characteristic, Score, Section }
import ./headroom
import ./reasons { Loss, Reason }
import ./records { Record }
import ./rules
import ./statements

pub data Contribution is Json {
  section: Text,
  field: Text,
  value: Value,
  // The band's label, or none if the value is missing.
  band: Text?,
  points: Int,
  weighted: Score,
}

// What a section's cap took away, which is negative, or what its floor gave back.
pub data Adjustment is Json { section: Text, points: Int, weighted: Score }

pub type Rating {
  pub readonly score: Score,
  pub readonly grade: Text,
  // The grade that the score alone earns, which `grade` is too unless a knockout applies.
  pub readonly grade_by_points: Text,
  // One for each characteristic, in the card's order.
  pub readonly contributions: List<Contribution>,
  // One for each section whose points were over its cap or under its floor.
  pub readonly adjustments: List<Adjustment>,
  // The knockouts that apply, in the card's order, and then the losses, from the largest down.
  pub readonly reasons: List<Reason>,
}
  // The lines add up exactly to the score.
  claim @score
    == @contributions.sum(line => line.weighted) + @adjustments.sum(line => line.weighted)
  // Knockouts come first, and then losses from the largest down.
  claim every j in 0..@reasons.size {
    every i in 0..j { reasons.may_precede(@reasons[i], @reasons[j]) }
  }
  claim every reason in @reasons {
    if reason is :loss(loss) { loss.lost > 0 }
  }

// The grade, the lines that add up to the score, and the reasons, as plain text in English.
pub fn Rating.statement(self) -> Text {
  claim never panics

  statements.write(self)
}

pub fn Rating.to_json(self) -> Text {
  claim never panics

  json.object()
    .put("score", @score)
    .put("grade", @grade)
    .put("grade_by_points", @grade_by_points)
    .put("contributions", @contributions)
    .put("adjustments", @adjustments)
    .put("reasons", @reasons)
    .finish()
}

// The record has to be finished, and its values checked.
pub fn rate(card: IndexedCard, record: Record) -> Rating {
  spec sections = card.definition.sections

  proved require rules.is_finished(card.definition, record),
    rules.has_valid_values(card.definition, record)
  claim never panics
  claim result.score.units == rules.score_units(sections, record)
  claim identical(result.contributions.map(rules.line), rules.lines(sections, record))
  claim result.adjustments.map(rules.adjustment_line) == rules.adjustments(sections, record)
  claim rules.are_same_losses(rules.losses_among(result.reasons), rules.losses(sections, record))
  claim identical(
    rules.knockouts_among(result.reasons).map(rules.knockout_line),
    rules.applied_knockouts(card.definition.knockouts, record),
  )
  claim result.grade_by_points == rules.grade_by_points(card.definition, result.score.units)
  claim rules.follows_first_knockout(result, card.definition.knockouts, record)

  var score: Score = 0, contributions = List<Contribution>(), adjustments = List<Adjustment>()
  var losses = List<Loss>()
  for at, section in card.definition.sections {
    invariant score.units == rules.score_units(sections[..at], record)
    invariant score
      == contributions.sum(line => line.weighted) + adjustments.sum(line => line.weighted)
    invariant identical(contributions.map(rules.line), rules.lines(sections[..at], record))
    invariant adjustments.map(rules.adjustment_line) == rules.adjustments(sections[..at], record)
    invariant losses.map(loss => rules.loss_line(loss)) == rules.losses(sections[..at], record)
    invariant every loss in losses { loss.lost > 0 }
    invariant headroom.is_within(score.units, sections[..at].sum(headroom.room))

    proof headroom.earned_fits(section, record)
    lines = section.characteristics.map(each => contribution(section, each, card, record))
    points = lines.map(line => line.points)
    proof headroom.total_fits(section, record, points)
    proof sum_scaled(lines, section.weight.units, line => line.points, line => line.weighted.units)
    prove sections[..at + 1].sum(headroom.room) <= sections.sum(headroom.room)

    earned = points.sum()
    counted = section.capped(earned)
    score += section.weight * counted
    losses.append(reasons.losses_in(section, points, record))
    contributions.append(lines)

    if counted != earned {
      change = counted - earned
      adjustments.push(Adjustment {
        section: section.name,
        points: change,
        weighted: section.weight * change,
      })
    }
  }

  knockouts = reasons.applied_knockouts(card, record)
  grade_by_points = card.definition.grade_for(score)
  Rating {
    score,
    grade: knockouts.first()?.grade else grade_by_points,
    grade_by_points,
    contributions,
    adjustments,
    reasons: reasons.rank(knockouts, losses),
  }
}

fn contribution(
  section: Section,
  characteristic: Characteristic,
  card: IndexedCard,
  record: Record,
) -> Contribution {
  proved require card.has_bands(characteristic)
  proved require headroom.section_fits(section),
    headroom.reach(characteristic) <= headroom.section_reach(section)
  proved require record.get(characteristic.field) is some(given)
    and rules.points(characteristic, given) is not none
  claim never panics
  claim identical(rules.line(result), rules.line_for(section, characteristic, record))

  value = record.get(characteristic.field) else panic("the record is finished")
  points = card.points_for(characteristic, value) else panic("the value has a band")
  Contribution {
    section: section.name,
    field: characteristic.field,
    value,
    band: card.find_band(characteristic, value).map(at => characteristic.bands[at].label),
    points,
    weighted: section.weight * points,
  }
}
