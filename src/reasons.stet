// Works out where points were lost, and ranks the reasons for a grade.

import json { Json }
import ./card_index { IndexedCard }
import ./conditions { Value }
import ./definitions { Characteristic, Knockout, Score, Section }
import ./headroom
import ./records { Record }
import ./rules

// `lost` is weighted, so losses from different sections can be compared.
pub data Loss is Json { section: Text, field: Text, reason: Text, lost: Score }

// A knockout that applies, with the record's value. It leaves out the knockout's condition, which
// may be a ban list, since ratings are sent to those who were rated.
pub data AppliedKnockout is Json { field: Text, value: Value, grade: Text, reason: Text }

pub type Reason = knockout(AppliedKnockout) | loss(Loss)
pub Reason is Json { tag = :member("type") }

// The card's own words for this reason, or that there's no value.
pub fn Reason.wording(self) -> Text {
  match self {
    :knockout(knockout) => knockout.reason
    :loss(loss) => loss.reason
  }
}

// The knockouts that apply to the record, in the card's order.
pub fn applied_knockouts(card: IndexedCard, record: Record) -> List<AppliedKnockout> {
  spec knockouts = card.definition.knockouts

  claim never panics
  claim identical(result.map(rules.knockout_line), rules.applied_knockouts(knockouts, record))
  claim if knockouts.find_where(knockout => rules.knocks_out(knockout, record)) is some(at) {
    result.size > 0
      and identical(rules.knockout_line(result[0]), rules.as_applied(knockouts[at], record))
  } else {
    result.is_empty()
  }

  claim every field: Text {
    (any each in result { each.field == field }) == any knockout in knockouts {
      knockout.field == field and rules.knocks_out(knockout, record)
    }
  }

  var applied = List<AppliedKnockout>()
  for at, knockout in card.definition.knockouts {
    invariant identical(
      applied.map(rules.knockout_line),
      rules.applied_knockouts(knockouts[..at], record),
    )
    invariant every field: Text {
      (any each in applied { each.field == field })
        == any done in knockouts[..at] { done.field == field and rules.knocks_out(done, record) }
    }

    if card.knocks_out(at, record) { applied.push(as_applied(knockout, record)) }
  }

  applied
}

fn as_applied(knockout: Knockout, record: Record) -> AppliedKnockout {
  proved require record.has(knockout.field)
  claim never panics
  claim identical(rules.knockout_line(result), rules.as_applied(knockout, record))

  // A knockout with no condition was worded for a missing value.
  field = knockout.field
  reason = if knockout.when is none {
    knockout.reason
  } else {
    worded(knockout.reason, field, record)
  }

  AppliedKnockout { field, value: record[field], grade: knockout.grade, reason }
}

// The card's words are for a bad value, and nothing is known of one that's missing.
fn worded(reason: Text, field: Text, record: Record) -> Text {
  if record.get(field) is some(:missing) { "No value for {field}" } else { reason }
}

// `points` has what each of the section's characteristics earned in the record.
pub fn losses_in(section: Section, points: [Int], record: Record) -> List<Loss> {
  require points.size == section.characteristics.size
  proved require headroom.section_fits(section)
  proved require points == section.characteristics.map(each => rules.earned(each, record))
  claim never panics
  claim result.map(loss => rules.loss_line(loss)) == rules.section_losses(section, record)

  proof headroom.earned_fits(section, record)
  shortfalls = List.filled_by(points.size, at => shortfall(section.characteristics[at], points[at]))
  proof headroom.total_fits(section, record, points)
  proof headroom.shortfalls_fit(section, record, shortfalls)
  earned = points.sum()

  // Points that the cap would have taken anyway, or that the floor gave back, weren't lost.
  section_loss = section.capped(earned + shortfalls.sum()) - section.capped(earned)
  prove section_loss == rules.section_shortfall(section, record)

  var losses = List<Loss>()
  for at, characteristic in section.characteristics {
    invariant losses.map(loss => rules.loss_line(loss))
      == section.characteristics[..at]
        .map(each => rules.loss_on(section, each, record))
        .filter(line => line.units > 0)

    lost = section.weight * min(shortfalls[at], section_loss)
    if lost > 0 {
      losses.push(Loss {
        section: section.name,
        field: characteristic.field,
        reason: worded(characteristic.reason, characteristic.field, record),
        lost,
      })
    }
  }

  losses
}

fn shortfall(characteristic: Characteristic, points: Int) -> Int {
  claim result == max(rules.baseline(characteristic) - points, 0)

  baseline = characteristic.baseline else characteristic.best_band_points()
  if points < baseline { baseline - points } else { 0 }
}

// Puts the knockouts first, and then the largest loss. Equal losses stay in the card's order.
pub fn rank(knockouts: [AppliedKnockout], take losses: List<Loss>) -> List<Reason> {
  claim identical(rules.knockouts_among(result), knockouts)
  claim rules.are_same_losses(
    rules.losses_among(result),
    (old losses).map(loss => rules.loss_line(loss)),
  )
  claim every j in 0..result.size {
    every i in 0..j { may_precede(result[i], result[j]) }
  }

  claim if every loss in old losses { loss.lost > 0 } {
    every reason in result {
      if reason is :loss(loss) { loss.lost > 0 }
    }
  }

  losses.sort_with((a, b) => a.lost > b.lost)
  proof sorting_keeps_losses(losses, old losses)
  ranked =
    knockouts.map(knockout => Reason.knockout(knockout)) + losses.map(loss => Reason.loss(loss))
  prove rules.losses_among(ranked) == losses.map(loss => rules.loss_line(loss))
  ranked
}

proof fn sorting_keeps_losses(sorted: [Loss], losses: [Loss]) {
  require keeps_ties(sorted, losses, (a, b) => a.lost > b.lost)

  spec listed = sorted.map(loss => rules.loss_line(loss))
  spec due = losses.map(loss => rules.loss_line(loss))
  claim rules.are_same_losses(listed, due)
}

pub spec fn may_precede(first: Reason, second: Reason) -> Bool {
  if first is :loss(earlier) { second is :loss(later) and earlier.lost >= later.lost } else { true }
}
