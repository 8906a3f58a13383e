// Works out where points were lost, and ranks the reasons for a grade.

import json { Json }
import ./definitions { Characteristic, Knockout, Score, Section }

// `lost` is weighted, so losses from different sections can be compared.
pub data Loss is Json { section: Text, field: Text, reason: Text, lost: Score }

pub type Reason = knockout(Knockout) | loss(Loss)
pub Reason is Json { tag = :member("type") }

// The card's own words for this reason.
pub fn Reason.wording(self) -> Text {
  match self {
    :knockout(knockout) => knockout.reason
    :loss(loss) => loss.reason
  }
}

// `points` has what each of the section's characteristics earned.
pub fn losses_in(section: Section, points: [Int]) -> List<Loss> {
  require points.size == section.characteristics.size

  shortfalls = List.filled_by(points.size, at => shortfall(section.characteristics[at], points[at]))
  earned = points.sum()

  // Points that the cap would have taken anyway, or that the floor gave back, weren't lost.
  section_loss = section.capped(earned + shortfalls.sum()) - section.capped(earned)

  var losses = List<Loss>()
  for at, characteristic in section.characteristics {
    lost = section.weight * min(shortfalls[at], section_loss)
    if lost > 0 {
      losses.push(Loss {
        section: section.name,
        field: characteristic.field,
        reason: characteristic.reason,
        lost,
      })
    }
  }

  losses
}

fn shortfall(characteristic: Characteristic, points: Int) -> Int {
  baseline = characteristic.baseline else characteristic.best_band_points()
  if points < baseline { baseline - points } else { 0 }
}

// Puts the knockouts first, and then the largest loss. Equal losses stay in the card's order.
pub fn rank(knockouts: [Knockout], take losses: List<Loss>) -> List<Reason> {
  losses.sort_with((a, b) => a.lost > b.lost)
  knockouts.map(knockout => Reason.knockout(knockout)) + losses.map(loss => Reason.loss(loss))
}

pub spec fn may_precede(first: Reason, second: Reason) -> Bool {
  if first is :loss(earlier) { second is :loss(later) and earlier.lost >= later.lost } else { true }
}
