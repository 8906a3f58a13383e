// A record's points, which can be changed a field at a time without scoring it all again.

import ./definitions { Score, Section }
import ./records { Record }

pub type Tally {
  sections: [Section],
  // The position of each scored field's section.
  section_of: Map<Text, Size>,
  pub readonly points: Map<Text, Int>,
  // Each section's points, before its cap and floor.
  totals: List<Int>,
  pub readonly score: Score,
}

// The record has to be finished, and its values checked.
pub fn Tally.new(sections: [Section], record: Record) -> Tally {
  var section_of = Map<Text, Size>(), points = Map<Text, Int>(), totals = List<Int>()
  var score: Score = 0
  for at, section in sections {
    var total = 0
    for each in section.characteristics {
      earned = each.points_for(record[each.field]) else panic("the value has a band")
      section_of[each.field] = at
      points[each.field] = earned
      total += earned
    }

    totals.push(total)
    score += section.weight * section.capped(total)
  }

  Tally { sections, section_of, points, totals, score }
}

pub fn Tally.section_score(self, at: Size) -> Score {
  @sections[at].weight * @sections[at].capped(@totals[at])
}

// What the score would be if a scored field earned these points.
pub fn Tally.score_with(self, field: Text, points: Int) -> Score {
  at = @section_of[field]
  section = @sections[at]
  total = @totals[at] - @points[field] + points
  @score - @section_score(at) + section.weight * section.capped(total)
}

pub fn Tally.set(edit self, field: Text, points: Int) {
  @score = @score_with(field, points)
  @totals[@section_of[field]] += points - @points[field]
  @points[field] = points
}
