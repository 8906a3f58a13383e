// A record's points, which can be changed a field at a time without scoring it all again.

part lemmas/tallies

import ./card_index { IndexedCard }
import ./definitions { Score, Section }
import ./headroom
import ./records { Record }
import ./rules

// What each scored field earns.
pub type Points = Map<Text, Int>

pub type Tally {
  pub readonly sections: [Section],
  // The position of each scored field's section.
  section_of: Map<Text, Size>,
  pub readonly points: Points,
  // Each section's points, before its cap and floor.
  totals: List<Int>,
  pub readonly score: Score,
}
  claim headroom.scores_fit(@sections) and fields_differ(@sections)
  claim @score.units == score_of(@sections, @points)
  claim @totals.size == @sections.size
    and every at, section in @sections { @totals[at] == total_of(section, @points) }
  claim every at, section in @sections {
    every each in section.characteristics { @section_of.get(each.field) == at }
  }
  claim every section in @sections { has_points(section, @points) }

pub spec fn total_of(section: Section, points: Points) -> Int {
  section.characteristics.sum(each => points.get(each.field) else 0)
}

pub spec fn units_for(section: Section, total: Int) -> Int {
  section.weight.units * rules.within_limits(section, total)
}

pub spec fn score_of(sections: [Section], points: Points) -> Int {
  sections.sum(section => units_for(section, total_of(section, points)))
}

pub spec fn has_points(section: Section, points: Points) -> Bool {
  every each in section.characteristics {
    points.get(each.field) is some(earned) and headroom.is_within(earned, headroom.reach(each))
  }
}

// The field is scored, and these points are no further from zero than its own can be.
pub spec fn can_hold(sections: [Section], field: Text, points: Int) -> Bool {
  any section in sections {
    any each in section.characteristics {
      each.field == field and headroom.is_within(points, headroom.reach(each))
    }
  }
}

// No field is scored twice, said both of the whole list and of any two positions.
pub spec fn fields_differ(sections: [Section]) -> Bool {
  rules.scored_fields(sections).all_distinct(field => field) and positions_differ(sections)
}

// The record has to be finished, and its values checked.
pub fn Tally.new(card: IndexedCard, record: Record) -> Tally {
  proved require every section in card.definition.sections {
    every each in section.characteristics {
      record.get(each.field) is some(value) and rules.points(each, value) is not none
    }
  }

  claim never panics
  claim identical(result.sections, card.definition.sections)
  claim result.score.units == rules.score_units(card.definition.sections, record)
  claim every section in card.definition.sections {
    every each in section.characteristics {
      result.points.get(each.field) == rules.earned(each, record)
    }
  }

  sections = card.definition.sections
  proof distinct_fields_differ(sections)
  var section_of = Map<Text, Size>(), points = Points(), totals = List<Int>()
  var score: Score = 0
  for at, section in sections {
    invariant score.units == rules.score_units(sections[..at], record)
    invariant headroom.is_within(score.units, sections[..at].sum(headroom.room))
    invariant totals.size == at and every s in 0..at {
      totals[s] == sections[s].characteristics.sum(each => rules.earned(each, record))
    }

    invariant every s in 0..at {
      every each in sections[s].characteristics {
        section_of.get(each.field) == s and points.get(each.field) == rules.earned(each, record)
      }
    }

    earned = section.characteristics.map(each => {
      card.points_for(each, record[each.field]) else panic("the value has a band")
    })

    for index, each in section.characteristics {
      invariant every s in 0..at {
        every done in sections[s].characteristics {
          section_of.get(done.field) == s and points.get(done.field) == rules.earned(done, record)
        }
      }

      invariant every done in section.characteristics[..index] {
        section_of.get(done.field) == at and points.get(done.field) == rules.earned(done, record)
      }

      section_of[each.field] = at
      points[each.field] = earned[index]
    }

    proof headroom.total_fits(section, record, earned)
    prove sections[..at + 1].sum(headroom.room) <= sections.sum(headroom.room)
    total = earned.sum()
    totals.push(total)
    score += section.weight * section.capped(total)
  }

  prove every section in sections {
    has_points(section, points)
      and total_of(section, points)
        == section.characteristics.sum(each => rules.earned(each, record))
  } by {
    headroom.earned_fits(section, record)
  }

  Tally { sections, section_of, points, totals, score }
}

pub fn Tally.section_score(self, at: Size) -> Score {
  proved require at < @sections.size
  claim never panics
  claim result.units == units_for(@sections[at], total_of(@sections[at], @points))
  claim headroom.is_within(2 * result.units, headroom.room(@sections[at]))

  proof total_fits(@sections[at], @points)
  proof units_fit(@sections[at], @totals[at])
  @sections[at].weight * @sections[at].capped(@totals[at])
}

// What the score would be if a scored field earned these points.
pub fn Tally.score_with(self, field: Text, points: Int) -> Score {
  proved require can_hold(@sections, field, points)
  claim never panics
  claim result.units
    == @sections.sum(section => units_for(section, total_with(section, @points, field, points)))

  at = @section_of[field]
  section = @sections[at]
  proof changes_one_section(@sections, at, @points, field, points)
  proof total_fits(section, @points)
  proof score_fits(@sections, @points)
  total = @totals[at] + (points - @points[field])
  proof units_fit(section, total)
  @score + (section.weight * section.capped(total) - @section_score(at))
}

pub fn Tally.set(edit self, field: Text, points: Int) {
  proved require can_hold(@sections, field, points)
  claim never panics
  claim identical(@sections, old @sections)
  claim @score == (old self).score_with(field, points)
  claim @points.get(field) == points
  claim every other: Text {
    other == field or @points.get(other) == (old @points).get(other)
  }

  at = @section_of[field]
  proof changes_one_section(@sections, at, @points, field, points)
  @score = @score_with(field, points)
  @totals[at] += points - @points[field]
  @points[field] = points
  prove every section in @sections {
    total_of(section, @points) == total_with(section, old @points, field, points)
  }
}

pub spec fn total_with(section: Section, points: Points, field: Text, earned: Int) -> Int {
  section.characteristics.sum(each => if each.field == field {
    earned
  } else {
    points.get(each.field) else 0
  })
}
