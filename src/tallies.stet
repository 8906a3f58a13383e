// A record's points, which can be changed a field at a time without scoring it all again.

import ./definitions { Score, Section }
import ./headroom
import ./records { Record }
import ./rules

// What each scored field earns.
pub type Points = Map<Text, Int>

pub type Tally {
  pub readonly sections: [Section],
  // The position of each scored field's section.
  section_of: Map<Text, Size>,
  pub readonly points: Points,
  // Each section's points, before its cap and floor.
  totals: List<Int>,
  pub readonly score: Score,
}
  claim headroom.scores_fit(@sections) and fields_differ(@sections)
  claim @score.units == score_of(@sections, @points)
  claim @totals.size == @sections.size
    and every at, section in @sections { @totals[at] == total_of(section, @points) }
  claim every at, section in @sections {
    every each in section.characteristics { @section_of.get(each.field) == at }
  }
  claim every section in @sections { has_points(section, @points) }

pub spec fn total_of(section: Section, points: Points) -> Int {
  section.characteristics.sum(each => points.get(each.field) else 0)
}

pub spec fn units_for(section: Section, total: Int) -> Int {
  section.weight.units * rules.within_limits(section, total)
}

pub spec fn score_of(sections: [Section], points: Points) -> Int {
  sections.sum(section => units_for(section, total_of(section, points)))
}

pub spec fn has_points(section: Section, points: Points) -> Bool {
  every each in section.characteristics {
    points.get(each.field) is some(earned) and headroom.is_within(earned, headroom.reach(each))
  }
}

// The field is scored, and these points are no further from zero than its own can be.
pub spec fn can_hold(sections: [Section], field: Text, points: Int) -> Bool {
  any section in sections {
    any each in section.characteristics {
      each.field == field and headroom.is_within(points, headroom.reach(each))
    }
  }
}

pub spec fn fields_differ(sections: [Section]) -> Bool {
  every s, section in sections {
    every i, each in section.characteristics {
      every t, other in sections {
        every j, same in other.characteristics {
          if each.field == same.field { s == t and i == j }
        }
      }
    }
  }
}

// The record has to be finished, and its values checked.
pub fn Tally.new(sections: [Section], record: Record) -> Tally {
  proved require headroom.scores_fit(sections), fields_differ(sections)
  proved require every section in sections {
    every each in section.characteristics {
      record.get(each.field) is some(value) and rules.points(each, value) is not none
    }
  }

  claim never panics
  claim identical(result.sections, sections)
  claim result.score.units == rules.score_units(sections, record)
  claim every section in sections {
    every each in section.characteristics {
      result.points.get(each.field) == rules.earned(each, record)
    }
  }

  var section_of = Map<Text, Size>(), points = Points(), totals = List<Int>()
  var score: Score = 0
  for at, section in sections {
    invariant score.units == rules.score_units(sections[..at], record)
    invariant headroom.is_within(score.units, sections[..at].sum(headroom.room))
    invariant totals.size == at and every s in 0..at {
      totals[s] == sections[s].characteristics.sum(each => rules.earned(each, record))
    }

    invariant every s in 0..at {
      every each in sections[s].characteristics {
        section_of.get(each.field) == s and points.get(each.field) == rules.earned(each, record)
      }
    }

    earned = section.characteristics.map(each => {
      each.points_for(record[each.field]) else panic("the value has a band")
    })

    for index, each in section.characteristics {
      invariant every s in 0..at {
        every done in sections[s].characteristics {
          section_of.get(done.field) == s and points.get(done.field) == rules.earned(done, record)
        }
      }

      invariant every done in section.characteristics[..index] {
        section_of.get(done.field) == at and points.get(done.field) == rules.earned(done, record)
      }

      section_of[each.field] = at
      points[each.field] = earned[index]
    }

    proof headroom.total_fits(section, record, earned)
    prove sections[..at + 1].sum(headroom.room) <= sections.sum(headroom.room)
    total = earned.sum()
    totals.push(total)
    score += section.weight * section.capped(total)
  }

  prove every section in sections {
    has_points(section, points)
      and total_of(section, points)
        == section.characteristics.sum(each => rules.earned(each, record))
  } by {
    headroom.earned_fits(section, record)
  }

  Tally { sections, section_of, points, totals, score }
}

pub fn Tally.section_score(self, at: Size) -> Score {
  proved require at < @sections.size
  claim never panics
  claim result.units == units_for(@sections[at], total_of(@sections[at], @points))
  claim headroom.is_within(2 * result.units, headroom.room(@sections[at]))

  proof total_fits(@sections[at], @points)
  proof units_fit(@sections[at], @totals[at])
  @sections[at].weight * @sections[at].capped(@totals[at])
}

// What the score would be if a scored field earned these points.
pub fn Tally.score_with(self, field: Text, points: Int) -> Score {
  proved require can_hold(@sections, field, points)
  claim never panics
  claim result.units
    == @sections.sum(section => units_for(section, total_with(section, @points, field, points)))

  at = @section_of[field]
  section = @sections[at]
  proof changes_one_section(@sections, at, @points, field, points)
  proof total_fits(section, @points)
  proof score_fits(@sections, @points)
  total = @totals[at] + (points - @points[field])
  proof units_fit(section, total)
  @score + (section.weight * section.capped(total) - @section_score(at))
}

pub fn Tally.set(edit self, field: Text, points: Int) {
  proved require can_hold(@sections, field, points)
  claim never panics
  claim identical(@sections, old @sections)
  claim @score == (old self).score_with(field, points)
  claim @points.get(field) == points
  claim every other: Text {
    other == field or @points.get(other) == (old @points).get(other)
  }

  at = @section_of[field]
  proof changes_one_section(@sections, at, @points, field, points)
  @score = @score_with(field, points)
  @totals[at] += points - @points[field]
  @points[field] = points
  prove every section in @sections {
    total_of(section, @points) == total_with(section, old @points, field, points)
  }
}

pub spec fn total_with(section: Section, points: Points, field: Text, earned: Int) -> Int {
  section.characteristics.sum(each => if each.field == field {
    earned
  } else {
    points.get(each.field) else 0
  })
}

proof fn total_fits(section: Section, points: Points) {
  require has_points(section, points)
  claim headroom.is_within(total_of(section, points), headroom.section_reach(section))

  headroom.sum_fits(section.characteristics, each => points.get(each.field) else 0, headroom.reach)
}

proof fn units_fit(section: Section, total: Int) {
  require headroom.section_fits(section), headroom.is_within(total, headroom.section_reach(section))
  claim headroom.is_within(2 * units_for(section, total), headroom.room(section))
}

// A score is within half of the room, so the gap between two of them fits too.
pub proof fn score_fits(sections: [Section], points: Points) {
  require headroom.scores_fit(sections), every section in sections { has_points(section, points) }
  claim headroom.is_within(2 * score_of(sections, points), Int.max_value())

  prove every section in sections {
    headroom.is_within(2 * units_for(section, total_of(section, points)), headroom.room(section))
  } by {
    total_fits(section, points)
    units_fit(section, total_of(section, points))
  }

  halves_fit(sections, section => units_for(section, total_of(section, points)))
}

proof fn halves_fit(sections: [Section], units: fn(Section) -> Int) {
  require every section in sections {
    headroom.is_within(2 * units(section), headroom.room(section))
  }

  claim headroom.is_within(2 * sections.sum(units), sections.sum(headroom.room))
}

proof fn changes_one_section(
  sections: [Section],
  at: Int,
  points: Points,
  field: Text,
  earned: Int,
) {
  require headroom.scores_fit(sections), fields_differ(sections), can_hold(sections, field, earned)
  require every section in sections { has_points(section, points) }
  require 0 <= at < sections.size and rules.is_scored_in(field, sections[at])

  spec section = sections[at]
  spec change = earned - (points.get(field) else 0)
  spec total = total_with(section, points, field, earned)
  spec score = sections.sum(each => units_for(each, total_with(each, points, field, earned)))
  claim total == total_of(section, points) + change
  claim headroom.is_within(total, headroom.section_reach(section))
  claim headroom.is_within(change, Int.max_value())
  claim every s, other in sections {
    s == at or total_with(other, points, field, earned) == total_of(other, points)
  }

  claim score
    == score_of(sections, points)
      + units_for(section, total)
      - units_for(section, total_of(section, points))
  claim headroom.is_within(score, Int.max_value())

  all = section.characteristics
  if all.find_where(each => each.field == field) is some(index) {
    sum_differs_at(
      all,
      index,
      each => if each.field == field { earned } else { points.get(each.field) else 0 },
      each => points.get(each.field) else 0,
    )
    prove headroom.reach(all[index]) <= all.sum(headroom.reach)
  }

  prove every s, other in sections {
    s == at or total_with(other, points, field, earned) == total_of(other, points)
  }

  sum_differs_at(
    sections,
    at,
    each => units_for(each, total_with(each, points, field, earned)),
    each => units_for(each, total_of(each, points)),
  )
  prove every other in sections {
    headroom.is_within(total_with(other, points, field, earned), headroom.section_reach(other))
  } by {
    headroom.sum_fits(
      other.characteristics,
      each => if each.field == field { earned } else { points.get(each.field) else 0 },
      headroom.reach,
    )
  }

  prove every other in sections {
    headroom.is_within(
      2 * units_for(other, total_with(other, points, field, earned)),
      headroom.room(other),
    )
  } by {
    units_fit(other, total_with(other, points, field, earned))
  }

  halves_fit(sections, other => units_for(other, total_with(other, points, field, earned)))
}
