// Why a tally's score is right and can't overflow. None of this is compiled.

part of tallies

spec fn positions_differ(sections: [Section]) -> Bool {
  every s, section in sections {
    every i, each in section.characteristics {
      every t, other in sections {
        every j, same in other.characteristics {
          if each.field == same.field { s == t and i == j }
        }
      }
    }
  }
}

proof fn total_fits(section: Section, points: Points) {
  require has_points(section, points)
  claim headroom.is_within(total_of(section, points), headroom.section_reach(section))
}

proof fn units_fit(section: Section, total: Int) {
  require headroom.section_fits(section), headroom.is_within(total, headroom.section_reach(section))
  claim headroom.is_within(2 * units_for(section, total), headroom.room(section))
}

// A score is within half of the room, so the gap between two of them fits too.
pub proof fn score_fits(sections: [Section], points: Points) {
  require headroom.scores_fit(sections), every section in sections { has_points(section, points) }
  claim headroom.is_within(2 * score_of(sections, points), Int.max_value())

  prove every section in sections {
    headroom.is_within(2 * units_for(section, total_of(section, points)), headroom.room(section))
  } by {
    total_fits(section, points)
  }

  halves_fit(sections, section => units_for(section, total_of(section, points)))
}

proof fn halves_fit(sections: [Section], units: fn(Section) -> Int) {
  require every section in sections {
    headroom.is_within(2 * units(section), headroom.room(section))
  }

  claim headroom.is_within(2 * sections.sum(units), sections.sum(headroom.room))
}

proof fn changes_one_section(
  sections: [Section],
  at: Int,
  points: Points,
  field: Text,
  earned: Int,
) {
  require headroom.scores_fit(sections), fields_differ(sections), can_hold(sections, field, earned)
  require every section in sections { has_points(section, points) }
  require 0 <= at < sections.size and rules.is_scored_in(field, sections[at])

  spec section = sections[at]
  spec change = earned - (points.get(field) else 0)
  spec total = total_with(section, points, field, earned)
  spec score = sections.sum(each => units_for(each, total_with(each, points, field, earned)))
  claim total == total_of(section, points) + change
  claim headroom.is_within(total, headroom.section_reach(section))
  claim headroom.is_within(change, Int.max_value())
  claim every s, other in sections {
    s == at or total_with(other, points, field, earned) == total_of(other, points)
  }

  claim score
    == score_of(sections, points)
      + units_for(section, total)
      - units_for(section, total_of(section, points))
  claim headroom.is_within(score, Int.max_value())

  all = section.characteristics
  if all.find_where(each => each.field == field) is some(index) {
    prove headroom.reach(all[index]) <= all.sum(headroom.reach)
  }

  sum_differs_at(
    sections,
    at,
    each => units_for(each, total_with(each, points, field, earned)),
    each => units_for(each, total_of(each, points)),
  )
  prove every other in sections {
    headroom.is_within(total_with(other, points, field, earned), headroom.section_reach(other))
  } by {
    headroom.sum_fits(
      other.characteristics,
      each => if each.field == field { earned } else { points.get(each.field) else 0 },
      headroom.reach,
    )
  }

  prove every other in sections {
    headroom.is_within(
      2 * units_for(other, total_with(other, points, field, earned)),
      headroom.room(other),
    )
  } by {
    units_fit(other, total_with(other, points, field, earned))
  }

  halves_fit(sections, other => units_for(other, total_with(other, points, field, earned)))
}

pub proof fn more_is_no_worse(section: Section, less: Int, more: Int) {
  require section.weight >= 0, less <= more
  claim units_for(section, less) <= units_for(section, more)
}

pub proof fn distinct_fields_differ(sections: [Section]) {
  require rules.scored_fields(sections).all_distinct(field => field)
  claim fields_differ(sections)

  if sections.last() is some(last) {
    rest = sections[..sections.size - 1]
    earlier = rules.scored_fields(rest)
    own = last.characteristics.map(each => each.field)
    parts_differ(earlier, own)
    distinct_fields_differ(rest)
  }
}

proof fn parts_differ(first: [Text], second: [Text]) {
  require (first + second).all_distinct(field => field)
  claim first.all_distinct(field => field) and second.all_distinct(field => field)
  claim every field in second { not first.has(field) }
}
