// Why no fewer fields reach the cutoff. None of this is compiled.

part of climbs

proof fn moving_makes_gains(
  section: Section,
  fields: [Text],
  before: Points,
  after: Points,
  open: OpenBands,
) {
  require can_gain(fields, before, open), tallies.has_points(section, before)
  require every each in section.characteristics {
    after.get(each.field) == moved(each.field, fields, before, open)
  }

  claim tallies.total_of(section, after) == total_if(fields, section, before, open)
}

spec fn are_gainers(fields: [Text], section: Section, points: Points, open: OpenBands) -> Bool {
  opaque
  is_permutation(
    fields,
    section.characteristics.map(each => each.field).filter(field => gain(field, points, open) > 0),
  ) and fields.sorted((a, b) => gain(a, points, open) > gain(b, points, open))
}

spec fn is_ladder(
  ladder: Ladder,
  fields: [Text],
  section: Section,
  points: Points,
  open: OpenBands,
) -> Bool {
  ladder.size == fields.size + 1 and every count, rung in ladder {
    rung.units == tallies.units_for(section, total_if(fields[..count], section, points, open))
  }
}

spec fn are_ladders(
  section_ladders: [Ladder],
  gainers: [List<Text>],
  sections: [Section],
  points: Points,
  open: OpenBands,
) -> Bool {
  section_ladders.size == sections.size
    and gainers.size == sections.size
    and every at, section in sections {
      are_gainers(gainers[at], section, points, open)
        and is_ladder(section_ladders[at], gainers[at], section, points, open)
    }
}

proof fn gainers_are_own(fields: [Text], section: Section, points: Points, open: OpenBands) {
  require are_gainers(fields, section, points, open)
  claim can_gain(fields, points, open)
    and every field in fields { rules.is_scored_in(field, section) }
}

// Fields that include those on the way to some rungs score no less than those rungs do.
proof fn rungs_are_reached(
  sections: [Section],
  points: Points,
  open: OpenBands,
  gainers: [List<Text>],
  section_ladders: [Ladder],
  counts: [Int],
  fields: [Text],
) {
  require headroom.scores_fit(sections),
    are_ladders(section_ladders, gainers, sections, points, open)
  require ladders.are_rungs(section_ladders, counts)
  require every at, count in counts {
    every field in gainers[at][..count] { fields.has(field) }
  }

  claim ladders.score_at(section_ladders, counts) <= score_if(fields, sections, points, open)

  prove every at, section in sections {
    section_ladders[at][counts[at]].units
      <= tallies.units_for(section, total_if(fields, section, points, open))
  } by {
    section_is_no_worse(section, points, open, gainers[at][..counts[at]], fields)
  }
}

proof fn compare_rungs(
  section_ladders: [Ladder],
  counts: [Int],
  sections: [Section],
  units: fn(Section) -> Int,
) {
  require section_ladders.size == sections.size, ladders.are_rungs(section_ladders, counts)
  claim if every at, section in sections {
    section_ladders[at][counts[at]].units <= units(section)
  } {
    ladders.score_at(section_ladders, counts) <= sections.sum(units)
  }

  claim if every at, section in sections {
    section_ladders[at][counts[at]].units >= units(section)
  } {
    ladders.score_at(section_ladders, counts) >= sections.sum(units)
  }

  if sections.size > 0 {
    last = sections.size - 1
    compare_rungs(section_ladders[..last], counts[..last], sections[..last], units)
  }
}

// How many of the picked fields are in the section and have points to gain.
spec fn picked_in(picked: [Text], section: Section, points: Points, open: OpenBands) -> Int {
  section.characteristics
    .map(each => each.field)
    .filter(field => gain(field, points, open) > 0)
    .count(field => picked.has(field))
}

// Any picked fields could be swapped for as many of each section's best, and score no less.
proof fn none_picks_fewer(
  sections: [Section],
  points: Points,
  open: OpenBands,
  gainers: [List<Text>],
  section_ladders: [Ladder],
  cutoff: Score,
  fewest: [Int],
  picked: [Text],
) {
  require headroom.scores_fit(sections), tallies.fields_differ(sections)
  require are_ladders(section_ladders, gainers, sections, points, open)
  require ladders.needs_at_least(section_ladders, cutoff, fewest.sum())
  require score_if(picked, sections, points, open) >= cutoff.units
  claim fewest.sum() <= picked.size

  counts = sections.map(section => picked_in(picked, section, points, open))
  prove every at, section in sections {
    0 <= counts[at] < section_ladders[at].size
      and section_ladders[at][counts[at]].units
        >= tallies.units_for(section, total_if(picked, section, points, open))
  } by {
    best_are_no_worse(section, points, open, gainers[at], picked)
    tallies.more_is_no_worse(
      section,
      total_if(picked, section, points, open),
      total_if(gainers[at][..counts[at]], section, points, open),
    )
  }

  compare_rungs(
    section_ladders,
    counts,
    sections,
    section => tallies.units_for(section, total_if(picked, section, points, open)),
  )
  picks_add_up(sections, points, open, picked)
  pigeonhole(
    rules.scored_fields(sections).filter(field => picked.has(field)),
    field => field,
    picked,
  )
}

proof fn picks_add_up(sections: [Section], points: Points, open: OpenBands, picked: [Text]) {
  claim sections.sum(section => picked_in(picked, section, points, open))
    <= rules.scored_fields(sections).count(field => picked.has(field))
}

proof fn best_are_no_worse(
  section: Section,
  points: Points,
  open: OpenBands,
  gainers: [Text],
  picked: [Text],
) {
  require are_gainers(gainers, section, points, open)

  spec count = picked_in(picked, section, points, open)
  claim 0 <= count <= gainers.size
  claim total_if(picked, section, points, open) <= total_if(gainers[..count], section, points, open)

  all = section.characteristics
    .map(each => each.field)
    .filter(field => gain(field, points, open) > 0)
  total_by_gainers(section, points, open, gainers, picked)
  first_are_largest(gainers, field => gain(field, points, open), field => picked.has(field))
  first_are_among(gainers, count, field => gain(field, points, open))
}

proof fn total_by_gainers(
  section: Section,
  points: Points,
  open: OpenBands,
  gainers: [Text],
  picked: [Text],
) {
  require are_gainers(gainers, section, points, open)
  claim total_if(picked, section, points, open)
    == tallies.total_of(section, points)
      + gainers.sum(field => if picked.has(field) { gain(field, points, open) } else { 0 })
}

proof fn first_are_among(fields: [Text], count: Int, amount: fn(Text) -> Int) {
  require 0 <= count <= fields.size, every field in fields { amount(field) >= 0 }

  spec first = fields[..count]
  claim first.sum(amount) <= fields.sum(field => if first.has(field) { amount(field) } else { 0 })

  sum_same(first, amount, field => if first.has(field) { amount(field) } else { 0 })
}

proof fn first_are_largest(fields: [Text], amount: fn(Text) -> Int, is_picked: fn(Text) -> Bool) {
  require fields.sorted((a, b) => amount(a) > amount(b))
  claim fields.sum(field => if is_picked(field) { amount(field) } else { 0 })
    <= fields[..fields.count(is_picked)].sum(amount)

  if fields.size > 0 {
    rest = fields[..fields.size - 1]
    first_are_largest(rest, amount, is_picked)
  }
}

pub proof fn gains_are_made(
  sections: [Section],
  fields: [Text],
  before: Points,
  after: Points,
  open: OpenBands,
) {
  require can_gain(fields, before, open),
    every section in sections { tallies.has_points(section, before) }
  require every field: Text { after.get(field) == moved(field, fields, before, open) }

  claim tallies.score_of(sections, after) == score_if(fields, sections, before, open)

  prove every section in sections {
    tallies.total_of(section, after) == total_if(fields, section, before, open)
  } by {
    moving_makes_gains(section, fields, before, after, open)
  }
}

proof fn more_picks_are_no_worse(
  sections: [Section],
  points: Points,
  open: OpenBands,
  picked: [Text],
  more: [Text],
) {
  require headroom.scores_fit(sections)
  require every field in picked { more.has(field) or gain(field, points, open) == 0 }
  claim score_if(picked, sections, points, open) <= score_if(more, sections, points, open)

  prove every section in sections {
    tallies.units_for(section, total_if(picked, section, points, open))
      <= tallies.units_for(section, total_if(more, section, points, open))
  } by {
    section_is_no_worse(section, points, open, picked, more)
  }
}

proof fn section_is_no_worse(
  section: Section,
  points: Points,
  open: OpenBands,
  picked: [Text],
  more: [Text],
) {
  require section.weight >= 0
  require every field in picked { more.has(field) or gain(field, points, open) == 0 }
  claim tallies.units_for(section, total_if(picked, section, points, open))
    <= tallies.units_for(section, total_if(more, section, points, open))
}
