// Chooses the fewest fields that bring a score to a cutoff, once each is in its best open band.

part lemmas/climbs

import ./definitions { Score, Section }
import ./headroom
import ./ladders { Ladder }
import ./openings { OpenBands }
import ./rules
import ./tallies { Points, Tally }

// The points that a field gains in its best open band, before any cap or floor.
pub spec fn gain(field: Text, points: Points, open: OpenBands) -> Int {
  claim result >= 0

  now = points.get(field) else 0
  max((openings.best(field, open) else now) - now, 0)
}

pub spec fn total_if(picked: [Text], section: Section, points: Points, open: OpenBands) -> Int {
  tallies.total_of(section, points)
    + section.characteristics.sum(each => if picked.has(each.field) {
      gain(each.field, points, open)
    } else {
      0
    })
}

// The score once the picked fields have made their gains.
pub spec fn score_if(picked: [Text], sections: [Section], points: Points, open: OpenBands) -> Int {
  sections.sum(section => tallies.units_for(section, total_if(picked, section, points, open)))
}

pub fn move_to_best(edit tally: Tally, fields: [Text], open: OpenBands) {
  proved require openings.are_own_bands(open, tally.sections)
  claim never panics
  claim identical(tally.sections, old tally.sections)
  claim every field: Text {
    tally.points.get(field) == moved(field, fields, old tally.points, open)
  }

  for at, field in fields {
    invariant every other: Text {
      tally.points.get(other) == moved(other, fields[..at], old tally.points, open)
    }

    if openings.best_points(field, open) is some(best) {
      proof openings.offered_points_fit(open, tally.sections, field, best)
      tally.set(field, best)
    }
  }
}

// What a field earns once some fields are in their best open bands.
pub spec fn moved(field: Text, fields: [Text], points: Points, open: OpenBands) -> Int? {
  if fields.has(field) and openings.best(field, open) is some(best) {
    best
  } else {
    points.get(field)
  }
}

// The fields that have points to gain.
pub spec fn can_gain(fields: [Text], points: Points, open: OpenBands) -> Bool {
  every field in fields { gain(field, points, open) > 0 }
}

// The most that steps can score.
pub fn highest(tally: Tally, open: OpenBands) -> Score {
  proved require openings.are_own_bands(open, tally.sections)
  claim never panics
  claim every picked: List<Text> {
    score_if(picked, tally.sections, tally.points, open) <= result.units
  }

  var top = copy tally
  gainers = open.keys().filter(field => gain_of(field, tally, open) > 0)
  move_to_best(edit top, gainers, open)
  proof gains_are_made(tally.sections, gainers, tally.points, top.points, open)
  prove every field: Text {
    if gain(field, tally.points, open) > 0 { gainers.has(field) }
  }

  prove every picked: List<Text> {
    score_if(picked, tally.sections, tally.points, open) <= top.score.units
  } by {
    more_picks_are_no_worse(tally.sections, tally.points, open, picked, gainers)
  }

  top.score
}

fn gain_of(field: Text, tally: Tally, open: OpenBands) -> Int {
  proved require openings.are_own_bands(open, tally.sections)
  claim never panics
  claim result == gain(field, tally.points, open)

  best = openings.best_points(field, open) else return 0
  proof openings.offered_points_fit(open, tally.sections, field, best)
  max(best - tally.points[field], 0)
}

// The fields to move, in the card's order. The cutoff has to be in reach.
pub fn fewest_fields(tally: Tally, open: OpenBands, cutoff: Score) -> List<Text> {
  proved require openings.are_own_bands(open, tally.sections)
  claim never panics
  claim result.all_distinct(field => field) and can_gain(result, tally.points, open)
  claim score_if(result, tally.sections, tally.points, open) >= cutoff.units
  claim every picked: List<Text> {
    if score_if(picked, tally.sections, tally.points, open) >= cutoff.units {
      result.size <= picked.size
    }
  }

  var gainers = List<List<Text>>()
  for at, section in tally.sections {
    invariant gainers.size == at and every s in 0..at {
      are_gainers(gainers[s], tally.sections[s], tally.points, open)
    }

    gainers.push(gainers_in(section, tally, open))
  }

  section_ladders = ladders_of(tally, gainers, open)
  counts = ladders.fewest_steps(section_ladders, cutoff)

  prove every at in 0..gainers.size { can_gain(gainers[at], tally.points, open) } by {
    gainers_are_own(gainers[at], tally.sections[at], tally.points, open)
  }

  fields = first_of_each(gainers, counts, open)

  proof rungs_are_reached(
    tally.sections, tally.points, open, gainers, section_ladders, counts, fields,
  )
  prove every picked: List<Text> {
    if score_if(picked, tally.sections, tally.points, open) >= cutoff.units {
      counts.sum() <= picked.size
    }
  } by {
    none_picks_fewer(
      tally.sections, tally.points, open, gainers, section_ladders, cutoff, counts, picked,
    )
  }

  fields
}

// The first `counts[at]` fields of each `gainers[at]`, in the card's order.
fn first_of_each(gainers: [List<Text>], counts: [Size], open: OpenBands) -> List<Text> {
  proved require counts.size == gainers.size
    and every at, count in counts { count <= gainers[at].size }
  claim never panics
  claim result.size <= counts.sum() and result.all_distinct(field => field)
  claim every field in result {
    any fields in gainers { fields.has(field) }
  }

  claim every at, count in counts {
    every field in gainers[at][..count] {
      if open.has(field) { result.has(field) }
    }
  }

  var chosen = Set<Text>()
  for at, count in counts {
    invariant chosen.size <= counts[..at].sum()
    invariant every field in chosen {
      any fields in gainers { fields.has(field) }
    }

    invariant every s in 0..at {
      every field in gainers[s][..counts[s]] { chosen.has(field) }
    }

    chosen.extend(gainers[at][..count])
  }

  scored = open.keys()
  prove scored.all_distinct(field => field)
  ordered = scored.filter(field => chosen.has(field))
  proof pigeonhole(ordered, field => field, chosen.keys())
  ordered
}

// The section's fields that have points to gain, from the most down, with ties in the card's order.
fn gainers_in(section: Section, tally: Tally, open: OpenBands) -> List<Text> {
  proved require openings.are_own_bands(open, tally.sections)
  claim never panics
  claim are_gainers(result, section, tally.points, open)

  var gains = List<(Text, Int)>()
  for at, each in section.characteristics {
    invariant gains.map(pair => pair.0)
      == section.characteristics[..at]
        .map(done => done.field)
        .filter(field => gain(field, tally.points, open) > 0)
    invariant every pair in gains { pair.1 == gain(pair.0, tally.points, open) }

    points = gain_of(each.field, tally, open)
    if points > 0 { gains.push((each.field, points)) }
  }

  spec unsorted = gains
  gains.sort_with((a, b) => a.1 > b.1)
  proof permutation_map(gains, unsorted, pair => pair.0)
  prove every pair in gains { pair.1 == gain(pair.0, tally.points, open) }
  gains.map(pair => pair.0)
}

fn ladders_of(tally: Tally, gainers: [List<Text>], open: OpenBands) -> List<Ladder> {
  proved require openings.are_own_bands(open, tally.sections)
  proved require gainers.size == tally.sections.size and every at, section in tally.sections {
    are_gainers(gainers[at], section, tally.points, open)
  }

  claim never panics
  claim are_ladders(result, gainers, tally.sections, tally.points, open)
    and ladders.can_add_up(result)

  var climber = copy tally, section_ladders = List<Ladder>()
  for at, fields in gainers {
    invariant identical(climber.sections, tally.sections) and section_ladders.size == at
    invariant every s in 0..at {
      is_ladder(section_ladders[s], gainers[s], tally.sections[s], tally.points, open)
        and section_ladders[s].size > 0
    }

    invariant section_ladders.sum(ladders.extent) <= tally.sections[..at].sum(headroom.room)
    invariant every s in at..gainers.size {
      every each in tally.sections[s].characteristics {
        climber.points.get(each.field) == tally.points.get(each.field)
      }
    }

    proof gainers_are_own(fields, tally.sections[at], tally.points, open)
    section_ladders.push(climb(edit climber, at, fields, open, proof_only(tally.points)))
  }

  section_ladders
}

// Moves a section's fields in turn, and returns what it scores on the way.
fn climb(
  edit tally: Tally,
  at: Size,
  fields: [Text],
  open: OpenBands,
  start: ProofOnly<Points>,
) -> Ladder {
  proved require openings.are_own_bands(open, tally.sections), at < tally.sections.size
  proved require can_gain(fields, start, open)
  proved require every each in tally.sections[at].characteristics {
    tally.points.get(each.field) == start.get(each.field)
  }

  claim never panics
  claim identical(tally.sections, old tally.sections)
  claim is_ladder(result, fields, tally.sections[at], start, open)
  claim ladders.extent(result) <= headroom.room(tally.sections[at])
  claim every field: Text {
    fields.has(field) or tally.points.get(field) == (old tally.points).get(field)
  }

  spec section = tally.sections[at]
  proof moving_makes_gains(section, fields[..0], start, tally.points, open)
  var ladder: Ladder = [tally.section_score(at)]
  for count, field in fields {
    invariant identical(tally.sections, old tally.sections)
    invariant ladder.size == count + 1 and every c, rung in ladder {
      rung.units == tallies.units_for(section, total_if(fields[..c], section, start, open))
    }

    invariant every rung in ladder { headroom.is_within(rung.units, headroom.room(section)) }
    invariant every other: Text {
      tally.points.get(other) == moved(other, fields[..count], old tally.points, open)
    }

    move_to_best(edit tally, [field], open)
    proof moving_makes_gains(section, fields[..count + 1], start, tally.points, open)
    ladder.push(tally.section_score(at))
  }

  ladder
}
