// Why scoring can't overflow: a card leaves room for the largest amounts that any record can give.
// None of this is compiled.

import ./definitions { Characteristic, Section }
import ./records { Record }
import ./rules

// How far from zero the characteristic's points can be.
pub spec fn reach(characteristic: Characteristic) -> Int {
  claim result >= 0 and -result <= characteristic.if_missing <= result
  claim every band in characteristic.bands { -result <= band.points <= result }

  worth = characteristic.bands.map(band => band.points)
  most = max(worth.max() else 0, characteristic.if_missing)
  least = min(worth.min() else 0, characteristic.if_missing)
  max(most, -least)
}

// How far from zero the section's points can be, before or after they're capped.
pub spec fn section_reach(section: Section) -> Int {
  claim result >= 0

  nearest = rules.within_limits(section, 0)
  max(section.characteristics.sum(reach), max(nearest, -nearest))
}

// Room for the section's points to run from one extreme to the other, weighted or not.
pub spec fn room(section: Section) -> Int {
  claim result >= 2 * section_reach(section)

  2 * section_reach(section) * max(section.weight.units, 1)
}

pub spec fn has_sound_baseline(characteristic: Characteristic) -> Bool {
  characteristic.bands.size > 0 and rules.baseline(characteristic) <= reach(characteristic)
}

pub spec fn section_fits(section: Section) -> Bool {
  rules.has_sound_limits(section)
    and room(section) <= Int.max_value()
    and every each in section.characteristics { has_sound_baseline(each) }
}

pub spec fn scores_fit(sections: [Section]) -> Bool {
  sections.sum(room) <= Int.max_value() and every section in sections { section_fits(section) }
}

pub spec fn is_within(amount: Int, limit: Int) -> Bool { -limit <= amount <= limit }

// A sum stays within the sum of its terms' limits, all the way through.
pub proof fn sum_fits<T: Exact>(items: [T], amount: fn(T) -> Int, limit: fn(T) -> Int) {
  require every item in items { is_within(amount(item), limit(item)) }
  claim is_within(items.sum(amount), items.sum(limit))
  claim every count in 0..=items.size { is_within(items[..count].sum(amount), items.sum(limit)) }
}

pub proof fn earned_fits(section: Section, record: Record) {
  claim every each in section.characteristics {
    is_within(rules.earned(each, record), reach(each)) and reach(each) <= section_reach(section)
  }
}

pub proof fn extreme_fits(section: Section, record: Record, is_best: Bool) {
  require section_fits(section)

  spec all = section.characteristics
  claim every count in 0..=all.size {
    is_within(
      all[..count].sum(each => rules.extreme(each, record, is_best)),
      section_reach(section),
    )
  }

  claim is_within(rules.section_extreme(section, record, is_best), room(section))

  sum_fits(all, each => rules.extreme(each, record, is_best), reach)
}

// Adding up what a section earned, capping it and weighting it all stay in range.
pub proof fn total_fits(section: Section, record: Record, points: [Int]) {
  require section_fits(section)
  require points == section.characteristics.map(each => rules.earned(each, record))

  spec counted = rules.within_limits(section, points.sum())
  claim every count in 0..=points.size { is_within(points[..count].sum(), section_reach(section)) }
  claim is_within(points.sum(), section_reach(section))
    and is_within(counted, section_reach(section))
  claim is_within(section.weight.units * counted, room(section))
  claim is_within(section.weight.units * (counted - points.sum()), room(section))

  all = section.characteristics
  sum_fits(all, each => rules.earned(each, record), reach)
}

// So do adding up its shortfalls, making them up, and weighting each loss.
pub proof fn shortfalls_fit(section: Section, record: Record, shortfalls: [Int]) {
  require section_fits(section)
  require shortfalls == section.characteristics.map(each => rules.shortfall(each, record))

  spec all = section.characteristics
  spec mended = all.sum(each => rules.earned(each, record)) + shortfalls.sum()
  claim every count in 0..=all.size {
    is_within(shortfalls[..count].sum(), 2 * section_reach(section))
  }

  claim is_within(mended, section_reach(section))
  claim 0 <= rules.section_shortfall(section, record) <= 2 * section_reach(section)
  claim every each in all {
    is_within(rules.loss_on(section, each, record).units, room(section))
  }

  sum_fits(all, each => rules.earned(each, record), reach)
  sum_fits(all, each => rules.earned(each, record) + rules.shortfall(each, record), reach)
}
