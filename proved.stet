// The rules that span several calls, or that say what harm can't happen. This file is only here for
// its proofs, and the package's users can't import it.

import ./scorecard { Band, Card, Characteristic, Grade, Record, Section }
import ./src/rules { LossLine }

// A missing value is listed with the card's points for a missing value, whatever its bands are.
pub proof fn missing_gets_its_own_points(
  card: Card,
  record: Record,
  section: Section,
  characteristic: Characteristic,
) {
  require any each in card.definition.sections { identical(each, section) }
  require any each in section.characteristics { identical(each, characteristic) }
  require record.get(characteristic.field) is some(:missing)
  claim if card.rate(record) returns rating {
    any line in rating.contributions {
      line.field == characteristic.field and line.points == characteristic.if_missing
    }
  }
}

// A value is listed with the points of any band that it's in, and not only of the first.
pub proof fn value_gets_its_band(
  card: Card,
  record: Record,
  section: Section,
  characteristic: Characteristic,
  band: Band,
) {
  require any each in card.definition.sections { identical(each, section) }
  require any each in section.characteristics { identical(each, characteristic) }
  require any each in characteristic.bands { identical(each, band) }
  require record.get(characteristic.field) is some(value) and rules.meets(value, band.when)
  claim if card.rate(record) returns rating {
    any line in rating.contributions {
      line.field == characteristic.field and line.points == band.points
    }
  }

  prove rules.are_separate(characteristic.bands)
  prove rules.earned(characteristic, record) == band.points
}

// A score earns the grade with the highest cutoff that it reaches.
pub proof fn score_gets_its_best_grade(card: Card, record: Record, grade: Grade) {
  require card.definition.grades.has(grade)
  claim if card.rate(record) returns rating
      and grade.at_least <= rating.score
      and every other in card.definition.grades {
        other.at_least <= grade.at_least or rating.score < other.at_least
      } {
    rating.grade_by_points == grade.name
  }
}

// No loss blames a characteristic that earned its baseline, or for more than it fell short, or for
// points that its section's cap would have taken anyway.
pub proof fn no_false_blame(card: Card, record: Record) {
  claim if card.rate(record) returns rating {
    every reason in rating.reasons {
      if reason is :loss(loss) {
        any section in card.definition.sections { is_fair(rules.loss_line(loss), section, record) }
      }
    }
  }

  sections = card.definition.sections
  losses_are_fair(sections, record)
  if card.rate(record) returns rating {
    listed = rules.losses_among(rating.reasons)
    prove is_permutation(listed, rules.losses(sections, record))
    prove every line in listed {
      any section in sections { is_fair(line, section, record) }
    }

    prove every reason in rating.reasons {
      if reason is :loss(loss) { listed.has(rules.loss_line(loss)) }
    }
  }
}

pub spec fn is_fair(loss: LossLine, section: Section, record: Record) -> Bool {
  weight = section.weight.units
  loss.section == section.name
    and (any each in section.characteristics {
      loss.field == each.field
        and loss.reason == each.reason
        and 0 < loss.units <= weight * (rules.baseline(each) - rules.earned(each, record))
    })
    and if section.cap is some(cap) {
      loss.units <= weight * (cap - rules.section_points(section, record))
    }
}

proof fn losses_are_fair(sections: [Section], record: Record) {
  require every section in sections { rules.has_sound_limits(section) }
  claim every line in rules.losses(sections, record) {
    any section in sections { is_fair(line, section, record) }
  }

  prove every section in sections {
    every line in rules.section_losses(section, record) { is_fair(line, section, record) }
  } by {
    prove every each in section.characteristics {
      if rules.loss_on(section, each, record).units > 0 {
        is_fair(rules.loss_on(section, each, record), section, record)
      }
    }
  }
}

// If reaching some baselines would raise a record's score, it's given a loss as a reason.
pub proof fn no_silent_loss(card: Card, record: Record, better: Record) {
  require every section in card.definition.sections {
    stays_within_baselines(section, record, better)
  }

  claim if card.rate(record) returns rating
      and card.rate(better) returns raised
      and raised.score > rating.score {
    any reason in rating.reasons { reason is :loss(_) }
  }

  sections = card.definition.sections
  if card.rate(record) returns rating
      and every reason in rating.reasons { reason is not :loss(_) } {
    prove rules.losses_among(rating.reasons).size == 0
    prove rules.losses(sections, record).size == 0
    prove every section in sections { rules.section_losses(section, record).size == 0 }
    prove every section in sections {
      section.weight.units * rules.section_points(section, better)
        <= section.weight.units * rules.section_points(section, record)
    } by {
      nothing_to_gain(section, record, better)
    }

    prove rules.score_units(sections, better) <= rules.score_units(sections, record)
  }
}

// Where `better` earns more than `record`, it earns no more than the baseline.
pub spec fn stays_within_baselines(section: Section, record: Record, better: Record) -> Bool {
  every each in section.characteristics {
    rules.earned(each, better) <= max(rules.earned(each, record), rules.baseline(each))
  }
}

proof fn nothing_to_gain(section: Section, record: Record, better: Record) {
  require rules.has_sound_limits(section), stays_within_baselines(section, record, better)
  require rules.section_losses(section, record).size == 0
  claim section.weight.units * rules.section_points(section, better)
    <= section.weight.units * rules.section_points(section, record)

  all = section.characteristics
  prove every each in all { rules.loss_on(section, each, record).units <= 0 }
  prove all.sum(each => rules.earned(each, better))
    <= all.sum(each => rules.earned(each, record)) + all.sum(each => rules.shortfall(each, record))
  if section.weight > 0 and rules.section_shortfall(section, record) > 0 {
    prove every each in all { rules.shortfall(each, record) == 0 }
    prove all.sum(each => rules.shortfall(each, record)) == 0
  }
}

// No answers, however good, score more than the caps allow.
pub proof fn caps_limit_the_score(card: Card, record: Record) {
  require every section in card.definition.sections { section.cap is not none }
  claim if card.rate(record) returns rating {
    rating.score.units
      <= card.definition.sections.sum(section => section.weight.units * (section.cap else 0))
  }
}

// However a record is finished, its score and its grade are within the bounds that it was given.
pub proof fn bounds_hold(card: Card, partial: Record, finished: Record) {
  require extends(finished, partial)
  claim if card.bounds(partial) returns bounds and card.rate(finished) returns rating {
    bounds.lowest <= rating.score <= bounds.highest
  }

  claim if card.bounds(partial) returns bounds and card.rate(finished) returns rating {
    bounds.grades.has(rating.grade)
  }

  sections = card.definition.sections
  if rules.is_finished(card.definition, finished)
      and rules.has_valid_values(card.definition, finished) {
    prove every section in sections {
      rules.section_extreme(section, partial, false)
        <= section.weight.units * rules.section_points(section, finished)
        <= rules.section_extreme(section, partial, true)
    } by {
      section_is_bounded(section, partial, finished)
    }
  }
}

pub spec fn extends(finished: Record, partial: Record) -> Bool {
  every field: Text {
    if partial.has(field) { identical(finished.get(field), partial.get(field)) }
  }
}

proof fn section_is_bounded(section: Section, partial: Record, finished: Record) {
  require extends(finished, partial), section.weight >= 0
  require every each in section.characteristics {
    finished.get(each.field) is some(value) and rules.points(each, value) is not none
  }

  claim rules.section_extreme(section, partial, false)
    <= section.weight.units * rules.section_points(section, finished)
    <= rules.section_extreme(section, partial, true)

  prove every each in section.characteristics {
    rules.extreme(each, partial, false)
      <= rules.earned(each, finished)
      <= rules.extreme(each, partial, true)
  }
}
