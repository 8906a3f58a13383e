// The rules that span several calls, or that say what harm can't happen. This file is only here for
// its proofs, and the package's users can't import it.

import ./scorecard { Card, Characteristic, Record, Section }
import ./src/rules

// A missing value is listed with the card's points for a missing value, whatever its bands are.
pub proof fn missing_gets_its_own_points(
  card: Card,
  record: Record,
  section: Section,
  characteristic: Characteristic,
) {
  require any each in card.definition.sections { identical(each, section) }
  require any each in section.characteristics { identical(each, characteristic) }
  require record.get(characteristic.field) is some(:missing)
  claim if card.rate(record) returns rating {
    any line in rating.contributions {
      line.field == characteristic.field and line.points == characteristic.if_missing
    }
  }
}

// No answers, however good, score more than the caps allow.
pub proof fn caps_limit_the_score(card: Card, record: Record) {
  require every section in card.definition.sections { section.cap is not none }
  claim if card.rate(record) returns rating {
    rating.score.units
      <= card.definition.sections.sum(section => section.weight.units * (section.cap else 0))
  }
}

// However a record is finished, its score and its grade are within the bounds that it was given.
pub proof fn bounds_hold(card: Card, partial: Record, finished: Record) {
  require extends(finished, partial)
  claim if card.bounds(partial) returns bounds and card.rate(finished) returns rating {
    bounds.lowest <= rating.score <= bounds.highest
  }

  claim if card.bounds(partial) returns bounds and card.rate(finished) returns rating {
    bounds.grades.has(rating.grade)
  }

  sections = card.definition.sections
  if rules.is_finished(card.definition, finished)
      and rules.has_valid_values(card.definition, finished) {
    prove every section in sections {
      rules.section_extreme(section, partial, false)
        <= section.weight.units * rules.section_points(section, finished)
        <= rules.section_extreme(section, partial, true)
    } by {
      section_is_bounded(section, partial, finished)
    }
  }
}

pub spec fn extends(finished: Record, partial: Record) -> Bool {
  every field: Text {
    if partial.has(field) { identical(finished.get(field), partial.get(field)) }
  }
}

proof fn section_is_bounded(section: Section, partial: Record, finished: Record) {
  require extends(finished, partial), section.weight >= 0
  require every each in section.characteristics {
    finished.get(each.field) is some(value) and rules.points(each, value) is not none
  }

  claim rules.section_extreme(section, partial, false)
    <= section.weight.units * rules.section_points(section, finished)
    <= rules.section_extreme(section, partial, true)

  prove every each in section.characteristics {
    rules.extreme(each, partial, false)
      <= rules.earned(each, finished)
      <= rules.extreme(each, partial, true)
  }
}
