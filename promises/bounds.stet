// What bounds promise. The rules are numbered as in NOTES.md.

part of proved

// Rule 5. However a record is finished, its score and its grade are within the bounds that it was
// given.
pub proof fn bounds_hold(card: Card, partial: Record, finished: Record) {
  require extends(finished, partial)
  claim if card.bounds(partial) returns bounds and card.rate(finished) returns rating {
    bounds.lowest <= rating.score <= bounds.highest
  }

  claim if card.bounds(partial) returns bounds and card.rate(finished) returns rating {
    bounds.grades.has(rating.grade)
  }

  sections = card.definition.sections
  if rules.is_finished(card.definition, finished)
      and rules.has_valid_values(card.definition, finished) {
    prove every section in sections {
      rules.section_extreme(section, partial, false)
        <= section.weight.units * rules.section_points(section, finished)
        <= rules.section_extreme(section, partial, true)
    } by {
      section_is_bounded(section, partial, finished)
    }
  }
}

pub spec fn extends(finished: Record, partial: Record) -> Bool {
  every field: Text {
    if partial.has(field) { identical(finished.get(field), partial.get(field)) }
  }
}

// Once a knockout applies, and those before it are answered and don't, its grade is the only one.
pub proof fn knockout_settles_the_grade(card: Card, record: Record, at: Int) {
  spec knockouts = card.definition.knockouts

  require 0 <= at < knockouts.size and rules.knocks_out(knockouts[at], record)
  require every earlier in knockouts[..at] {
    record.has(earlier.field) and not rules.knocks_out(earlier, record)
  }

  claim if card.bounds(record) returns bounds { bounds.grades == [knockouts[at].grade] }

  if card.bounds(record) returns bounds {
    prove every name in bounds.grades { name == knockouts[at].grade }
    prove bounds.grades.has(knockouts[at].grade)
    prove bounds.grades.size == 1
  }
}

// A finished record's bounds are just its score and its grade.
pub proof fn finished_bounds_are_exact(card: Card, record: Record) {
  claim if card.bounds(record) returns bounds and card.rate(record) returns rating {
    bounds.lowest == rating.score
      and bounds.highest == rating.score
      and bounds.grades == [rating.grade]
  }

  if card.bounds(record) returns bounds and card.rate(record) returns rating {
    prove every section in card.definition.sections {
      rules.section_extreme(section, record, false)
          == section.weight.units * rules.section_points(section, record)
        and rules.section_extreme(section, record, true)
          == section.weight.units * rules.section_points(section, record)
    }

    prove every name in bounds.grades { name == rating.grade }
    bounds_hold(card, record, record)
    prove bounds.grades.size == 1
  }
}

// A record that has bounds can always be rated, once `finish` has marked the rest as missing.
pub proof fn finished_record_is_rated(card: Card, partial: Record) {
  claim if card.bounds(partial) returns _ and card.finish(partial) returns finished {
    extends(finished, partial)
      and rules.is_finished(card.definition, finished)
      and rules.has_valid_values(card.definition, finished)
  }
}
