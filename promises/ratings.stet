// What a rating promises. The rules are numbered as in NOTES.md.

part of proved

// Rule 2. A missing value is listed with the card's points for a missing value, whatever its bands
// are.
pub proof fn missing_gets_its_own_points(
  card: Card,
  record: Record,
  section: Section,
  characteristic: Characteristic,
) {
  require any each in card.definition.sections { identical(each, section) }
  require any each in section.characteristics { identical(each, characteristic) }
  require record.get(characteristic.field) is some(:missing)
  claim if card.rate(record) returns rating {
    any line in rating.contributions {
      line.field == characteristic.field
        and line.band is none
        and line.points == characteristic.if_missing
    }
  }

  if card.rate(record) returns rating {
    is_listed(rating.contributions, card.definition.sections, record, section, characteristic)
  }
}

// Rule 4. No loss blames a characteristic that earned its baseline, or for more than it fell short,
// or for points that its section's cap would have taken anyway.
pub proof fn no_false_blame(card: Card, record: Record) {
  claim if card.rate(record) returns rating {
    every reason in rating.reasons {
      if reason is :loss(loss) {
        any section in card.definition.sections { is_fair(rules.loss_line(loss), section, record) }
      }
    }
  }

  sections = card.definition.sections
  losses_are_fair(sections, record)
  if card.rate(record) returns rating {
    listed = rules.losses_among(rating.reasons)
    prove is_permutation(listed, rules.losses(sections, record))
    prove every line in listed {
      any section in sections { is_fair(line, section, record) }
    }

    prove every reason in rating.reasons {
      if reason is :loss(loss) { listed.has(rules.loss_line(loss)) }
    }
  }
}

pub spec fn is_fair(loss: LossLine, section: Section, record: Record) -> Bool {
  weight = section.weight.units
  loss.section == section.name
    and (any each in section.characteristics {
      loss.field == each.field
        and loss.reason == rules.loss_wording(each, record)
        and 0 < loss.units <= weight * (rules.baseline(each) - rules.earned(each, record))
    })
    and if section.cap is some(cap) {
      loss.units <= weight * (cap - rules.section_points(section, record))
    }
}

// Rule 4. If reaching some baselines would raise a record's score, it's given a loss as a reason.
pub proof fn no_silent_loss(card: Card, record: Record, better: Record) {
  require every section in card.definition.sections {
    stays_within_baselines(section, record, better)
  }

  claim if card.rate(record) returns rating
      and card.rate(better) returns raised
      and raised.score > rating.score {
    any reason in rating.reasons { reason is :loss(_) }
  }

  sections = card.definition.sections
  if card.rate(record) returns rating
      and every reason in rating.reasons { reason is not :loss(_) } {
    prove rules.losses(sections, record).size == 0
    prove every section in sections { rules.section_losses(section, record).size == 0 }
    prove every section in sections {
      section.weight.units * rules.section_points(section, better)
        <= section.weight.units * rules.section_points(section, record)
    } by {
      nothing_to_gain(section, record, better)
    }
  }
}

// Where `better` earns more than `record`, it earns no more than the baseline.
pub spec fn stays_within_baselines(section: Section, record: Record, better: Record) -> Bool {
  every each in section.characteristics {
    rules.earned(each, better) <= max(rules.earned(each, record), rules.baseline(each))
  }
}

// Rule 6. What's listed under a section's name adds up to what the section counts for, which is
// within its cap and its floor.
pub proof fn listed_section_keeps_its_limits(card: Card, record: Record, at: Int) {
  require 0 <= at < card.definition.sections.size

  spec section = card.definition.sections[at]
  claim if card.rate(record) returns rating {
    points = listed_points(rating, section.name)
    points == rules.section_points(section, record)
      and (section.floor else points) <= points <= (section.cap else points)
      and listed_units(rating, section.name) == section.weight.units * points
  }

  sections = card.definition.sections
  prove sections.all_distinct(each => each.name)
  only_its_own_lines(sections, record, section.name)
  only_one(sections, at)
  prove identical(
    rules.lines(sections, record).filter(line => line.section == section.name),
    rules.section_lines(section, record),
  )
  prove rules.adjustments(sections, record).filter(line => line.section == section.name)
    == rules.section_adjustments(section, record)
  if card.rate(record) returns rating {
    sums_go_by_lines(rating.contributions, rating.adjustments, section.name)
    section_lines_add_up(section, record)
  }
}

pub spec fn listed_points(rating: Rating, section: Text) -> Int {
  rating.contributions.filter(line => line.section == section).sum(line => line.points)
    + rating.adjustments.filter(line => line.section == section).sum(line => line.points)
}

pub spec fn listed_units(rating: Rating, section: Text) -> Int {
  rating.contributions.filter(line => line.section == section).sum(line => line.weighted.units)
    + rating.adjustments.filter(line => line.section == section).sum(line => line.weighted.units)
}

// Rule 7. A value is listed with the label and points of any band that it's in, and not only of the
// first.
pub proof fn value_gets_its_band(
  card: Card,
  record: Record,
  section: Section,
  characteristic: Characteristic,
  band: Band,
) {
  require any each in card.definition.sections { identical(each, section) }
  require any each in section.characteristics { identical(each, characteristic) }
  require any each in characteristic.bands { identical(each, band) }
  require record.get(characteristic.field) is some(value) and rules.meets(value, band.when)
  claim if card.rate(record) returns rating {
    any line in rating.contributions {
      line.field == characteristic.field and line.band == band.label and line.points == band.points
    }
  }

  prove rules.are_separate(characteristic.bands)

  if card.rate(record) returns rating {
    is_listed(rating.contributions, card.definition.sections, record, section, characteristic)
  }
}

// Rule 8. A blank gets no score and no bounds, unless a band or a knockout on its field has that
// very text.
pub proof fn blank_gets_nothing(card: Card, record: Record, field: Text, text: Text) {
  require rules.is_used(field, card.definition)
  require record.get(field) is some(:text(given)) and given == text and text.is_blank()
  claim if card.rate(record) returns _ or card.bounds(record) returns _ {
    (any section in card.definition.sections {
      any each in section.characteristics {
        each.field == field and any band in each.bands {
          band.when is :one_of(texts) | :none_of(texts) and texts.has(text)
        }
      }
    })
      or any knockout in card.definition.knockouts {
        knockout.field == field
          and knockout.when is some(:one_of(texts)) | some(:none_of(texts))
          and texts.has(text)
      }
  }
}

// Rule 9. A knockout's reason has only the record's own value, and the card's own names and
// wording, or that there's no value.
pub proof fn reason_gives_no_list_away(card: Card, record: Record) {
  claim if card.rate(record) returns rating {
    every reason in rating.reasons {
      if reason is :knockout(shown) {
        any knockout in card.definition.knockouts {
          record.get(knockout.field) is some(value)
            and shown.field == knockout.field
            and identical(shown.value, value)
            and shown.grade == knockout.grade
            and shown.reason == rules.knockout_wording(knockout, record)
        }
      }
    }
  }

  if card.rate(record) returns rating {
    listed = rules.knockouts_among(rating.reasons)
    prove every shown in listed {
      any knockout in card.definition.knockouts {
        rules.knocks_out(knockout, record)
          and identical(rules.knockout_line(shown), rules.as_applied(knockout, record))
      }
    }

    prove every reason in rating.reasons {
      if reason is :knockout(shown) {
        any each in listed { identical(each, shown) }
      }
    }
  }
}

// Rule 17. A reason about a missing value says only that there's no value, unless its words were
// written for a missing value alone.
pub proof fn missing_value_is_not_called_bad(card: Card, record: Record) {
  claim if card.rate(record) returns rating {
    every reason in rating.reasons {
      if reason is :loss(loss) and record.get(loss.field) is some(:missing) {
        loss.reason == "No value for {loss.field}"
      }
    }
  }

  claim if card.rate(record) returns rating {
    every reason in rating.reasons {
      if reason is :knockout(shown) and record.get(shown.field) is some(:missing) {
        shown.reason == "No value for {shown.field}" or any knockout in card.definition.knockouts {
          knockout.field == shown.field
            and knockout.when is none
            and knockout.reason == shown.reason
        }
      }
    }
  }

  no_false_blame(card, record)
  reason_gives_no_list_away(card, record)
}

// A score earns the grade with the highest cutoff that it reaches.
pub proof fn score_gets_its_best_grade(card: Card, record: Record, grade: Grade) {
  require card.definition.grades.has(grade)
  claim if card.rate(record) returns rating
      and grade.at_least <= rating.score
      and every other in card.definition.grades {
        other.at_least <= grade.at_least or rating.score < other.at_least
      } {
    rating.grade_by_points == grade.name
  }
}
