// Says what's already known about a record that has unanswered fields.

import json { Json }
import ./card_index { IndexedCard }
import ./definitions { Characteristic, Score, Section }
import ./headroom
import ./records { Record }
import ./rules

pub data Bounds is Json {
  // Some way of finishing the record reaches each of these. A field may turn out to be missing.
  lowest: Score,
  highest: Score,
  // The final grade is one of these, though not every one need be within reach. The grades that
  // knockouts could force come first, and then those that points could earn, from the best down.
  grades: List<Text>,
  unanswered: List<Text>,
}

// The record's values have to be checked.
pub fn of_record(card: IndexedCard, record: Record) -> Bounds {
  proved require rules.has_valid_values(card.definition, record)

  lowest = score_with(card, record, :worst)
  highest = score_with(card, record, :best)
  Bounds {
    lowest,
    highest,
    grades: possible_grades(card, record, lowest, highest),
    unanswered: records.unanswered(card, record),
  }
}

// Which answer to assume for each unanswered field. No weight is negative and a cap keeps sums in
// order, so the extreme answers give the extreme scores.
type Assumption = worst | best

fn score_with(card: IndexedCard, record: Record, assumption: Assumption) -> Score {
  proved require rules.has_valid_values(card.definition, record)
  claim never panics
  claim result.units == card.definition.sections.sum(
    section => rules.section_extreme(section, record, assumption == :best)
  )

  var score: Score = 0
  for at, section in card.definition.sections {
    invariant headroom.is_within(score.units, card.definition.sections[..at].sum(headroom.room))

    proof headroom.extreme_fits(section, record, assumption == :best)
    score += section_score_with(section, card, record, assumption)
  }

  score
}

fn section_score_with(
  section: Section,
  card: IndexedCard,
  record: Record,
  assumption: Assumption,
) -> Score {
  proved require every each in section.characteristics { card.has_bands(each) }
  proved require headroom.section_fits(section)
  proved require every each in section.characteristics {
    if record.get(each.field) is some(value) { rules.points(each, value) is not none }
  }

  claim never panics
  claim result.units == rules.section_extreme(section, record, assumption == :best)

  proof headroom.extreme_fits(section, record, assumption == :best)
  earned = section.characteristics.sum(each => points_with(each, card, record, assumption))
  prove earned
    == section.characteristics.sum(each => rules.extreme(each, record, assumption == :best))
  section.weight * section.capped(earned)
}

fn points_with(
  characteristic: Characteristic,
  card: IndexedCard,
  record: Record,
  assumption: Assumption,
) -> Int {
  proved require card.has_bands(characteristic), characteristic.bands.size > 0
  proved require if record.get(characteristic.field) is some(given) {
    rules.points(characteristic, given) is not none
  }

  claim never panics
  claim result == rules.extreme(characteristic, record, assumption == :best)

  if record.get(characteristic.field) is some(value) {
    return card.points_for(characteristic, value) else panic("the value has a band")
  }

  match assumption {
    :worst => characteristic.least_points()
    :best => characteristic.most_points()
  }
}

fn possible_grades(card: IndexedCard, record: Record, lowest: Score, highest: Score) -> List<Text> {
  spec definition = card.definition

  claim rules.has_forced_grades(result, definition.knockouts, record)
  claim if rules.none_knocks_out(definition.knockouts, record) {
    rules.has_earned_grades(result, definition, lowest, highest)
  }

  claim every name in result { rules.is_open(name, definition, record, lowest, highest) }

  claim result.all_distinct(name => name)

  var grades = Set<Text>()
  for at, knockout in card.definition.knockouts {
    invariant rules.none_knocks_out(definition.knockouts[..at], record)
    invariant every done in definition.knockouts[..at] {
      record.has(done.field) or grades.has(done.grade)
    }

    if not record.has(knockout.field) {
      grades.add(knockout.grade)
    } else if card.knocks_out(at, record) {
      // Nothing after this knockout can decide the grade.
      grades.add(knockout.grade)
      return grades.keys()
    }
  }

  for at, grade in card.definition.grades {
    invariant every knockout in definition.knockouts {
      record.has(knockout.field) or grades.has(knockout.grade)
    }

    invariant every name in grades { rules.is_open(name, definition, record, lowest, highest) }

    invariant every done in definition.grades[..at] {
      if lowest < done.at_least <= highest { grades.has(done.name) }
    }

    if lowest < grade.at_least <= highest { grades.add(grade.name) }
  }

  grades.add(card.definition.grade_for(lowest))
  grades.keys()
}
