// Says what's already known about a record that has unanswered fields.

import ./definitions { Characteristic, Definition, Score, Section }
import ./records { Record }

pub data Bounds {
  // Some way of finishing the record reaches each of these. A field may turn out to be missing.
  lowest: Score,
  highest: Score,
  // The final grade is one of these, though not every one need be within reach. The grades that
  // knockouts could force come first, and then those that points could earn, from the best down.
  grades: List<Text>,
  unanswered: List<Text>,
}

// The record's values have to be checked.
pub fn of_record(definition: Definition, record: Record) -> Bounds {
  lowest = score_with(definition, record, :worst)
  highest = score_with(definition, record, :best)
  Bounds {
    lowest,
    highest,
    grades: possible_grades(definition, record, lowest, highest),
    unanswered: records.unanswered(definition, record),
  }
}

// Which answer to assume for each unanswered field. No weight is negative and a cap keeps sums in
// order, so the extreme answers give the extreme scores.
type Assumption = worst | best

fn score_with(definition: Definition, record: Record, assumption: Assumption) -> Score {
  definition.sections.sum(section => section_score_with(section, record, assumption))
}

fn section_score_with(section: Section, record: Record, assumption: Assumption) -> Score {
  earned = section.characteristics.sum(each => points_with(each, record, assumption))
  section.weight * section.capped(earned)
}

fn points_with(characteristic: Characteristic, record: Record, assumption: Assumption) -> Int {
  if record.get(characteristic.field) is some(value) {
    return characteristic.points_for(value) else panic("the value has a band")
  }

  match assumption {
    :worst => characteristic.least_points()
    :best => characteristic.most_points()
  }
}

fn possible_grades(
  definition: Definition,
  record: Record,
  lowest: Score,
  highest: Score,
) -> List<Text> {
  var grades = List<Text>()
  for knockout in definition.knockouts {
    if not record.has(knockout.field) {
      grades.push_unique(knockout.grade)
    } else if records.is_knocked_out(knockout, record) {
      // Nothing after this knockout can decide the grade.
      grades.push_unique(knockout.grade)
      return grades
    }
  }

  for grade in definition.grades {
    if lowest < grade.at_least <= highest { grades.push_unique(grade.name) }
  }

  grades.push_unique(definition.grade_for(lowest))
  grades
}
