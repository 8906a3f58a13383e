// A card with 1,000 characteristics has to get its plan within a second. A test's clock is
// simulated, so this is a script.

import scorecard {
  Band, Card, Characteristic, Definition, Grade, Range, Record, Score, Section, Value,
}
import ../tests/examples/parts { knockout }
import ./support/timing { is_in_time }

const count = 1000
const band_count = 50

// Its best band earns from 49 to 343 points, and its worst earns none.
fn characteristic(number: Int) -> Characteristic {
  bands = List.filled_by(band_count, at => {
    range = Range { at_least: F64(at), below: F64(at + 1) }
    Band("band {at}", :range(range), at * (1 + number % 7))
  })

  Characteristic { field: "field {number}", reason: "Low", bands, if_missing: 0 }
}

// Each section starts under its floor, and each field has a knockout on part of its worst band.
fn card(section_size: Int) -> Card {
  all = List.filled_by(count, characteristic)
  sections = List.filled_by(count / section_size, at => Section {
    name: "section {at}",
    floor: 20 * section_size,
    characteristics: all[at * section_size..(at + 1) * section_size],
  })

  knockouts = all.map(each => knockout(each.field, :range(Range { below: 0.5 })))

  // This is too near the highest score to spare any step.
  at_least = Score(1) * (all.sum(each => each.bands[band_count - 1].points) - 10)
  Card(Definition {
    sections,
    knockouts,
    grades: [Grade { name: "A", at_least }],
    lowest_grade: "B",
  })
}

fn main() -> u8 {
  for section_size in [1, 2, 10, 100, count] {
    for answer in [0.0, 0.5] {
      checked = card(section_size)
      record =
        Record.of(checked.bounds(Record()).unanswered, field => (field, Value.number(answer)))

      is_planned = is_in_time("Sections of {section_size}, answers of {answer}", 1, 1s, _ => {
        advice = checked.plan(record, "A")
        advice is :plan(plan)
          and plan.steps.size == count
          and advice.statement().lines().size == count + 5
          and advice.to_json().count(`"gain"`) == count
      })

      if not is_planned { return 1 }
    }
  }

  0
}
