// The card for examples of plans and aims. It has middle bands for a step to be eased to, and a
// floor under which one step alone gains nothing.

import scorecard {
  Band, Card, Characteristic, Definition, Grade, Knockout, Range, Record, Section, Value,
}
import ./parts

pub fn card() -> Card { Card(definition()) }

// A record that scores 107.5 for an A.
const answers: List<(Text, Value)> = [
  ("on_time", :number(91.5)),
  ("tracking", :flag(true)),
  ("audit", :text("gold")),
  ("defects", :number(0.2)),
  ("country", :text("DE")),
]

pub fn record(changes: [(Text, Value)]) -> Record { Record.of_pairs(answers + changes) }

pub fn definition() -> Definition {
  country = Knockout {
    field: "country",
    when: :one_of(["KP", "IR"]),
    if_missing: true,
    grade: "Barred",
    reason: "Country not cleared",
  }

  Definition {
    sections: [parts.delivery(1.5), quality()],
    knockouts: [country, hold(Range { below: 50.0 }, "Chronic lateness")],
    grades: [Grade { name: "A", at_least: 85 }, Grade { name: "B", at_least: 60 }],
    lowest_grade: "C",
  }
}

pub fn hold(on_time: Range, reason: Str) -> Knockout {
  Knockout { field: "on_time", when: :range(on_time), if_missing: false, grade: "Hold", reason }
}

fn quality() -> Section {
  audit = Characteristic {
    field: "audit",
    reason: "No clean audit",
    bands: [
      Band("clean", :one_of(["gold"]), 25),
      Band("findings", :one_of(["bronze"]), 10),
      Band("failed", :one_of(["failed"]), -30),
    ],
    if_missing: 5,
  }

  defects = Characteristic {
    field: "defects",
    reason: "Defects",
    bands: [
      Band("low", :range(Range { below: 1.0 }), 15),
      Band("high", :range(Range { at_least: 1.0 }), -25),
    ],
    if_missing: 0,
  }

  Section { name: "Quality", floor: 0, characteristics: [audit, defects] }
}
