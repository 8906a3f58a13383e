// The card for examples of ratings, reasons and bounds. Its best record is over one section's cap,
// and its worst is under the other's floor.

import scorecard {
  Band, Card, Characteristic, Definition, Grade, Knockout, Range, Record, Section, Value,
}
import ./parts

pub fn card() -> Card { Card(definition()) }

// The best record.
const answers: List<(Text, Value)> = [
  ("on_time", :number(99.0)),
  ("tracking", :flag(true)),
  ("audit", :text("gold")),
  ("recalls", :number(0.0)),
  ("sanctioned", :flag(false)),
]

pub fn record(changes: [(Text, Value)]) -> Record { Record.of_pairs(answers + changes) }

pub fn definition() -> Definition {
  Definition {
    sections: [parts.delivery(1.25), standing()],
    knockouts: [
      Knockout {
        field: "sanctioned",
        when: :flag(true),
        if_missing: true,
        grade: "Barred",
        reason: "Not cleared of sanctions",
      },
      Knockout {
        field: "recalls",
        when: :range(Range { at_least: 3.0 }),
        if_missing: false,
        grade: "C",
        reason: "Three or more recalls",
      },
    ],
    grades: [Grade { name: "A", at_least: 80 }, Grade { name: "B", at_least: 50 }],
    lowest_grade: "C",
  }
}

// Its worst bands add up to -30, which is 20 under its floor.
fn standing() -> Section {
  audit = Characteristic {
    field: "audit",
    reason: "No clean audit",
    bands: [
      Band("passed", :one_of(["gold", "silver"]), 20),
      Band("failed", :one_of(["failed"]), -10),
    ],
    if_missing: 5,
  }

  recalls = Characteristic {
    field: "recalls",
    reason: "Recalls",
    bands: [
      Band("none", :range(Range { at_least: 0.0, at_most: 0.0 }), 10),
      Band("some", :range(Range { at_least: 1.0 }), -20),
    ],
    if_missing: -5,
  }

  Section { name: "Standing", floor: -10, characteristics: [audit, recalls] }
}
