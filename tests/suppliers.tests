// The card that the example tests share.

import scorecard {
  Band, Card, Characteristic, Definition, Grade, Knockout, Range, Record, Section, Value,
}

pub fn card() -> Card { Card(definition()) }

// The best record, with some of its values changed.
pub fn record(changes: [(Text, Value)]) -> Record {
  var values = Record()
  values["on_time"] = :number(99.0)
  values["tracking"] = :flag(true)
  values["audit"] = :text("gold")
  values["recalls"] = :number(0.0)
  values["sanctioned"] = :flag(false)
  for (field, value) in changes { values[field] = value }
  values
}

pub fn definition() -> Definition {
  Definition {
    sections: [delivery(), standing()],
    knockouts: [
      Knockout {
        field: "sanctioned",
        when: :flag(true),
        if_missing: true,
        grade: "Barred",
        reason: "Not cleared of sanctions",
      },
      Knockout {
        field: "recalls",
        when: :range(Range { at_least: 3.0 }),
        if_missing: false,
        grade: "C",
        reason: "Three or more recalls",
      },
    ],
    grades: [Grade { name: "A", at_least: 80 }, Grade { name: "B", at_least: 50 }],
    lowest_grade: "C",
  }
}

// Its best bands add up to 60, which is 10 over its cap.
fn delivery() -> Section {
  on_time = Characteristic {
    field: "on_time",
    reason: "Late deliveries",
    bands: [
      Band("poor", :range(Range { at_least: 0.0, below: 80.0 }), 0),
      Band("fair", :range(Range { at_least: 80.0, below: 95.0 }), 25),
      Band("good", :range(Range { at_least: 95.0, at_most: 100.0 }), 40),
    ],
    if_missing: 10,
  }

  tracking = Characteristic {
    field: "tracking",
    reason: "No tracking",
    bands: [Band("yes", :flag(true), 20), Band("no", :flag(false), 0)],
    if_missing: 0,
  }

  Section { name: "Delivery", weight: 1.25, cap: 50, characteristics: [on_time, tracking] }
}

// Its worst bands add up to -30, which is 20 under its floor.
fn standing() -> Section {
  audit = Characteristic {
    field: "audit",
    reason: "No clean audit",
    bands: [
      Band("passed", :one_of(["gold", "silver"]), 20),
      Band("failed", :one_of(["failed"]), -10),
    ],
    if_missing: 5,
  }

  recalls = Characteristic {
    field: "recalls",
    reason: "Recalls",
    bands: [
      Band("none", :range(Range { at_least: 0.0, at_most: 0.0 }), 10),
      Band("some", :range(Range { at_least: 1.0 }), -20),
    ],
    if_missing: -5,
  }

  Section { name: "Standing", floor: -10, characteristics: [audit, recalls] }
}
