// The card that the examples of plans share.

import scorecard {
  Band, Card, Characteristic, Definition, Grade, Knockout, Range, Record, Section, Value,
}

pub fn card() -> Card { Card(definition()) }

// A record that scores 107.5 for an A, with some of its values changed.
pub fn record(changes: [(Text, Value)]) -> Record {
  var values = Record()
  values["on_time"] = :number(91.5)
  values["tracking"] = :flag(true)
  values["audit"] = :text("gold")
  values["defects"] = :number(0.2)
  values["country"] = :text("DE")
  for (field, value) in changes { values[field] = value }
  values
}

pub fn definition() -> Definition {
  country = Knockout {
    field: "country",
    when: :one_of(["KP", "IR"]),
    if_missing: true,
    grade: "Barred",
    reason: "Country not cleared",
  }

  Definition {
    sections: [delivery(), quality()],
    knockouts: [country, hold(Range { below: 50.0 }, "Chronic lateness")],
    grades: [Grade { name: "A", at_least: 85 }, Grade { name: "B", at_least: 60 }],
    lowest_grade: "C",
  }
}

pub fn hold(on_time: Range, reason: Str) -> Knockout {
  Knockout { field: "on_time", when: :range(on_time), if_missing: false, grade: "Hold", reason }
}

fn delivery() -> Section {
  on_time = Characteristic {
    field: "on_time",
    reason: "Late deliveries",
    bands: [
      Band("poor", :range(Range { at_least: 0.0, below: 80.0 }), 0),
      Band("fair", :range(Range { at_least: 80.0, below: 95.0 }), 25),
      Band("good", :range(Range { at_least: 95.0, at_most: 100.0 }), 40),
    ],
    if_missing: 10,
  }

  tracking = Characteristic {
    field: "tracking",
    reason: "No tracking",
    bands: [Band("tracked", :flag(true), 20), Band("untracked", :flag(false), 0)],
    if_missing: 0,
  }

  Section { name: "Delivery", weight: 1.5, cap: 50, characteristics: [on_time, tracking] }
}

fn quality() -> Section {
  audit = Characteristic {
    field: "audit",
    reason: "No clean audit",
    bands: [
      Band("clean", :one_of(["gold"]), 25),
      Band("findings", :one_of(["bronze"]), 10),
      Band("failed", :one_of(["failed"]), -30),
    ],
    if_missing: 5,
  }

  defects = Characteristic {
    field: "defects",
    reason: "Defects",
    bands: [
      Band("low", :range(Range { below: 1.0 }), 15),
      Band("high", :range(Range { at_least: 1.0 }), -25),
    ],
    if_missing: 0,
  }

  Section { name: "Quality", floor: 0, characteristics: [audit, defects] }
}
