// A small card whose knockouts take part of its bands, and apply to a missing value.

import scorecard {
  Band, Characteristic, Condition, Definition, Grade, Knockout, Range, Record, Section, Value,
}
import ./parts { knockout }

pub fn definition() -> Definition {
  on_time = Characteristic {
    field: "on_time",
    reason: "Too many late deliveries",
    bands: [
      Band("poor", :range(Range { at_least: 0.0, below: 80.0 }), 0),
      Band("good", :range(Range { at_least: 80.0, at_most: 100.0 }), 30),
    ],
    if_missing: 10,
  }

  country = Characteristic {
    field: "country",
    reason: "Too far away",
    bands: [Band("far", :one_of(["US"]), 0), Band("near", :one_of(["KP", "DE", "IR"]), 10)],
    if_missing: 0,
  }

  sanctions = knockout("country", :one_of(["KP", "IR"]), "On a sanctions list")
  Definition {
    sections: [Section { name: "Supply", characteristics: [on_time, country] }],
    knockouts: [
      knockout("on_time", :range(Range { below: 50.0 }), "Chronic lateness"),
      Knockout { ..sanctions, if_missing: true },
    ],
    grades: [Grade { name: "A", at_least: 40 }, Grade { name: "B", at_least: 10 }],
    lowest_grade: "C",
  }
}

// The same card, with other conditions for the bands of `country`.
pub fn with_countries(take far: Condition, take near: Condition) -> Definition {
  var made = definition()
  made.sections[0].characteristics[1].bands = [Band("far", far, 0), Band("near", near, 10)]
  made
}

// A record that scores 40 for an A.
const answers: List<(Text, Value)> = [("on_time", :number(90.0)), ("country", :text("DE"))]

pub fn record(changes: [(Text, Value)]) -> Record { Record.of_pairs(answers + changes) }
