// The parts that the tests' cards share. It isn't a .tests file, so that scripts can import it too.

import scorecard { Band, Characteristic, Condition, Knockout, Range, Section, Weight }

// It forces an F, and lets a missing value through.
pub fn knockout(field: Str, take when: Condition, reason: Str = "Out") -> Knockout {
  Knockout { field, when, if_missing: false, grade: "F", reason }
}

pub fn banning(field: Str, take texts: List<Text>) -> Knockout { knockout(field, :one_of(texts)) }

// Its best bands add up to 60, which is 10 over its cap.
pub fn delivery(weight: Weight) -> Section {
  on_time = Characteristic {
    field: "on_time",
    reason: "Late deliveries",
    bands: [
      Band("poor", :range(Range { at_least: 0.0, below: 80.0 }), 0),
      Band("fair", :range(Range { at_least: 80.0, below: 95.0 }), 25),
      Band("good", :range(Range { at_least: 95.0, at_most: 100.0 }), 40),
    ],
    if_missing: 10,
  }

  tracking = Characteristic {
    field: "tracking",
    reason: "No tracking",
    bands: [Band("tracked", :flag(true), 20), Band("untracked", :flag(false), 0)],
    if_missing: 0,
  }

  Section { name: "Delivery", weight, cap: 50, characteristics: [on_time, tracking] }
}
