// Rates two suppliers, and gives the bounds for one that hasn't finished its questionnaire.

import scorecard { Band, Card, Characteristic, Definition, Grade, Knockout, Range, Record, Section }

fn delivery() -> Section {
  on_time = Characteristic {
    field: "on_time_percent",
    reason: "Too many late deliveries",
    bands: [
      Band("poor", :range(Range { at_least: 0.0, below: 80.0 }), 0),
      Band("fair", :range(Range { at_least: 80.0, below: 95.0 }), 25),
      Band("good", :range(Range { at_least: 95.0, at_most: 100.0 }), 40),
    ],
    if_missing: 10,
  }

  tracking = Characteristic {
    field: "has_tracking",
    reason: "Shipments can't be tracked",
    bands: [Band("tracked", :flag(true), 20), Band("untracked", :flag(false), 0)],
    if_missing: 0,
  }

  Section { name: "Delivery", weight: 1.5, cap: 50, characteristics: [on_time, tracking] }
}

fn quality() -> Section {
  audit = Characteristic {
    field: "audit",
    reason: "No clean audit",
    bands: [
      Band("clean", :one_of(["gold", "silver"]), 25),
      Band("findings", :one_of(["bronze"]), 10),
      Band("failed", :one_of(["failed"]), -10),
    ],
    if_missing: 5,
  }

  Section { name: "Quality", characteristics: [audit] }
}

fn supplier_card() -> Card {
  sanctions = Knockout {
    field: "is_sanctioned",
    when: :flag(true),
    if_missing: true,
    grade: "Barred",
    reason: "Not cleared of sanctions",
  }

  Card(Definition {
    sections: [delivery(), quality()],
    knockouts: [sanctions],
    grades: [Grade { name: "A", at_least: 85 }, Grade { name: "B", at_least: 60 }],
    lowest_grade: "C",
  })
}

fn main() {
  card = supplier_card()

  acme = Record.of_pairs([
    ("on_time_percent", :number(91.5)),
    ("has_tracking", :flag(true)),
    ("audit", :missing),
    ("is_sanctioned", :flag(false)),
  ])
  Console.print("Acme: {card.rate(acme).statement()}")

  bolt = Record.of_pairs([
    ("on_time_percent", :number(99.0)),
    ("has_tracking", :flag(true)),
    ("audit", :text("bronze")),
    ("is_sanctioned", :flag(true)),
  ])
  Console.print("Bolt: {card.rate(bolt).statement()}")

  cog = Record.of_pairs([("on_time_percent", :number(97.0)), ("is_sanctioned", :flag(false))])
  bounds = card.bounds(cog)
  Console.print("Cog has yet to answer {bounds.unanswered.join(" and ")}.")
  Console.print(
    "It will score {bounds.lowest} to {bounds.highest}, for a grade of {bounds.grades.join(" or ")}."
  )
}
