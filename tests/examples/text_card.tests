// A small card of texts, which the tests of blanks and of knockouts' reasons share.

import scorecard { Band, Characteristic, Definition, Grade, Knockout, Record, Section, Value }

pub fn definition() -> Definition {
  cert = Characteristic {
    field: "cert",
    reason: "No certificate",
    bands: [Band("lacking", :one_of(["none"]), 0), Band("held", :none_of(["none"]), 20)],
    if_missing: 0,
  }

  Definition {
    sections: [Section { name: "Quality", characteristics: [cert] }],
    knockouts: [
      Knockout {
        field: "country",
        when: :one_of(["KP", "IR"]),
        if_missing: true,
        grade: "Barred",
        reason: "Country not cleared",
      },
      Knockout { field: "tax_id", if_missing: true, grade: "Hold", reason: "No tax number" },
    ],
    grades: [Grade { name: "A", at_least: 20 }],
    lowest_grade: "B",
  }
}

// A record that scores 20 for an A.
const answers: List<(Text, Value)> = [
  ("cert", :text("ISO 9001")),
  ("country", :text("DE")),
  ("tax_id", :text("123")),
]

pub fn record(changes: [(Text, Value)]) -> Record { Record.of_pairs(answers + changes) }
