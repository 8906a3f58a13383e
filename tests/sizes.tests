// Cards that list as many texts as real lists of domains or postcodes have. The work has to grow
// with the card's size, since comparing every pair would run past a test's time limit.

import scorecard { Band, Card, Characteristic, Definition, Knockout, Record, Section }

const count = 120_000

fn domains(from: Int, size: Int) -> List<Text> {
  List.filled_by(size, at => "{(from + at).zero_pad(6)}.example")
}

fn definition(take bands: List<Band>, take knockouts: List<Knockout> = []) -> Definition {
  domain = Characteristic { field: "domain", reason: "Poor domain", bands, if_missing: 0 }
  sections: List<Section> = [Section { name: "Fit", characteristics: [domain] }]
  Definition { sections, knockouts, grades: [], lowest_grade: "C" }
}

fn banning(take texts: List<Text>) -> Knockout {
  Knockout {
    field: "domain",
    when: :one_of(texts),
    if_missing: false,
    grade: "F",
    reason: "Banned",
  }
}

fn record(domain: Str) -> Record { Record.of_pairs([("domain", :text(domain))]) }

test "a knockout can list all the texts of a long band" {
  listed = domains(0, count)
  bands: List<Band> = [Band("listed", :one_of(listed), 0), Band("other", :none_of(listed), 5)]
  card = Card(definition(bands, [banning(listed)]))
  expect card.rate(record("119999.example")).grade == "F"
  expect card.rate(record("120000.example")).score == 5
}
