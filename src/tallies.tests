import ./card_index { CardIndex }
import ./conditions { Value }
import ./definitions { Band, Characteristic, Definition }

fn worth_ten(field: Str) -> Characteristic {
  bands: List<Band> = [Band("yes", :flag(true), 10), Band("no", :flag(false), -10)]
  Characteristic { field, reason: "No", bands, if_missing: 1 }
}

test "a tally keeps each section within its cap and floor as its points change" {
  sections: List<Section> = [
    Section { name: "Capped", weight: 1.5, cap: 12, characteristics: ["a", "b"].map(worth_ten) },
    Section { name: "Floored", floor: 0, characteristics: [worth_ten("c")] },
  ]

  record = Record.of_pairs([("a", Value.flag(true)), ("b", :missing), ("c", :flag(false))])
  definition = Definition { sections, grades: [], lowest_grade: "C" }
  index = CardIndex(definition)
  var tally = Tally(IndexedCard(definition, index), record)
  expect tally.score == 16.5 and tally.score_with("b", 10) == 18

  tally.set("b", 10)
  tally.set("a", -10)
  expect tally.score == 0 and tally.score_with("c", 1) == 1

  tally.set("c", 10)
  expect tally.score == 10 and tally.section_score(0) == 0 and tally.points["a"] == -10
}
