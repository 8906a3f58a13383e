import scorecard { Bounds, Record, Value }
import ./examples/rating_card

fn bounds(answers: [(Text, Value)]) -> Bounds {
  rating_card.card().bounds(Record.of_pairs(answers))
}

test "an empty record has the card's whole range, within its caps and floors" {
  expect bounds([]) == Bounds {
    lowest: -10,
    highest: 92.5,
    grades: ["Barred", "C", "A", "B"],
    unanswered: ["on_time", "tracking", "audit", "recalls", "sanctioned"],
  }
}

test "a missing value is settled, and an unanswered one isn't" {
  known = bounds([("on_time", :missing)])
  expect known.lowest == 2.5 and known.highest == 67.5
  expect not known.unanswered.has("on_time")
}

test "the grade can be settled before the score is" {
  known = bounds([
    ("on_time", :number(99.0)),
    ("audit", :text("gold")),
    ("recalls", :number(0.0)),
    ("sanctioned", :flag(false)),
  ])

  expect known == Bounds { lowest: 80, highest: 92.5, grades: ["A"], unanswered: ["tracking"] }
}

test "a knockout settles the grade, unless an earlier one is unanswered" {
  expect bounds([("sanctioned", :flag(true))]).grades == ["Barred"]
  expect bounds([("recalls", :number(5.0))]).grades == ["Barred", "C"]
}

test "a finished record's bounds are its score" {
  expect rating_card.card().bounds(rating_card.record([]))
    == Bounds { lowest: 92.5, highest: 92.5, grades: ["A"], unanswered: [] }
}

test "a record with a bad value gets no bounds" {
  expect bounds([("on_time", :number(140.0))]) fails :no_band("on_time")
}
