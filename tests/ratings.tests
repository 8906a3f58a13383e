import scorecard { Adjustment, Card, Contribution, Definition, Rating, Record, Value }
import ./examples/rating_card

fn rate(changes: [(Text, Value)]) -> Rating { rating_card.card().rate(rating_card.record(changes)) }

test "points are weighted without rounding" {
  rating = rate([("on_time", :number(80.0))])
  expect rating.contributions.map(line => line.weighted) == [31.25, 25, 20, 10]
  expect rating.score == 86.25 and rating.adjustments.is_empty()
  expect rating.contributions[0] == Contribution {
    section: "Delivery",
    field: "on_time",
    value: :number(80.0),
    band: "fair",
    points: 25,
    weighted: 31.25,
  }
}

test "a cap applies before the weight, and is listed" {
  rating = rate([])
  expect rating.adjustments == [Adjustment { section: "Delivery", points: -10, weighted: -12.5 }]
  expect rating.score == 92.5
}

test "a floor limits what a section takes away" {
  rating = rate([("tracking", :flag(false)), ("audit", :text("failed")), ("recalls", :number(2.0))])
  expect rating.adjustments == [Adjustment { section: "Standing", points: 20, weighted: 20 }]
  expect rating.score == 40 and rating.grade == "C"
}

test "a missing value gets its own points, and not those of zero" {
  missing = rate([("recalls", :missing)]).contributions[3]
  expect missing.points == -5 and missing.band is none
  expect rate([("recalls", :number(0.0))]).contributions[3].points == 10
}

test "a score on a cutoff gets that grade" {
  on_cutoff = rate([("tracking", :flag(false))])
  expect on_cutoff.score == 80 and on_cutoff.grade == "A"

  var stricter = rating_card.definition()
  stricter.grades[0].at_least = 80.0001
  expect Card(stricter).rate(rating_card.record([("tracking", :flag(false))])).grade == "B"
}

test "a value that the card can't place is refused" {
  expect rate([("on_time", :number(each(-999.0, 100.5)))]) fails :no_band("on_time")
  expect rate([("recalls", :number(0.5))]) fails :no_band("recalls")
  expect rate([("audit", :text("Gold"))]) fails :no_band("audit")
  expect rate([("audit", :text(""))]) fails :blank("audit")
  expect rate([("on_time", :text("99"))]) fails :wrong_kind("on_time", :number)
  expect rate([("recalls", :number(each(F64.nan(), F64.infinity())))]) fails :not_finite("recalls")
}

fn refusal(record: Record) -> Text {
  _ = rating_card.card().rate(record) catch e { return "{e}" }
  "accepted"
}

test "a refusal names the field, and never its value" {
  expect refusal(Record()) == "on_time has no value, and isn't marked as missing"
  expect refusal(rating_card.record([("audit", :text("secret"))]))
    == "no band of audit has its value"
  expect refusal(rating_card.record([("recalls", :text("secret"))]))
    == "recalls has to be a number value"
  expect refusal(rating_card.record([("recalls", :number(F64.nan()))]))
    == "recalls isn't a finite number"
}

test "a misspelled field isn't taken for a missing value" {
  var record = rating_card.record([("audti", :text("failed"))])
  _ = record.swap_remove("audit")
  expect rating_card.card().rate(record) fails :unanswered("audit")
}

test "finish marks what's unanswered as missing, and keeps the rest" {
  card = rating_card.card()
  record = card.finish(Record.of_pairs([("tracking", :flag(true)), ("name", :text("Acme"))]))
  expect record.get("name") == :text("Acme")
  expect card.rate(record).contributions.map(line => line.points) == [10, 20, 5, -5]
}

test "an empty card scores zero" {
  rating = Card(Definition { sections: [], grades: [], lowest_grade: "none" }).rate(Record())
  expect rating.score == 0 and rating.grade == "none"
}
