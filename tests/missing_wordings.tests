// What a reason says when its value is missing.

import scorecard { Card, Knockout, OutOfReach, Rating, Value }
import ./shippers { record }

fn rate(changes: [(Text, Value)]) -> Rating { Card(shippers.definition()).rate(record(changes)) }

fn wordings(rating: Rating) -> List<Text> { rating.reasons.map(reason => reason.wording()) }

test "a loss or a knockout for a missing value says that there's no value" {
  rating = rate([("on_time", :missing), ("country", :missing)])
  expect rating.score == 10 and rating.grade == "F"
  expect rating.statement().ends_with("""
    Reasons:
    1. No value for country (knockout to F)
    2. No value for on_time (lost 20)
    3. No value for country (lost 10)

    """)

  expected: List<Text> = ["No value for country", "No value for on_time", "No value for country"]
  expect wordings(rating) == expected
  expect rating.to_json().split_text(`"reason":"`).list()[1..].map(rest => copy rest.cut('"').0)
    == expected
}

test "a bad value still gets the card's wording" {
  expect wordings(rate([("on_time", :number(60.0)), ("country", :text("KP"))]))
    == ["On a sanctions list", "Too many late deliveries"]
}

test "a plan says the same, and a knockout that's only for a missing value keeps its wording" {
  var definition = shippers.definition()
  definition.knockouts.push(Knockout {
    field: "tax_id",
    if_missing: true,
    grade: "F",
    reason: "Not registered",
  })

  card = Card(definition)
  answers = record([("country", :missing), ("tax_id", :missing)])

  :plan(plan) = card.plan(answers, "A") else panic("there's a plan")
  expect plan.steps.map(step => step.field) == ["country", "tax_id"]
  expect plan.steps.map(step => step.clears) == [["No value for country"], ["Not registered"]]

  knockouts: List<Text> = ["No value for country", "Not registered"]
  expect card.plan(answers, "A", ["country", "tax_id"])
    == :out_of_reach(OutOfReach { target: "A", knockouts, highest: 30 })
}
