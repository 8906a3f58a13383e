import scorecard { Card, Definition, Loss, Score, Value }
import ./examples/rating_card

fn losses(
  changes: [(Text, Value)],
  definition: Definition = rating_card.definition(),
) -> List<(Text, Score)> {
  Card(definition).rate(rating_card.record(changes)).reasons.map(reason => {
    :loss(loss) = reason else panic("these records aren't knocked out")
    (loss.field, loss.lost)
  })
}

test "the best record has no reasons" { expect losses([]).is_empty() }

test "a reason has the card's wording" {
  rating = rating_card.card().rate(rating_card.record([("audit", :text("failed"))]))
  expect rating.reasons
    == [:loss(Loss { section: "Standing", field: "audit", reason: "No clean audit", lost: 30 })]
}

test "reasons are ranked by weighted points" {
  // Both lose 30 points before they're weighted.
  expect losses([("on_time", :number(0.0)), ("audit", :text("failed"))])
    == [("on_time", 37.5), ("audit", 30)]
  expect losses([("tracking", :flag(false)), ("recalls", :missing)])
    == [("recalls", 15), ("tracking", 12.5)]
}

test "equal losses are in the card's order" {
  expect losses([("audit", :missing), ("recalls", :missing)]) == [("audit", 15), ("recalls", 15)]
}

test "points that the cap would have taken aren't lost" {
  // on_time is 15 under its best band, but the section is only 5 under its cap.
  expect losses([("on_time", :number(90.0))]) == [("on_time", 6.25)]

  var definition = rating_card.definition()
  definition.sections[0].cap = 45
  expect losses([("on_time", :number(90.0))], definition).is_empty()
}

test "a section on its floor gives every reason, up to what the section lost" {
  var definition = rating_card.definition()
  definition.sections[1].floor = 10
  expect losses([("audit", :text("failed")), ("recalls", :number(1.0))], definition)
    == [("audit", 20), ("recalls", 20)]
}

test "only points under the baseline are lost" {
  var definition = rating_card.definition()
  definition.sections[1].characteristics[0].baseline = 5
  expect losses([("audit", each(Value.text("gold"), Value.missing))], definition).is_empty()
  expect losses([("audit", :text("failed"))], definition) == [("audit", 15)]
}

test "a section with no weight gives no reasons" {
  var definition = rating_card.definition()
  definition.sections[1].weight = 0
  expect losses([("audit", :text("failed"))], definition).is_empty()
}
