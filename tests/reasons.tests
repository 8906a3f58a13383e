// Which reasons a rating gives, in what order and in what words.

import random
import scorecard { Card, Definition, Knockout, Loss, OutOfReach, Rating, Score, Value }
import ./examples/cut_band_card
import ./examples/rating_card
import ./helpers { wordings }
import ./random_questions { Question, random_question }

fn losses(
  changes: [(Text, Value)],
  definition: Definition = rating_card.definition(),
) -> List<(Text, Score)> {
  Card(definition).rate(rating_card.record(changes)).reasons.map(reason => {
    :loss(loss) = reason else panic("these records aren't knocked out")
    (loss.field, loss.lost)
  })
}

test "the best record has no reasons" { expect losses([]).is_empty() }

test "a reason has the card's wording" {
  rating = rating_card.card().rate(rating_card.record([("audit", :text("failed"))]))
  expect rating.reasons
    == [:loss(Loss { section: "Standing", field: "audit", reason: "No clean audit", lost: 30 })]
}

test "reasons are ranked by weighted points" {
  // Both lose 30 points before they're weighted.
  expect losses([("on_time", :number(0.0)), ("audit", :text("failed"))])
    == [("on_time", 37.5), ("audit", 30)]
  expect losses([("tracking", :flag(false)), ("recalls", :missing)])
    == [("recalls", 15), ("tracking", 12.5)]
}

test "equal losses are in the card's order" {
  expect losses([("audit", :missing), ("recalls", :missing)]) == [("audit", 15), ("recalls", 15)]
}

test "points that the cap would have taken aren't lost" {
  // on_time is 15 under its best band, but the section is only 5 under its cap.
  expect losses([("on_time", :number(90.0))]) == [("on_time", 6.25)]

  var definition = rating_card.definition()
  definition.sections[0].cap = 45
  expect losses([("on_time", :number(90.0))], definition).is_empty()
}

test "a section on its floor gives every reason, up to what the section lost" {
  var definition = rating_card.definition()
  definition.sections[1].floor = 10
  expect losses([("audit", :text("failed")), ("recalls", :number(1.0))], definition)
    == [("audit", 20), ("recalls", 20)]
}

test "only points under the baseline are lost" {
  var definition = rating_card.definition()
  definition.sections[1].characteristics[0].baseline = 5
  expect losses([("audit", each(Value.text("gold"), Value.missing))], definition).is_empty()
  expect losses([("audit", :text("failed"))], definition) == [("audit", 15)]
}

test "a section with no weight gives no reasons" {
  var definition = rating_card.definition()
  definition.sections[1].weight = 0
  expect losses([("audit", :text("failed"))], definition).is_empty()
}

fn rate_cut_bands(changes: [(Text, Value)]) -> Rating {
  Card(cut_band_card.definition()).rate(cut_band_card.record(changes))
}

test "a loss or a knockout for a missing value says that there's no value" {
  rating = rate_cut_bands([("on_time", :missing), ("country", :missing)])
  expect rating.score == 10 and rating.grade == "F"
  expect rating.statement().ends_with("""
    Reasons:
    1. No value for country (knockout to F)
    2. No value for on_time (lost 20)
    3. No value for country (lost 10)

    """)

  expected: List<Text> = ["No value for country", "No value for on_time", "No value for country"]
  expect wordings(rating) == expected
  expect rating.to_json().split_text(`"reason":"`).list()[1..].map(rest => copy rest.cut('"').0)
    == expected
}

test "a bad value still gets the card's wording" {
  expect wordings(rate_cut_bands([("on_time", :number(60.0)), ("country", :text("KP"))]))
    == ["On a sanctions list", "Too many late deliveries"]
}

test "a plan says that there's no value, unless the knockout is worded only for a missing one" {
  var definition = cut_band_card.definition()
  definition.knockouts.push(Knockout {
    field: "tax_id",
    if_missing: true,
    grade: "F",
    reason: "Not registered",
  })

  card = Card(definition)
  answers = cut_band_card.record([("country", :missing), ("tax_id", :missing)])

  :plan(plan) = card.plan(answers, "A") else panic("there's a plan")
  expect plan.steps.map(step => step.field) == ["country", "tax_id"]
  expect plan.steps.map(step => step.clears) == [["No value for country"], ["Not registered"]]

  knockouts: List<Text> = ["No value for country", "Not registered"]
  expect card.plan(answers, "A", ["country", "tax_id"])
    == :out_of_reach(OutOfReach { target: "A", knockouts, highest: 30 })
}

test "on random cards, no rating or plan has the words for a bad value where there's no value" {
  var rng = random.new(28), losses = 0, cleared = 0, stuck = 0
  for _ in 0..2000 {
    asked = random_question(edit rng)
    var definition = copy asked.card.definition
    for edit section in definition.sections {
      for edit each in section.characteristics {
        if asked.record[each.field] is :missing { each.reason = "Accused" }
      }
    }

    for edit each in definition.knockouts {
      if asked.record[each.field] is :missing and each.when is not none { each.reason = "Accused" }
    }

    reworded = Question { ..asked, card: Card(definition) }
    rating = reworded.card.rate(asked.record)
    advice = reworded.answer()
    for written in [rating.statement(), rating.to_json(), advice.statement(), advice.to_json()] {
      expect not written.contains("Accused")
    }

    if rating.reasons.any(reason => reason is :loss(loss) and loss.reason.starts_with("No value")) {
      losses += 1
    }

    if advice.statement().contains("No value") {
      if advice is :plan(_) { cleared += 1 } else { stuck += 1 }
    }
  }

  expect losses > 100 and cleared > 10 and stuck > 10
}
