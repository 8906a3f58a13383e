// What a reason says when its value is missing.

import random
import scorecard { Card, Knockout, OutOfReach, Rating, Value }
import ./examples/cut_band_card { record }
import ./helpers { wordings }
import ./random_questions { Question, random_question }

fn rate(changes: [(Text, Value)]) -> Rating {
  Card(cut_band_card.definition()).rate(record(changes))
}

test "a loss or a knockout for a missing value says that there's no value" {
  rating = rate([("on_time", :missing), ("country", :missing)])
  expect rating.score == 10 and rating.grade == "F"
  expect rating.statement().ends_with("""
    Reasons:
    1. No value for country (knockout to F)
    2. No value for on_time (lost 20)
    3. No value for country (lost 10)

    """)

  expected: List<Text> = ["No value for country", "No value for on_time", "No value for country"]
  expect wordings(rating) == expected
  expect rating.to_json().split_text(`"reason":"`).list()[1..].map(rest => copy rest.cut('"').0)
    == expected
}

test "a bad value still gets the card's wording" {
  expect wordings(rate([("on_time", :number(60.0)), ("country", :text("KP"))]))
    == ["On a sanctions list", "Too many late deliveries"]
}

test "a plan says the same, and a knockout that's only for a missing value keeps its wording" {
  var definition = cut_band_card.definition()
  definition.knockouts.push(Knockout {
    field: "tax_id",
    if_missing: true,
    grade: "F",
    reason: "Not registered",
  })

  card = Card(definition)
  answers = record([("country", :missing), ("tax_id", :missing)])

  :plan(plan) = card.plan(answers, "A") else panic("there's a plan")
  expect plan.steps.map(step => step.field) == ["country", "tax_id"]
  expect plan.steps.map(step => step.clears) == [["No value for country"], ["Not registered"]]

  knockouts: List<Text> = ["No value for country", "Not registered"]
  expect card.plan(answers, "A", ["country", "tax_id"])
    == :out_of_reach(OutOfReach { target: "A", knockouts, highest: 30 })
}

test "on random cards, no rating or plan has the words for a bad value where there's no value" {
  var rng = random.new(28), losses = 0, cleared = 0, stuck = 0
  for _ in 0..2000 {
    asked = random_question(edit rng)
    var definition = copy asked.card.definition
    for edit section in definition.sections {
      for edit each in section.characteristics {
        if asked.record[each.field] is :missing { each.reason = "Accused" }
      }
    }

    for edit each in definition.knockouts {
      if asked.record[each.field] is :missing and each.when is not none { each.reason = "Accused" }
    }

    reworded = Question { ..asked, card: Card(definition) }
    rating = reworded.card.rate(asked.record)
    advice = reworded.answer()
    for written in [rating.statement(), rating.to_json(), advice.statement(), advice.to_json()] {
      expect not written.contains("Accused")
    }

    if rating.reasons.any(reason => reason is :loss(loss) and loss.reason.starts_with("No value")) {
      losses += 1
    }

    if advice.statement().contains("No value") {
      if advice is :plan(_) { cleared += 1 } else { stuck += 1 }
    }
  }

  expect losses > 100 and cleared > 10 and stuck > 10
}
