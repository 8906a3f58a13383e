// What's written from a plan, as JSON and as text.

import json
import random
import scorecard { Advice, Card, Score }
import ./examples/planning_card { card, record }
import ./helpers { cells, expect_little_wider, expect_same_layout }
import ./plain
import ./plain_plans
import ./random_questions { Question, random_question }

fn barred(fixed: [Text]) -> Advice {
  answers = record([("on_time", :number(45.0)), ("country", :text("KP")), ("defects", :missing)])
  card().plan(answers, "A", fixed)
}

test "a plan is written with its steps, and the score and grade after them" {
  expect barred([]).statement() == """
    To reach grade A, take these steps, with values that set off no knockout.

    Step  Field    Now  Move to        Aim for                   Gain  Clears
    1     country  KP   (a new value)                               0  Country not cleared
    2     on_time  45   fair           at least 80 and below 95  37.5  Chronic lateness

    You would then have grade A, with a score of 92.5.

    """
  expect barred([]).to_json()
    == `{"type":"plan","target":"A","steps":[`
      + `{"field":"country","value":"KP","clears":["Country not cleared"],"gain":0.0000},`
      + `{"field":"on_time","value":45,"band":"fair","aim":{"range":{"at_least":80,"below":95}},`
      + `"clears":["Chronic lateness"],"gain":37.5000}`
      + `],"score":92.5000,"grade":"A"}`
}

test "a target that's out of reach is written with what's in the way" {
  expect barred(["country"]).statement() == """
    Grade A is out of reach. The highest score that you can reach is 115.

    Knockouts that no step can clear:
    1. Country not cleared

    """
  expect barred(["country"]).to_json()
    == `{"type":"out_of_reach","target":"A","knockouts":["Country not cleared"],"highest":115.0000}`
  expect card().plan(record([("audit", :text("failed"))]), "A", ["audit"]).statement()
    == "Grade A is out of reach. The highest score that you can reach is 75.\n"
}

test "a plan with no steps says so, and a missing value is shown as one" {
  expect card().plan(record([]), "B").statement()
    == "No steps are needed for grade B. You have grade A, with a score of 107.5.\n"

  advice = card().plan(record([("on_time", :missing), ("tracking", :flag(false))]), "A")
  expect advice.statement().lines()[2..4] == [
    "Step  Field    Now        Move to  Aim for                      Gain",
    "1     on_time  (missing)  good     at least 95 and at most 100    45",
  ]
  expect advice.to_json().contains(`"value":null`)
}

test "the rest of a ban list is in no answer" {
  answers = record([("on_time", :number(45.0)), ("country", :text("KP"))])
  fixed: List<Text> = each([], ["country"])
  advice = card().plan(answers, each("A", "B"), fixed)
  expect not advice.to_json().contains("IR") and not advice.statement().contains("IR")
}

test "a longer ban list changes nothing that's written of a plan" {
  var rng = random.new(24), cleared = 0
  for _ in 0..3000 {
    asked = random_question(edit rng)
    var longer = copy asked.card.definition
    for edit knockout in longer.knockouts {
      if knockout.when is some(:one_of(texts))
          and plain.accepts(asked.card.definition, knockout.field, :text("secret")) {
        knockout.when = :one_of(texts + ["secret"])
      }
    }

    before = asked.answer()
    after = Question { ..asked, card: Card(longer) }.answer()
    expect after.to_json() == before.to_json() and after.statement() == before.statement()
    if longer != asked.card.definition and after.statement().contains("Clears") { cleared += 1 }
  }

  expect cleared > 50
}

test "an answer reads back from its JSON, and its text has a row for each step" {
  var rng = random.new(25)
  for _ in 0..1000 {
    advice = random_question(edit rng).answer()
    expect json.decode_strict<Advice>(advice.to_json()) == advice

    rows = advice.statement().lines().filter(line => line.get(0) is some(c) and c.is_digit())
    match advice {
      :out_of_reach(answer) => expect rows.map(row => copy row[3..]) == answer.knockouts
      :plan(plan) => {
        expect rows.size == plan.steps.size
        expect advice.statement().contains("Aim for")
          == plan.steps.any(step => step.aim is not none)
        for at, step in plan.steps {
          var found = cells(rows[at])
          if not step.clears.is_empty() { expect found.pop() == step.clears.join("; ") }
          expect Score.read(found.pop() else "") == step.gain
          if step.aim is some(aim) { expect found.pop() == plain_plans.in_words(aim) }
          expect found.pop() == (step.band else "(a new value)") and found[1] == step.field
        }
      }
    }
  }
}

// The plan's text for a record whose country is this one, and is banned.
fn statement_with(country: Str) -> Text {
  var definition = planning_card.definition()
  definition.knockouts[0].when = :one_of([country])
  Card(definition).plan(record([("country", :text(country))]), "A").statement()
}

fn expect_fits_in_a_plan(text: Str) {
  (statement, usual) = (statement_with(text), statement_with("KP"))
  expect_same_layout(statement, usual)
  expect_little_wider(statement, usual)
}

test "no text in a record adds a line to a plan, or much to any line" (text: Text, times: u8) {
  expect_fits_in_a_plan(text.repeat(times))
}

test "a long run of line breaks, or of wide or unseen characters, doesn't upset a plan's layout" {
  piece = each("\n", "\r", "\u{b}", "\u{85}", "\u{2028}", "\u{2029}", "\u{4e2d}", "\u{200b}")
  expect_fits_in_a_plan("x{piece}".repeat(5000))
}
