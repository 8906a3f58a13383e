// Compares plans with a plain model on random cards, and tries out what they promise.

import random { Rng }
import scorecard { Card, Plan }
import tasks
import ./plain
import ./plain_plans
import ./random_cards { pick }
import ./random_questions { Question, question, random_question }

fn expect_as_modeled(asked: Question) {
  expect asked.answer()
    == plain_plans.plan(asked.card.definition, asked.record, asked.target, asked.fixed)
}

test "plans agree with the model" {
  var rng = random.new(20), long = 0, costly = 0, stuck = 0, short = 0
  for _ in 0..8000 {
    asked = random_question(edit rng)
    expect_as_modeled(asked)
    match asked.answer() {
      :plan(plan) => {
        if plan.steps.size >= 3 { long += 1 }
        if plan.steps.any(step => step.gain < 0) { costly += 1 }
      }
      :out_of_reach(answer) => if answer.knockouts.is_empty() { short += 1 } else { stuck += 1 }
    }
  }

  expect long > 100 and costly > 10 and stuck > 100 and short > 100
}

test "a card with the most points that are accepted is still planned exactly" {
  var rng = random.new(21)
  for seed in 0..200 {
    expect_as_modeled(question(edit rng, random_cards.largest_card(seed).definition))
  }
}

// Makes the steps with random values that they allow, and rates the record after each.
fn expect_kept(edit rng: Rng, asked: Question, plan: Plan) {
  definition = asked.card.definition
  all = plain.characteristics(definition)
  var record = copy asked.record
  for step in plan.steps {
    expect not asked.fixed.has(step.field) and step.value == record[step.field]

    scored = all.first_where(each => each.field == step.field)
    values = plain_plans.clear_values(definition, step.field)
      .filter(value => scored.map(each => copy plain.bands_of(each, value)[0].label) == step.band)
    before = asked.card.rate(record).score
    record[step.field] = pick(edit rng, values)
    expect asked.card.rate(record).score - before == step.gain
  }

  rating = asked.card.rate(record)
  expect rating.score == plan.score and rating.grade == plan.grade
}

test "any values that make a plan's steps get the gains, the score and the grade that it promised" {
  var rng = random.new(22)
  for _ in 0..2000 {
    asked = random_question(edit rng)
    if asked.answer() is :plan(plan) { expect_kept(edit rng, asked, plan) }
  }
}

test "no other changes earn the target in fewer steps, or at all if it's out of reach" {
  var rng = random.new(23)
  for _ in 0..500 {
    asked = random_question(edit rng)
    answer = asked.answer()
    definition = asked.card.definition
    choices = Map.of(
      plain.fields(definition).filter(field => not asked.fixed.has(field)),
      field => (field, plain_plans.clear_values(definition, field)),
    )

    for _ in 0..50 {
      var record = copy asked.record, changes = 0
      for field, values in choices {
        if not values.is_empty() and rng.chance(0.5) {
          record[field] = pick(edit rng, values)
          changes += 1
        }
      }

      rating = asked.card.rate(record)
      if rating.reasons is not [:knockout(_), ..]
          and plain_plans.reaches(definition, rating.score, asked.target) {
        expect answer is :plan(plan) and plan.steps.size <= changes
      }
    }
  }
}

test "tasks that share a card get the plans that each would get alone" {
  var rng = random.new(29)
  for _ in 0..50 {
    definition = random_cards.definition(edit rng)
    card = Card(definition)
    asked = List.filled_by(8, _ => {
      (
        random_cards.record(edit rng, definition),
        plain.fields(definition).filter(_ => rng.chance(0.3)),
      )
    })

    target = definition.grades.first()?.name else definition.lowest_grade
    expect tasks.map(asked, ((record, fixed)) => card.plan(record, target, fixed))
      == asked.map(((record, fixed)) => plain_plans.plan(definition, record, target, fixed))
  }
}
