// Aims for bands whose texts are on a knockout's list too.

import random
import scorecard { Advice, Band, Card, Condition, Definition, Knockout, Step, Value }
import ./aims
import ./examples/planning_card
import ./plain
import ./plain_plans
import ./random_questions { random_question }

// A card whose `audit` is "clean" on this condition, or else "findings" for these other texts.
fn audited(take clean: Condition, take findings: List<Text>) -> Definition {
  var made = aims.definition()
  made.sections[1].characteristics[0].bands = [
    Band("clean", clean, 25),
    Band("findings", :one_of(findings), 10),
  ]
  made
}

fn with_knockout(take card: Definition, field: Str, take when: Condition) -> Definition {
  card.knockouts.push(Knockout { field, when, if_missing: false, grade: "Hold", reason: "Held" })
  card
}

// Its one step takes `audit` to "clean".
fn advice_on(card: Definition, audit: Value = :missing) -> Advice {
  answers = planning_card.record([("on_time", :number(60.0)), ("audit", audit)])
  Card(card).plan(answers, "B", ["on_time"])
}

fn aim_on(card: Definition, audit: Value = :missing) -> Condition? {
  :plan(plan) = advice_on(card, audit) else panic("there's a plan")
  expect plan.steps.map(step => step.band) == ["clean"]
  plan.steps[0].aim
}

test "a banned text isn't offered" {
  band = Condition.one_of(["forged", "g", "f", "e", "bought", "d", "c"])
  card = with_knockout(audited(band, ["bronze"]), "audit", :one_of(["bought", "forged"]))
  expect aim_on(card) == :one_of(["g", "f", "e", "d", "c"])
}

test "a banned text isn't named as one to avoid" {
  card = audited(:none_of(["forged", "bronze", "bought"]), ["forged", "bronze", "bought"])
  expect aim_on(with_knockout(card, "audit", :one_of(["bought", "forged"]))) == :none_of(["bronze"])

  all_banned = with_knockout(card, "audit", :one_of(["bought", "forged", "bronze"]))
  expect aim_on(all_banned) == :none_of([])
}

test "the record's own value and the card's own names are shown, even if they're banned" {
  banned: List<Text> = ["forged", "bought", "findings"]
  card = with_knockout(audited(:none_of(banned), banned), "audit", :one_of(banned))
  expect aim_on(card, :text("forged")) == :none_of(["forged", "findings"])
}

test "a list of allowed texts isn't given away, and no aim offers only texts that are knocked out" {
  others: List<Text> = ["bronze", "tin"]
  band: Condition = each(:one_of(["gold"]), :one_of(["gold", "silver"]), :none_of(others))
  card = with_knockout(audited(band, others), "audit", :none_of(["gold", "bronze"]))
  expect aim_on(card) is none
}

test "an aim for a field with allowed texts is whole, if it has none of them" {
  card = with_knockout(audited(:none_of(["bronze"]), ["bronze"]), "audit", :none_of(["gold"]))
  expect aim_on(card) == :none_of(["bronze"])
}

test "another field's ban list isn't given away" {
  expect aim_on(audited(:one_of(["KP", "gold"]), ["bronze"])) == :one_of(["gold"])
  expect aim_on(audited(:one_of(["KP", "IR"]), ["bronze"])) is none

  // Here "IR" is in no band, and then it's in one that a supplier could land in by mistake.
  expect aim_on(audited(:none_of(["IR", "bronze"]), ["bronze"])) == :none_of(["bronze"])
  expect aim_on(audited(:none_of(["IR", "bronze"]), ["IR", "bronze"])) is none
}

fn expect_leads_to_band(card: Definition, step: Step, aim: Condition) {
  scored = plain.characteristics(card).filter(each => each.field == step.field)[0]
  values = plain_plans.clear_values(card, step.field).filter(value => plain.holds(aim, value))
  expect not values.is_empty()
  for value in values { expect plain.bands_of(scored, value)[0].label == step.band }
}

// No knockout takes part of the band, and there's no present value to name as one to avoid.
fn is_given_whole(card: Definition, step: Step, when: Condition) -> Bool {
  if when is :none_of(_) { return step.value is :missing }
  not card.knockouts.any(each => {
    each.field == step.field and each.when is some(taken) and plain.can_both_hold(taken, when)
  })
}

test "on random cards, each aim can be met, leads only to its band and shows no secret text" {
  var rng = random.new(26), whole = 0, shortened = 0, withheld = 0
  for _ in 0..8000 {
    asked = random_question(edit rng)
    :plan(plan) = asked.answer() else continue
    card = asked.card.definition
    secret = plain_plans.secrets(card, asked.record)
    for text in secret {
      written = asked.answer().statement() + asked.answer().to_json()
      expect not written.contains("\"{text}\"")
    }

    for step in plan.steps {
      if step.aim is some(aim) { expect_leads_to_band(card, step, aim) }

      bands = plain.characteristics(card)
        .filter(each => each.field == step.field)
        .flat_map(each => each.bands)
      when = bands.first_where(band => band.label == step.band)?.when
      if not plain_plans.listed(when).any(text => secret.has(text)) {
        expect (step.aim is none) == (when is none)
        if when is some(wanted) and is_given_whole(card, step, wanted) {
          expect step.aim == when
          whole += 1
        }
      } else if step.aim is none {
        withheld += 1
      } else {
        shortened += 1
      }
    }
  }

  expect whole > 1000 and shortened > 50 and withheld > 50
}
