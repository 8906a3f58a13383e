// Which aim a step gets: on a plain band, on one that a knockout takes part of, and on one with
// secret texts. written_aims.tests has how it's written.

import random
import scorecard { Advice, Band, Card, Condition, Definition, Range, Score, Step, Value }
import ./examples/cut_band_card
import ./examples/parts { knockout }
import ./examples/planning_card { record }
import ./plain
import ./plain_plans
import ./random_questions { random_question }

// The planning card, with a silver audit as good as a gold one, and no knockout but on `country`.
fn definition() -> Definition {
  var made = planning_card.definition()
  made.sections[1].characteristics[0].bands[0].when = :one_of(["gold", "silver"])
  made.knockouts.truncate(1)
  made
}

fn plan_for(changes: [(Text, Value)]) -> Advice { Card(definition()).plan(record(changes), "A") }

// Its one step takes `audit` to "clean", which has this condition.
fn clean_audit(take when: Condition) -> Advice {
  var changed = definition()
  changed.sections[1].characteristics[0].bands[0].when = when
  answers = record([("on_time", :number(60.0)), ("audit", :text("bronze"))])
  Card(changed).plan(answers, "B", ["on_time"])
}

fn steps_of(advice: Advice) -> List<Step> {
  :plan(found) = advice else panic("there's a plan")
  found.steps
}

fn moves(advice: Advice) -> List<(Text, Text?, Score)> {
  steps_of(advice).map(step => (step.field, step.band, step.gain))
}

fn aims_of(advice: Advice) -> List<Condition?> { steps_of(advice).map(step => step.aim) }

test "an aim has the edges of the band that its step was eased to" {
  advice = plan_for([("on_time", :number(60.0))])
  expect moves(advice) == [("on_time", "fair", 37.5)]
  expect aims_of(advice) == [:range(Range { at_least: 80.0, below: 95.0 })]
}

test "an aim may be a flag, or the band for a value that's missing" {
  untracked = plan_for([("tracking", :flag(false))])
  expect moves(untracked) == [("tracking", "tracked", 30)] and aims_of(untracked) == [:flag(true)]

  unknown = plan_for([("tracking", :flag(false)), ("on_time", :missing)])
  expect moves(unknown) == [("on_time", "good", 45)]
  expect aims_of(unknown) == [:range(Range { at_least: 95.0, at_most: 100.0 })]
}

test "each step has its own aim" {
  answers = record([("audit", :text("failed")), ("defects", :number(3.0))])
  advice = Card(definition()).plan(answers, "A")
  expect moves(advice) == [("audit", "findings", 0), ("defects", "low", 25)]
  expect aims_of(advice) == [:one_of(["bronze"]), :range(Range { below: 1.0 })]

  var strict = definition()
  edit bands = strict.sections[1].characteristics[1].bands
  bands[0].when = :range(Range { above: 0.0, at_most: 0.5 })
  bands[1].when = :range(Range { above: 0.5 })
  expect aims_of(Card(strict).plan(answers, "A"))[1] == :range(Range { above: 0.0, at_most: 0.5 })
}

test "an aim has texts to choose from or to avoid, in the card's order after the present value" {
  chosen = clean_audit(:one_of(["gold", "silver"]))
  expect moves(chosen) == [("audit", "clean", 15)] and chosen is :plan(found) and found.score == 70
  expect aims_of(chosen) == [:one_of(["gold", "silver"])]
  expect aims_of(clean_audit(:none_of(["failed", "bronze"]))) == [:none_of(["bronze", "failed"])]
}

test "a step for a field that only knockouts read has no aim" {
  both = plan_for([("country", :text("KP")), ("on_time", :number(60.0))])
  expect aims_of(both) == [none, :range(Range { at_least: 80.0, below: 95.0 })]

  alone = plan_for([("country", :text("KP"))])
  expect moves(alone) == [("country", none, 0)] and aims_of(alone) == [none]
}

// The plan on a card whose only knockouts are these ranges of `on_time`.
fn late(ranges: [Range], on_time: Value, target: Str = "B") -> Advice {
  knockouts = ranges.map(range => knockout("on_time", :range(range)))
  Card(Definition { ..cut_band_card.definition(), knockouts })
    .plan(cut_band_card.record([("on_time", on_time)]), target)
}

test "an aim's range leaves out what its field's knockouts take" {
  advice =
    Card(cut_band_card.definition()).plan(cut_band_card.record([("on_time", :number(45.0))]), "B")
  expect moves(advice) == [("on_time", "poor", 0)]
  expect aims_of(advice) == [:range(Range { at_least: 50.0, below: 80.0 })]

  high = late([Range { below: 50.0 }, Range { above: 98.0 }], :number(60.0), "A")
  expect moves(high) == [("on_time", "good", 30)]
  expect aims_of(high) == [:range(Range { at_least: 80.0, at_most: 98.0 })]
}

test "a knockout's edge replaces a band's edges at that end, and the other end keeps both" {
  var card = cut_band_card.definition()
  edit poor = card.sections[0].characteristics[0].bands[0]
  poor.when = :range(Range { at_least: 0.0, above: -1.0, at_most: 90.0, below: 80.0 })
  advice = Card(card).plan(cut_band_card.record([("on_time", :number(45.0))]), "B")
  expect aims_of(advice) == [:range(Range { at_least: 50.0, at_most: 90.0, below: 80.0 })]
}

test "of a range that's split, the aim is the first stretch above the value, or else the last" {
  middle = Range { at_least: 40.0, at_most: 50.0 }
  top = Range { at_least: 40.0, below: 80.0 }
  expect aims_of(late([middle], :number(45.0))) == [:range(Range { above: 50.0, below: 80.0 })]
  expect aims_of(late([top], :number(45.0))) == [:range(Range { at_least: 0.0, below: 40.0 })]

  three = [Range { above: 70.0, below: 80.0 }, middle, Range { above: 10.0, below: 20.0 }]
  expect aims_of(late(three, :number(15.0))) == [:range(Range { at_least: 20.0, below: 40.0 })]
  expect aims_of(late(three, :number(75.0))) == [:range(Range { above: 50.0, at_most: 70.0 })]
}

test "from a lower band or from a missing value, the aim is a split range's first stretch" {
  split = [Range { at_least: 90.0, below: 95.0 }]
  on_time = each(Value.number(60.0), Value.missing)
  expect aims_of(late(split, on_time, "A")) == [:range(Range { at_least: 80.0, below: 90.0 })]
}

test "knockouts that touch leave nothing between them to aim for" {
  touching = [Range { at_least: 40.0, below: 50.0 }, Range { at_least: 50.0, at_most: 60.0 }]
  expect aims_of(late(touching, :number(45.0))) == [:range(Range { above: 60.0, below: 80.0 })]
}

test "texts to choose from leave out each that's knocked out, even if it isn't secret" {
  var card = cut_band_card.definition()
  barred = Card(card).plan(cut_band_card.record([("country", :text("KP"))]), "A")
  expect moves(barred) == [("country", "near", 0)] and aims_of(barred) == [:one_of(["DE"])]

  card.knockouts.push(knockout("tax_id", :one_of(["0"])))
  guessed =
    Card(card).plan(cut_band_card.record([("country", :text("US")), ("tax_id", :text("IR"))]), "A")
  expect aims_of(guessed) == [:one_of(["DE"])]
}

test "a text that a band lists twice is in its aim twice" {
  card = cut_band_card.with_countries(:one_of(["US"]), :one_of(["DE", "KP", "FR", "DE", "IR"]))
  advice = Card(card).plan(cut_band_card.record([("country", :text("US"))]), "A")
  expect aims_of(advice) == [:one_of(["DE", "FR", "DE"])]
}

// The plan on a card where "near" is any text but those of "far".
fn avoiding(far: List<Text>, country: Value) -> Advice {
  Card(cut_band_card.with_countries(:one_of(far), :none_of(far)))
    .plan(cut_band_card.record([("country", country)]), "A")
}

test "texts to avoid begin with the present value, and other banned texts stay secret" {
  barred = avoiding(["US"], :text("KP"))
  unknown = avoiding(["US"], :missing)
  expect aims_of(barred) == [:none_of(["KP", "US"])] and aims_of(unknown) == [:none_of(["US"])]
  for advice in [barred, unknown] {
    expect not advice.to_json().contains("IR") and not advice.statement().contains("IR")
  }
}

test "the present value is named once among texts to avoid, ahead of any that are only counted" {
  advice = avoiding(["a", "b", "c", "d", "e", "f", "g"], :text("g"))
  expect aims_of(advice) == [:none_of(["g", "a", "b", "c", "d", "e", "f"])]
  expect aims_of(avoiding(["g", "a", "g"], :text("g"))) == [:none_of(["g", "a"])]
}

// A card whose `audit` is "clean" on this condition, or else "findings" for these other texts.
fn audited(take clean: Condition, take findings: List<Text>) -> Definition {
  var made = definition()
  made.sections[1].characteristics[0].bands = [
    Band("clean", clean, 25),
    Band("findings", :one_of(findings), 10),
  ]
  made
}

fn with_knockout(take card: Definition, field: Str, take when: Condition) -> Definition {
  card.knockouts.push(knockout(field, when))
  card
}

// Its one step takes `audit` to "clean".
fn advice_on(card: Definition, audit: Value = :missing) -> Advice {
  answers = record([("on_time", :number(60.0)), ("audit", audit)])
  Card(card).plan(answers, "B", ["on_time"])
}

fn aim_on(card: Definition, audit: Value = :missing) -> Condition? {
  steps = steps_of(advice_on(card, audit))
  expect steps.map(step => step.band) == ["clean"]
  steps[0].aim
}

test "an aim doesn't offer a banned text" {
  band = Condition.one_of(["forged", "g", "f", "e", "bought", "d", "c"])
  card = with_knockout(audited(band, ["bronze"]), "audit", :one_of(["bought", "forged"]))
  expect aim_on(card) == :one_of(["g", "f", "e", "d", "c"])
}

test "an aim doesn't name a banned text as one to avoid" {
  card = audited(:none_of(["forged", "bronze", "bought"]), ["forged", "bronze", "bought"])
  expect aim_on(with_knockout(card, "audit", :one_of(["bought", "forged"]))) == :none_of(["bronze"])

  all_banned = with_knockout(card, "audit", :one_of(["bought", "forged", "bronze"]))
  expect aim_on(all_banned) == :none_of([])
}

test "an aim shows the record's own value and the card's own names, even if they're banned" {
  banned: List<Text> = ["forged", "bought", "findings"]
  card = with_knockout(audited(:none_of(banned), banned), "audit", :one_of(banned))
  expect aim_on(card, :text("forged")) == :none_of(["forged", "findings"])
}

test "a list of allowed texts isn't given away, and no aim offers only texts that are knocked out" {
  others: List<Text> = ["bronze", "tin"]
  band: Condition = each(:one_of(["gold"]), :one_of(["gold", "silver"]), :none_of(others))
  card = with_knockout(audited(band, others), "audit", :none_of(["gold", "bronze"]))
  expect aim_on(card) is none
}

test "an aim for a field with allowed texts is whole, if it has none of them" {
  card = with_knockout(audited(:none_of(["bronze"]), ["bronze"]), "audit", :none_of(["gold"]))
  expect aim_on(card) == :none_of(["bronze"])
}

test "an aim doesn't give away another field's ban list" {
  expect aim_on(audited(:one_of(["KP", "gold"]), ["bronze"])) == :one_of(["gold"])
  expect aim_on(audited(:one_of(["KP", "IR"]), ["bronze"])) is none

  // Here "IR" is in no band, and then it's in one that a supplier could land in by mistake.
  expect aim_on(audited(:none_of(["IR", "bronze"]), ["bronze"])) == :none_of(["bronze"])
  expect aim_on(audited(:none_of(["IR", "bronze"]), ["IR", "bronze"])) is none
}

fn expect_leads_to_band(card: Definition, step: Step, aim: Condition) {
  scored = plain.characteristics(card).filter(each => each.field == step.field)[0]
  values = plain_plans.clear_values(card, step.field).filter(value => plain.holds(aim, value))
  expect not values.is_empty()
  for value in values { expect plain.bands_of(scored, value)[0].label == step.band }
}

// No knockout takes part of the band, and there's no present value to name as one to avoid.
fn is_given_whole(card: Definition, step: Step, when: Condition) -> Bool {
  if when is :none_of(_) { return step.value is :missing }
  not card.knockouts.any(each => {
    each.field == step.field and each.when is some(taken) and plain.can_both_hold(taken, when)
  })
}

test "on random cards, each aim can be met, leads only to its band and shows no secret text" {
  var rng = random.new(26), whole = 0, shortened = 0, withheld = 0
  for _ in 0..8000 {
    asked = random_question(edit rng)
    :plan(plan) = asked.answer() else continue
    card = asked.card.definition
    secret = plain_plans.secrets(card, asked.record)
    for text in secret {
      written = asked.answer().statement() + asked.answer().to_json()
      expect not written.contains("\"{text}\"")
    }

    for step in plan.steps {
      if step.aim is some(aim) { expect_leads_to_band(card, step, aim) }

      bands = plain.characteristics(card)
        .filter(each => each.field == step.field)
        .flat_map(each => each.bands)
      when = bands.first_where(band => band.label == step.band)?.when
      if not plain_plans.listed(when).any(text => secret.has(text)) {
        expect (step.aim is none) == (when is none)
        if when is some(wanted) and is_given_whole(card, step, wanted) {
          expect step.aim == when
          whole += 1
        }
      } else if step.aim is none {
        withheld += 1
      } else {
        shortened += 1
      }
    }
  }

  expect whole > 1000 and shortened > 50 and withheld > 50
}

test "on random cards, no aim is met already, and only texts to avoid let a knockout through" {
  var rng = random.new(27), cleared = 0
  for _ in 0..8000 {
    asked = random_question(edit rng)
    :plan(plan) = asked.answer() else continue
    for step in plan.steps {
      aim = step.aim else continue
      expect not plain.holds(aim, asked.record[step.field])
      if aim is :none_of(_) { continue }

      knockouts = asked.card.definition.knockouts.filter(each => each.field == step.field)
      for value in plain.values.filter(value => plain.holds(aim, value)) {
        expect not knockouts.any(each => plain.applies(each, value))
      }

      if not step.clears.is_empty() { cleared += 1 }
    }
  }

  expect cleared > 100
}
