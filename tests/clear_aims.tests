// Aims for bands that a knockout takes part of.

import random
import scorecard { Advice, Card, Definition, Range, Step, Value }
import ./examples/cut_band_card { record }
import ./examples/parts { knockout }
import ./helpers { cells }
import ./plain
import ./random_questions { random_question }

fn only_step(advice: Advice) -> Step {
  :plan(plan) = advice else panic("there's a plan")
  [step] = plan.steps else panic("it has one step")
  step
}

fn in_text(advice: Advice) -> Text { cells(advice.statement().lines()[3])[4] }

// The plan on a card whose only knockouts are these ranges of `on_time`.
fn late(ranges: [Range], on_time: Value, target: Str = "B") -> Advice {
  knockouts = ranges.map(range => knockout("on_time", :range(range)))
  Card(Definition { ..cut_band_card.definition(), knockouts })
    .plan(record([("on_time", on_time)]), target)
}

test "a range leaves out what its field's knockouts take" {
  advice = Card(cut_band_card.definition()).plan(record([("on_time", :number(45.0))]), "B")
  expect only_step(advice).band == "poor" and only_step(advice).gain == 0
  expect advice.to_json().contains(`"aim":{"range":{"at_least":50,"below":80}}`)
  expect in_text(advice) == "at least 50 and below 80"

  high = late([Range { below: 50.0 }, Range { above: 98.0 }], :number(60.0), "A")
  expect only_step(high).band == "good" and in_text(high) == "at least 80 and at most 98"
}

test "of a range that's split, the aim is the first stretch above the value, or else the last" {
  middle = Range { at_least: 40.0, at_most: 50.0 }
  top = Range { at_least: 40.0, below: 80.0 }
  expect in_text(late([middle], :number(45.0))) == "above 50 and below 80"
  expect in_text(late([top], :number(45.0))) == "at least 0 and below 40"

  three = [Range { above: 70.0, below: 80.0 }, middle, Range { above: 10.0, below: 20.0 }]
  expect in_text(late(three, :number(15.0))) == "at least 20 and below 40"
  expect in_text(late(three, :number(75.0))) == "above 50 and at most 70"
}

test "from another band or from a missing value, it's the first stretch" {
  split = [Range { at_least: 90.0, below: 95.0 }]
  on_time = each(Value.number(60.0), Value.missing)
  expect in_text(late(split, on_time, "A")) == "at least 80 and below 90"
}

test "knockouts that touch leave nothing between them, and an edge at zero keeps its sign" {
  touching = [Range { at_least: 40.0, below: 50.0 }, Range { at_least: 50.0, at_most: 60.0 }]
  expect in_text(late(touching, :number(45.0))) == "above 60 and below 80"
  expect in_text(late([Range { above: 0.0 }], :number(45.0))) == "at least 0 and at most 0"
}

test "texts to choose from leave out each that's knocked out, even if it isn't secret" {
  var card = cut_band_card.definition()
  barred = Card(card).plan(record([("country", :text("KP"))]), "A")
  expect only_step(barred).band == "near" and in_text(barred) == `"DE"`
  expect barred.to_json().contains(`"aim":{"one_of":["DE"]}`)

  card.knockouts.push(knockout("tax_id", :one_of(["0"])))
  guessed = Card(card).plan(record([("country", :text("US")), ("tax_id", :text("IR"))]), "A")
  expect only_step(guessed).aim == :one_of(["DE"])
}

// The plan on a card where "near" is any text but those of "far".
fn avoiding(far: List<Text>, country: Value) -> Advice {
  Card(cut_band_card.with_countries(:one_of(far), :none_of(far)))
    .plan(record([("country", country)]), "A")
}

test "texts to avoid begin with the present value, and other banned texts stay secret" {
  barred = avoiding(["US"], :text("KP"))
  unknown = avoiding(["US"], :missing)
  expect barred.to_json().contains(`"aim":{"none_of":["KP","US"]}`)
  expect unknown.to_json().contains(`"aim":{"none_of":["US"]}`)
  for advice in [barred, unknown] {
    expect not advice.to_json().contains("IR") and not advice.statement().contains("IR")
  }
}

test "the present value is named once, ahead of the texts that are only counted" {
  advice = avoiding(["a", "b", "c", "d", "e", "f", "g"], :text("g"))
  expect in_text(advice) == `anything but "g" or "a" or "b" or "c" or "d" or 2 more`
  expect only_step(advice).aim == :none_of(["g", "a", "b", "c", "d", "e", "f"])
  expect only_step(avoiding(["g", "a", "g"], :text("g"))).aim == :none_of(["g", "a"])
}

test "on random cards, no aim is met already, and only texts to avoid let a knockout through" {
  var rng = random.new(27), cleared = 0
  for _ in 0..8000 {
    asked = random_question(edit rng)
    :plan(plan) = asked.answer() else continue
    for step in plan.steps {
      aim = step.aim else continue
      expect not plain.holds(aim, asked.record[step.field])
      if aim is :none_of(_) { continue }

      knockouts = asked.card.definition.knockouts.filter(each => each.field == step.field)
      for value in plain.values.filter(value => plain.holds(aim, value)) {
        expect not knockouts.any(each => plain.applies(each, value))
      }

      if not step.clears.is_empty() { cleared += 1 }
    }
  }

  expect cleared > 100
}
