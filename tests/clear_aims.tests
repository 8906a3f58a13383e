// Aims for bands that a knockout takes part of.

import random
import scorecard { Advice, Card, Definition, Range, Value }
import ./aims { aims_of, moves }
import ./examples/cut_band_card { record }
import ./examples/parts { knockout }
import ./plain
import ./random_questions { random_question }

// The plan on a card whose only knockouts are these ranges of `on_time`.
fn late(ranges: [Range], on_time: Value, target: Str = "B") -> Advice {
  knockouts = ranges.map(range => knockout("on_time", :range(range)))
  Card(Definition { ..cut_band_card.definition(), knockouts })
    .plan(record([("on_time", on_time)]), target)
}

test "a range leaves out what its field's knockouts take" {
  advice = Card(cut_band_card.definition()).plan(record([("on_time", :number(45.0))]), "B")
  expect moves(advice) == [("on_time", "poor", 0)]
  expect aims_of(advice) == [:range(Range { at_least: 50.0, below: 80.0 })]

  high = late([Range { below: 50.0 }, Range { above: 98.0 }], :number(60.0), "A")
  expect moves(high) == [("on_time", "good", 30)]
  expect aims_of(high) == [:range(Range { at_least: 80.0, at_most: 98.0 })]
}

test "of a range that's split, the aim is the first stretch above the value, or else the last" {
  middle = Range { at_least: 40.0, at_most: 50.0 }
  top = Range { at_least: 40.0, below: 80.0 }
  expect aims_of(late([middle], :number(45.0))) == [:range(Range { above: 50.0, below: 80.0 })]
  expect aims_of(late([top], :number(45.0))) == [:range(Range { at_least: 0.0, below: 40.0 })]

  three = [Range { above: 70.0, below: 80.0 }, middle, Range { above: 10.0, below: 20.0 }]
  expect aims_of(late(three, :number(15.0))) == [:range(Range { at_least: 20.0, below: 40.0 })]
  expect aims_of(late(three, :number(75.0))) == [:range(Range { above: 50.0, at_most: 70.0 })]
}

test "from a lower band or from a missing value, the aim is a split range's first stretch" {
  split = [Range { at_least: 90.0, below: 95.0 }]
  on_time = each(Value.number(60.0), Value.missing)
  expect aims_of(late(split, on_time, "A")) == [:range(Range { at_least: 80.0, below: 90.0 })]
}

test "knockouts that touch leave nothing between them to aim for" {
  touching = [Range { at_least: 40.0, below: 50.0 }, Range { at_least: 50.0, at_most: 60.0 }]
  expect aims_of(late(touching, :number(45.0))) == [:range(Range { above: 60.0, below: 80.0 })]
}

test "texts to choose from leave out each that's knocked out, even if it isn't secret" {
  var card = cut_band_card.definition()
  barred = Card(card).plan(record([("country", :text("KP"))]), "A")
  expect moves(barred) == [("country", "near", 0)] and aims_of(barred) == [:one_of(["DE"])]

  card.knockouts.push(knockout("tax_id", :one_of(["0"])))
  guessed = Card(card).plan(record([("country", :text("US")), ("tax_id", :text("IR"))]), "A")
  expect aims_of(guessed) == [:one_of(["DE"])]
}

// The plan on a card where "near" is any text but those of "far".
fn avoiding(far: List<Text>, country: Value) -> Advice {
  Card(cut_band_card.with_countries(:one_of(far), :none_of(far)))
    .plan(record([("country", country)]), "A")
}

test "texts to avoid begin with the present value, and other banned texts stay secret" {
  barred = avoiding(["US"], :text("KP"))
  unknown = avoiding(["US"], :missing)
  expect aims_of(barred) == [:none_of(["KP", "US"])] and aims_of(unknown) == [:none_of(["US"])]
  for advice in [barred, unknown] {
    expect not advice.to_json().contains("IR") and not advice.statement().contains("IR")
  }
}

test "the present value is named once among texts to avoid, ahead of any that are only counted" {
  advice = avoiding(["a", "b", "c", "d", "e", "f", "g"], :text("g"))
  expect aims_of(advice) == [:none_of(["g", "a", "b", "c", "d", "e", "f"])]
  expect aims_of(avoiding(["g", "a", "g"], :text("g"))) == [:none_of(["g", "a"])]
}

test "on random cards, no aim is met already, and only texts to avoid let a knockout through" {
  var rng = random.new(27), cleared = 0
  for _ in 0..8000 {
    asked = random_question(edit rng)
    :plan(plan) = asked.answer() else continue
    for step in plan.steps {
      aim = step.aim else continue
      expect not plain.holds(aim, asked.record[step.field])
      if aim is :none_of(_) { continue }

      knockouts = asked.card.definition.knockouts.filter(each => each.field == step.field)
      for value in plain.values.filter(value => plain.holds(aim, value)) {
        expect not knockouts.any(each => plain.applies(each, value))
      }

      if not step.clears.is_empty() { cleared += 1 }
    }
  }

  expect cleared > 100
}
