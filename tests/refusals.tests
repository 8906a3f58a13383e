// Which of several faults a refusal names, and whether the plain model refuses the same random
// cards and records.

import random
import scorecard { Card, Knockout, PlanError, Range, Record, RecordError, Value }
import ./examples/cut_band_card
import ./examples/parts { knockout }
import ./plain
import ./random_cards

fn cut_bands() -> Card { Card(cut_band_card.definition()) }

test "a bad value is refused before an unanswered field, and scored fields in the card's order" {
  expect cut_bands().rate(Record.of_pairs([("country", :text("FR"))])) fails :no_band("country")

  both = cut_band_card.record([("on_time", :number(140.0)), ("country", :text(""))])
  expect cut_bands().rate(both) fails :no_band("on_time")
}

test "in fields that only knockouts read, a wrong kind is refused before an earlier blank" {
  var definition = cut_band_card.definition()
  definition.knockouts += [
    Knockout { field: "tax_id", if_missing: true, grade: "F", reason: "No tax number" },
    knockout("banned", :flag(true)),
  ]
  card = Card(definition)

  var record = cut_band_card.record([("tax_id", :text("")), ("banned", :text("yes"))])
  expect card.rate(record) fails :wrong_kind("banned", :flag)
  expect card.bounds(record) fails :wrong_kind("banned", :flag)

  record["banned"] = :flag(false)
  expect card.rate(record) fails :blank("tax_id")
}

test "plan checks the record, then the target, and then the fixed fields, even with no steps" {
  (good, bad) = (cut_band_card.record([]), cut_band_card.record([("country", :text("FR"))]))
  expect cut_bands().plan(bad, "Z", ["y", "x"]) fails RecordError.no_band("country")
  expect cut_bands().plan(good, "Z", ["y", "x"]) fails PlanError.unknown_target("Z")
  expect cut_bands().plan(good, "A", ["y", "x"]) fails PlanError.unknown_field("y")
}

test "a card's bands are checked before its knockouts, and its knockouts before its grades" {
  var definition = cut_band_card.definition()
  definition.knockouts[1].when = :one_of(["KP", "FR"])
  definition.grades[1].at_least = 40
  expect Card(definition) fails :unusable_knockout("country")

  edit poor = definition.sections[0].characteristics[0].bands[0]
  poor.when = :range(Range { at_least: 0.0, at_most: 80.0 })
  expect Card(definition) fails :overlapping_bands("on_time", "poor", "good")
}

const odd_values: List<Value> = plain.values
  + [F64.nan(), F64.infinity(), -F64.infinity()].map(n => Value.number(n))
  + [Value.text(" "), Value.text("\t\u{200b}"), Value.text(" a ")]

fn field_of(error: RecordError) -> Text {
  match error {
    :unanswered(field) | :wrong_kind(field, _) | :not_finite(field) | :no_band(field) => field
    :blank(field) => field
  }
}

test "a record is refused exactly when the model can't place a value, and the field is named" {
  var rng = random.new(5)
  for _ in 0..500 {
    card = Card(random_cards.definition(edit rng))
    good = random_cards.record(edit rng, card.definition)
    field = rng.choice(good.keys()) else continue
    for value in odd_values {
      var record = copy good
      record[field] = value
      expected: Text? = if plain.accepts(card.definition, field, value) { none } else { field }

      var by_rate: Text? = none, by_bounds: Text? = none
      _ = card.rate(record) catch e { by_rate = field_of(e) }
      _ = card.bounds(record) catch e { by_bounds = field_of(e) }
      expect by_rate == expected and by_bounds == expected
    }

    var unfinished = copy good
    _ = unfinished.swap_remove(field)
    expect card.rate(unfinished) fails :unanswered(field)
  }
}

test "a refusal says that a value is blank exactly when the model does" {
  var rng = random.new(11), blanks = 0
  for _ in 0..500 {
    card = Card(random_cards.definition(edit rng))
    var record = random_cards.record(edit rng, card.definition)
    field = rng.choice(record.keys()) else continue
    for value in odd_values {
      record[field] = value
      expected = plain.refuses_as_blank(card.definition, field, value)
      if expected { blanks += 1 }

      var by_rate = false, by_bounds = false
      _ = card.rate(record) catch e { by_rate = e is :blank(_) }
      _ = card.bounds(record) catch e { by_bounds = e is :blank(_) }
      expect by_rate == expected and by_bounds == expected
    }
  }

  expect blanks > 100
}

test "a field that the card doesn't use is ignored, whatever its value" {
  var rng = random.new(6)
  for value in odd_values {
    card = Card(random_cards.definition(edit rng))
    var record = random_cards.record(edit rng, card.definition)
    before = card.rate(record).to_json()
    record["unused"] = value
    expect card.rate(record).to_json() == before
  }
}

test "a definition is refused exactly when the model finds a fault in it" {
  var rng = random.new(7), messages = Set<Text>()
  for _ in 0..5000 {
    var definition = random_cards.definition(edit rng)
    random_cards.slip(edit rng, edit definition)

    var is_refused = false
    _ = Card(definition) catch e {
      is_refused = true
      _ = messages.add("{e}")
    }

    expect is_refused == not plain.is_sound(definition)
  }

  // The slips reach each check but that of size, which has its own tests.
  expect messages.has_all(Set.of([
    "two sections are named section 0",
    "two characteristics score field 1",
    "the weight of section 0 is negative",
    "the floor of section 0 is above its cap",
    "field 1 has no bands",
    "field 1 has two bands labeled band 0",
    "the band band 5 of field 1 matches nothing, or has an edge that isn't finite",
    "field 1 is compared with more than one kind of value",
    "the bands band 0 and band 5 of field 1 overlap",
    "the baseline of field 1 is more than any answer earns",
    "a knockout on field 1 tests for a value that it can't have",
    "the cutoff of grade new isn't below the one before it",
  ]))
}
