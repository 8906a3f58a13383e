// Compares the package with a plain model on random cards, and its bounds with every way of
// finishing a record.

import random
import scorecard { Card, Definition, Record, Score, Value }
import ./plain { Outcome }
import ./random_cards

fn expect_as_modeled(card: Card, record: Record) {
  rating = card.rate(record)
  expect plain.rate(card.definition, record) == Outcome {
    score: rating.score,
    grade: rating.grade,
    grade_by_points: rating.grade_by_points,
    contributions: rating.contributions,
    adjustments: rating.adjustments,
    reasons: rating.reasons,
  }

  expect rating.score
    == rating.contributions.sum(line => line.weighted)
      + rating.adjustments.sum(line => line.weighted)
}

test "ratings agree with the model" {
  var rng = random.new(1)
  for _ in 0..3000 {
    card = Card(random_cards.definition(edit rng))
    expect_as_modeled(card, random_cards.record(edit rng, card.definition))
  }
}

test "without a floor, a loss is what raising that one answer to its baseline would gain" {
  var rng = random.new(2)
  for _ in 0..1000 {
    var definition = random_cards.definition(edit rng)
    for edit section in definition.sections { section.floor = none }

    // Each baseline is set to what this record's answer earns.
    ideal = random_cards.record(edit rng, definition)
    lines = plain.rate(definition, ideal).contributions
    for edit section in definition.sections {
      for edit characteristic in section.characteristics {
        characteristic.baseline =
          lines.first_where(line => line.field == characteristic.field)?.points
      }
    }

    card = Card(definition)
    record = random_cards.record(edit rng, card.definition)
    rating = card.rate(record)
    for field in record.keys() {
      var mended = copy record
      mended[field] = ideal[field]
      lost = rating.reasons.sum(reason => if reason is :loss(loss) and loss.field == field {
        loss.lost
      } else {
        Score(0)
      })

      expect lost == max(card.rate(mended).score - rating.score, 0)
    }
  }
}

fn completions(definition: Definition, record: Record, unanswered: [Text]) -> List<Record> {
  field = unanswered.first() else return [record]
  plain.answers(definition, field).flat_map(answer => {
    var answered = copy record
    answered[field] = answer
    completions(definition, answered, unanswered[1..])
  })
}

fn expect_exact_bounds(edit rng: random.Rng, card: Card) {
  var record = random_cards.record(edit rng, card.definition)
  for _ in 0..rng.below(4) {
    if rng.choice(record.keys()) is some(field) { _ = record.swap_remove(field) }
  }

  bounds = card.bounds(record)
  expect bounds.unanswered == plain.fields(card.definition).filter(field => not record.has(field))

  outcomes = completions(card.definition, record, bounds.unanswered)
    .map(finished => plain.rate(card.definition, finished))
  expect outcomes.map(outcome => outcome.score).min() == bounds.lowest
  expect outcomes.map(outcome => outcome.score).max() == bounds.highest
  expect outcomes.all(outcome => bounds.grades.has(outcome.grade))
  expect bounds.grades == plain.open_grades(card.definition, record, bounds.lowest, bounds.highest)
  if bounds.unanswered.is_empty() { expect bounds.grades.size == 1 }
}

test "bounds are the least and the most that finishing a record can score" {
  var rng = random.new(3)
  for _ in 0..1000 {
    card = Card(random_cards.definition(edit rng))
    expect_exact_bounds(edit rng, card)
  }
}

test "a card with the most points that are accepted is still scored exactly" {
  var rng = random.new(4)
  for seed in 0..200 {
    card = random_cards.largest_card(seed)
    expect_as_modeled(card, random_cards.record(edit rng, card.definition))
    expect_exact_bounds(edit rng, card)
  }
}

test "any definition is refused, or makes a card that doesn't panic" (
  definition: Definition,
  values: List<Value>,
) {
  card = Card(definition) catch _ { return }
  var record = Record()
  for at, field in card.bounds(Record()).unanswered {
    if values.get(at) is some(value) { record[field] = value }
  }

  bounds = card.bounds(record) catch _ { return }
  expect bounds.lowest <= card.rate(card.finish(record)).score <= bounds.highest
}
