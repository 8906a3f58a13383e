// Compares the package with a plain model on random cards, and its bounds with every way of
// finishing a record. Each field is 0, 1, 2 or missing, and each of those numbers has its own band.

import random
import scorecard {
  Band, Card, Characteristic, Definition, Grade, Knockout, Range, Record, Score, Section, Value,
  Weight,
}

const answers: List<Value> = [:number(0.0), :number(1.0), :number(2.0), :missing]

fn random_points(edit rng: random.Rng, scale: Int) -> Int { (rng.below(13) - 4) * scale }

fn maybe_points(edit rng: random.Rng, scale: Int) -> Int? {
  if rng.below(2) == 0 { random_points(edit rng, scale) } else { none }
}

fn random_characteristic(edit rng: random.Rng, field: Str, scale: Int) -> Characteristic {
  var bands = List<Band>()
  for n in 0..3 {
    bands.push(
      Band(
        "{n}",
        :range(Range { at_least: F64(n), below: F64(n + 1) }),
        random_points(edit rng, scale),
      )
    )
  }

  baseline = maybe_points(edit rng, scale).map(points => min(points, bands[0].points))
  Characteristic {
    field,
    reason: field,
    bands,
    if_missing: random_points(edit rng, scale),
    baseline,
  }
}

fn random_definition(edit rng: random.Rng, scale: Int = 1) -> Definition {
  var sections = List<Section>(), fields: List<Text> = ["unscored"]
  for n in 0..1 + rng.below(3) {
    var characteristics = List<Characteristic>()
    for _ in 0..rng.below(4) {
      field = "field {fields.size}"
      characteristics.push(random_characteristic(edit rng, field, scale))
      fields.push(field)
    }

    cap = maybe_points(edit rng, scale)
    floor = maybe_points(edit rng, scale).map(points => min(points, cap else points))
    weight = Weight.units([0, 1, 3333, 10_000, 10_000, 25_000][rng.below(6)])
    sections.push(Section { name: "section {n}", weight, cap, floor, characteristics })
  }

  var knockouts = List<Knockout>()
  for n in 0..rng.below(3) {
    knockouts.push(Knockout {
      field: fields[rng.below(fields.size)],
      when: :range(Range { below: 1.0 }),
      if_missing: rng.below(2) == 0,
      grade: "forced {n}",
      reason: "knockout {n}",
    })
  }

  grades: List<Grade> = [Grade { name: "A", at_least: 8 }, Grade { name: "B", at_least: 2 }]
  Definition { sections, knockouts, grades, lowest_grade: "C" }
}

fn random_record(edit rng: random.Rng, card: Card) -> Record {
  var record = Record()
  for field in card.bounds(record).unanswered { record[field] = answers[rng.below(4)] }
  record
}

fn model_points(characteristic: Characteristic, record: Record) -> Int {
  :number(n) = record[characteristic.field] else return characteristic.if_missing
  characteristic.bands[n.to_int() else panic("it's 0, 1 or 2")].points
}

fn model_section_score(section: Section, points: [Int]) -> Score {
  section.weight
    * points.sum().clamp(section.floor else Int.min_value(), section.cap else Int.max_value())
}

data Expected { score: Score, grade: Text, reasons: List<(Text, Score?)> }

fn model(definition: Definition, record: Record) -> Expected {
  var score: Score = 0, losses = List<(Text, Score)>()
  for section in definition.sections {
    points = section.characteristics.map(each => model_points(each, record))
    score += model_section_score(section, points)

    var mended = List<Int>()
    for at, each in section.characteristics {
      best = max(each.bands[0].points, max(each.bands[1].points, each.bands[2].points))
      mended.push(max(points[at], each.baseline else best))
    }

    section_loss = model_section_score(section, mended) - model_section_score(section, points)
    for at, each in section.characteristics {
      lost = min(section.weight * (mended[at] - points[at]), section_loss)
      if lost > 0 { losses.push((each.reason, lost)) }
    }
  }

  var grade: Text? = none, reasons = List<(Text, Score?)>()
  for knockout in definition.knockouts {
    value = record[knockout.field]
    if value == :number(0.0) or (value == :missing and knockout.if_missing) {
      if grade is none { grade = knockout.grade }
      reasons.push((knockout.reason, none))
    }
  }

  while losses.find_min_by(((_, lost)) => -lost) is some(at) {
    (reason, lost) = losses.remove(at)
    reasons.push((reason, lost))
  }

  by_points: Text = if score >= 8 { "A" } else if score >= 2 { "B" } else { "C" }
  Expected { score, grade: grade else by_points, reasons }
}

fn expect_as_modeled(card: Card, record: Record) {
  rating = card.rate(record)
  reasons = rating.reasons.map(
    reason => (reason.wording(), if reason is :loss(loss) { some(loss.lost) } else { none })
  )
  expect Expected { score: rating.score, grade: rating.grade, reasons }
    == model(card.definition, record)
  expect rating.score
    == rating.contributions.sum(line => line.weighted)
      + rating.adjustments.sum(line => line.weighted)
}

test "ratings agree with the model" {
  var rng = random.new(1)
  for _ in 0..3000 {
    card = Card(random_definition(edit rng))
    expect_as_modeled(card, random_record(edit rng, card))
  }
}

test "without a floor, a loss is what raising that one answer to its baseline would gain" {
  var rng = random.new(2)
  for _ in 0..1000 {
    var definition = random_definition(edit rng)
    for edit section in definition.sections {
      section.floor = none
      for edit characteristic in section.characteristics {
        characteristic.baseline = characteristic.bands[0].points
      }
    }

    card = Card(definition)
    record = random_record(edit rng, card)
    rating = card.rate(record)
    for field in record.keys() {
      var mended = copy record
      mended[field] = :number(0.0)
      lost = rating.reasons.sum(reason => if reason is :loss(loss) and loss.field == field {
        loss.lost
      } else {
        Score(0)
      })

      expect lost == max(card.rate(mended).score - rating.score, 0)
    }
  }
}

fn completions(record: Record, unanswered: [Text]) -> List<Record> {
  field = unanswered.first() else return [record]
  answers.flat_map(answer => {
    var answered = copy record
    answered[field] = answer
    completions(answered, unanswered[1..])
  })
}

fn expect_exact_bounds(edit rng: random.Rng, card: Card) {
  var record = random_record(edit rng, card)
  for _ in 0..rng.below(4) {
    if rng.choice(record.keys()) is some(field) { _ = record.swap_remove(field) }
  }

  bounds = card.bounds(record)
  outcomes =
    completions(record, bounds.unanswered).map(finished => model(card.definition, finished))
  expect outcomes.map(outcome => outcome.score).min() == bounds.lowest
  expect outcomes.map(outcome => outcome.score).max() == bounds.highest
  expect outcomes.all(outcome => bounds.grades.has(outcome.grade))
  if bounds.unanswered.is_empty() { expect bounds.grades.size == 1 }
}

test "bounds are the least and the most that finishing a record can score" {
  var rng = random.new(3)
  for _ in 0..1000 {
    card = Card(random_definition(edit rng))
    expect_exact_bounds(edit rng, card)
  }
}

test "a card with the most points that are accepted is still scored exactly" {
  var rng = random.new(4)
  for seed in 0..200 {
    var scale = 1 << 59
    loop {
      var same_card = random.new(seed)
      card = Card(random_definition(edit same_card, scale)) catch :too_many_points(_) {
        scale -= scale / 4
        continue
      }

      expect_as_modeled(card, random_record(edit rng, card))
      expect_exact_bounds(edit rng, card)
      break
    }
  }
}

test "any definition is refused, or makes a card that doesn't panic" (
  definition: Definition,
  values: List<Value>,
) {
  card = Card(definition) catch _ { return }
  var record = Record()
  for at, field in card.bounds(Record()).unanswered {
    if values.get(at) is some(value) { record[field] = value }
  }

  bounds = card.bounds(record) catch _ { return }
  expect bounds.lowest <= card.rate(card.finish(record)).score <= bounds.highest
}
