// Random cards and records. They use few values, so that edges, ties and shared names are common.

import random { Rng }
import scorecard {
  Band, Characteristic, Condition, Definition, Grade, Kind, Knockout, Range, Record, Score, Section,
  Weight,
}
import ./plain

// Knockouts and cutoffs share these, and may repeat one.
const grade_names: List<Text> = ["A", "B", "C", "D", "E", "F"]

pub fn pick<T: Copy + Owned>(edit rng: Rng, choices: [T]) -> T { choices[rng.below(choices.size)] }

fn points(edit rng: Rng, scale: Int) -> Int { (rng.below(13) - 4) * scale }

fn maybe_points(edit rng: Rng, scale: Int) -> Int? {
  if rng.chance(0.5) { points(edit rng, scale) } else { none }
}

fn maybe_edge(edit rng: Rng) -> F64? {
  if rng.chance(0.4) { pick(edit rng, plain.edges) } else { none }
}

// It may be one that no value meets.
fn condition(edit rng: Rng, kind: Kind) -> Condition {
  match kind {
    :number => :range(Range {
      at_least: maybe_edge(edit rng),
      above: maybe_edge(edit rng),
      at_most: maybe_edge(edit rng),
      below: maybe_edge(edit rng),
    })
    :text => {
      count = rng.below(plain.listed_texts.size + 1)
      texts = rng.sample(plain.listed_texts, count)
      if rng.chance(0.3) { :none_of(texts) } else { :one_of(texts) }
    }
    :flag => :flag(rng.chance(0.5))
  }
}

// The bands are in no order, and often leave gaps.
fn characteristic(edit rng: Rng, field: Str, kind: Kind, scale: Int) -> Characteristic {
  var bands = List<Band>(), tries = 0
  while tries < 8 or bands.is_empty() {
    tries += 1
    when = condition(edit rng, kind)
    if plain.can_both_hold(when, when)
        and not bands.any(band => plain.can_both_hold(band.when, when)) {
      bands.push(Band("band {bands.size}", when, points(edit rng, scale)))
    }
  }

  if_missing = points(edit rng, scale)
  most = (bands.map(band => band.points) + [if_missing]).sorted()[bands.size]
  baseline = maybe_points(edit rng, scale).map(wanted => min(wanted, most))
  Characteristic { field, reason: "low {field}", bands, if_missing, baseline }
}

fn can_apply(definition: Definition, field: Str, when: Condition) -> Bool {
  if when is :one_of(texts) | :none_of(texts)
      and not texts.all(text => plain.accepts(definition, field, :text(text))) {
    return false
  }

  plain.answers(definition, field).any(value => plain.holds(when, value))
}

fn grades(edit rng: Rng) -> List<Grade> {
  var scale = List<Grade>(), cutoff = Score(2) * rng.below(8)
  for _ in 0..rng.below(5) {
    scale.push(Grade { name: pick(edit rng, grade_names), at_least: cutoff })
    cutoff -= Score.units(pick(edit rng, [1, 5000, 10_000, 30_000, 60_000]))
  }

  scale
}

// A definition that makes a card, unless `scale` makes its points too large.
pub fn definition(edit rng: Rng, scale: Int = 1) -> Definition {
  var made = Definition { sections: [], grades: grades(edit rng), lowest_grade: "" }
  made.lowest_grade = pick(edit rng, grade_names)

  var fields: List<(Text, Kind)> = [("unscored", pick(edit rng, Kind.all))]
  for n in 0..1 + rng.below(3) {
    var characteristics = List<Characteristic>()
    for _ in 0..rng.below(4) {
      field = "field {fields.size}"
      kind = pick(edit rng, Kind.all)
      characteristics.push(characteristic(edit rng, field, kind, scale))
      fields.push((field, kind))
    }

    cap = maybe_points(edit rng, scale)
    floor = maybe_points(edit rng, scale).map(wanted => min(wanted, cap else wanted))
    weight = Weight.units(pick(edit rng, [0, 1, 3333, 10_000, 10_000, 25_000]))
    made.sections.push(Section { name: "section {n}", weight, cap, floor, characteristics })
  }

  for n in 0..rng.below(4) {
    (field, kind) = pick(edit rng, fields)
    wanted = condition(edit rng, kind)
    when: Condition? = if can_apply(made, field, wanted) { wanted } else { none }
    if_missing = when is none or rng.chance(0.5)
    grade = pick(edit rng, grade_names)
    made.knockouts.push(Knockout { field, when, if_missing, grade, reason: "knockout {n}" })
  }

  made
}

// A finished record that the card accepts.
pub fn record(edit rng: Rng, card: Definition) -> Record {
  var answers = Record()
  for field in plain.fields(card) { answers[field] = pick(edit rng, plain.answers(card, field)) }
  answers
}

fn form(when: Condition?) -> Str {
  given = when else return "none"
  match given {
    :range(_) => "range"
    :one_of(_) => "one_of"
    :none_of(_) => "none_of"
    :flag(_) => "flag"
  }
}

test "random cards have every form of band and knockout, and scales of every length" {
  var rng = random.new(0), bands = Set<Text>(), knockouts = Set<Text>(), scales = Set<Int>()
  for _ in 0..200 {
    made = definition(edit rng)
    scales.add(made.grades.size)
    for knockout in made.knockouts { knockouts.add(form(knockout.when)) }
    for each in plain.characteristics(made) {
      for band in each.bands { bands.add(form(band.when)) }
    }
  }

  expect bands.size == 4 and knockouts.size == 5 and scales.size == 5
}
