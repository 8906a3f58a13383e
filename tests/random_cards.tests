// Random cards and records. They use few values, so that edges, ties and shared names are common.

import random { Rng }
import scorecard {
  Band, Card, Characteristic, Condition, Definition, Grade, Kind, Knockout, Range, Record, Score,
  Section, Weight,
}
import ./plain

// Knockouts and cutoffs share these, and may repeat one.
const grade_names: List<Text> = ["A", "B", "C", "D", "E", "F"]

pub fn pick<T: Copy + Owned>(edit rng: Rng, choices: [T]) -> T { choices[rng.below(choices.size)] }

fn points(edit rng: Rng, scale: Int) -> Int { (rng.below(13) - 4) * scale }

fn maybe_points(edit rng: Rng, scale: Int) -> Int? {
  if rng.chance(0.5) { points(edit rng, scale) } else { none }
}

fn maybe_edge(edit rng: Rng) -> F64? {
  if rng.chance(0.4) { pick(edit rng, plain.edges) } else { none }
}

// It may be one that no value meets.
fn condition(edit rng: Rng, kind: Kind) -> Condition {
  match kind {
    :number => :range(Range {
      at_least: maybe_edge(edit rng),
      above: maybe_edge(edit rng),
      at_most: maybe_edge(edit rng),
      below: maybe_edge(edit rng),
    })
    :text => {
      count = rng.below(plain.listed_texts.size + 1)
      texts = rng.sample(plain.listed_texts, count)
      if rng.chance(0.3) { :none_of(texts) } else { :one_of(texts) }
    }
    :flag => :flag(rng.chance(0.5))
  }
}

// The bands are in no order, and often leave gaps.
fn characteristic(edit rng: Rng, field: Str, kind: Kind, scale: Int) -> Characteristic {
  var bands = List<Band>(), tries = 0
  while tries < 8 or bands.is_empty() {
    tries += 1
    when = condition(edit rng, kind)
    if plain.can_both_hold(when, when)
        and not bands.any(band => plain.can_both_hold(band.when, when)) {
      bands.push(Band("band {bands.size}", when, points(edit rng, scale)))
    }
  }

  if_missing = points(edit rng, scale)
  most = (bands.map(band => band.points) + [if_missing]).sorted()[bands.size]
  baseline = maybe_points(edit rng, scale).map(wanted => min(wanted, most))
  Characteristic { field, reason: "low {field}", bands, if_missing, baseline }
}

fn grades(edit rng: Rng) -> List<Grade> {
  var scale = List<Grade>(), cutoff = Score(2) * rng.below(8)
  for _ in 0..rng.below(5) {
    scale.push(Grade { name: pick(edit rng, grade_names), at_least: cutoff })
    cutoff -= Score.units(pick(edit rng, [1, 5000, 10_000, 30_000, 60_000]))
  }

  scale
}

// A definition that makes a card, unless `scale` makes its points too large.
pub fn definition(edit rng: Rng, scale: Int = 1) -> Definition {
  var made = Definition { sections: [], grades: grades(edit rng), lowest_grade: "" }
  made.lowest_grade = pick(edit rng, grade_names)

  var fields: List<(Text, Kind)> = [("unscored", pick(edit rng, Kind.all))]
  for n in 0..1 + rng.below(3) {
    var characteristics = List<Characteristic>()
    for _ in 0..rng.below(4) {
      field = "field {fields.size}"
      kind = pick(edit rng, Kind.all)
      characteristics.push(characteristic(edit rng, field, kind, scale))
      fields.push((field, kind))
    }

    cap = maybe_points(edit rng, scale)
    floor = maybe_points(edit rng, scale).map(wanted => min(wanted, cap else wanted))
    weight = Weight.units(pick(edit rng, [0, 1, 3333, 10_000, 10_000, 25_000]))
    made.sections.push(Section { name: "section {n}", weight, cap, floor, characteristics })
  }

  for n in 0..rng.below(4) {
    (field, kind) = pick(edit rng, fields)
    wanted = condition(edit rng, kind)
    when: Condition? = if plain.can_apply(made, field, wanted) { wanted } else { none }
    if_missing = when is none or rng.chance(0.5)
    grade = pick(edit rng, grade_names)
    made.knockouts.push(Knockout { field, when, if_missing, grade, reason: "knockout {n}" })
  }

  made
}

// The seed's card, with about the most points that are accepted.
pub fn largest_card(seed: Int) -> Card {
  var scale = 1 << 59
  loop {
    var rng = random.new(seed)
    return Card(definition(edit rng, scale)) catch :too_many_points(_) {
      scale -= scale / 4
      continue
    }
  }
}

// Changes one thing at random, which may or may not spoil the definition.
pub fn slip(edit rng: Rng, edit card: Definition) {
  field = pick(edit rng, plain.fields(card) + ["new"])
  kind = pick(edit rng, Kind.all)
  when = condition(edit rng, kind)
  match rng.below(4) {
    0 => {
      maybe: Condition? = if rng.chance(0.9) { when } else { none }
      if_missing = rng.chance(0.5)
      card.knockouts.push(Knockout { field, when: maybe, if_missing, grade: "F", reason: "new" })
    }
    1 => {
      at = rng.below(card.grades.size + 1)
      card.grades.insert(at, Grade { name: "new", at_least: Score(2) * rng.below(8) })
    }
    else => {
      at = rng.below(card.sections.size)
      slip_in_section(edit rng, edit card.sections[at], field, when)
    }
  }
}

fn slip_in_section(edit rng: Rng, edit section: Section, field: Str, when: Condition) {
  if section.characteristics.is_empty() or rng.chance(0.2) {
    match rng.below(3) {
      0 => section.name = "section {rng.below(3)}"
      1 => section.weight = Weight.units(rng.below(3) - 1)
      else => section.floor = points(edit rng, 1)
    }

    return
  }

  edit changed = section.characteristics[rng.below(section.characteristics.size)]
  match rng.below(6) {
    0 => changed.field = field
    1 => changed.baseline = points(edit rng, 1)
    2 => _ = changed.bands.pop()
    else => {
      at = rng.below(changed.bands.size + 1)
      changed.bands.insert(at, Band("band {rng.below(12)}", when, points(edit rng, 1)))
    }
  }
}

// A finished record that the card accepts.
pub fn record(edit rng: Rng, card: Definition) -> Record {
  var answers = Record()
  for field in plain.fields(card) { answers[field] = pick(edit rng, plain.answers(card, field)) }
  answers
}

fn form(when: Condition?) -> Str {
  given = when else return "none"
  match given {
    :range(_) => "range"
    :one_of(_) => "one_of"
    :none_of(_) => "none_of"
    :flag(_) => "flag"
  }
}

test "random cards have every form of band and knockout, and scales of every length" {
  var rng = random.new(0), bands = Set<Text>(), knockouts = Set<Text>(), scales = Set<Int>()
  for _ in 0..200 {
    made = definition(edit rng)
    scales.add(made.grades.size)
    for knockout in made.knockouts { knockouts.add(form(knockout.when)) }
    for each in plain.characteristics(made) {
      for band in each.bands { bands.add(form(band.when)) }
    }
  }

  expect bands.size == 4 and knockouts.size == 5 and scales.size == 5
}
