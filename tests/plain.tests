// A plain model of the package, written from README.md and NOTES.md. It calls none of the
// package's code.

import scorecard {
  Adjustment, AppliedKnockout, Band, Characteristic, Condition, Contribution, Definition, Knockout,
  Loss, Reason, Record, Score, Section, Value,
}

// Random cards have edges at -1, 0 and 1, and list only these texts.
pub const edges: List<F64> = [-1.0, 0.0, 1.0]
pub const listed_texts: List<Text> = ["a", "A", ""]

// Any finite value meets the same conditions of a random card as one of these does.
pub const values: List<Value> = [-7.5, -1.0, -0.5, 0.0, 0.5, 1.0, 7.5].map(n => Value.number(n))
  + listed_texts.map(text => Value.text(text))
  + [Value.text("unlisted"), Value.flag(true), Value.flag(false)]

pub fn holds(condition: Condition, value: Value) -> Bool {
  match condition {
    :range(range) => value is :number(n)
      and (range.at_least else -1000.0) <= n <= (range.at_most else 1000.0)
      and (range.above else -1000.0) < n < (range.below else 1000.0)
    :one_of(texts) => texts.any(text => value == :text(text))
    :none_of(texts) => value is :text(_) and texts.all(text => value != :text(text))
    :flag(flag) => value == :flag(flag)
  }
}

pub fn can_both_hold(a: Condition, b: Condition) -> Bool {
  values.any(value => holds(a, value) and holds(b, value))
}

pub fn bands_of(characteristic: Characteristic, value: Value) -> List<Band> {
  characteristic.bands.filter(band => holds(band.when, value))
}

pub fn characteristics(definition: Definition) -> List<Characteristic> {
  definition.sections.flat_map(section => section.characteristics)
}

// The fields that the card uses, with those that earn points first.
pub fn fields(definition: Definition) -> List<Text> {
  var used = characteristics(definition).map(each => each.field)
  for knockout in definition.knockouts { used.push_unique(knockout.field) }
  used
}

fn is_of_kind(value: Value, condition: Condition) -> Bool {
  match condition {
    :range(_) => value is :number(_)
    :one_of(_) | :none_of(_) => value is :text(_)
    :flag(_) => value is :flag(_)
  }
}

// Whether the card has a place for the value, leaving aside that it may be blank.
fn can_place(definition: Definition, field: Str, value: Value) -> Bool {
  if value is :missing { return true }
  if value is :number(n) and not n.is_finite() { return false }
  for section in definition.sections {
    if section.characteristics.any(
      each => each.field == field and bands_of(each, value).size != 1
    ) {
      return false
    }
  }

  definition.knockouts.all(
    knockout => knockout.field != field
      or knockout.when is not some(when)
      or is_of_kind(value, when)
  )
}

// Unicode's spaces, line breaks and tabs, and the zero-width characters.
fn is_blank(text: Str) -> Bool {
  text.chars.all(c => c.is_space() or Int(c) is 0x200b..=0x200d | 0x2060 | 0xfeff)
}

// The conditions of a field's bands and knockouts.
fn conditions_on(definition: Definition, field: Str) -> List<Condition> {
  characteristics(definition)
      .filter(each => each.field == field)
      .flat_map(each => each.bands.map(band => band.when))
    + definition.knockouts.filter(each => each.field == field).filter_map(each => each.when)
}

// It's a blank that nothing on the field lists, and the field isn't one for numbers or flags.
pub fn refuses_as_blank(definition: Definition, field: Str, value: Value) -> Bool {
  value is :text(text)
    and is_blank(text)
    and conditions_on(definition, field)
      .all(when => when is :one_of(texts) | :none_of(texts) and not texts.has(text))
}

pub fn accepts(definition: Definition, field: Str, value: Value) -> Bool {
  can_place(definition, field, value) and not refuses_as_blank(definition, field, value)
}

// Every answer to a field that the card accepts.
pub fn answers(definition: Definition, field: Str) -> List<Value> {
  values.filter(value => accepts(definition, field, value)) + [Value.missing]
}

// Some answer meets the condition, and every text that it lists is an answer.
pub fn can_apply(definition: Definition, field: Str, when: Condition) -> Bool {
  if when is :one_of(texts) | :none_of(texts)
      and not texts.all(text => can_place(definition, field, :text(text))) {
    return false
  }

  values.any(value => can_place(definition, field, value) and holds(when, value))
}

fn are_different(names: [Text]) -> Bool { Set.of(names).size == names.size }

fn has_sound_bands(characteristic: Characteristic) -> Bool {
  bands = characteristic.bands
  worth = bands.map(band => band.points) + [characteristic.if_missing]
  are_different(bands.map(band => band.label))
    and values.any(value => bands.all(band => is_of_kind(value, band.when)))
    and not bands.is_empty()
    and bands.all(band => values.any(value => holds(band.when, value)))
    and values.all(value => bands_of(characteristic, value).size <= 1)
    and (characteristic.baseline is not some(baseline) or worth.any(points => points >= baseline))
}

// Whether a definition with small points makes a card.
pub fn is_sound(definition: Definition) -> Bool {
  cutoffs = definition.grades.map(grade => grade.at_least)
  are_different(definition.sections.map(section => section.name))
    and are_different(characteristics(definition).map(each => each.field))
    and definition.sections.all(section => section.weight >= 0)
    and definition.sections.all(section => (section.floor else -1000) <= (section.cap else 1000))
    and characteristics(definition).all(has_sound_bands)
    and cutoffs == Set.of(cutoffs).keys().sorted().reversed()
    and definition.knockouts.all(knockout => if knockout.when is some(when) {
      can_apply(definition, knockout.field, when)
    } else {
      knockout.if_missing
    })
}

pub fn applies(knockout: Knockout, value: Value) -> Bool {
  if value is :missing { return knockout.if_missing }
  knockout.when is some(when) and holds(when, value)
}

fn contribution(section: Section, characteristic: Characteristic, value: Value) -> Contribution {
  var band: Text? = none, points = characteristic.if_missing
  if value is not :missing {
    [only] = bands_of(characteristic, value) else panic("the value is in one band")
    band = only.label
    points = only.points
  }

  field = characteristic.field
  Contribution {
    section: section.name,
    field,
    value,
    band,
    points,
    weighted: section.weight * points,
  }
}

fn limited(section: Section, points: [Int]) -> Int {
  points.sum().clamp(section.floor else Int.min_value(), section.cap else Int.max_value())
}

pub fn knockout_wording(knockout: Knockout, record: Record) -> Text {
  if knockout.when is none { return knockout.reason }
  if record[knockout.field] == :missing {
    "No value for " + knockout.field
  } else {
    knockout.reason
  }
}

fn losses_in(section: Section, points: [Int], record: Record) -> List<Loss> {
  var mended = List<Int>()
  for at, each in section.characteristics {
    best = each.bands.map(band => band.points).sorted()[each.bands.size - 1]
    mended.push(max(points[at], each.baseline else best))
  }

  section_loss =
    section.weight * limited(section, mended) - section.weight * limited(section, points)
  var losses = List<Loss>()
  for at, each in section.characteristics {
    lost = min(section.weight * (mended[at] - points[at]), section_loss)
    if lost > 0 {
      reason = if record[each.field] == :missing {
        "No value for " + each.field
      } else {
        each.reason
      }

      losses.push(Loss { section: section.name, field: each.field, reason, lost })
    }
  }

  losses
}

pub fn grade_for(definition: Definition, score: Score) -> Text {
  reached = definition.grades.filter(grade => grade.at_least <= score)
  reached.max_by(grade => grade.at_least)?.name else definition.lowest_grade
}

// All of a Rating's fields.
pub data Outcome {
  score: Score,
  grade: Text,
  grade_by_points: Text,
  contributions: List<Contribution>,
  adjustments: List<Adjustment>,
  reasons: List<Reason>,
}

pub fn rate(definition: Definition, record: Record) -> Outcome {
  var score: Score = 0, contributions = List<Contribution>(), adjustments = List<Adjustment>()
  var losses = List<Loss>()
  for section in definition.sections {
    lines = section.characteristics.map(each => contribution(section, each, record[each.field]))
    points = lines.map(line => line.points)
    score += section.weight * limited(section, points)
    contributions.append(lines)
    losses.append(losses_in(section, points, record))

    change = limited(section, points) - points.sum()
    if change != 0 {
      weighted = section.weight * change
      adjustments.push(Adjustment { section: section.name, points: change, weighted })
    }
  }

  var forced: Text? = none, reasons = List<Reason>()
  for knockout in definition.knockouts {
    if applies(knockout, record[knockout.field]) {
      if forced is none { forced = knockout.grade }
      reasons.push(:knockout(AppliedKnockout {
        field: knockout.field,
        value: record[knockout.field],
        grade: knockout.grade,
        reason: knockout_wording(knockout, record),
      }))
    }
  }

  while losses.find_min_by(loss => -loss.lost) is some(at) {
    reasons.push(:loss(losses.remove(at)))
  }

  grade_by_points = grade_for(definition, score)
  grade = forced else grade_by_points
  Outcome { score, grade, grade_by_points, contributions, adjustments, reasons }
}

// The grades that knockouts could force, and then those whose scores meet the bounds.
pub fn open_grades(
  definition: Definition,
  record: Record,
  lowest: Score,
  highest: Score,
) -> List<Text> {
  var names = List<Text>()
  for knockout in definition.knockouts {
    is_settled = record.get(knockout.field) is some(value) and applies(knockout, value)
    if is_settled or not record.has(knockout.field) { names.push_unique(knockout.grade) }
    if is_settled { return names }
  }

  scores = [highest] + definition.grades.map(grade => grade.at_least) + [lowest]
  for score in scores {
    if lowest <= score <= highest { names.push_unique(grade_for(definition, score)) }
  }

  names
}
