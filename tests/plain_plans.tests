// A plain model of plans, written from the rules in NOTES.md. It tries every set of steps on real
// values, and calls none of the package's code.

import scorecard {
  Advice, Band, Condition, Definition, OutOfReach, Plan, Range, Record, Score, Step, Value,
}
import ./plain

// The values that a step may ask for.
pub fn clear_values(card: Definition, field: Str) -> List<Value> {
  plain.answers(card, field).filter(value => {
    value is not :missing
      and not card.knockouts.any(each => each.field == field and plain.applies(each, value))
  })
}

// Where a step leads, and one of the values that it allows.
data Move { field: Text, band: Band?, value: Value }

// The steps that a field could take, in the order of its bands.
fn moves_of(card: Definition, field: Text, fixed: [Text]) -> List<Move> {
  if fixed.has(field) { return [] }
  values = clear_values(card, field)
  all = plain.characteristics(card)
  scored = all.first_where(each => each.field == field)
    else return values.first_items(1).map(value => Move { field, band: none, value })
  scored.bands.filter_map(band => {
    Move { field, band, value: try values.first_where(value => plain.holds(band.when, value)) }
  })
}

fn Move.points(self) -> Int { @band?.points else 0 }

fn points_now(card: Definition, record: Record, field: Str) -> Int {
  plain.rate(card, record).contributions.first_where(line => line.field == field)?.points else 0
}

fn score_after(card: Definition, take record: Record, moves: [Move]) -> Score {
  for move in moves { record[move.field] = move.value }
  plain.rate(card, record).score
}

// Every way of keeping some of the moves, in their order.
fn subsets(moves: [Move]) -> List<List<Move>> {
  first = moves.first() else return [[]]
  rest = subsets(moves[1..])
  rest.map(others => [first] + others) + rest
}

// How many grades the lowest one with this name is from the bottom, or -1 if points can't earn it.
pub fn height(card: Definition, name: Text) -> Int {
  ([card.lowest_grade] + card.grades.reversed().map(grade => grade.name)).find(name) else -1
}

pub fn reaches(card: Definition, score: Score, target: Text) -> Bool {
  card.grades.count(grade => grade.at_least <= score) >= height(card, target)
}

// Of two plans with the same size and score, the one with the lesser key is preferred.
fn tie_key(card: Definition, record: Record, moves: [Move]) -> (List<Int>, List<List<(Int, Int)>>) {
  by_section = card.sections.map(section => {
    moves
      .filter_map(move => {
        at = try section.characteristics.find_where(each => each.field == move.field)
        (points_now(card, record, move.field) - move.points(), Int(at))
      })
      .sorted()
  })

  (by_section.map(ranks => -ranks.size), by_section)
}

pub fn listed(when: Condition?) -> List<Text> {
  if when is some(:one_of(texts)) | some(:none_of(texts)) { texts } else { [] }
}

// The texts of knockouts' lists, less the record's own values and the card's names and wordings.
pub fn secrets(card: Definition, record: Record) -> List<Text> {
  own = plain.fields(card)
    + card.sections.map(section => section.name)
    + plain.characteristics(card)
      .flat_map(each => [each.reason] + each.bands.map(band => band.label))
    + card.knockouts.flat_map(each => [each.grade] + [each.reason])
    + card.grades.map(grade => grade.name)
    + [card.lowest_grade]
  card.knockouts.flat_map(each => listed(each.when)).filter(text => {
    not own.has(text) and plain.fields(card).all(field => record[field] != :text(text))
  })
}

// The runs of a band's numbers that set off no knockout, from the lowest up.
fn open_runs(card: Definition, field: Text, when: Condition) -> List<List<F64>> {
  clear = clear_values(card, field)
  var runs: List<List<F64>> = [[]]
  for value in plain.values {
    :number(number) = value else continue
    if plain.holds(when, value) and clear.has(value) {
      runs[runs.size - 1].push(number)
    } else {
      runs.push([])
    }
  }

  runs.filter(run => not run.is_empty())
}

// The first run above the present value, or else the last. It has the band's own edges at an end
// that no knockout takes. At any other, it stops at one of a random card's edges, or just short.
fn range_aim(card: Definition, field: Text, take band: Range, now: Value) -> Range {
  runs = open_runs(card, field, :range(band))
  run = runs.first_where(each => now is not :number(number) or each[0] > number)
    else runs[runs.size - 1]
  (least, greatest) = (run[0], run[run.size - 1])
  all = plain.values.filter(value => plain.holds(:range(band), value))
  if all.first() != :number(least) {
    band.at_least = plain.edges.first_where(edge => edge == least)
    band.above = if band.at_least is none {
      plain.edges.last_where(edge => edge < least)
    } else {
      none
    }
  }

  if all.last() != :number(greatest) {
    band.at_most = plain.edges.first_where(edge => edge == greatest)
    band.below = if band.at_most is none {
      plain.edges.first_where(edge => edge > greatest)
    } else {
      none
    }
  }

  band
}

// The band's condition without what's knocked out or secret, if that still leads to the band and
// nowhere else.
fn aim_of(card: Definition, record: Record, move: Move) -> Condition? {
  band = try move.band
  now = record[move.field]
  clear = clear_values(card, move.field)
  shown = listed(band.when).filter(text => not secrets(card, record).has(text))
  present: List<Text> = if now is :text(text) { [text] } else { [] }
  aim: Condition = match band.when {
    :one_of(_) => :one_of(shown.filter(text => clear.has(:text(text))))
    :none_of(_) => :none_of(present + shown.filter(text => not present.has(text)))
    :range(range) => :range(range_aim(card, move.field, range, now))
    :flag(_) => band.when
  }

  values = clear.filter(value => plain.holds(aim, value))
  if values.is_empty() or values.any(value => not plain.holds(band.when, value)) { return none }
  aim
}

pub fn plan(card: Definition, record: Record, target: Text, fixed: [Text]) -> Advice {
  now = plain.rate(card, record)
  if height(card, now.grade) >= height(card, target) {
    return :plan(Plan { target, steps: [], score: now.score, grade: now.grade })
  }

  applied = card.knockouts.filter(each => plain.applies(each, record[each.field]))
  knocked_out = Set.of(applied.map(each => each.field)).keys()
  best_moves = (
    knocked_out + plain.fields(card).filter(field => not knocked_out.has(field))
  ).filter_map(field => copy moves_of(card, field, fixed).max_by(move => move.points()))
  forced = best_moves.filter(move => knocked_out.has(move.field))
  plans = subsets(best_moves[forced.size..]).map(others => forced + others)

  stuck = applied.filter(each => moves_of(card, each.field, fixed).is_empty())
  highest = plans.map(moves => score_after(card, record, moves)).max() else panic("there's one")
  if not stuck.is_empty() or not reaches(card, highest, target) {
    return :out_of_reach(OutOfReach {
      target,
      knockouts: stuck.map(each => plain.knockout_wording(each, record)),
      highest,
    })
  }

  enough = plans.filter(moves => reaches(card, score_after(card, record, moves), target))
  var moves = copy enough.min_by(
    each => (each.size, -score_after(card, record, each), tie_key(card, record, each))
  ) else panic("the highest is enough")

  for at in reverse 0..moves.size {
    field = copy moves[at].field
    easier = moves_of(card, field, fixed).filter(move => {
      move.points() >= points_now(card, record, field)
        and reaches(card, score_after(card, record, moves + [move]), target)
    })

    if easier.min_by(move => move.points()) is some(easiest) { moves[at] = easiest }
  }

  steps = List.filled_by(moves.size, at => Step {
    field: moves[at].field,
    value: record[moves[at].field],
    band: moves[at].band?.label,
    aim: aim_of(card, record, moves[at]),
    clears: applied
      .filter(each => each.field == moves[at].field)
      .map(each => plain.knockout_wording(each, record)),
    gain: score_after(card, record, moves[..at + 1]) - score_after(card, record, moves[..at]),
  })

  score = score_after(card, record, moves)
  :plan(Plan { target, steps, score, grade: plain.grade_for(card, score) })
}

// How an aim is written, if its texts are few and short.
pub fn in_words(aim: Condition) -> Text {
  quoted = listed(aim).map(text => "\"{text}\"").join(" or ")
  match aim {
    :flag(flag) => if flag { "yes" } else { "no" }
    :one_of(_) => quoted
    :none_of(_) => if quoted.is_empty() { "any text" } else { "anything but {quoted}" }
    :range(range) => {
      edges: List<(Text, F64?)> = [
        ("at least", range.at_least),
        ("above", range.above),
        ("at most", range.at_most),
        ("below", range.below),
      ]
      given = edges.filter_map(((words, edge)) => "{words} {try edge}")
      if given.is_empty() { "any number" } else { given.join(" and ") }
    }
  }
}
