// What a step tells the supplier to aim for.

import scorecard { Advice, Card, Condition, Definition, Range, Score, Step, Value }
import ./examples/planning_card { record }

// The vendors' card, with a silver audit as good as a gold one, and no knockout but on `country`.
pub fn definition() -> Definition {
  var made = planning_card.definition()
  made.sections[1].characteristics[0].bands[0].when = :one_of(["gold", "silver"])
  made.knockouts.truncate(1)
  made
}

fn plan(changes: [(Text, Value)]) -> Advice { Card(definition()).plan(record(changes), "A") }

// Its one step takes `audit` to "clean", which has this condition.
fn clean_audit(take when: Condition) -> Advice {
  var changed = definition()
  changed.sections[1].characteristics[0].bands[0].when = when
  answers = record([("on_time", :number(60.0)), ("audit", :text("bronze"))])
  Card(changed).plan(answers, "B", ["on_time"])
}

fn steps_of(advice: Advice) -> List<Step> {
  :plan(found) = advice else panic("there's a plan")
  found.steps
}

pub fn moves(advice: Advice) -> List<(Text, Text?, Score)> {
  steps_of(advice).map(step => (step.field, step.band, step.gain))
}

pub fn aims_of(advice: Advice) -> List<Condition?> { steps_of(advice).map(step => step.aim) }

test "an aim has the edges of the band that its step was eased to" {
  advice = plan([("on_time", :number(60.0))])
  expect moves(advice) == [("on_time", "fair", 37.5)]
  expect aims_of(advice) == [:range(Range { at_least: 80.0, below: 95.0 })]
}

test "an aim may be a flag, or the band for a value that's missing" {
  untracked = plan([("tracking", :flag(false))])
  expect moves(untracked) == [("tracking", "tracked", 30)] and aims_of(untracked) == [:flag(true)]

  unknown = plan([("tracking", :flag(false)), ("on_time", :missing)])
  expect moves(unknown) == [("on_time", "good", 45)]
  expect aims_of(unknown) == [:range(Range { at_least: 95.0, at_most: 100.0 })]
}

test "each step has its own aim" {
  answers = record([("audit", :text("failed")), ("defects", :number(3.0))])
  advice = Card(definition()).plan(answers, "A")
  expect moves(advice) == [("audit", "findings", 0), ("defects", "low", 25)]
  expect aims_of(advice) == [:one_of(["bronze"]), :range(Range { below: 1.0 })]

  var strict = definition()
  edit bands = strict.sections[1].characteristics[1].bands
  bands[0].when = :range(Range { above: 0.0, at_most: 0.5 })
  bands[1].when = :range(Range { above: 0.5 })
  expect aims_of(Card(strict).plan(answers, "A"))[1] == :range(Range { above: 0.0, at_most: 0.5 })
}

test "an aim has texts to choose from or to avoid, in the card's order after the present value" {
  chosen = clean_audit(:one_of(["gold", "silver"]))
  expect moves(chosen) == [("audit", "clean", 15)] and chosen is :plan(found) and found.score == 70
  expect aims_of(chosen) == [:one_of(["gold", "silver"])]
  expect aims_of(clean_audit(:none_of(["failed", "bronze"]))) == [:none_of(["bronze", "failed"])]
}

test "a step for a field that only knockouts read has no aim" {
  both = plan([("country", :text("KP")), ("on_time", :number(60.0))])
  expect aims_of(both) == [none, :range(Range { at_least: 80.0, below: 95.0 })]

  alone = plan([("country", :text("KP"))])
  expect moves(alone) == [("country", none, 0)] and aims_of(alone) == [none]
}
