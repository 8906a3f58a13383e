// What a step tells the supplier to aim for.

import scorecard { Advice, Card, Condition, Definition, Range, Score, Value }
import ./vendors { record }

// The vendors' card, with a silver audit as good as a gold one, and no knockout but on `country`.
pub fn definition() -> Definition {
  var made = vendors.definition()
  made.sections[1].characteristics[0].bands[0].when = :one_of(["gold", "silver"])
  made.knockouts.truncate(1)
  made
}

fn plan(changes: [(Text, Value)]) -> Advice { Card(definition()).plan(record(changes), "A") }

// Its one step takes `audit` to "clean", which has this condition.
fn clean_audit(take when: Condition) -> Advice {
  var changed = definition()
  changed.sections[1].characteristics[0].bands[0].when = when
  answers = record([("on_time", :number(60.0)), ("audit", :text("bronze"))])
  Card(changed).plan(answers, "B", ["on_time"])
}

fn moves(advice: Advice) -> List<(Text, Text?, Score)> {
  :plan(found) = advice else panic("there's a plan")
  found.steps.map(step => (step.field, step.band, step.gain))
}

// The JSON of each step's aim, or "" where it's left out.
fn in_json(advice: Advice) -> List<Text> {
  advice.to_json().split_text(`{"field":`).list()[1..].map(step => {
    from_aim = step.cut_text(`"aim":`).1 else return ""
    copy from_aim.cut_text(`,"clears":`).0
  })
}

test "an aim has the edges of the band that its step was eased to" {
  advice = plan([("on_time", :number(60.0))])
  expect moves(advice) == [("on_time", "fair", 37.5)]
  expect in_json(advice) == [`{"range":{"at_least":80,"below":95}}`]
}

test "an aim may be a flag, or the band for a value that's missing" {
  untracked = plan([("tracking", :flag(false))])
  expect moves(untracked) == [("tracking", "tracked", 30)]
  expect in_json(untracked) == [`{"flag":true}`]

  unknown = plan([("tracking", :flag(false)), ("on_time", :missing)])
  expect moves(unknown) == [("on_time", "good", 45)]
  expect in_json(unknown) == [`{"range":{"at_least":95,"at_most":100}}`]
}

test "each step has its own aim" {
  answers = record([("audit", :text("failed")), ("defects", :number(3.0))])
  advice = Card(definition()).plan(answers, "A")
  expect moves(advice) == [("audit", "findings", 0), ("defects", "low", 25)]
  expect in_json(advice) == [`{"one_of":["bronze"]}`, `{"range":{"below":1}}`]

  var strict = definition()
  edit bands = strict.sections[1].characteristics[1].bands
  bands[0].when = :range(Range { above: 0.0, at_most: 0.5 })
  bands[1].when = :range(Range { above: 0.5 })
  stricter = Card(strict).plan(answers, "A")
  expect in_json(stricter)[1] == `{"range":{"above":0,"at_most":0.5}}`
}

test "an aim has texts to choose from or to avoid, in the card's order" {
  chosen = clean_audit(:one_of(["gold", "silver"]))
  expect moves(chosen) == [("audit", "clean", 15)] and chosen is :plan(found) and found.score == 70
  expect in_json(chosen) == [`{"one_of":["gold","silver"]}`]

  avoided = clean_audit(:none_of(["failed", "bronze"]))
  expect in_json(avoided) == [`{"none_of":["failed","bronze"]}`]
}

test "many texts are all in the JSON" {
  texts: List<Text> = ["g", "f", "e", "d", "c", "b", "a"]
  expect in_json(clean_audit(:one_of(texts))) == [`{"one_of":["g","f","e","d","c","b","a"]}`]
}

test "a long text is whole in the JSON" {
  (start, rest) = ("x".repeat(40), "y".repeat(159))
  advice = clean_audit(:one_of(["{start}\n{rest}"]))
  expect in_json(advice) == ["\{\"one_of\":[\"{start}\\n{rest}\"]}"]
}

test "a step for a field that only knockouts read has no aim" {
  both = plan([("country", :text("KP")), ("on_time", :number(60.0))])
  expect in_json(both) == ["", `{"range":{"at_least":80,"below":95}}`]

  alone = plan([("country", :text("KP"))])
  expect moves(alone) == [("country", none, 0)] and in_json(alone) == [""]
}
