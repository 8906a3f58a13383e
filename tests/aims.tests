// What a step tells the supplier to aim for.

import scorecard { Advice, Band, Card, Condition, Definition, Range, Score, Value }
import ./examples/planning_card { record }
import ./helpers { cells, expect_same_layout }

// The vendors' card, with a silver audit as good as a gold one, and no knockout but on `country`.
pub fn definition() -> Definition {
  var made = planning_card.definition()
  made.sections[1].characteristics[0].bands[0].when = :one_of(["gold", "silver"])
  made.knockouts.truncate(1)
  made
}

fn plan(changes: [(Text, Value)]) -> Advice { Card(definition()).plan(record(changes), "A") }

// Its one step takes `audit` to "clean", which has this condition.
fn clean_audit(take when: Condition) -> Advice {
  var changed = definition()
  changed.sections[1].characteristics[0].bands[0].when = when
  answers = record([("on_time", :number(60.0)), ("audit", :text("bronze"))])
  Card(changed).plan(answers, "B", ["on_time"])
}

fn moves(advice: Advice) -> List<(Text, Text?, Score)> {
  :plan(found) = advice else panic("there's a plan")
  found.steps.map(step => (step.field, step.band, step.gain))
}

// The JSON of each step's aim, or "" where it's left out.
fn in_json(advice: Advice) -> List<Text> {
  advice.to_json().split_text(`{"field":`).list()[1..].map(step => {
    from_aim = step.cut_text(`"aim":`).1 else return ""
    copy from_aim.cut_text(`,"clears":`).0
  })
}

fn table_lines(advice: Advice) -> List<Text> {
  lines = advice.statement().lines()
  lines[2..lines.size - 2].map(line => copy line)
}

// The cells under "Aim for", where each step has one.
fn in_text(advice: Advice) -> List<Text> { table_lines(advice)[1..].map(row => copy cells(row)[4]) }

test "an aim has the edges of the band that its step was eased to" {
  advice = plan([("on_time", :number(60.0))])
  expect moves(advice) == [("on_time", "fair", 37.5)]
  expect in_json(advice) == [`{"range":{"at_least":80,"below":95}}`]
  expect table_lines(advice) == [
    "Step  Field    Now  Move to  Aim for                   Gain",
    "1     on_time  60   fair     at least 80 and below 95  37.5",
  ]
}

test "an aim may be a flag, or the band for a value that's missing" {
  untracked = plan([("tracking", :flag(false))])
  expect moves(untracked) == [("tracking", "tracked", 30)]
  expect in_json(untracked) == [`{"flag":true}`] and in_text(untracked) == ["yes"]

  unknown = plan([("tracking", :flag(false)), ("on_time", :missing)])
  expect moves(unknown) == [("on_time", "good", 45)]
  expect in_json(unknown) == [`{"range":{"at_least":95,"at_most":100}}`]
  expect in_text(unknown) == ["at least 95 and at most 100"]
}

test "each step has its own aim" {
  answers = record([("audit", :text("failed")), ("defects", :number(3.0))])
  advice = Card(definition()).plan(answers, "A")
  expect moves(advice) == [("audit", "findings", 0), ("defects", "low", 25)]
  expect in_json(advice) == [`{"one_of":["bronze"]}`, `{"range":{"below":1}}`]
  expect in_text(advice) == [`"bronze"`, "below 1"]

  var strict = definition()
  edit bands = strict.sections[1].characteristics[1].bands
  bands[0].when = :range(Range { above: 0.0, at_most: 0.5 })
  bands[1].when = :range(Range { above: 0.5 })
  stricter = Card(strict).plan(answers, "A")
  expect in_json(stricter)[1] == `{"range":{"above":0,"at_most":0.5}}`
  expect in_text(stricter)[1] == "above 0 and at most 0.5"
}

// The one step for a missing value, in a field whose only band has this condition.
fn only_band(take when: Condition) -> Advice {
  var changed = definition()
  changed.sections[0].characteristics[1].bands = [Band("given", when, 20)]
  Card(changed).plan(record([("tracking", :missing)]), "A")
}

test "a range is written with all of its edges, and an aim may rule nothing out" {
  all_edges = Range { at_least: -2.0, above: -1.5, at_most: 1000000.0, below: 0.25 }
  expect in_text(only_band(:range(all_edges)))
    == ["at least -2 and above -1.5 and at most 1000000 and below 0.25"]
  expect in_text(only_band(:flag(false))) == ["no"]

  numbers = only_band(:range(Range {}))
  expect in_json(numbers) == [`{"range":{}}`] and in_text(numbers) == ["any number"]

  texts = only_band(:none_of([]))
  expect in_json(texts) == [`{"none_of":[]}`] and in_text(texts) == ["any text"]
}

test "an aim has texts to choose from or to avoid, in the card's order after the present value" {
  chosen = clean_audit(:one_of(["gold", "silver"]))
  expect moves(chosen) == [("audit", "clean", 15)] and chosen is :plan(found) and found.score == 70
  expect in_json(chosen) == [`{"one_of":["gold","silver"]}`]
  expect in_text(chosen) == [`"gold" or "silver"`]

  avoided = clean_audit(:none_of(["failed", "bronze"]))
  expect in_json(avoided) == [`{"none_of":["bronze","failed"]}`]
  expect in_text(avoided) == [`anything but "bronze" or "failed"`]
}

test "texts after the fifth are counted, and are all in the JSON" {
  texts: List<Text> = ["g", "f", "e", "d", "c", "b", "a"]
  expect in_json(clean_audit(:one_of(texts))) == [`{"one_of":["g","f","e","d","c","b","a"]}`]

  five = `"g" or "f" or "e" or "d" or "c"`
  expect in_text(clean_audit(:one_of(texts))) == ["{five} or 2 more"]
  expect in_text(clean_audit(:one_of(texts[..5]))) == [five]
  expect in_text(only_band(:none_of(texts[..6]))) == ["anything but {five} or 1 more"]
}

test "a long text is cut and adds no lines, and is whole in the JSON" {
  (start, rest) = ("x".repeat(40), "y".repeat(159))
  advice = clean_audit(:one_of(["{start}\n{rest}"]))
  expect in_json(advice) == ["\{\"one_of\":[\"{start}\\n{rest}\"]}"]
  expect in_text(advice) == ["\"{start}\\u000a{rest[..39]}…\""]
  expect advice.statement().lines().size
    == clean_audit(:one_of(["gold", "silver"])).statement().lines().size
}

fn expect_fits_in_an_aim(text: Str) {
  statement = only_band(:one_of(List.filled(6, copy text))).statement()
  expect_same_layout(statement, only_band(:one_of(["gold"])).statement())
  expect statement.lines().size == 6 and cells(statement.lines()[3]).last() == "30"
}

test "no text in an aim adds a line to a plan" (text: Text) { expect_fits_in_an_aim(text) }

test "no kind of line break in an aim adds a line to a plan" {
  expect_fits_in_an_aim(each("\n", "\r", "\u{b}", "\u{c}", "\u{85}", "\u{2028}", "\u{2029}"))
}

test "a step for a field that only knockouts read has no aim" {
  both = plan([("country", :text("KP")), ("on_time", :number(60.0))])
  expect in_json(both) == ["", `{"range":{"at_least":80,"below":95}}`]
  expect table_lines(both) == [
    "Step  Field    Now  Move to        Aim for                   Gain  Clears",
    "1     country  KP   (a new value)                               0  Country not cleared",
    "2     on_time  60   fair           at least 80 and below 95  37.5",
  ]

  alone = plan([("country", :text("KP"))])
  expect moves(alone) == [("country", none, 0)] and in_json(alone) == [""]
  expect table_lines(alone) == [
    "Step  Field    Now  Move to        Gain  Clears",
    "1     country  KP   (a new value)     0  Country not cleared",
  ]
}
