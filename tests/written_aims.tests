// How an aim is written, in a plan's text and in its JSON. aims.tests has which aim a step gets.

import json
import scorecard { Advice, Band, Card, Condition, Definition, Range, Value }
import ./examples/cut_band_card
import ./examples/parts { knockout }
import ./examples/planning_card { record }
import ./helpers { expect_same_layout }

// A plan whose one step has this aim. It moves a missing value to the band "given", and gains 30.
fn aiming_for(take aim: Condition) -> Advice {
  var definition = planning_card.definition()
  definition.sections[0].characteristics[1].bands = [Band("given", aim, 20)]
  Card(definition).plan(record([("tracking", :missing)]), "A")
}

fn in_text(take aim: Condition) -> Text {
  row = aiming_for(aim).statement().lines()[3]
  row.cut_text("given").1?.strip_suffix("30")?.trim() else panic("the row has its band and gain")
}

fn in_json(take aim: Condition) -> Text {
  aiming_for(aim).to_json().cut_text(`"aim":`).1?.cut_text(`,"clears":`).0 else panic("it has one")
}

fn quoted(text: Text) -> Text { in_text(:one_of([text])) }

test in_text {
  :range(Range { at_least: 80.0, below: 95.0 })    => "at least 80 and below 95"
  :range(Range { at_least: 95.0, at_most: 100.0 }) => "at least 95 and at most 100"
  :range(Range { above: 0.0, at_most: 0.5 })       => "above 0 and at most 0.5"
  :range(Range { above: 50.0, below: 80.0 })       => "above 50 and below 80"
  :range(Range { below: 1.0 })                     => "below 1"
  :range(Range {})                                 => "any number"
  :flag(true)                                      => "yes"
  :flag(false)                                     => "no"
  :one_of(["bronze"])                              => `"bronze"`
  :one_of(["gold", "silver"])                      => `"gold" or "silver"`
  :one_of(["DE", "FR", "DE"])                      => `"DE" or "FR" or "DE"`
  :none_of(["bronze", "failed"])                   => `anything but "bronze" or "failed"`
  :none_of([])                                     => "any text"
}

test in_json {
  :range(Range { at_least: 80.0, below: 95.0 })    => `{"range":{"at_least":80,"below":95}}`
  :range(Range { at_least: 95.0, at_most: 100.0 }) => `{"range":{"at_least":95,"at_most":100}}`
  :range(Range { above: 0.0, at_most: 0.5 })       => `{"range":{"above":0,"at_most":0.5}}`
  :range(Range { below: 1.0 })                     => `{"range":{"below":1}}`
  :range(Range {})                                 => `{"range":{}}`
  :flag(true)                                      => `{"flag":true}`
  :one_of(["bronze"])                              => `{"one_of":["bronze"]}`
  :one_of(["gold", "silver"])                      => `{"one_of":["gold","silver"]}`
  :one_of(["DE", "FR", "DE"])                      => `{"one_of":["DE","FR","DE"]}`
  :none_of(["bronze", "failed"])                   => `{"none_of":["bronze","failed"]}`
  :none_of([])                                     => `{"none_of":[]}`
}

fn plan(changes: [(Text, Value)]) -> Advice { planning_card.card().plan(record(changes), "A") }

fn table_lines(advice: Advice) -> List<Text> {
  lines = advice.statement().lines()
  lines[2..lines.size - 2].map(line => copy line)
}

test "a plan's aims have a column of their own" {
  expect table_lines(plan([("on_time", :number(60.0))])) == [
    "Step  Field    Now  Move to  Aim for                   Gain",
    "1     on_time  60   fair     at least 80 and below 95  37.5",
  ]
}

test "a step with no aim has none written, and a plan with none has no column for them" {
  both = plan([("country", :text("KP")), ("on_time", :number(60.0))])
  expect both.to_json().count(`"aim"`) == 1
  expect table_lines(both) == [
    "Step  Field    Now  Move to        Aim for                   Gain  Clears",
    "1     country  KP   (a new value)                               0  Country not cleared",
    "2     on_time  60   fair           at least 80 and below 95  37.5",
  ]

  alone = plan([("country", :text("KP"))])
  expect not alone.to_json().contains(`"aim"`)
  expect table_lines(alone) == [
    "Step  Field    Now  Move to        Gain  Clears",
    "1     country  KP   (a new value)     0  Country not cleared",
  ]
}

test "a range is written with all of its edges" {
  expect in_text(:range(Range { at_least: -2.0, above: -1.5, at_most: 1000000.0, below: 0.25 }))
    == "at least -2 and above -1.5 and at most 1000000 and below 0.25"

  cut = Condition.range(Range { at_least: 50.0, at_most: 90.0, below: 80.0 })
  expect in_text(cut) == "at least 50 and at most 90 and below 80"
  expect in_json(cut) == `{"range":{"at_least":50,"at_most":90,"below":80}}`
}

test "where a knockout cuts a range at zero, the aim's edge is written with no sign" {
  above_zero = knockout("on_time", :range(Range { above: 0.0 }))
  card = Card(Definition { ..cut_band_card.definition(), knockouts: [above_zero] })
  advice = card.plan(cut_band_card.record([("on_time", :number(45.0))]), "B")
  expect advice.statement().contains("  at least 0 and at most 0  ")
}

test "an aim's texts after the fifth are counted, and are all in the JSON" {
  texts: List<Text> = ["g", "f", "e", "d", "c", "b", "a"]
  expect in_json(:one_of(texts)) == `{"one_of":["g","f","e","d","c","b","a"]}`

  five = `"g" or "f" or "e" or "d" or "c"`
  expect in_text(:one_of(texts)) == "{five} or 2 more"
  expect in_text(:one_of(texts[..5])) == five
  expect in_text(:none_of(texts[..6])) == "anything but {five} or 1 more"
  expect in_text(:none_of(texts)) == "anything but {five} or 2 more"
}

test quoted {
  "D\u{200e}E" => `"D\u200eE"`
  `a" or "b`   => `"a\" or \"b"`
  "a\\b\nc"    => `"a\\b\u000ac"`
  "Côte"       => `"Côte"`
  "\u{10fe80}" => `"\udbff\ude80"`
}

test "a long text in an aim is cut and adds no lines, and is whole in the JSON" {
  (start, rest) = ("x".repeat(40), "y".repeat(159))
  long = "{start}\n{rest}"
  expect in_json(:one_of([long])) == "\{\"one_of\":[\"{start}\\n{rest}\"]}"
  expect quoted(long) == "\"{start}\\u000a{rest[..39]}…\""
  expect_fits_in_an_aim(long)
}

test "a long text in an aim is cut before anything in it is escaped" {
  expect quoted("\"".repeat(80)) == `"` + `\"`.repeat(80) + `"`
  expect quoted("\n".repeat(81)) == `"` + `\u000a`.repeat(80) + `…"`
}

test "an aim's JSON has the text itself, where its words have an escape" {
  expect in_json(:one_of(["D\u{200e}E"])) == "\{\"one_of\":[\"D\u{200e}E\"]}"
}

fn expect_fits_in_an_aim(text: Str) {
  expect_same_layout(
    aiming_for(:one_of(List.filled(6, copy text))).statement(),
    aiming_for(:one_of(["gold"])).statement(),
  )
}

test "no text in an aim adds a line to a plan" (text: Text) { expect_fits_in_an_aim(text) }

test "no kind of line break in an aim adds a line to a plan" {
  expect_fits_in_an_aim(each("\n", "\r", "\u{b}", "\u{c}", "\u{85}", "\u{2028}", "\u{2029}"))
}

// If every text can be read back, no two are written alike. JSON's strings have the same escapes.
fn expect_read_back(text: Text) { expect json.unquote(quoted(text)) == text }

test "any text of up to 80 characters can be read back from its aim" (text: Text) {
  // The card bans these two, so no aim shows them.
  if text is not "KP" | "IR" { expect_read_back(text.first_chars(80)) }
}

test "every character, and a text that looks like an escape, can be read back from its aim" {
  all = List.filled_by(0x110000, code => Char.of(u32(code))).filter_map(c => c)
  for chars in all.chunks(80) { expect_read_back(chars.map(c => "{c}").join("")) }
  for text in [`\u200e`, `\`, `\"`, `" or "`, "", " "] { expect_read_back(text) }
}
