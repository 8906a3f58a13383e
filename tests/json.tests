import json
import scorecard { Card, Knockout, Record, Value }
import ./examples/rating_card

const small_card = `
  {
    "sections": [{"name": "Fit", "weight": 0.5, "cap": 15, "characteristics": [
      {"field": "staff", "reason": "Too small", "if_missing": 5, "bands": [
        {"label": "small", "when": {"range": {"below": 50}}, "points": 0},
        {"label": "large", "when": {"range": {"at_least": 50}}, "points": 20}
      ]}
    ]}],
    "knockouts": [
      {"field": "land", "when": {"none_of": ["NL"]}, "if_missing": false, "grade": "cold", "reason": "Abroad"}
    ],
    "grades": [{"name": "hot", "at_least": 7.5}],
    "lowest_grade": "cold"
  }
  `

test "a card that's read from JSON rates a record that's read from JSON" {
  rating = Card.from_json(small_card).rate(json.decode<Record>(`{"staff": 50, "land": "NL"}`))
  expect rating.score == 7.5 and rating.grade == "hot"
}

test "a definition reads back as the same card" {
  expect Card.from_json(json.encode(rating_card.definition())).definition
    == rating_card.definition()
}

test "a slip in a card's JSON is refused" {
  (right, wrong) = each(
    (`"cap"`, `"cpa"`),
    (`"if_missing": 5,`, ""),
    (`"if_missing": 5`, `"if_missing": null`),
    (`"if_missing": false,`, ""),
    (`"points": 20`, `"points": 20.5`),
    (`0.5`, `0.33333`),
  )

  expect Card.from_json(small_card.replace(right, wrong)) fails json.Error { .. }
}

test "a card from JSON is checked like any other" {
  expect Card.from_json(small_card.replace(`"below"`, `"at_most"`)) fails :overlapping_bands(
    "staff",
    "small",
    "large",
  )
}

test "a record's null is missing, and its other values keep their kinds" {
  expect json.decode<Record>(`{"a": null, "b": 0, "c": "0", "d": false, "e": "NaN"}`)
    == Record.of_pairs([
      ("a", :missing),
      ("b", :number(0.0)),
      ("c", :text("0")),
      ("d", :flag(false)),
      ("e", :text("NaN")),
    ])

  expect json.decode<Record>(`{"a": [1]}`) fails json.Error { path: "a", .. }
}

test "a record can't answer a field twice, or with a number that's too large" {
  text = each(`{"a": true, "a": false}`, `{"a": 1e999}`)
  expect json.decode<Record>(text) fails json.Error { path: "a", .. }
}

fn expect_reads_back(value: Value) {
  back = json.decode<Record>(json.encode(Record.of_pairs([("a", value)])))["a"]
  if value is :number(number) and number.is_nan() {
    expect back is :number(other) and other.is_nan()
  } else {
    expect back == value
  }
}

test "any value is read back as it was written" (value: Value) { expect_reads_back(value) }

test "no value is read back as another kind that's spelled like it" {
  word = each("NaN", "Infinity", "-Infinity", "null", "true", "1", "", `{"not_finite":"NaN"}`)
  expect_reads_back(:text(word))

  number = each(F64.nan(), F64.infinity(), -F64.infinity(), F64.max_value(), 5e-324, 1.0)
  expect_reads_back(:number(number))
}

test "a number that isn't finite is written as an object, which can't hold any other" {
  expect json.encode(Value.number(-F64.infinity())) == `{"not_finite":"-Infinity"}`

  text = each(`{"a": {"not_finite": 1}}`, `{"a": {"not_finite": "1"}}`, `{"a": {}}`)
  expect json.decode<Record>(text) fails json.Error { path: "a", .. }
}

test "a NaN can't get past a knockout by being saved as JSON and read back" {
  var definition = rating_card.definition()
  definition.knockouts.push(Knockout {
    field: "tax_id",
    if_missing: true,
    grade: "F",
    reason: "No id",
  })

  saved = json.encode(rating_card.record([("tax_id", :number(F64.nan()))]))
  expect Card(definition).rate(json.decode<Record>(saved)) fails :not_finite("tax_id")
}

test "a rating is written with all of its lines" {
  card = Card.from_json(small_card)
  written = card.rate(json.decode<Record>(`{"staff": null, "land": "BE"}`)).to_json()
  expected = `
    {
      "score": 2.5, "grade": "cold", "grade_by_points": "cold",
      "contributions": [
        {"section": "Fit", "field": "staff", "value": null, "points": 5, "weighted": 2.5}
      ],
      "adjustments": [],
      "reasons": [
        {"type": "knockout", "field": "land", "value": "BE", "grade": "cold", "reason": "Abroad"},
        {"type": "loss", "section": "Fit", "field": "staff", "reason": "No value for staff", "lost": 5}
      ]
    }
    `

  expect json.normalize(written) == json.normalize(expected)
}

test "bounds are written as JSON" {
  expect json.encode(Card.from_json(small_card).bounds(Record()))
    == `{"lowest":0.0000,"highest":7.5000,"grades":["cold","hot"],"unanswered":["staff","land"]}`
}
