import json
import scorecard {
  AppliedKnockout, Card, Condition, Knockout, OutOfReach, Range, Rating, Reason, Record, Value,
}
import ./examples/cut_band_card
import ./examples/parts { knockout }
import ./examples/rating_card
import ./examples/text_card
import ./helpers { wordings }

fn rate(changes: [(Text, Value)]) -> Rating { rating_card.card().rate(rating_card.record(changes)) }

fn with_knockout(field: Str, when: Condition?, if_missing: Bool = false) -> Card {
  var definition = rating_card.definition()
  definition.knockouts.push(Knockout { field, when, if_missing, grade: "A", reason: "Extra" })
  Card(definition)
}

test "a knockout decides the grade, and leaves the score alone" {
  rating = rate([("sanctioned", :flag(true))])
  expect rating.grade == "Barred" and rating.grade_by_points == "A" and rating.score == 92.5
  expect rating.reasons == [
    Reason.knockout(AppliedKnockout {
      field: "sanctioned",
      value: :flag(true),
      grade: "Barred",
      reason: "Not cleared of sanctions",
    }),
  ]
}

test "knockouts come before any loss, and the card's first one decides" {
  changes: List<(Text, Value)> = [("recalls", :number(3.0))]
  expect rate(changes).grade == "C"
  expect wordings(rate(changes)) == ["Three or more recalls", "Recalls"]

  both = rate(changes + [("sanctioned", :flag(true))])
  expect both.grade == "Barred"
  expect wordings(both) == ["Not cleared of sanctions", "Three or more recalls", "Recalls"]
}

test "a knockout's reason has the record's value, and none of its list, however long" {
  var definition = text_card.definition()
  record = text_card.record([("country", :text("KP"))])
  rating = Card(definition).rate(record)
  expect rating.score == 20 and rating.grade == "Barred"

  written = rating.to_json()
  reason = `{"type":"knockout","field":"country","value":"KP","grade":"Barred","reason":"Country not cleared"}`
  expect written.ends_with(`"reasons":[` + reason + `]}`)
  expect not written.contains("IR") and not rating.statement().contains("IR")

  definition.knockouts[0].when = :one_of(List.filled_by(120_000, at => "land {at}") + ["KP", "IR"])
  expect Card(definition).rate(record).to_json() == written
}

test "a missing value is null in a reason, and the first knockout decides even if it's milder" {
  var definition = text_card.definition()
  record = text_card.record([("country", :missing), ("tax_id", :missing)])
  country = `{"type":"knockout","field":"country","value":null,"grade":"Barred","reason":"No value for country"}`
  tax_id =
    `{"type":"knockout","field":"tax_id","value":null,"grade":"Hold","reason":"No tax number"}`

  rating = Card(definition).rate(record)
  expect rating.grade == "Barred" and rating.to_json().contains("[{country},{tax_id}]")

  definition.knockouts.reverse()
  swapped = Card(definition).rate(record)
  expect swapped.grade == "Hold" and swapped.to_json().contains("[{tax_id},{country}]")
}

test "a knockout can raise a grade" {
  rating = with_knockout("audit", :one_of(["failed"]))
    .rate(rating_card.record([("audit", :text("failed"))]))
  expect rating.grade == "A" and rating.grade_by_points == "B"
}

test "a missing value knocks out only if the card says so" {
  expect rate([("sanctioned", :missing)]).grade == "Barred"

  record = rating_card.record([("years", :missing)])
  expect with_knockout("years", :range(Range { below: 1.0 })).rate(record).reasons.is_empty()
  expect wordings(with_knockout("years", none, true).rate(record)) == ["Extra"]
}

test "a knockout can't be dodged with a bad value, or by leaving its field out" {
  expect rate([("sanctioned", :text("true"))]) fails :wrong_kind("sanctioned", :flag)

  card = with_knockout("years", :range(Range { below: 1.0 }))
  expect card.rate(rating_card.record([("years", :number(F64.nan()))])) fails :not_finite("years")
  expect card.rate(rating_card.record([])) fails :unanswered("years")
}

test "a number that isn't finite can't get past a knockout on a missing value" {
  record = rating_card.record([("years", :number(each(F64.nan(), F64.infinity())))])
  card = with_knockout("years", none, true)
  expect card.rate(record) fails :not_finite("years")
  expect card.bounds(record) fails :not_finite("years")
}

test "a knockout that could never apply is refused" {
  expect with_knockout("years", none) fails :unusable_knockout("years")
  expect with_knockout("years", :one_of([]), true) fails :unusable_knockout("years")
  expect with_knockout("on_time", :range(Range { above: 100.0 })) fails :unusable_knockout(
    "on_time"
  )
  expect with_knockout("audit", :one_of(["gold", "faild"])) fails :unusable_knockout("audit")
}

test "a misspelled text among those that a knockout lets through is refused" {
  _ = with_knockout("audit", :none_of(["gold", "silver"]))
  expect with_knockout("audit", :none_of(["gold", "silvr"])) fails :unusable_knockout("audit")
}

test "a field has one kind of value throughout the card" {
  expect with_knockout("audit", :flag(true)) fails :mixed_kinds("audit")
  expect with_knockout("sanctioned", :one_of(["yes"])) fails :mixed_kinds("sanctioned")
}

test "a best band that's knocked out still sets the baseline and the bounds, but not a plan" {
  var definition = cut_band_card.definition()
  definition.knockouts.push(knockout("on_time", :range(Range { at_least: 80.0 })))
  card = Card(definition)
  late = cut_band_card.record([("on_time", :number(60.0))])

  rating = card.rate(late)
  expect rating.grade == "B" and rating.score == 10
  expect rating.statement().ends_with("Reasons:\n1. Too many late deliveries (lost 30)\n")
  expect card.plan(late, "A")
    == :out_of_reach(OutOfReach { target: "A", knockouts: [], highest: 10 })

  bounds = card.bounds(Record.of_pairs([("country", :text("DE"))]))
  expect bounds.lowest == 10 and bounds.highest == 40 and bounds.grades == ["F", "A", "B"]

  definition.sections[0].characteristics[0].baseline = 0
  expect Card(definition).rate(late).reasons.is_empty()
}

// The grade of a good record with this JSON for its `id`, on which there's one more knockout.
fn grade_with_id(id: Str, take banned: Condition) -> Text {
  var definition = cut_band_card.definition()
  definition.knockouts.push(knockout("id", banned))
  record = json.decode<Record>(`{"on_time": 90, "country": "DE", "id": ` + id + "}")
  Card(definition).rate(record).grade
}

test "a knockout on a very long number catches its neighbor, and one on a text doesn't" {
  number = Condition.range(Range { at_least: 9007199254740992.0, at_most: 9007199254740992.0 })
  expect grade_with_id("9007199254740993", number) == "F"
  expect grade_with_id("9007199254740994", number) == "A"
  expect grade_with_id(`"9007199254740993"`, :one_of(["9007199254740992"])) == "A"
}
