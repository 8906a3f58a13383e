// Once a card is made, the length of its lists should hardly matter to a call. A test's clock is
// simulated, so this is a script.

import scorecard {
  Band, Card, Characteristic, Condition, Definition, Grade, Record, Section, Value,
}
import ../tests/examples/parts { knockout }
import ./support/timing { is_in_time }

const long = 120_000

fn domain(number: Int) -> Text { "{number.zero_pad(6)}.example" }

// A lead needs a demo for an A. Its domain has these bands, if there are any, and these knockouts.
fn card(take bands: List<Band>, conditions: [Condition]) -> Card {
  demos: List<Band> = [Band("no", :flag(false), 0), Band("yes", :flag(true), 10)]
  var characteristics: List<Characteristic> = [
    Characteristic { field: "domain", reason: "Poor domain", bands, if_missing: 0 },
    Characteristic { field: "demo", reason: "No demo", bands: demos, if_missing: 0 },
  ]
  characteristics.retain(each => not each.bands.is_empty())

  Card(Definition {
    sections: [Section { name: "Fit", characteristics }],
    knockouts: conditions.map(when => knockout("domain", when)),
    grades: [Grade { name: "A", at_least: 10 }],
    lowest_grade: "C",
  })
}

fn split_by(list: List<Text>) -> List<Band> {
  [Band("listed", :one_of(list), 0), Band("other", :none_of(list), 5)]
}

fn lead(take value: Value) -> Record {
  Record.of_pairs([("domain", value), ("demo", :flag(false))])
}

fn are_batches_in_time() -> Bool {
  list = List.filled_by(long, domain)
  banning = card(split_by(list), [:one_of(list)])
  are_rated = is_in_time("Ratings", 300_000, 10s, at => {
    rating = banning.rate(lead(:text(domain(long + at))))
    rating.grade == "C" and rating.score == 5
  })

  are_bounded = is_in_time("Bounds", 300_000, 10s, at => {
    bounds = banning.bounds(Record.of_pairs([("domain", :text(domain(long + at)))]))
    bounds.lowest == 5 and bounds.highest == 15
  })

  are_planned = is_in_time("Plans", 10_000, 10s, at => {
    banning.plan(lead(:text(domain(long + at))), "A") is :plan(plan)
      and plan.steps is [step]
      and step.field == "demo"
      and step.band == "yes"
  })

  are_rated and are_bounded and are_planned
}

// Where a card has its list. No aim on any of these may show more than a text or two of it.
type Use = bands | banned | allowed | bands_and_banned | bands_and_allowed | banned_in_a_band

fn card_with(use: Use, list: List<Text>) -> Card {
  match use {
    :bands => card(split_by(list), [])
    :banned => card([], [:one_of(list)])
    :allowed => card([], [:none_of(list)])
    :bands_and_banned => card(split_by(list), [:one_of(list)])
    :bands_and_allowed => card(split_by(list), [:none_of(list)])
    :banned_in_a_band => card([Band("known", :one_of(list + ["new"]), 5)], [:one_of(list)])
  }
}

type Call = rate | bounds | plan | plan_with_fixed

// The answer as it's written, be it a refusal.
fn answer(call: Call, checked: Card, record: Record) -> Text {
  match call {
    :rate => checked.rate(record).to_json() catch e { "{e}" }
    :bounds => checked.bounds(record).grades.join(" ") catch e { "{e}" }
    :plan => checked.plan(record, "A").to_json() catch e { "{e}" }
    :plan_with_fixed => checked.plan(record, "A", ["domain"]).to_json() catch e { "{e}" }
  }
}

// Each call has to give the same answer with a long list as with a short one. It gets 50 µs on
// average, which is many times what it needs, and too little to go through the list.
fn is_length_ignored(use: Use) -> Bool {
  list = List.filled_by(long, domain) + [" "]
  (small, large) = (card_with(use, list.last_items(10)), card_with(use, list))
  texts: List<Text> = [domain(long - 1), domain(long), "new", " ", ""]
  for value in texts.map(text => Value.text(text)) + [Value.missing] {
    record = lead(value)
    for call in Call.all {
      expected = answer(call, small, record)
      what = "{use.name}, {call.name}, {value}"
      if not is_in_time(what, 20_000, 1s, _ => answer(call, large, record) == expected) {
        return false
      }
    }
  }

  true
}

fn main() -> u8 {
  failures = Use.all.count(use => not is_length_ignored(use))
  if are_batches_in_time() and failures == 0 { 0 } else { 1 }
}
