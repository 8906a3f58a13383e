// The supplier chooses a record's texts, so a long one mustn't make a call slow. A test's clock is
// simulated, so this is a script.

import scorecard {
  Band, Card, Characteristic, Condition, Definition, Grade, Knockout, Record, Section,
}

const count = 120_000

fn banning(field: Str, take texts: List<Text>) -> Knockout {
  Knockout { field, when: :one_of(texts), if_missing: false, grade: "F", reason: "Banned" }
}

fn names() -> List<Text> { List.filled_by(count, at => "n{at}") }

// Its aim for `country` has secret texts to leave out, and it has a knockout for each of many
// names.
fn definition() -> Definition {
  banned = List.filled_by(20, at => "C{at}")
  bands: List<Band> = [Band("far", :one_of(["US"]), 0), Band("near", :one_of(["DE"] + banned), 10)]
  country = Characteristic { field: "country", reason: "Far", bands, if_missing: 0 }
  Definition {
    sections: [Section { name: "Supply", characteristics: [country] }],
    knockouts: [banning("country", banned)] + names().map(name => banning("name", [name])),
    grades: [Grade { name: "A", at_least: 10 }],
    lowest_grade: "C",
  }
}

fn record(name: Text) -> Record {
  Record.of_pairs([("country", :text("US")), ("name", :text(name))])
}

fn is_in_time<E>(what: Str, call: fn() -> Bool fails E) -> Bool fails E {
  start = Clock.monotonic()
  is_right = call()
  took = Clock.monotonic() - start
  Console.print("{what}: {if is_right { "right" } else { "wrong" }}, in {took}")
  is_right and took < 1s
}

fn main() -> u8 {
  card = Card(definition())
  answers = record("y".repeat(1_000_000))
  is_planned = is_in_time("A plan with a long name", () => {
    card.plan(answers, "A") is :plan(plan)
      and plan.steps.map(step => step.aim) == [Condition.one_of(["DE"])]
  })

  if is_planned { 0 } else { 1 }
}
