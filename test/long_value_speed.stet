// The supplier chooses a record's texts, so a long one mustn't make a call slow. A test's clock is
// simulated, so this is a script.

import scorecard {
  Band, Card, Characteristic, Condition, Definition, Grade, Record, Score, Section,
}
import ../tests/examples/parts { banning }
import ./support/timing { is_in_time }

const count = 120_000

fn names() -> List<Text> { List.filled_by(count, at => "n{at}") }

// Its aim for `country` has secret texts to leave out, and it has a knockout for each of many
// names.
fn definition() -> Definition {
  banned = List.filled_by(20, at => "C{at}")
  bands: List<Band> = [Band("far", :one_of(["US"]), 0), Band("near", :one_of(["DE"] + banned), 10)]
  country = Characteristic { field: "country", reason: "Far", bands, if_missing: 0 }
  Definition {
    sections: [Section { name: "Supply", characteristics: [country] }],
    knockouts: [banning("country", banned)] + names().map(name => banning("name", [name])),
    grades: [Grade { name: "A", at_least: 10 }],
    lowest_grade: "C",
  }
}

fn record(name: Text) -> Record {
  Record.of_pairs([("country", :text("US")), ("name", :text(name))])
}

// Each card has many of some part that could read the name again.
type Many = knockouts | bands | steps

fn with_many(many: Many) -> Definition {
  var made = definition()
  edit scored = made.sections[0].characteristics
  country = copy scored[0]
  match many {
    :knockouts => {}
    :bands => {
      // The name gets a step of its own.
      bands = names().map(name => Band(name, :one_of([name]), 0))
        + [Band("new", :one_of(["new"]), 10), Band("other", :none_of(names() + ["new"]), 0)]
      scored.push(Characteristic { ..country, field: "name", bands })
    }
    :steps => {
      for field in names().first_items(2000) { scored.push(Characteristic { ..country, field }) }
      made.knockouts.truncate(2)
    }
  }

  made.grades[0].at_least = Score(10) * made.sections[0].characteristics.size
  made
}

fn are_all_in_time(card: Card, take name: Text) -> Bool {
  answers = card.finish(record(name))
  steps = card.definition.sections[0].characteristics.size
  is_rated = is_in_time("  rate", 1, 1s, _ => {
    rating = card.rate(answers)
    rating.statement().starts_with("Grade C") and rating.to_json().contains(`"grade":"C"`)
  })

  is_bounded = is_in_time("  bounds", 1, 1s, _ => card.bounds(answers).grades == ["C"])
  is_planned = is_in_time("  plan", 1, 1s, _ => {
    advice = card.plan(answers, "A")
    advice.statement().count("\n") == steps + 5 and advice.to_json().count(`"aim"`) == steps
  })

  is_rated and is_bounded and is_planned
}

fn main() -> u8 {
  card = Card(definition())
  answers = record("y".repeat(1_000_000))
  is_planned = is_in_time("A plan with a long name", 1, 1s, _ => {
    card.plan(answers, "A") is :plan(plan)
      and plan.steps.map(step => step.aim) == [Condition.one_of(["DE"])]
  })

  for many in Many.all {
    large = Card(with_many(many))
    for piece in ["y", " "] {
      Console.print("With many {many.name}, and 4 MB of \"{piece}\":")
      if not are_all_in_time(large, piece.repeat(4_000_000) + "x") { return 1 }
    }
  }

  if is_planned { 0 } else { 1 }
}
