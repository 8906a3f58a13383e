// What it would take for a record to reach a grade. This is sent to those who were rated, so it has
// labels, wordings and aims, and never a knockout's condition, which may be a ban list.

import json { Json }
import ./conditions { Condition, Value }
import ./definitions { Score }
import ./statements

// Asks for a new value that's in `band`, isn't missing and sets off no knockout.
pub data Step is Json {
  field: Text,
  // The record's present value.
  value: Value,
  // The new band's label, or none if only knockouts read the field.
  band: Text?,
  // Values that put the field in that band, or none if there's nothing that can be told. They set
  // off no knockout, unless this gives texts to avoid.
  aim: Condition? = none,
  // The wording of each knockout that this clears, in the card's order.
  clears: List<Text>,
  // The change in the score, once the steps before this one are made. It may be negative.
  gain: Score,
}

// The score and the grade are those after the steps. There are none if the target is already met.
pub data Plan is Json { target: Text, steps: List<Step>, score: Score, grade: Text }

pub data OutOfReach is Json {
  target: Text,
  // The wording of each knockout that applies and that no step can clear, in the card's order.
  knockouts: List<Text>,
  // The most that steps can score, while clearing all the other knockouts.
  highest: Score,
}

pub type Advice = plan(Plan) | out_of_reach(OutOfReach)
pub Advice is Json { tag = :member("type") }

// The steps and what they lead to, or why there are none, as plain text in English.
pub fn Advice.statement(self) -> Text {
  claim never panics

  match self {
    :plan(plan) => statements.write_plan(plan)
    :out_of_reach(answer) => statements.write_out_of_reach(answer)
  }
}

pub fn Advice.to_json(self) -> Text {
  claim never panics

  json.encode(self)
}

pub type PlanError = unknown_target(Text) | unknown_field(Text)

PlanError is Shown {
  fn text(self) -> Text {
    match self {
      :unknown_target(name) => "{name} isn't a grade that points can earn"
      :unknown_field(field) => "{field} is fixed, but the card doesn't use it"
    }
  }
}
