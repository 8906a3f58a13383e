// What it would take for a record to reach a grade. This is sent to those who were rated, so it has
// labels and wordings, and never a condition, which may be a ban list.

import ./conditions { Value }
import ./definitions { Score }

// Asks for a new value that's in `band`, isn't missing and sets off no knockout.
pub data Step {
  field: Text,
  // The record's present value.
  value: Value,
  // The new band's label, or none if only knockouts read the field.
  band: Text?,
  // The wording of each knockout that this clears, in the card's order.
  clears: List<Text>,
  // The change in the score, once the steps before this one are made. It may be negative.
  gain: Score,
}

// The score and the grade are those after the steps. There are none if the target is already met.
pub data Plan { target: Text, steps: List<Step>, score: Score, grade: Text }

pub data OutOfReach {
  target: Text,
  // The wording of each knockout that applies and that no step can clear, in the card's order.
  knockouts: List<Text>,
  // The most that steps can score, while clearing all the other knockouts.
  highest: Score,
}

pub type Advice = plan(Plan) | out_of_reach(OutOfReach)

pub type PlanError = unknown_target(Text) | unknown_field(Text)

PlanError is Shown {
  fn text(self) -> Text {
    match self {
      :unknown_target(name) => "{name} isn't a grade that points can earn"
      :unknown_field(field) => "{field} is fixed, but the card doesn't use it"
    }
  }
}
