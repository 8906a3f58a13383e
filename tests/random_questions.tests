// Random requests for a plan.

import random { Rng }
import scorecard { Advice, Card, Definition, Grade, Record }
import ./plain
import ./random_cards { pick }

pub data Question { card: Card, record: Record, target: Text, fixed: List<Text> }

pub fn Question.answer(self) -> Advice { @card.plan(@record, @target, @fixed) }

pub fn question(edit rng: Rng, take definition: Definition) -> Question {
  record = random_cards.record(edit rng, definition)
  var target =
    pick(edit rng, definition.grades.map(grade => grade.name) + [definition.lowest_grade])

  // A random cutoff is seldom far off and yet in reach, so most are the best of some real scores.
  if rng.chance(0.7) {
    scores = List.filled_by(
      8,
      _ => plain.rate(definition, random_cards.record(edit rng, definition)).score,
    )
    at_least = scores.sorted()[7]
    definition.grades.retain(grade => grade.at_least < at_least)
    definition.grades.insert(0, Grade { name: "Top", at_least })
    target = "Top"
  }

  fixed = plain.fields(definition).filter(_ => rng.chance(0.1))
  Question { card: Card(definition), record, target, fixed }
}

// Half of the cards have sections of one weight, so that plans often tie.
pub fn random_question(edit rng: Rng) -> Question {
  var definition = random_cards.definition(edit rng)
  if rng.chance(0.5) {
    for edit section in definition.sections { section.weight = 1 }
  }

  if rng.chance(0.5) {
    for edit section in definition.sections { section.cap = none }
  }

  question(edit rng, definition)
}
