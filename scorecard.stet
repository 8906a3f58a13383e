// Scorecards with reasons.

pub module

import ./src/card_checks
import ./src/conditions
import ./src/definitions

pub type Value = conditions.Value
pub type Kind = conditions.Kind
pub type Range = conditions.Range
pub type Condition = conditions.Condition

pub type Score = definitions.Score
pub type Weight = definitions.Weight
pub type Band = definitions.Band
pub type Characteristic = definitions.Characteristic
pub type Section = definitions.Section
pub type Grade = definitions.Grade
pub type Definition = definitions.Definition
pub type CardError = card_checks.CardError

// A definition that has been checked, and can't be changed.
pub type Card { pub readonly definition: Definition }

pub fn Card.new(take definition: Definition) -> Card fails CardError {
  card_checks.check_definition(definition)
  Card { definition }
}
