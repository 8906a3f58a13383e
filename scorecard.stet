// Scorecards with reasons.

pub module

import ./src/conditions

pub type Value = conditions.Value
pub type Kind = conditions.Kind
pub type Range = conditions.Range
pub type Condition = conditions.Condition
