// Scorecards with reasons. Make a Card from a Definition, and then call `rate` with a finished
// record for its score, grade and ranked reasons, or `bounds` with an unfinished one. `plan` says
// what it would take to reach a grade.

pub module

import json
import ./src/advice
import ./src/bounds
import ./src/card_checks
import ./src/card_index { CardIndex, IndexedCard }
import ./src/conditions
import ./src/definitions
import ./src/headroom
import ./src/plan_rules
import ./src/planner { Planner }
import ./src/ratings
import ./src/reasons
import ./src/records
import ./src/rules
import ./src/tallies

pub type Value = conditions.Value
pub type Kind = conditions.Kind
pub type Range = conditions.Range
pub type Condition = conditions.Condition

pub type Score = definitions.Score
pub type Weight = definitions.Weight
pub type Band = definitions.Band
pub type Characteristic = definitions.Characteristic
pub type Section = definitions.Section
pub type Grade = definitions.Grade
pub type Knockout = definitions.Knockout
pub type Definition = definitions.Definition
pub type CardError = card_checks.CardError

pub type Record = records.Record
pub type RecordError = records.RecordError

pub type Rating = ratings.Rating
pub type Contribution = ratings.Contribution
pub type Adjustment = ratings.Adjustment
pub type Reason = reasons.Reason
pub type AppliedKnockout = reasons.AppliedKnockout
pub type Loss = reasons.Loss
pub type Bounds = bounds.Bounds

pub type Advice = advice.Advice
pub type Plan = advice.Plan
pub type Step = advice.Step
pub type OutOfReach = advice.OutOfReach
pub type PlanError = advice.PlanError

// A definition that has been checked, and can't be changed. The rest is worked out from it once, so
// that no call has to go through its lists.
pub type Card { pub readonly definition: Definition, index: CardIndex, planner: Planner }
  claim rules.is_well_formed(@definition)
  claim rules.is_unambiguous(@definition)
  claim headroom.scores_fit(@definition.sections)
  claim card_checks.has_usable_conditions(@definition)
  claim @index.is_for(@definition) and @planner.is_for(@definition)

pub Card is Equal {
  fn equals(self, other: Card) -> Bool { @definition == other.definition }
}

pub fn Card.new(take definition: Definition) -> Card fails CardError {
  claim never panics
  claim if succeeds { identical(result.definition, old definition) }

  card_checks.check_definition(definition)
  proof tallies.distinct_fields_differ(definition.sections)
  index = CardIndex(definition)
  planner = Planner(definition)
  Card { definition, index, planner }
}

fn Card.indexed(self) -> IndexedCard { IndexedCard(@definition, @index) }

// Reads a Definition. An unknown name is refused, so that a misspelled cap isn't dropped.
pub fn Card.from_json(text: [u8]) -> Card fails json.Error | CardError {
  claim never panics

  Card(json.decode_strict<Definition>(text))
}

// Scores a finished record, which has a value or `:missing` for every field that the card uses.
pub fn Card.rate(self, record: Record) -> Rating fails RecordError {
  claim never panics
  claim succeeds
    == (rules.is_finished(@definition, record) and rules.has_valid_values(@definition, record))
  claim if succeeds {
    identical(result.contributions.map(rules.line), rules.lines(@definition.sections, record))
  }

  claim if succeeds {
    result.adjustments.map(rules.adjustment_line) == rules.adjustments(@definition.sections, record)
  }

  claim if succeeds {
    result.score.units == rules.score_units(@definition.sections, record)
  }

  claim if succeeds {
    result.grade_by_points == rules.grade_by_points(@definition, result.score.units)
  }

  // The reasons are all the knockouts that apply and all the losses, each once. A Rating's own
  // claims put them in order.
  claim if succeeds {
    identical(
      rules.knockouts_among(result.reasons).map(rules.knockout_line),
      rules.applied_knockouts(@definition.knockouts, record),
    )
  }

  claim if succeeds {
    rules.are_same_losses(
      rules.losses_among(result.reasons),
      rules.losses(@definition.sections, record),
    )
  }

  claim if succeeds {
    rules.follows_first_knockout(result, @definition.knockouts, record)
  }

  records.check_values(@indexed(), record)
  if records.unanswered(@indexed(), record).first() is some(field) { fail :unanswered(field) }
  ratings.rate(@indexed(), record)
}

// Says what the score and the grade could be, once the record's unanswered fields are filled in.
pub fn Card.bounds(self, record: Record) -> Bounds fails RecordError {
  claim never panics
  claim succeeds == rules.has_valid_values(@definition, record)

  // proved.stet shows from these that no way of finishing the record gets outside its bounds.
  claim if succeeds {
    result.lowest.units
        == @definition.sections.sum(section => rules.section_extreme(section, record, false))
      and result.highest.units
        == @definition.sections.sum(section => rules.section_extreme(section, record, true))
  }

  claim if succeeds {
    rules.has_forced_grades(result.grades, @definition.knockouts, record)
  }

  claim if succeeds and rules.none_knocks_out(@definition.knockouts, record) {
    rules.has_earned_grades(result.grades, @definition, result.lowest, result.highest)
  }

  // No grade is listed that's already ruled out, and none twice.
  claim if succeeds {
    every name in result.grades {
      rules.is_open(name, @definition, record, result.lowest, result.highest)
    }
  }

  claim if succeeds { result.grades.all_distinct(name => name) }

  claim if succeeds {
    rules.are_the_unanswered(result.unanswered, @definition, record)
  }

  records.check_values(@indexed(), record)
  bounds.of_record(@indexed(), record)
}

// Gives the fewest steps that bring a finished record to the target grade, and leave the `fixed`
// fields alone, or else says that it's out of reach.
pub fn Card.plan(self, record: Record, target: Text, fixed: [Text] = []) -> Advice
    fails RecordError | PlanError {
  claim never panics
  claim succeeds
    == (plan_rules.can_rate(@definition, record)
      and plan_rules.can_ask_for(target, fixed, @definition))

  // proved.stet shows from this that any values which make the steps get what was promised.
  claim if succeeds and @rate(record) returns rating {
    plan_rules.is_right(result, rating, @definition, record, target, fixed)
  }

  @planner.advise(@indexed(), record, @rate(record), target, fixed)
}

// Returns the record with every unanswered field marked as missing.
pub fn Card.finish(self, take record: Record) -> Record {
  claim never panics

  // No answer is changed, and only fields that the card uses are added.
  claim every field: Text {
    if (old record).has(field) or not rules.is_used(field, @definition) {
      identical(result.get(field), (old record).get(field))
    } else {
      result.get(field) is some(:missing)
    }
  }

  unanswered = records.unanswered(@indexed(), record)
  for at, field in unanswered {
    invariant every other: Text {
      if unanswered[..at].has(other) {
        record.get(other) is some(:missing)
      } else {
        identical(record.get(other), (old record).get(other))
      }
    }

    record[field] = :missing
  }

  record
}
