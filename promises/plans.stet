// What a plan promises. The rules are numbered as in NOTES.md.

part of proved

// Rule 10. Any values that make a plan's steps, and set off no knockout, get the score and the
// grade that it promised.
pub proof fn plan_keeps_its_promise(
  card: Card,
  record: Record,
  target: Text,
  fixed: List<Text>,
  after: Record,
) {
  claim if card.rate(record) returns _
      and card.plan(record, target, fixed) returns answer
      and answer is :plan(plan)
      and plan_rules.makes_steps(after, plan.steps, card.definition, record)
      and card.rate(after) returns rating {
    rating.score == plan.score and rating.grade == plan.grade
  }

  definition = card.definition
  if card.rate(record) returns before
      and card.plan(record, target, fixed) returns answer
      and answer is :plan(plan)
      and plan_rules.makes_steps(after, plan.steps, definition, record)
      and card.rate(after) returns rating {
    steps_give_their_score(definition, record, plan.steps, after)
    if plan_rules.is_at_least(before.grade, target, definition) {
      prove plan_rules.score_after(definition.sections, record, plan.steps)
        == rules.score_units(definition.sections, record)
      prove every knockout in definition.knockouts {
        rules.knocks_out(knockout, after) == rules.knocks_out(knockout, record)
      }

      prove rating.grade == before.grade
    } else {
      prove rules.none_knocks_out(definition.knockouts, after)
    }
  }
}

// Rule 11. If some record earns the target with no knockout, keeps the fixed fields and makes no
// value missing, the target isn't called out of reach, and the plan has no more steps than that has
// changes.
pub proof fn no_shorter_way(
  card: Card,
  record: Record,
  target: Text,
  fixed: List<Text>,
  other: Record,
) {
  require every field: Text {
    identical(other.get(field), record.get(field))
      or (not fixed.has(field) and other.get(field) is not some(:missing))
  }

  claim if card.rate(record) returns _
      and card.plan(record, target, fixed) returns answer
      and card.rate(other) returns rating
      and rules.none_knocks_out(card.definition.knockouts, other)
      and rating.grade == target {
    answer is :plan(plan) and plan.steps.size <= plan_rules.changes(record, other)
  }

  if card.rate(other) returns rating
      and rules.none_knocks_out(card.definition.knockouts, other)
      and rating.grade == target {
    prove plan_rules.is_way_to(target, other, card.definition, record, fixed)
  }
}
