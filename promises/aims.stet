// What a step's aim promises. The rules are numbered as in NOTES.md.

part of proved

// Rule 9. A text in an aim is on no knockout's list, unless it's the record's own value, or one of
// the card's own names or wordings.
pub proof fn aim_gives_no_list_away(card: Card, record: Record, target: Text, fixed: List<Text>) {
  claim if card.rate(record) returns _
      and card.plan(record, target, fixed) returns answer
      and answer is :plan(plan) {
    every step in plan.steps {
      if step.aim is some(:one_of(texts)) | some(:none_of(texts)) {
        every text in texts { not aim_rules.is_secret(text, card.definition, record) }
      }
    }
  }

  steps_have_right_aims(card, record, target, fixed)
}

// Rule 13. Any value that meets a step's aim, is accepted and sets off no knockout is in that
// step's band.
pub proof fn aim_leads_to_its_band(
  card: Card,
  record: Record,
  target: Text,
  fixed: List<Text>,
  step: Step,
  after: Record,
) {
  require step.aim is some(aim) and after.get(step.field) is some(value) and rules.meets(value, aim)
  require every knockout in card.definition.knockouts {
    knockout.field != step.field or not rules.knocks_out(knockout, after)
  }

  claim if card.rate(record) returns _
      and card.plan(record, target, fixed) returns answer
      and answer is :plan(plan)
      and (any each in plan.steps { identical(each, step) })
      and card.rate(after) returns rating {
    any line in rating.contributions { line.field == step.field and line.band == step.band }
  }

  steps_have_right_aims(card, record, target, fixed)
  definition = card.definition
  if card.rate(after) returns rating and aim_rules.has_right_aim(step, definition, record) {
    prove every section in definition.sections {
      every each in section.characteristics {
        every band in each.bands {
          if each.field == step.field
              and aim_rules.is_aim_for(step.aim, band.when, each, definition, record) {
            any line in rating.contributions {
              line.field == step.field and line.band == band.label
            }
          }
        }
      }
    } by {
      value_gets_its_band(card, after, section, each, band)
    }
  }
}

// Rule 15. Nobody is told to aim for the value that they already have.
pub proof fn aim_asks_for_a_change(card: Card, record: Record, target: Text, fixed: List<Text>) {
  claim if card.rate(record) returns _
      and card.plan(record, target, fixed) returns answer
      and answer is :plan(plan) {
    every step in plan.steps {
      if step.aim is some(aim) and record.get(step.field) is some(value) {
        not rules.meets(value, aim)
      }
    }
  }

  steps_have_right_aims(card, record, target, fixed)
}

// Rule 16. Nobody is knocked out for a value that meets their aim, unless it's one of texts to
// avoid.
pub proof fn aim_sets_off_no_knockout(
  card: Card,
  record: Record,
  target: Text,
  fixed: List<Text>,
  step: Step,
  after: Record,
) {
  require step.aim is some(aim)
    and aim is not :none_of(_)
    and after.get(step.field) is some(value)
    and rules.meets(value, aim)
  claim if card.rate(record) returns _
      and card.plan(record, target, fixed) returns answer
      and answer is :plan(plan)
      and any each in plan.steps { identical(each, step) } {
    every knockout in card.definition.knockouts {
      knockout.field != step.field or not rules.knocks_out(knockout, after)
    }
  }

  steps_have_right_aims(card, record, target, fixed)
}
