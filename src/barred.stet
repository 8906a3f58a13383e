// The values that set off any of a field's knockouts, gathered once for a card. A missing value is
// left out, since no step asks for one.

import ./conditions { Condition, Range, Value }
import ./coverage { Coverage }
import ./definitions { Knockout }
import ./plan_rules
import ./rules

// `nothing` is for all the fields that have no knockout on a value.
pub type Barred { fields: Map<Text, Frozen<Coverage>>, nothing: Frozen<Coverage> }

pub spec fn Barred.is_for(self, knockouts: [Knockout]) -> Bool {
  opaque
  every field: Text {
    is_barred_on(field, @fields.get(field) else @nothing, knockouts)
  }
}

// `taken` has just those that set off a knockout on the field.
pub spec fn is_barred_on(field: Text, taken: Coverage, knockouts: [Knockout]) -> Bool {
  every value: Value {
    if value is not :missing {
      taken.has(value) == not plan_rules.is_clear(value, field, knockouts)
    }
  }
}

pub spec fn are_usable(knockouts: [Knockout]) -> Bool {
  every knockout in knockouts {
    if knockout.when is some(when) { when.is_usable() }
  }
}

// Each value sets off one of the field's knockouts, or is of a kind that one of them refuses.
pub spec fn has_no_value(field: Text, knockouts: [Knockout]) -> Bool {
  every value: Value {
    not plan_rules.is_clear(value, field, knockouts) or any knockout in knockouts {
      knockout.field == field and not rules.can_test(value, knockout.when)
    }
  }
}

pub fn Barred.new(knockouts: [Knockout]) -> Barred {
  proved require are_usable(knockouts)
  claim never panics
  claim result.is_for(knockouts)

  groups = conditions_by_field(knockouts)
  var fields = Map<Text, Frozen<Coverage>>()
  fields.reserve(groups.size)
  for field, group in groups {
    invariant every other: Text {
      if fields.get(other) is some(taken) {
        is_barred_on(other, taken, knockouts)
      } else {
        not groups.has(other) or _rest.has(other)
      }
    }

    fields[field] = Frozen.of(Coverage(group))
  }

  Barred { fields, nothing: Frozen.of(Coverage([])) }
}

fn conditions_by_field(knockouts: [Knockout]) -> Map<Str, List<read Condition>> {
  proved require are_usable(knockouts)
  claim never panics
  claim are_grouped(result, knockouts)

  var groups = Map<Str, List<read Condition>>()
  for at, knockout in knockouts {
    invariant are_grouped(groups, knockouts[..at])

    if knockout.when is some(when) { groups.get_or_insert(knockout.field, []).push(when) }
  }

  groups
}

spec fn are_grouped(groups: Map<Str, List<read Condition>>, knockouts: [Knockout]) -> Bool {
  (every field: Text {
    if groups.get(field) is some(group) {
      every condition in group {
        any knockout in knockouts {
          knockout.field == field and knockout.when is some(when) and identical(when, condition)
        }
      }
    }
  })
    and every knockout in knockouts {
      if knockout.when is some(when) {
        groups.get(knockout.field) is some(group)
          and any condition in group { identical(when, condition) }
      }
    }
}

pub fn Barred.on(self, field: Text, knockouts: ProofOnly<[Knockout]>) -> Frozen<Coverage> {
  proved require @is_for(knockouts)
  claim never panics
  claim is_barred_on(field, result, knockouts)

  @fields.get(field) else @nothing
}

// The fields whose knockouts take every value of the kind that they test.
pub fn Barred.closed_fields(self, knockouts: ProofOnly<[Knockout]>) -> Set<Text> {
  proved require @is_for(knockouts)
  claim never panics
  claim every field in result { has_no_value(field, knockouts) }

  var closed = Set<Text>()
  for field, taken in @fields {
    invariant every done in closed { has_no_value(done, knockouts) }

    if has_whole_kind(taken) { closed.add(field) }
  }

  closed
}

fn has_whole_kind(taken: Coverage) -> Bool {
  claim never panics
  claim if result { is_whole_kind(taken) }

  taken.has_all(:range(Range {}))
    or taken.has_all(:none_of([]))
    or (taken.has_all(:flag(true)) and taken.has_all(:flag(false)))
}

spec fn is_whole_kind(taken: Coverage) -> Bool {
  (every number: F64 { not number.is_finite() or taken.has(:number(number)) })
    or (every text: Text { taken.has(:text(text)) })
    or (taken.has(:flag(true)) and taken.has(:flag(false)))
}
