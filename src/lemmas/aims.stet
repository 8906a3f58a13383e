// Why an aim is right. None of this is compiled.

part of aims

// They know which texts of the fields' open bands are secret, and the knockouts if any is.
pub spec fn Aims.are_for(
  self,
  fields: [Text],
  open: OpenBands,
  definition: Definition,
  record: Record,
) -> Bool {
  opaque
  (every field in fields {
    if open.get(field) is some(bands) {
      every band in bands { @know_secrets(band.when, definition, record) }
    }
  }) and (@secret.size == 0 or @know_knockouts(definition.knockouts))
}

spec fn Aims.know_secrets(self, when: Condition, definition: Definition, record: Record) -> Bool {
  every text: Text {
    if aim_rules.lists(when, text) {
      @secret.has(text) == aim_rules.is_secret(text, definition, record)
    }
  }
}

spec fn Aims.know_knockouts(self, knockouts: [Knockout]) -> Bool {
  openings.are_grouped(@knockouts, knockouts) and openings.are_all_grouped(@knockouts, knockouts)
}

spec fn Aims.bar(self, field: Text, text: Text) -> Bool {
  @knockouts.get(field) is some(group)
    and any knockout in group { plan_rules.sets_off(:text(text), knockout) }
}

// What `of_band` may answer.
pub spec fn Aims.allow(self, aim: Condition?, field: Text, when: Condition, open: [Band]) -> Bool {
  opaque
  :one_of(texts) | :none_of(texts) = when else return identical(aim, some(when))
  if every text in texts { not @secret.has(text) } { return identical(aim, some(when)) }
  given = aim else return true
  (every text: Text {
    aim_rules.lists(given, text) == (texts.has(text) and not @secret.has(text))
  })
    and if when is :one_of(_) {
      given is :one_of(offered) and any text in offered { not @bar(field, text) }
    } else {
      given is :none_of(_) and every text in texts {
        if @secret.has(text) and any band in open { rules.meets(:text(text), band.when) } {
          @bar(field, text)
        }
      }
    }
}

// The step's aim is one that's allowed for its band, if it has a band.
pub spec fn Aims.fit(self, step: Step, open: OpenBands) -> Bool {
  opaque
  bands = open.get(step.field) else return step.band is none and step.aim is none
  any band in bands {
    step.band == band.label and @allow(step.aim, step.field, band.when, bands)
  }
}

pub proof fn fitting_aim_is_right(
  aims: Aims,
  step: Step,
  fields: [Text],
  open: OpenBands,
  definition: Definition,
  record: Record,
  fixed: Set<Text>,
) {
  require aims.are_for(fields, open, definition, record), aims.fit(step, open)
  require fields.has(step.field)
  require openings.are_own_bands(open, definition.sections),
    openings.leave_none_out(open, definition, fixed)
  claim aim_rules.has_right_aim(step, definition, record)

  if open.get(step.field) is some(bands) {
    prove every section in definition.sections {
      every each in section.characteristics {
        every band in bands {
          if each.field == step.field and aims.allow(step.aim, step.field, band.when, bands) {
            aim_rules.is_aim_for(step.aim, band.when, each, definition, record)
          }
        }
      }
    } by {
      allowed_aim_is_right(aims, step.aim, band.when, bands, each, definition, record, fixed)
    }
  }
}

proof fn allowed_aim_is_right(
  aims: Aims,
  aim: Condition?,
  when: Condition,
  open: [Band],
  characteristic: Characteristic,
  definition: Definition,
  record: Record,
  fixed: Set<Text>,
) {
  require aims.allow(aim, characteristic.field, when, open)
  require aims.know_secrets(when, definition, record)
  require aims.secret.size == 0 or aims.know_knockouts(definition.knockouts)
  require open.size > 0
  claim aim_rules.is_aim_for(aim, when, characteristic, definition, record)
}
