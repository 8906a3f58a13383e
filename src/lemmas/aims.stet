// Why an aim is right. None of this is compiled.

part of aims

pub spec fn Aims.are_for(self, definition: Definition) -> Bool {
  opaque
  are_secrets(@secret, definition) and every section in definition.sections {
    every each in section.characteristics {
      @fields.get(each.field) is some(own) and own.are_for(each, definition)
    }
  }
}

spec fn are_secrets(secret: Set<Text>, definition: Definition) -> Bool {
  every text: Text {
    secret.has(text) == aim_rules.is_card_secret(text, definition)
  }
}

pub spec fn are_known(known: Set<Text>, definition: Definition, record: Record) -> Bool {
  opaque
  every text: Text {
    known.has(text)
      == (aim_rules.is_card_secret(text, definition)
        and aim_rules.is_own_value(text, definition, record))
  }
}

spec fn FieldAims.are_for(self, characteristic: Characteristic, definition: Definition) -> Bool {
  opaque
  is_barred_on(characteristic.field, @taken, definition.knockouts)
    and every band in characteristic.bands {
      band.when.is_usable()
        and @outlines.get(band.label) is some(outline)
        and outline.is_for(band.when, @taken, characteristic.bands, definition)
    }
}

spec fn Outline.is_for(
  self,
  when: Condition,
  taken: Coverage,
  bands: [Band],
  definition: Definition,
) -> Bool {
  opaque
  match self {
    :range(range) => identical(when, :range(range))
    :flag(flag) => identical(when, :flag(flag))
    :one_of(allowed) => when is :one_of(texts)
      and allowed.texts == texts.filter(text => not taken.has(:text(text)))
      and hides_secrets(allowed, definition)
    :none_of(avoided, needed) => when is :none_of(texts)
      and avoided.texts == texts
      and hides_secrets(avoided, definition)
      and every text: Text {
        needed.has(text)
          == (texts.has(text)
            and aim_rules.is_card_secret(text, definition)
            and not taken.has(:text(text))
            and any band in bands { rules.meets(:text(text), band.when) })
      }
  }
}

spec fn hides_secrets(screened: Screened, definition: Definition) -> Bool {
  every text in screened.texts {
    screened.hides(text) == aim_rules.is_card_secret(text, definition)
  }
}

// The band with this label has an outline that `of_band` can work from.
spec fn FieldAims.has_outline(self, label: Text) -> Bool {
  @outlines.get(label) is some(outline)
    and if outline is :range(range) { Condition.range(range).is_usable() }
}

pub spec fn Aims.has_outline(self, field: Text, label: Text) -> Bool {
  opaque
  @fields.get(field) is some(own) and own.has_outline(label)
}

// Each band that a step may move to has an outline.
pub spec fn Aims.has_outline_for_each(self, open: OpenBands) -> Bool {
  every field: Text {
    if open.get(field) is some(bands) {
      every band in bands { @has_outline(field, band.label) }
    }
  }
}

pub proof fn open_bands_have_outlines(aims: Aims, open: OpenBands, definition: Definition) {
  require aims.are_for(definition), openings.are_own_bands(open, definition.sections)
  claim aims.has_outline_for_each(open)

  prove every section in definition.sections {
    every each in section.characteristics {
      every band in each.bands { aims.has_outline(each.field, band.label) }
    }
  }
}

// The aim for a range or a flag is some of it that isn't barred, and all of it if none is.
spec fn is_open_part(aim: Condition?, when: Condition, taken: Coverage) -> Bool {
  opaque
  (if every value: Value { not (rules.meets(value, when) and taken.has(value)) } {
    identical(aim, some(when))
  })
    and if aim is some(given) {
      given is :range(_) | :flag(_)
        and (any value: Value { rules.meets(value, given) })
        and every value: Value {
          if rules.meets(value, given) { rules.meets(value, when) and not taken.has(value) }
        }
    } else {
      every value: Value {
        if rules.meets(value, when) { taken.has(value) }
      }
    }
}

// The aim is one that `of_band` may answer from this outline.
spec fn Outline.may_give(
  self,
  aim: Condition?,
  taken: Coverage,
  now: Value,
  known: Set<Text>,
) -> Bool {
  opaque
  match self {
    :range(range) => is_open_part(aim, :range(range), taken)
    :flag(flag) => is_open_part(aim, :flag(flag), taken)
    :one_of(allowed) => if aim is some(given) {
      given is :one_of(offered) and offered == allowed.visible(known) and offered.size > 0
    } else {
      allowed.visible(known).size == 0
    }
    :none_of(avoided, needed) => (aim is not none) == (every text in needed { known.has(text) })
      and if aim is some(given) {
        given is :none_of(named) and aim_rules.is_led_by(now, named, avoided.visible(known))
      }
  }
}

// The outline of the field's band with this label may give the aim.
pub spec fn Aims.outline_may_give(
  self,
  aim: Condition?,
  field: Text,
  label: Text,
  now: Value,
  known: Set<Text>,
) -> Bool {
  opaque
  @fields.get(field) is some(own)
    and own.outlines.get(label) is some(outline)
    and outline.may_give(aim, own.taken, now, known)
}

// The step's band earns the field's points, and that band's outline may give its aim. A step with
// no band has no aim.
pub spec fn Aims.step_follows_outline(
  self,
  step: Step,
  open: OpenBands,
  points: Points,
  known: Set<Text>,
) -> Bool {
  opaque
  bands = open.get(step.field) else return step.band is none and step.aim is none
  any band in bands {
    step.band == band.label
      and points.get(step.field) == band.points
      and @outline_may_give(step.aim, step.field, band.label, step.value, known)
  }
}

// The field is knocked out, or else it's to earn other points than it does now.
pub spec fn has_to_change(
  field: Text,
  points: Points,
  definition: Definition,
  record: Record,
) -> Bool {
  (any knockout in definition.knockouts {
    knockout.field == field and rules.knocks_out(knockout, record)
  })
    or every section in definition.sections {
      every each in section.characteristics {
        if each.field == field { points.get(field) != rules.earned(each, record) }
      }
    }
}

pub proof fn step_has_right_aim(
  aims: Aims,
  step: Step,
  open: OpenBands,
  points: Points,
  known: Set<Text>,
  definition: Definition,
  record: Record,
) {
  require aims.are_for(definition), aims.step_follows_outline(step, open, points, known)
  require are_known(known, definition, record), rules.is_unambiguous(definition)
  require openings.are_own_bands(open, definition.sections)
  require record.get(step.field) is some(now) and identical(now, step.value)
  require has_to_change(step.field, points, definition, record)
  claim aim_rules.has_right_aim(step, definition, record)

  prove every section in definition.sections {
    every each in section.characteristics {
      every band in each.bands {
        if each.field == step.field
            and points.get(step.field) == band.points
            and aims.outline_may_give(step.aim, step.field, band.label, step.value, known) {
          aim_rules.is_aim_for(step.aim, band.when, each, definition, record)
        }
      }
    }
  } by {
    prove rules.are_separate(each.bands)
    prove if rules.meets(step.value, band.when) { rules.earned(each, record) == band.points }
    outline_gives_right_aim(
      aims.fields[each.field],
      step.aim,
      band,
      step.value,
      known,
      each,
      definition,
      record,
    )
  }
}

proof fn outline_gives_right_aim(
  own: FieldAims,
  aim: Condition?,
  band: Band,
  now: Value,
  known: Set<Text>,
  characteristic: Characteristic,
  definition: Definition,
  record: Record,
) {
  require own.are_for(characteristic, definition), are_known(known, definition, record)
  require any each in characteristic.bands { identical(each, band) }
  require own.outlines.get(band.label) is some(outline)
    and outline.may_give(aim, own.taken, now, known)
  require record.get(characteristic.field) is some(value) and identical(value, now)
  require rules.is_used(characteristic.field, definition)
  require not (rules.meets(now, band.when)
    and plan_rules.is_clear(now, characteristic.field, definition.knockouts))
  claim aim_rules.is_aim_for(aim, band.when, characteristic, definition, record)

  prove is_barred_on(characteristic.field, own.taken, definition.knockouts)
    and band.when.is_usable()
  prove own.outlines[band.label].is_for(band.when, own.taken, characteristic.bands, definition)
  prove if now is :text(text) { aim_rules.is_own_value(text, definition, record) }

  match own.outlines[band.label] {
    :one_of(allowed) => visible_texts_are_public(allowed, known, definition, record)
    :none_of(avoided, _) => visible_texts_are_public(avoided, known, definition, record)
    :range(_) | :flag(_) => {}
  }

  prove if aim is some(given) {
    aim_rules.has_no_secret(given, definition, record) and not rules.meets(now, given)
  }

  prove if aim is some(given) {
    aim_rules.leads_to(given, band.when, characteristic, definition.knockouts)
  }

  prove if aim is some(:one_of(offered)) { rules.meets(:text(offered[0]), :one_of(offered)) }
  prove if aim is some(given) {
    aim_rules.can_be_followed(given, band.when, characteristic.field, definition.knockouts)
  }
}

proof fn visible_texts_are_public(
  screened: Screened,
  known: Set<Text>,
  definition: Definition,
  record: Record,
) {
  require hides_secrets(screened, definition), are_known(known, definition, record)
  claim every text: Text {
    screened.visible(known).has(text)
      == (screened.texts.has(text) and not aim_rules.is_secret(text, definition, record))
  }

  claim if every text in screened.texts { not aim_rules.is_secret(text, definition, record) } {
    screened.visible(known) == screened.texts
  }
}
