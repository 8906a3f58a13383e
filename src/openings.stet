// Where a step may move each field.

import ./barred { Barred, has_no_value }
import ./conditions { Value }
import ./definitions { Band, Characteristic, Definition, Knockout, Section }
import ./plan_rules
import ./rules
import ./tallies

// For each scored field, the bands that a step may move it to. Both are in the card's order. A plan
// shares the bands with its card, since they may have long lists.
pub type OpenBands = Map<Text, Frozen<List<Band>>>

// `open` has just the scored fields, each with some of its own bands.
pub spec fn are_own_bands(open: OpenBands, sections: [Section]) -> Bool {
  (every field: Text {
    if open.has(field) {
      any section in sections { rules.is_scored_in(field, section) }
    }
  })
    and every section in sections {
      every each in section.characteristics {
        open.get(each.field) is some(bands) and every band in bands {
          any own in each.bands { identical(own, band) }
        }
      }
    }
}

// They include each band with a value that a step may ask for.
spec fn are_enough(bands: [Band], characteristic: Characteristic, knockouts: [Knockout]) -> Bool {
  every own in characteristic.bands {
    every value: Value {
      if rules.meets(value, own.when)
          and plan_rules.is_clear(value, characteristic.field, knockouts) {
        any band in bands { identical(own, band) }
      }
    }
  }
}

// A fixed field has no bands, and any other has enough.
pub spec fn leave_none_out(open: OpenBands, definition: Definition, fixed: [Text]) -> Bool {
  every section in definition.sections {
    every each in section.characteristics {
      open.get(each.field) is some(bands)
        and if fixed.has(each.field) {
          bands.size == 0
        } else {
          are_enough(bands, each, definition.knockouts)
        }
    }
  }
}

// Where steps may go if nothing is fixed. `closed` has the fields on which every value sets off a
// knockout.
pub type Openings { open: OpenBands, closed: Set<Text> }

pub spec fn Openings.are_for(self, definition: Definition) -> Bool {
  opaque
  are_own_bands(@open, definition.sections)
    and (every section in definition.sections {
      every each in section.characteristics { has_right_bands(@open, each, definition.knockouts) }
    })
    and every field in @closed { has_no_value(field, definition.knockouts) }
}

pub fn Openings.new(definition: Definition, barred: Barred) -> Openings {
  proved require tallies.fields_differ(definition.sections), barred.is_for(definition.knockouts)
  claim never panics
  claim result.are_for(definition)

  var open = OpenBands()
  for at, section in definition.sections {
    invariant every field: Text {
      if open.has(field) {
        any some_section in definition.sections { rules.is_scored_in(field, some_section) }
      }
    }

    invariant every s in 0..at {
      every done in definition.sections[s].characteristics {
        has_right_bands(open, done, definition.knockouts)
      }
    }

    for each in section.characteristics {
      open[each.field] = Frozen.of(bands_of(each, barred, proof_only(definition.knockouts)))
    }
  }

  Openings { open, closed: barred.closed_fields(proof_only(definition.knockouts)) }
}

pub fn Openings.open_bands(self, fixed: [Text], definition: ProofOnly<Definition>) -> OpenBands {
  proved require @are_for(definition)
  claim never panics
  claim are_own_bands(result, definition.sections) and leave_none_out(result, definition, fixed)

  var open = copy @open
  for at, field in fixed {
    invariant every other: Text {
      if @open.get(other) is some(all) {
        open.get(other) is some(bands)
          and if fixed[..at].has(other) { bands.size == 0 } else { identical(bands, all) }
      } else {
        not open.has(other)
      }
    }

    if open.has(field) { open[field] = Frozen.of(List<Band>()) }
  }

  open
}

spec fn has_right_bands(
  open: OpenBands,
  characteristic: Characteristic,
  knockouts: [Knockout],
) -> Bool {
  open.get(characteristic.field) is some(bands) and are_right(bands, characteristic, knockouts)
}

spec fn are_right(bands: [Band], characteristic: Characteristic, knockouts: [Knockout]) -> Bool {
  opaque
  are_enough(bands, characteristic, knockouts) and every band in bands {
    any own in characteristic.bands { identical(own, band) }
  }
}

fn bands_of(
  characteristic: Characteristic,
  barred: Barred,
  knockouts: ProofOnly<[Knockout]>,
) -> List<Band> {
  proved require barred.is_for(knockouts)
  claim never panics
  claim are_right(result, characteristic, knockouts)

  taken = barred.on(characteristic.field, knockouts)
  characteristic.bands.filter(band => not taken.has_all(band.when))
}

// No step is possible on the field, as far as `open` and the knockouts say.
pub spec fn is_stuck(field: Text, open: OpenBands, knockouts: [Knockout], fixed: [Text]) -> Bool {
  if open.get(field) is some(bands) { return bands.size == 0 }
  fixed.has(field) or has_no_value(field, knockouts)
}

// Those of the fields that no step can move.
pub fn Openings.stuck_fields(
  self,
  fields: [Text],
  open: OpenBands,
  fixed: [Text],
  definition: ProofOnly<Definition>,
) -> Set<Text> {
  proved require @are_for(definition)
  claim never panics
  claim every field in result {
    fields.has(field) and is_stuck(field, open, definition.knockouts, fixed)
  }

  claim every field in fields {
    result.has(field)
      or if open.get(field) is some(bands) { bands.size > 0 } else { not fixed.has(field) }
  }

  fixed_set = Set.of(fixed)
  Set.of(fields.filter(field => {
    if open.get(field) is some(bands) { return bands.is_empty() }
    fixed_set.has(field) or @closed.has(field)
  }))
}

pub spec fn offers(open: OpenBands, field: Text, points: Int) -> Bool {
  open.get(field) is some(bands) and any band in bands { band.points == points }
}

pub spec fn best(field: Text, open: OpenBands) -> Int? {
  claim if result is some(points) { offers(open, field, points) }
  claim if open.get(field) is some(bands) {
    every band in bands { result is some(points) and band.points <= points }
  }

  bands = open.get(field) else return none
  bands.map(band => band.points).max()
}

// The points of a field's best open band, if it has one.
pub fn best_points(field: Text, open: OpenBands) -> Int? {
  claim never panics
  claim result == best(field, open)

  bands = try open.get(field)
  bands.map(band => band.points).max()
}

pub proof fn offered_points_fit(open: OpenBands, sections: [Section], field: Text, points: Int) {
  require are_own_bands(open, sections), offers(open, field, points)
  claim tallies.can_hold(sections, field, points)
}
