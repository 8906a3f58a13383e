// A card as its author writes it. None of this is checked until it's made into a Card.

import json { Json }
import ./conditions { Condition, Kind }
import ./rules

// Whole points times a weight, which is exact, so nothing is ever rounded.
pub type Score = Decimal(4)
pub type Weight = Score

pub data Band is Json { label: Text, when: Condition, points: Int }

pub fn Band.new(take label: Text, take when: Condition, points: Int) -> Band {
  Band { label, when, points }
}

pub data Characteristic is Json {
  field: Text,
  // What to say when points are lost here, such as "Too many late deliveries". A missing value
  // gets "No value for FIELD" instead.
  reason: Text,
  bands: List<Band>,
  // This has no default, so that a missing value is worth 0 only if the card says so.
  if_missing: Int,
  // Points are lost by earning less than this. If it's none, it's the best band's points.
  baseline: Int? = none,
}

// The cap and the floor limit the sum of the section's points, before it's weighted.
pub data Section is Json {
  name: Text,
  weight: Weight = 1,
  cap: Int? = none,
  floor: Int? = none,
  characteristics: List<Characteristic>,
}

pub data Grade is Json { name: Text, at_least: Score }

// Forces a grade, which needn't be one that points can earn. Its field needn't earn points either.
pub data Knockout is Json {
  field: Text,
  // If this is none, only a missing value knocks out.
  when: Condition? = none,
  // Whether a missing value knocks out. It has no default, since either could do harm.
  if_missing: Bool,
  grade: Text,
  // A missing value gets "No value for FIELD" instead, unless `when` is none.
  reason: Text,
}

pub data Definition is Json {
  sections: List<Section>,
  // If several apply, the first decides the grade.
  knockouts: List<Knockout> = [],
  // From the highest cutoff down.
  grades: List<Grade>,
  // The grade of a score that's below every cutoff.
  lowest_grade: Text,
}

// The bands' conditions. They're borrowed, since they may have long lists.
internal fn Characteristic.conditions(self) -> List<read Condition> {
  @bands.map(band => band.when)
}

// Any band will do, since a card's check has made them all the same.
internal fn Characteristic.kind(self) -> Kind { @bands[0].when.kind() }

internal fn Characteristic.best_band_points(self) -> Int {
  @bands.map(band => band.points).max() else panic("a characteristic has a band")
}

// The most that any answer earns.
internal fn Characteristic.most_points(self) -> Int { max(@best_band_points(), @if_missing) }

// The least that any answer earns.
internal fn Characteristic.least_points(self) -> Int {
  min(@bands.map(band => band.points).min() else panic("a characteristic has a band"), @if_missing)
}

// What a sum of the section's points counts for, before it's weighted.
internal fn Section.capped(self, points: Int) -> Int {
  if @cap is some(cap) and points > cap { return cap }
  if @floor is some(floor) and points < floor { return floor }
  points
}

internal fn Definition.grade_for(self, score: Score) -> Text {
  claim result == rules.grade_by_points(self, score.units)

  @grades.first_where(grade => score >= grade.at_least)?.name else @lowest_grade
}
