import scorecard { Band, Card, Definition, Range, Score, Section }
import ./examples/rating_card

fn changed(change: fn(edit Definition)) -> Card {
  var definition = rating_card.definition()
  change(edit definition)
  Card(definition)
}

// Adds a band to on_time, whose own bands cover 0 to 100.
fn with_band(band: Band) -> Card {
  changed(card => card.sections[0].characteristics[0].bands.push(band))
}

test "a card keeps its definition" {
  expect Card(rating_card.definition()).definition == rating_card.definition()
}

test "sections and fields can't share a name" {
  expect changed(card => card.sections[1].name = "Delivery") fails :duplicate_section("Delivery")
  expect changed(
    card => card.sections[1].characteristics[0].field = "on_time"
  ) fails :duplicate_field("on_time")
}

test "a weight can be zero, but not negative" {
  _ = changed(card => card.sections[0].weight = 0)
  expect changed(card => card.sections[0].weight = -0.0001) fails :negative_weight("Delivery")
}

test "a floor can equal its cap, but not pass it" {
  _ = changed(card => card.sections[0].floor = 50)
  expect changed(card => card.sections[0].floor = 51) fails :floor_above_cap("Delivery")
}

test "bands can touch, but not overlap" {
  _ = with_band(Band("over", :range(Range { above: 100.0 }), 1))
  expect with_band(Band("over", :range(Range { at_least: 100.0 }), 1)) fails :overlapping_bands(
    "on_time",
    "good",
    "over",
  )
}

test "a characteristic needs usable bands of one kind, with different labels" {
  expect changed(card => card.sections[0].characteristics[0].bands = []) fails :no_bands("on_time")
  expect with_band(
    Band("odd", :range(Range { above: 200.0, below: 200.0 }), 1)
  ) fails :unusable_band("on_time", "odd")
  expect with_band(Band("odd", :flag(true), 1)) fails :mixed_kinds("on_time")
  expect with_band(Band("good", :range(Range { below: 0.0 }), 1)) fails :duplicate_band(
    "on_time",
    "good",
  )
}

test "some answer has to reach the baseline" {
  _ = changed(card => card.sections[0].characteristics[0].baseline = 40)
  expect changed(
    card => card.sections[0].characteristics[0].baseline = 41
  ) fails :baseline_out_of_reach("on_time")
}

test "each cutoff is below the one before it" {
  expect changed(card => card.grades[1].at_least = 80) fails :grade_out_of_order("B")
  expect changed(card => card.grades.reverse()) fails :grade_out_of_order("A")
}

test "a card whose scores might overflow is refused" {
  expect changed(card => card.sections[1].weight = 900_000_000_000_000) fails :too_many_points(
    "Standing"
  )
  expect changed(card => card.sections[1].floor = Int.max_value()) fails :too_many_points(
    "Standing"
  )
  expect with_band(
    Band("vast", :range(Range { below: 0.0 }), Int.min_value())
  ) fails :too_many_points("Delivery")

  // No score gets near this cap, so it does no harm.
  _ = changed(card => card.sections[1].cap = Int.max_value())
}

fn worth(points: Int) -> Card {
  changed(card => {
    card.sections = [
      Section { name: "Only", characteristics: [card.sections[0].characteristics[1]] },
    ]
    card.sections[0].characteristics[0].if_missing = points
  })
}

test "a card's points may reach about 461 trillion, either way from zero" {
  sign = each(1, -1)
  card = worth(sign * 461_168_601_842_738)
  rating = card.rate(rating_card.record([("tracking", :missing)]))
  expect rating.score == Score(461_168_601_842_738) * sign
  expect worth(sign * 461_168_601_842_739) fails :too_many_points("Only")
}

test "cards are equal if their definitions are" {
  expect rating_card.card() == rating_card.card()
  expect rating_card.card() != Card(Definition { ..rating_card.definition(), lowest_grade: "D" })
}
