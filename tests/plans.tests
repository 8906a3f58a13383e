import scorecard {
  Advice, Band, Card, Characteristic, Condition, Definition, Grade, Knockout, OutOfReach, Plan,
  PlanError, Range, Record, Score, Section, Step, Value,
}
import ./examples/planning_card { card, hold, record }

// Where a step takes its field.
data Move { field: Text, band: Text? = none, aim: Condition? = none }

fn on_time_in(band: Str, aim: Range) -> Move { Move { field: "on_time", band, aim: :range(aim) } }

// A knockout takes the part of this band that's under 50.
const to_poor = on_time_in("poor", Range { at_least: 50.0, below: 80.0 })
const to_fair = on_time_in("fair", Range { at_least: 80.0, below: 95.0 })
const to_good = on_time_in("good", Range { at_least: 95.0, at_most: 100.0 })
const to_findings = Move { field: "audit", band: "findings", aim: :one_of(["bronze"]) }
const to_low = Move { field: "defects", band: "low", aim: :range(Range { below: 1.0 }) }
const new_country = Move { field: "country" }
const new_partner = Move { field: "partner" }

fn step(move: Move, value: Value, gain: Score, clears: [Text] = []) -> Step {
  Step { field: move.field, value, band: move.band, aim: move.aim, clears, gain }
}

// A plan that ends at its target.
fn plan(target: Str, score: Score, steps: [Step]) -> Advice {
  :plan(Plan { target, steps, score, grade: target })
}

fn out_of_reach(target: Str, highest: Score, knockouts: [Text] = []) -> Advice {
  :out_of_reach(OutOfReach { target, knockouts, highest })
}

test "one step is enough, unless its field is fixed or the target is met already" {
  answers = record([("audit", :text("bronze")), ("defects", :number(3.0))])
  expect card().rate(answers).score == 67.5
  expect card().plan(answers, "A") == plan("A", 92.5, [step(to_low, :number(3.0), 25)])
  expect card().plan(answers, "A", ["defects"]) == out_of_reach("A", 75)
  expect card().plan(answers, "B") == plan("B", 67.5, [])
}

test "a step asks for no better band than is needed" {
  expect card().plan(record([("on_time", :number(60.0))]), "A")
    == plan("A", 107.5, [step(to_fair, :number(60.0), 37.5)])
}

test "a missing value may be given a band" {
  expect card().plan(record([("on_time", :missing), ("tracking", :flag(false))]), "A")
    == plan("A", 100, [step(to_good, :missing, 45)])
}

test "the last step is eased first, as far as the cutoff itself" {
  answers =
    record([("on_time", :number(60.0)), ("tracking", :flag(false)), ("audit", :text("failed"))])
  expect card().plan(answers, "A")
    == plan("A", 85, [step(to_good, :number(60.0), 60), step(to_findings, :text("failed"), 25)])
}

test "under a floor, two steps that gain nothing alone are still found" {
  answers = record([("audit", :text("failed")), ("defects", :number(3.0))])
  expect card().plan(answers, "A")
    == plan("A", 92.5, [step(to_findings, :text("failed"), 0), step(to_low, :number(3.0), 25)])
}

test "each field that's knocked out gets a step, even if it keeps its band" {
  answers = record([("on_time", :number(45.0)), ("country", :text("KP"))])
  country = step(new_country, :text("KP"), 0, ["Country not cleared"])
  on_time = step(to_poor, :number(45.0), 0, ["Chronic lateness"])
  expect card().plan(answers, "B") == plan("B", 70, [country, on_time])
  expect card().plan(answers, "A")
    == plan("A", 107.5, [country, step(to_fair, :number(45.0), 37.5, on_time.clears)])
  expect card().plan(answers, "B", ["country"]) == out_of_reach("B", 115, ["Country not cleared"])
}

test "no step goes to a band that knockouts close between them, even if that costs points" {
  var definition = planning_card.definition()
  definition.knockouts.push(hold(Range { at_least: 95.0, below: 98.0 }, "Not credible"))
  definition.knockouts.push(hold(Range { at_least: 98.0 }, "Not credible"))
  wary = Card(definition)
  expect wary.plan(record([("on_time", :number(99.0))]), "A")
    == plan("A", 107.5, [step(to_fair, :number(99.0), -7.5, ["Not credible"])])
  expect wary.plan(record([("audit", :text("failed"))]), "A", ["audit"]) == out_of_reach("A", 67.5)
}

fn strategic_partner() -> Knockout {
  Knockout {
    field: "partner",
    when: :flag(true),
    if_missing: false,
    grade: "A",
    reason: "Strategic partner",
  }
}

test "a knockout can meet the target, but no step sets one off or makes a value missing" {
  var definition = planning_card.definition()
  definition.sections[1].characteristics[0].if_missing = 30
  definition.knockouts.push(strategic_partner())
  friendly = Card(definition)
  partner = record([("on_time", :number(60.0)), ("partner", :flag(true))])
  expect friendly.plan(partner, "A") == plan("A", 70, [])

  stranger = record([("on_time", :number(60.0)), ("partner", :flag(false))])
  expect friendly.plan(stranger, "A", ["on_time"]) == out_of_reach("A", 70)
}

test "an unknown target or fixed field is refused by name" {
  expect card().plan(record([]), "Barred") fails PlanError.unknown_target("Barred")
  expect card().plan(record([]), "A", ["audit", "contry"]) fails PlanError.unknown_field("contry")
  expect "{PlanError.unknown_target("Barred")}" == "Barred isn't a grade that points can earn"
  expect "{PlanError.unknown_field("contry")}" == "contry is fixed, but the card doesn't use it"
}

test "plan refuses a record that can't be rated, with the same error as rate" {
  expect card().plan(record([("country", :text(""))]), "A") fails :blank("country")

  var unfinished = record([])
  _ = unfinished.swap_remove("audit")
  expect card().plan(unfinished, "A") fails :unanswered("audit")
}

test "a name that several grades share is the lowest of them" {
  var definition = planning_card.definition()
  definition.grades.push(Grade { name: "A", at_least: 40 })
  answers = record([("on_time", :number(60.0)), ("tracking", :flag(false))])
  expect Card(definition).plan(answers, "A") == plan("A", 40, [])
  expect Card(definition).plan(answers, "B")
    == plan("B", 77.5, [step(to_fair, :number(60.0), 37.5)])
}

test "the lowest grade is below even a cutoff that every score reaches" {
  var definition = planning_card.definition()
  definition.grades[1].at_least = Score.units(Int.min_value())
  definition.knockouts[0].grade = "C"
  answers = record([("country", :text("KP"))])
  expect Card(definition).plan(answers, "C") == plan("C", 107.5, [])
  expect Card(definition).plan(answers, "B") is :plan(Plan { steps: [_], grade: "A", .. })
}

test "a knockout that raises the grade has to be cleared too, if a harsher one comes first" {
  var definition = planning_card.definition()
  definition.knockouts.push(strategic_partner())
  answers = record([("country", :text("KP")), ("partner", :flag(true))])
  expect Card(definition).plan(answers, "A") == plan("A", 107.5, [
    step(new_country, :text("KP"), 0, ["Country not cleared"]),
    step(new_partner, :flag(true), 0, ["Strategic partner"]),
  ])
  expect Card(definition).plan(answers, "A", ["partner"])
    == out_of_reach("A", 115, ["Strategic partner"])
}

test "a step clears every knockout that applies to its field, and is listed by the first" {
  var definition = planning_card.definition()
  definition.knockouts.insert(0, hold(Range { below: 10.0 }, "Hardly delivers"))
  definition.knockouts.push(hold(Range { below: 20.0 }, "Chronic lateness"))
  answers = record([("on_time", :number(5.0)), ("country", :missing)])
  wordings: List<Text> = ["Hardly delivers", "Chronic lateness", "Chronic lateness"]
  expect Card(definition).plan(answers, "B") == plan("B", 70, [
    step(to_poor, :number(5.0), 0, wordings),
    step(new_country, :missing, 0, ["No value for country"]),
  ])
  expect Card(definition).plan(answers, "B", ["on_time"]) == out_of_reach("B", 70, wordings)
}

fn flag_worth(field: Str, points: Int) -> Characteristic {
  bands: List<Band> = [Band("yes", :flag(true), points), Band("no", :flag(false), 0)]
  Characteristic { field, reason: "Not so", bands, if_missing: 0 }
}

// The field and the gain of each step to a score of 10, when `a` and `b` are both false.
fn gains(take sections: List<Section>) -> List<(Text, Score)> {
  grades: List<Grade> = [Grade { name: "A", at_least: 10 }]
  flags = Card(Definition { sections, grades, lowest_grade: "C" })
  answers = Record.of_pairs([("a", :flag(false)), ("b", :flag(false))])
  :plan(found) = flags.plan(answers, "A") else panic("there's a plan")
  found.steps.map(each => (each.field, each.gain))
}

test "of plans that tie at a cap, the earlier section wins, and then the field that gains more" {
  (a, b) = (flag_worth("a", 10), flag_worth("b", 15))
  expect gains([Section { name: "Both", cap: 10, characteristics: [a, b] }]) == [("b", 10)]

  first = Section { name: "First", cap: 10, characteristics: [a] }
  second = Section { name: "Second", cap: 10, characteristics: [b] }
  expect gains([first, second]) == [("a", 10)]
  expect gains([first, Section { ..second, cap: none }]) == [("b", 15)]
}
