// Cards that are as long as real lists of domains or postcodes. The work has to grow with the
// card's size, since comparing every pair would run past a test's time limit.

import random
import scorecard {
  Band, Card, Characteristic, Definition, Grade, Knockout, Range, Record, Score, Section, Value,
}
import ./examples/parts { banning, knockout }

const count = 120_000

fn domains(from: Int, size: Int) -> List<Text> {
  List.filled_by(size, at => "{(from + at).zero_pad(6)}.example")
}

fn definition(take bands: List<Band>, take knockouts: List<Knockout> = []) -> Definition {
  domain = Characteristic { field: "domain", reason: "Poor domain", bands, if_missing: 0 }
  sections: List<Section> = [Section { name: "Fit", characteristics: [domain] }]
  Definition { sections, knockouts, grades: [], lowest_grade: "C" }
}

fn record(domain: Str) -> Record { Record.of_pairs([("domain", :text(domain))]) }

test "a knockout can list all the texts of a long band" {
  listed = domains(0, count)
  bands: List<Band> = [Band("listed", :one_of(listed), 0), Band("other", :none_of(listed), 5)]
  card = Card(definition(bands, [banning("domain", listed)]))
  expect card.rate(record("119999.example")).grade == "F"
  expect card.rate(record("120000.example")).score == 5
}

// The same texts, shared out among some number of bands or knockouts.
fn shares(parts: Int) -> List<List<Text>> {
  List.filled_by(parts, at => domains(at * (count / parts), count / parts))
}

fn bands_of(lists: [List<Text>]) -> List<Band> {
  List.filled_by(lists.size, at => Band("band {at}", :one_of(lists[at]), 1))
}

test "a card is made and used in time, however its texts are shared out" {
  var bands = bands_of(shares(each(1, count)))
  bands.insert(0, Band("other", :none_of(domains(0, count)), 5))
  card = Card(definition(bands, shares(each(1, count)).map(texts => banning("domain", texts))))
  expect card.rate(record("119999.example")).grade == "F"
  expect card.bounds(Record()).grades == ["F", "C"]
}

test "a slip at the end of a long card is found in time" {
  bands = bands_of(shares(count))
  expect Card(
    definition(bands + [Band("other", :none_of(domains(0, count - 1)), 5)])
  ) fails :overlapping_bands("domain", "band 119999", "other")
  expect Card(definition(bands, [banning("domain", domains(1, count))])) fails :unusable_knockout(
    "domain"
  )
}

test "a card with many fields, and a knockout on each, is made and used in time" {
  var wide = definition([Band("any", :none_of([]), 1)])
  first = copy wide.sections[0].characteristics[0]
  for field in domains(0, count) {
    wide.sections[0].characteristics.push(Characteristic { ..first, field })
    wide.knockouts.push(banning(field, ["x"]))
  }

  card = Card(wide)
  expect card.rate(card.finish(Record())).reasons.size == count + 1

  blanks = Record.of(domains(0, count), field => (field, Value.text("")))
  expect card.bounds(blanks) fails :blank("000000.example")
  for edit each in wide.knockouts { each.when = :one_of([""]) }
  expect Card(wide).bounds(blanks).grades == ["F"]
}

test "a long run of spaces is read once, however many knockouts are on its field" {
  spaces = " ".repeat(1_000_000)
  knockouts = shares(count).map(texts => banning("domain", texts))
  bands: List<Band> = [Band("any", :none_of([]), 1)]
  card = Card(definition(bands, knockouts))
  expect card.rate(record("{spaces}x")).grade == "C"
  expect card.rate(record(spaces)) fails :blank("domain")
  expect Card(definition(bands, knockouts + [banning("domain", [spaces])]))
      .rate(record(spaces)).grade
    == "F"
}

test "fields that the card doesn't use cost nothing, even if they're blank" {
  card = Card(definition([Band("any", :none_of([]), 1)]))
  var wide = Record.of(domains(0, count), field => (field, Value.text("")))
  wide["domain"] = :text("x")
  for _ in 0..20_000 { expect card.rate(wide).score == 1 }
}

// Each has ten numbers, and a gap of ten after it.
fn blocks() -> List<Band> {
  List.filled_by(count, at => {
    Band("block {at}", :range(Range { at_least: F64(20 * at), below: F64(20 * at + 10) }), at)
  })
}

test "a card can have a band for each of many blocks of numbers" {
  card = Card(definition(blocks()))
  expect card.rate(Record.of_pairs([("domain", :number(2_399_985.0))])).score == 119_999
}

test "many bands of numbers are checked in time, in any order and with any slip" {
  var bands = blocks(), rng = random.new(10)
  if each(true, false) { bands.reverse() } else { rng.shuffle(edit bands) }

  knockouts = bands.map(band => knockout("domain", band.when))
  card = Card(definition(bands, knockouts))
  expect card.rate(Record.of_pairs([("domain", :number(25.0))])).grade == "F"

  in_gap = knockout("domain", :range(Range { at_least: 1010.0, below: 1020.0 }))
  expect Card(definition(bands, knockouts + [in_gap])) fails :unusable_knockout("domain")

  touching = Band("gap", :range(Range { at_least: 1010.0, at_most: 1020.0 }), 0)
  expect Card(definition(bands + [touching])) fails :overlapping_bands("domain", "block 51", "gap")
}

test "bounds list many grades in time" {
  var graded = definition([Band("any", :none_of([]), count)])
  names = domains(0, 2 * count)
  graded.knockouts = names[..count].map(grade => Knockout {
    field: "domain",
    if_missing: true,
    grade,
    reason: "Out",
  })

  graded.grades = List.filled_by(count, at => Grade {
    name: names[count + at],
    at_least: Score.units(count - at),
  })

  expect Card(graded).bounds(Record()).grades == names + ["C"]
}

test "a plan is made in time, however many bands and knockouts of texts its field has" {
  var bands = bands_of(shares(each(1, count)))
  bands.insert(0, Band("other", :none_of(domains(0, count)), 0))
  card = Card(definition(bands, shares(each(1, count)).map(texts => banning("domain", texts))))
  expect card.plan(record("119999.example"), "C") is :plan(plan)
    and plan.steps.map(step => step.band) == ["other"]
}

test "a plan is made in time, however many bands and knockouts of numbers its field has" {
  var bands = blocks(), rng = random.new(11)
  knockouts = bands[..count / 2].map(band => knockout("domain", band.when))
  rng.shuffle(edit bands)
  card = Card(definition(bands, knockouts.reversed()))
  expect card.plan(Record.of_pairs([("domain", :number(25.0))]), "C") is :plan(plan)
    and plan.steps.map(step => step.band) == ["block 60000"]
}

test "a plan of a few steps is made in time, however many fields could take them" {
  var wide = definition([Band("any", :none_of([]), 1)])
  first = copy wide.sections[0].characteristics[0]
  wide.grades = [Grade { name: "A", at_least: 3 }]
  wide.sections = domains(0, count).map(field => {
    Section { name: field, characteristics: [Characteristic { ..first, field }] }
  })

  card = Card(wide)
  expect card.plan(card.finish(Record()), "A", domains(0, count / 2)) is :plan(plan)
    and plan.steps.map(step => step.field) == domains(count / 2, 3)
}

test "an aim is made in time, however many of its texts are secret" {
  banned = domains(0, count)
  knockouts = shares(each(1, count)).map(texts => banning("domain", texts))
  others: List<Band> = [Band("other", :none_of(banned + ["x"]), 5)]
  avoiding = Card(definition(others + bands_of(shares(count)), knockouts))
  expect avoiding.plan(record("000000.example"), "C") is :plan(plan)
    and plan.steps[0].aim == :none_of(["000000.example", "x"])

  choosing = Card(definition(bands_of([domains(0, 2 * count)]), knockouts))
  advice = choosing.plan(record("000000.example"), "C")
  expect advice.statement().contains(`"120004.example" or 119995 more`)
}
