// The proofs stop at a Rating, so these read back what's written from one, on random cards.

import json { Json }
import random
import scorecard { Adjustment, Card, Condition, Contribution, Rating, Reason, Record, Score }
import ./helpers { cells }
import ./plain
import ./random_cards

data Written is Json {
  score: Score,
  grade: Text,
  grade_by_points: Text,
  contributions: List<Contribution>,
  adjustments: List<Adjustment>,
  reasons: List<Reason>,
}

test "a card, a record and a rating all keep their meaning in JSON" {
  var rng = random.new(8)
  for _ in 0..500 {
    definition = random_cards.definition(edit rng)
    record = random_cards.record(edit rng, definition)
    card = Card.from_json(json.encode(definition))
    expect card.definition == definition

    rating = card.rate(json.decode<Record>(json.encode(record)))
    expected = plain.rate(definition, record)
    expect json.decode_strict<Written>(rating.to_json()) == Written {
      score: expected.score,
      grade: expected.grade,
      grade_by_points: expected.grade_by_points,
      contributions: expected.contributions,
      adjustments: expected.adjustments,
      reasons: expected.reasons,
    }
  }
}

// No random record has this text.
fn with_secret(when: Condition) -> Condition {
  match when {
    :one_of(texts) => :one_of(texts + ["secret"])
    :none_of(texts) => :none_of(texts + ["secret"])
    :range(_) | :flag(_) => when
  }
}

test "adding a text to the knockouts' lists changes nothing that's written" {
  var rng = random.new(12), applied = 0
  for _ in 0..1000 {
    definition = random_cards.definition(edit rng)
    record = random_cards.record(edit rng, definition)
    var longer = copy definition
    for edit knockout in longer.knockouts {
      if plain.accepts(definition, knockout.field, :text("secret")) {
        knockout.when = knockout.when.map(when => with_secret(when))
      }
    }

    before = Card(definition).rate(record)
    after = Card(longer).rate(record)
    expect after.to_json() == before.to_json() and after.statement() == before.statement()
    if longer != definition and after.reasons is [:knockout(_), ..] { applied += 1 }
  }

  expect applied > 50
}

fn last_amount(line: Str) -> Score {
  word = line.trim_suffix(")").words().last() else panic("the line has words")
  Score.read(word) else panic("the line ends with an amount")
}

fn expect_faithful_row(row: Str, line: Contribution) {
  var found = cells(row)
  match line.value {
    :missing | :text("") => {}
    :number(number) => expect found.remove(2).to_float() == number
    :text(text) => expect found.remove(2) == text
    :flag(flag) => expect found.remove(2) == if flag { "yes" } else { "no" }
  }

  expected: List<Text> = [line.section, line.field, line.band else "missing", "{line.points}"]
  expect found[..found.size - 1] == expected
  expect last_amount(row) == line.weighted
}

fn expect_faithful_statement(rating: Rating) {
  statement = rating.statement()
  lines = statement.lines()
  (headline, aside) = lines[0].cut_text(" (")
  expect headline.starts_with("Grade {rating.grade}, with a score of ")
  expect last_amount(headline) == rating.score
  if rating.grade == rating.grade_by_points {
    expect aside is none
  } else {
    expect aside == "grade {rating.grade_by_points} by points)"
  }

  rows = lines.filter(line => line.starts_with("section "))
  expect rows.size == rating.contributions.size + rating.adjustments.size
  expect rows.sum(row => last_amount(row)) == rating.score
  expect last_amount(lines[3 + rows.size]) == rating.score
  for at, line in rating.contributions { expect_faithful_row(rows[at], line) }
  for at, adjustment in rating.adjustments {
    row = rows[rating.contributions.size + at]
    expect row.starts_with(adjustment.section) and last_amount(row) == adjustment.weighted
    expect cells(row)[2] == "{adjustment.points}"
    expect row.contains(if adjustment.points < 0 { "(cap)" } else { "(floor)" })
  }

  numbered = lines.filter(line => line.get(0) is some(first) and first.is_digit())
  expect numbered.size == rating.reasons.size
  for at, reason in rating.reasons {
    match reason {
      :knockout(knockout) => {
        expect numbered[at] == "{at + 1}. {knockout.reason} (knockout to {knockout.grade})"
      }
      :loss(loss) => {
        expect numbered[at].starts_with("{at + 1}. {loss.reason} (lost ")
        expect last_amount(numbered[at]) == loss.lost
      }
    }
  }
}

test "a statement's rows add up to its score, and it gives every reason in order" {
  var rng = random.new(9)
  for _ in 0..500 {
    card = Card(random_cards.definition(edit rng))
    expect_faithful_statement(card.rate(random_cards.record(edit rng, card.definition)))
  }
}
