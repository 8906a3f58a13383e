import scorecard { Band, Card, Kind, Knockout, Loss, Range, Reason, Record, RecordError }
import ./examples/rating_card
import ./examples/text_card { record }

fn card() -> Card { Card(text_card.definition()) }

fn expect_blank(refusing: Card, answers: Record, field: Text) {
  expect refusing.rate(answers) fails :blank(field)
  expect refusing.bounds(answers) fails :blank(field)
}

test "a blank is refused, whether its field is scored or only a knockout reads it" {
  field = each("cert", "country", "tax_id")
  answers = record([(field, :text(each("", " \t")))])
  expect_blank(card(), answers, field)
  expect card().finish(answers) == answers
  expect_blank(card(), card().finish(answers), field)
}

test "a blank is refused even if a knockout applies" {
  expect_blank(card(), record([("cert", :text("\u{a0}")), ("country", :text("KP"))]), "cert")
  expect_blank(card(), record([("tax_id", :text("")), ("country", :text("KP"))]), "tax_id")
}

test "a blank is refused in an unfinished record, and where it's in no band" {
  expect_blank(card(), Record.of_pairs([("country", :text(""))]), "country")
  expect_blank(rating_card.card(), rating_card.record([("audit", :text(""))]), "audit")
}

test "the refusal of a blank names the field, and says what to do" {
  expect "{RecordError.blank("country")}"
    == "country is blank, and can be marked as missing if it has no value"
}

test "just the spaces, line breaks, tabs and zero-width characters are blank" {
  checked = card()
  var refused = List<Int>()
  for code in 0..=0xffff {
    c = Char.of(u32(code)) else continue
    _ = checked.bounds(Record.of_pairs([("tax_id", :text("{c}"))])) catch :blank(_) {
      refused.push(code)
    }
  }

  expect refused
    == [0x9, 0xa, 0xb, 0xc, 0xd, 0x20, 0x85, 0xa0, 0x1680]
      + List.filled_by(14, at => 0x2000 + at)
      + [0x2028, 0x2029, 0x202f, 0x205f, 0x2060, 0x3000, 0xfeff]
}

test "where a number or a flag is expected, a blank is the wrong kind" {
  (field, kind) = each(("on_time", Kind.number), ("tracking", Kind.flag), ("sanctioned", Kind.flag))
  answers = rating_card.record([(field, :text(""))])
  expect rating_card.card().rate(answers) fails :wrong_kind(field, kind)
  expect rating_card.card().bounds(answers) fails :wrong_kind(field, kind)
}

test "a blank is the wrong kind even if an earlier knockout on its field takes any kind" {
  var definition = text_card.definition()
  definition.knockouts.push(Knockout {
    ..definition.knockouts[1],
    when: :range(Range { below: 1.0 }),
  })

  expect Card(definition).rate(record([("tax_id", :text(""))])) fails :wrong_kind("tax_id", :number)
}

test "bands can give one blank a meaning, on their own field" {
  var definition = text_card.definition()
  definition.sections[0].characteristics[0].bands = [
    Band("lacking", :one_of(["none", ""]), 0),
    Band("held", :none_of(["none", ""]), 20),
  ]
  listing = Card(definition)

  rating = listing.rate(record([("cert", :text(""))]))
  expect rating.score == 0 and rating.grade == "B"
  expect rating.reasons
    == [Reason.loss(Loss { section: "Quality", field: "cert", reason: "No certificate", lost: 20 })]

  expect_blank(listing, record([("cert", :text(" "))]), "cert")
  expect_blank(listing, record([("country", :text(""))]), "country")
  expect_blank(listing, record([("cert", :text("")), ("country", :text(""))]), "country")
}

test "a blank that a band leaves out is in a gap, like any other text" {
  var definition = text_card.definition()
  definition.sections[0].characteristics[0].bands = [Band("held", :none_of([""]), 20)]
  expect Card(definition).rate(record([("cert", :text(""))])) fails :no_band("cert")
}

test "a knockout can give a blank a meaning" {
  var definition = text_card.definition()
  definition.knockouts[0].when = :one_of(["KP", "IR", ""])
  rating = Card(definition).rate(record([("country", :text(""))]))
  expect rating.score == 20 and rating.grade == "Barred"
  expect rating.reasons is [:knockout(applied)] and applied.value == :text("")
  expect_blank(Card(definition), record([("tax_id", :text(""))]), "tax_id")
}

test "a blank that one knockout lists is a text for its field's bands and other knockouts" {
  var definition = text_card.definition()
  field = each("cert", "country")
  definition.knockouts.push(Knockout {
    field,
    when: :one_of([""]),
    if_missing: false,
    grade: "Ask",
    reason: "Left empty",
  })

  rating = Card(definition).rate(record([(field, :text(""))]))
  expect rating.score == 20 and rating.grade == "Ask" and rating.reasons.size == 1
}

test "nothing is trimmed, and a blank in a field that the card doesn't use is ignored" {
  rating = card().rate(record([("country", :text(each(" DE ", " KP "))), ("note", :text(""))]))
  expect rating.score == 20 and rating.grade == "A" and rating.reasons.is_empty()
}
