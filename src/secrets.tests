import ./card_index { CardIndex }
import ./conditions { Condition }
import ./definitions { Band, Characteristic, Grade, Knockout, Section }

// Its one knockout lists these texts.
fn definition(take when: Condition) -> Definition {
  bands: List<Band> = [Band("clean", :one_of(["gold", "silver"]), 1)]
  audit = Characteristic { field: "audit", reason: "No audit", bands, if_missing: 0 }
  Definition {
    sections: [Section { name: "Quality", characteristics: [audit] }],
    knockouts: [
      Knockout { field: "country", when, if_missing: true, grade: "Barred", reason: "FIRST list" },
    ],
    grades: [Grade { name: "A", at_least: 1 }],
    lowest_grade: "B",
  }
}

fn secret_among(texts: [Text], record: Record = Record()) -> List<Text> {
  when: Condition = each(:one_of(texts), :none_of(texts))
  listing = definition(when)
  (secret, index) = (of_card(listing), CardIndex(listing))
  secret.difference(held_by(record, secret, IndexedCard(listing, index))).keys().sorted()
}

test "a text that's banned or allowed is secret, even if a band has it, or it's part of a wording" {
  expect secret_among(["KP", "IR", "gold"]) == ["IR", "KP", "gold"]
}

test "only the texts that are listed are found" {
  expect of_card(definition(:one_of(["KP", "IR"]))).keys() == ["KP", "IR"]
  expect of_card(definition(:flag(true))).is_empty()
}

test "the card's own names and wordings aren't secret" {
  own: Text =
    each("Quality", "audit", "No audit", "clean", "country", "Barred", "FIRST list", "A", "B")
  expect secret_among([own, "KP"]) == ["KP"]
}

test "the record's own values aren't secret, in the fields that the card uses" {
  record =
    Record.of_pairs([("country", :text("KP")), ("audit", :text("gold")), ("guess", :text("IR"))])
  expect secret_among(["KP", "IR", "gold"], record) == ["IR"]
}
