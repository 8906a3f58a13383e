// How a text is written inside an aim's quotes.

import json
import scorecard { Advice, Card }
import ./examples/cut_band_card

// The plan's one step has only this text to choose.
fn offering(text: Text) -> Advice {
  Card(cut_band_card.with_countries(:one_of(["US"]), :one_of(["KP", "IR", text])))
    .plan(cut_band_card.record([("country", :text("US"))]), "A")
}

fn written(text: Text) -> Text {
  row = offering(text).statement().lines()[3]
  row.cut_text("near").1?.trim_suffix("10").trim() else panic("the row has its band")
}

test written {
  "D\u{200e}E" => `"D\u200eE"`
  `a" or "b`   => `"a\" or \"b"`
  "a\\b\nc"    => `"a\\b\u000ac"`
  "Côte"       => `"Côte"`
  "\u{10fe80}" => `"\udbff\ude80"`
}

test "a long text is cut before anything in it is escaped" {
  expect written("\"".repeat(80)) == `"` + `\"`.repeat(80) + `"`
  expect written("\n".repeat(81)) == `"` + `\u000a`.repeat(80) + `…"`
}

test "the JSON has the text itself" {
  expect offering("D\u{200e}E").to_json().contains("\"aim\":\{\"one_of\":[\"D\u{200e}E\"]}")
}

// If every text can be read back, no two are written alike. JSON's strings have the same escapes.
fn expect_read_back(text: Text) { expect json.unquote(written(text)) == text }

test "any text of up to 80 characters can be read back from its aim" (text: Text) {
  if text is not "US" | "KP" | "IR" { expect_read_back(text.first_chars(80)) }
}

test "so can every character, and a text that looks like an escape" {
  all = List.filled_by(0x110000, code => Char.of(u32(code))).filter_map(c => c)
  for chars in all.chunks(80) { expect_read_back(chars.map(c => "{c}").join("")) }
  for text in [`\u200e`, `\`, `\"`, `" or "`, "", " "] { expect_read_back(text) }
}
