// Ways to read an answer that several tests share.

import scorecard { Rating }

pub fn wordings(rating: Rating) -> List<Text> { rating.reasons.map(reason => reason.wording()) }

// The cells of a table's row that aren't empty.
pub fn cells(row: Str) -> List<Text> {
  var found = List<Text>()
  for cell in row.split_text("  ") {
    if not cell.is_blank() { found.push(cell.trim()) }
  }

  found
}

// An odd text has added no line to the usual statement, moved nothing off the end of one, and left
// nothing in it that's unsafe to print.
pub fn expect_same_layout(statement: Str, usual: Str) {
  expect last_cells(statement) == last_cells(usual)
  expect statement.chars.all(c => c == '\n' or not c.is_unsafe_to_print())
}

fn last_cells(statement: Str) -> List<Text?> {
  statement.lines().map(line => copy cells(line).last())
}

// A value is cut at 80 characters, each of which may be two columns wide.
pub fn expect_little_wider(statement: Str, usual: Str) {
  usual_lines = usual.lines()
  for at, line in statement.lines() {
    expect line.char_count() <= usual_lines[at].char_count() + 2 * 80
  }
}
