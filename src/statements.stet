// Writes a rating as a statement for a person to read.

import unicode
import ./conditions { Value }
import ./definitions { Score }
import ./ratings { Rating }
import ./reasons { Reason }

// Every row is padded to the widest value. This counts characters and not columns, since
// format_table gives a width to control characters.
const max_value_chars = 80

pub fn write(rating: Rating) -> Text {
  var text = "Grade {rating.grade}, with a score of {plain(rating.score)}"
  if rating.grade != rating.grade_by_points {
    text += " (grade {rating.grade_by_points} by points)"
  }

  text += "\n\n{table_of(rating)}"

  if not rating.reasons.is_empty() { text += "\nReasons:\n" }
  for at, reason in rating.reasons { text += "{at + 1}. {reason.wording()} ({effect(reason)})\n" }
  text
}

// format_table also keeps a record's text from adding lines of its own to the statement.
fn table_of(rating: Rating) -> Text {
  var rows: List<List<Text>> = [["Section", "Field", "Value", "Band", "Points", "Weighted"]]
  for line in rating.contributions {
    band = line.band else "missing"
    rows.push([
      line.section,
      line.field,
      shown(line.value),
      band,
      "{line.points}",
      plain(line.weighted),
    ])
  }

  for line in rating.adjustments {
    limit: Text = if line.points < 0 { "(cap)" } else { "(floor)" }
    rows.push([line.section, limit, "", "", "{line.points}", plain(line.weighted)])
  }

  rows.push(["Score", "", "", "", "", plain(rating.score)])
  unicode.format_table(rows, [:left, :left, :left, :left, :right, :right])
}

fn effect(reason: Reason) -> Text {
  match reason {
    :knockout(knockout) => "knockout to {knockout.grade}"
    :loss(loss) => "lost {plain(loss.lost)}"
  }
}

fn shown(value: Value) -> Text {
  match value {
    :number(number) => "{number}"
    :text(text) => shortened(text)
    :flag(flag) => if flag { "yes" } else { "no" }
    :missing => ""
  }
}

fn shortened(text: Str) -> Text {
  start = text.first_chars(max_value_chars)
  if start.size == text.size { text } else { "{start}…" }
}

fn plain(score: Score) -> Text { score.text().without_trailing_zeros() }
