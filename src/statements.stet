// Writes a rating or a plan as a statement for a person to read.

import unicode { Align }
import ./advice { OutOfReach, Plan, Step }
import ./conditions { Condition, Range, Value }
import ./definitions { Score }
import ./ratings { Rating }
import ./reasons { Reason }

// Every row is padded to the widest value. This counts characters and not columns, since
// format_table gives a width to control characters.
const max_value_chars = 80

// An aim's texts after these are only counted.
const max_aim_texts = 5

pub fn write(rating: Rating) -> Text {
  var text = "Grade {rating.grade}, with a score of {plain(rating.score)}"
  if rating.grade != rating.grade_by_points {
    text += " (grade {rating.grade_by_points} by points)"
  }

  text += "\n\n{table_of(rating)}"

  if not rating.reasons.is_empty() { text += "\nReasons:\n" }
  for at, reason in rating.reasons { text += "{at + 1}. {reason.wording()} ({effect(reason)})\n" }
  text
}

// format_table also keeps a record's text from adding lines of its own to the statement.
fn table_of(rating: Rating) -> Text {
  var rows: List<List<Text>> = [["Section", "Field", "Value", "Band", "Points", "Weighted"]]
  for line in rating.contributions {
    band = line.band else "missing"
    rows.push([
      line.section,
      line.field,
      shown(line.value),
      band,
      "{line.points}",
      plain(line.weighted),
    ])
  }

  for line in rating.adjustments {
    limit: Text = if line.points < 0 { "(cap)" } else { "(floor)" }
    rows.push([line.section, limit, "", "", "{line.points}", plain(line.weighted)])
  }

  rows.push(["Score", "", "", "", "", plain(rating.score)])
  unicode.format_table(rows, [:left, :left, :left, :left, :right, :right])
}

fn effect(reason: Reason) -> Text {
  match reason {
    :knockout(knockout) => "knockout to {knockout.grade}"
    :loss(loss) => "lost {plain(loss.lost)}"
  }
}

pub fn write_plan(plan: Plan) -> Text {
  outcome = "grade {plan.grade}, with a score of {plain(plan.score)}"
  if plan.steps.is_empty() {
    return "No steps are needed for grade {plan.target}. You have {outcome}.\n"
  }

  "To reach grade {plan.target}, take these steps, with values that set off no knockout.\n\n"
    + table_of_steps(plan.steps)
    + "\nYou would then have {outcome}.\n"
}

// A record's text or an aim's is only shown here, where format_table keeps it from adding lines.
fn table_of_steps(steps: [Step]) -> Text {
  var rows: List<List<Text>> = [["Step", "Field", "Now", "Move to"]]
  var alignments: List<Align> = [:left, :left, :left, :left]
  has_aims = steps.any(step => step.aim is not none)
  if has_aims {
    rows[0].push("Aim for")
    alignments.push(:left)
  }

  rows[0].push("Gain")
  alignments.push(:right)
  if steps.any(step => not step.clears.is_empty()) { rows[0].push("Clears") }
  for at, step in steps {
    now: Text = if step.value is :missing { "(missing)" } else { shown(step.value) }
    band = step.band else "(a new value)"
    var row: List<Text> = ["{at + 1}", step.field, now, band]
    if has_aims { row.push(step.aim.map(in_words) else "") }
    row.push(plain(step.gain))
    if not step.clears.is_empty() { row.push(step.clears.join("; ")) }
    rows.push(row)
  }

  unicode.format_table(rows, alignments)
}

fn in_words(aim: Condition) -> Text {
  match aim {
    :range(range) => edges_of(range)
    :flag(flag) => shown(:flag(flag))
    :one_of(texts) => alternatives(texts)
    :none_of([]) => "any text"
    :none_of(texts) => "anything but {alternatives(texts)}"
  }
}

fn edges_of(range: Range) -> Text {
  var edges = List<Text>()
  if range.at_least is some(edge) { edges.push("at least {shown(:number(edge))}") }
  if range.above is some(edge) { edges.push("above {shown(:number(edge))}") }
  if range.at_most is some(edge) { edges.push("at most {shown(:number(edge))}") }
  if range.below is some(edge) { edges.push("below {shown(:number(edge))}") }
  if edges.is_empty() { "any number" } else { edges.join(" and ") }
}

fn alternatives(texts: [Text]) -> Text {
  var parts: List<Text> = texts.first_items(max_aim_texts).map(text => quoted(shortened(text)))
  if texts.size > max_aim_texts { parts.push("{texts.size - max_aim_texts} more") }
  parts.join(" or ")
}

// A supplier will copy this, so it has nothing that format_table would drop or replace. A character
// that's past U+FFFF takes two escapes, as it does in JSON.
fn quoted(text: Str) -> Text {
  var written: Text = "\""
  for c in text.chars {
    if c.is_unsafe_to_print() {
      for unit in "{c}".to_utf16() { written.add("\\u{Int(unit).hex(4)}") }
    } else {
      if c is '"' | '\\' { written.push('\\') }
      written.push_char(c)
    }
  }

  written + "\""
}

pub fn write_out_of_reach(answer: OutOfReach) -> Text {
  var text = "Grade {answer.target} is out of reach. "
  text += "The highest score that you can reach is {plain(answer.highest)}.\n"
  if not answer.knockouts.is_empty() { text += "\nKnockouts that no step can clear:\n" }
  for at, wording in answer.knockouts { text += "{at + 1}. {wording}\n" }
  text
}

fn shown(value: Value) -> Text {
  match value {
    :number(number) => "{number}"
    :text(text) => shortened(text)
    :flag(flag) => if flag { "yes" } else { "no" }
    :missing => ""
  }
}

fn shortened(text: Str) -> Text {
  start = text.first_chars(max_value_chars)
  if start.size == text.size { text } else { "{start}…" }
}

fn plain(score: Score) -> Text { score.text().without_trailing_zeros() }
