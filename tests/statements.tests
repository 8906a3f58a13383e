import scorecard { Band, Card }
import ./examples/rating_card
import ./helpers { expect_little_wider, expect_same_layout }

// The statement for a record whose text is in a band of its own.
fn statement_with(text: Str) -> Text {
  var definition = rating_card.definition()
  definition.sections[1].characteristics[0].bands = [Band("any", :one_of([text]), 0)]
  Card(definition).rate(rating_card.record([("audit", :text(text))])).statement()
}

test "a statement has every line of the score, and then the reasons" {
  record = rating_card.record([
    ("audit", :text("failed")),
    ("recalls", :missing),
    ("sanctioned", :flag(true)),
  ])
  expect rating_card.card().rate(record).statement() == """
    Grade Barred, with a score of 52.5 (grade B by points)

    Section   Field     Value   Band     Points  Weighted
    Delivery  on_time   99      good         40        50
    Delivery  tracking  yes     tracked      20        25
    Standing  audit     failed  failed      -10       -10
    Standing  recalls           missing      -5        -5
    Delivery  (cap)                         -10     -12.5
    Standing  (floor)                         5         5
    Score                                            52.5

    Reasons:
    1. Not cleared of sanctions (knockout to Barred)
    2. No clean audit (lost 30)
    3. No value for recalls (lost 15)

    """
}

test "a record's text can't forge a line" {
  statement = statement_with("x\nScore 100")
  expect statement.lines().count(line => line.starts_with("Score")) == 1
}

test "a statement with no knockout gives one grade, and shows a false flag" {
  statement = rating_card.card().rate(rating_card.record([("tracking", :flag(false))])).statement()
  expect statement.lines()[0] == "Grade A, with a score of 80"
  expect statement.lines()[4].words().list()
    == ["Delivery", "tracking", "no", "untracked", "0", "0"]
}

test "a long text isn't paid for again on every row" {
  text = "x".repeat(10_000)
  expect statement_with(text).size < 2 * text.size
}

test "a text is shown whole up to 80 characters, and a cut is marked" {
  longest = "é".repeat(80)
  expect statement_with(longest).contains(" {longest} ")
  expect statement_with("{longest}x").contains(" {longest}… ")
}

fn expect_fits_in_a_statement(text: Str) {
  (statement, usual) = (statement_with(text), statement_with("gold"))
  expect_same_layout(statement, usual)
  expect_little_wider(statement, usual)
}

test "no text in a record adds a line to a statement, or much to any line" (text: Text, times: u8) {
  expect_fits_in_a_statement(text.repeat(times))
}

test "a long run of wide, unseen or unprintable characters doesn't upset a statement's layout" {
  piece = each("x", " ", "\n", "\t", "\u{2028}", "\u{4e2d}", "\u{301}", "\u{200b}", "\u{1100}")
  expect_fits_in_a_statement(piece.repeat(5000))
}
