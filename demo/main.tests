import system { FakeLog, FakeStdout }

test "the demo rates two suppliers, and bounds a third" {
  var stdout = FakeStdout.new()
  code = with Console = edit stdout, Log = FakeLog.new() { main() }
  expect code == 0

  printed = stdout.out.utf8_lossy()
  expect printed.starts_with("Acme: Grade B, with a score of 72.5\n")
  expect printed.contains(
    "1. No value for audit (lost 20)\n2. Too many late deliveries (lost 7.5)\n"
  )
  expect printed.contains("Bolt: Grade Barred, with a score of 85 (grade A by points)\n")
  expect printed.ends_with("It will score 50.0000 to 100.0000, for a grade of A or B or C.\n")
}
