fn knockouts(conditions: [Condition]) -> List<Knockout> {
  conditions.map(when => Knockout { field: "x", when, if_missing: true, grade: "F", reason: "Out" })
}

fn is_open(band: Condition, conditions: [Condition]) -> Bool {
  all = knockouts(conditions)
  not Barred(all).on("x", proof_only(all)).has_all(band)
}

fn leave_any_value(all: [Knockout]) -> Bool {
  not Barred(all).closed_fields(proof_only(all)).has("x")
}

fn between(at_least: F64, at_most: F64) -> Condition { :range(Range { at_least, at_most }) }

test "knockouts close a range between them, in any order" {
  lower = Condition.range(Range { at_least: 95.0, below: 98.0 })
  upper = Condition.range(Range { at_least: 98.0 })
  inner = between(96.0, 97.0)
  expect is_open(between(95.0, 100.0), [each(lower, upper), inner])
  expect not is_open(between(95.0, 100.0), [upper, inner, lower])
  expect is_open(between(94.0, 100.0), [upper, inner, lower])
}

test "one number is enough to keep a range open" {
  edge = each(-1.0, 0.0, -0.0, 0.1)
  below = Condition.range(Range { below: edge })
  next = edge.nextafter(F64.infinity())
  expect is_open(between(-5.0, 5.0), [below, :range(Range { above: edge })])
  expect is_open(between(-5.0, 5.0), [between(-5.0, edge), :range(Range { above: next })])
  expect not is_open(between(-5.0, 5.0), [between(-5.0, edge), between(next, 5.0)])
}

test "a list of texts is open until each of them is knocked out" {
  band = Condition.one_of(["a", "b"])
  expect is_open(band, [:one_of(["a", "c"])]) and is_open(band, [:none_of(["b"])])
  expect not is_open(band, [:one_of(["a"]), :one_of(["b"])])
  expect not is_open(band, [:none_of(["a", "c"]), :none_of(["b", "c"])])
}

test "a band for all other texts is closed only by a list of those that are allowed" {
  band = Condition.none_of(["a"])
  expect is_open(band, [:one_of(["b", "c"])]) and is_open(band, [:none_of(["a", "b"])])
  expect not is_open(band, [:none_of(["a"])])
  expect not is_open(band, [:none_of(["a", "b"]), :one_of(["b"])])
}

test "a flag is open unless it's knocked out" {
  expect is_open(:flag(true), [:flag(false)]) and not is_open(:flag(true), [:flag(true)])
}

test "a field that isn't scored has a value left, unless its knockouts take all of their kind" {
  (first, second) = each(
    (Condition.flag(true), Condition.flag(false)),
    (Condition.none_of(["a"]), Condition.one_of(["a"])),
    (Condition.range(Range { below: 0.0 }), between(0.0, F64.max_value())),
  )

  if_missing: List<Knockout> = [Knockout { ..knockouts([first])[0], when: none }]
  expect leave_any_value(if_missing)
  expect leave_any_value(if_missing + knockouts([each(first, second)]))
  expect not leave_any_value(if_missing + knockouts([first, second]))
}
