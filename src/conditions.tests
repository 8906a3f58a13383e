import ./coverage { Coverage }

test "each edge of a range includes or excludes its own number" {
  half_open = Condition.range(Range { at_least: 80.0, below: 95.0 })
  expect [79.9, 80.0, 94.9, 95.0].map(n => half_open.matches(:number(n)))
    == [false, true, true, false]

  other_way = Condition.range(Range { above: 0.0, at_most: 0.1 })
  expect [-0.0, 1e-300, 0.1, 0.11].map(n => other_way.matches(:number(n)))
    == [false, true, true, false]
}

test "no range has a number that isn't finite" {
  number = each(F64.nan(), F64.infinity(), -F64.infinity())
  expect not Condition.range(Range {}).matches(:number(number))
}

test "text is compared exactly" {
  expect Condition.one_of(["gold", "silver"]).matches(:text("silver"))
  expect not Condition.one_of(["gold"]).matches(:text(each("Gold", "gold ", "")))
  expect Condition.none_of(["gold"]).matches(:text("tin"))
  expect not Condition.none_of(["gold"]).matches(:text("gold"))
}

test "a value of another kind never matches" (condition: Condition, value: Value) {
  if value.kind() != condition.kind() { expect not condition.matches(value) }
}

test "a range with no finite number in it isn't usable" {
  range = each(
    Range { above: F64.max_value() },
    Range { above: 1.0, below: 1.0 + F64.epsilon() },
    Range { at_least: F64.nan() },
    Range { below: F64.infinity() },
  )

  expect not Condition.range(range).is_usable()
}

fn small_conditions() -> List<Condition> {
  var conditions: List<Condition> = [:flag(true), :flag(false)]
  edges: List<F64?> = [none, 0.0, 1.0]
  for at_least in edges {
    for above in edges {
      for at_most in edges {
        for below in edges {
          conditions.push(:range(Range { at_least, above, at_most, below }))
        }
      }
    }
  }

  lists: List<List<Text>> = [[], ["a"], ["b"], ["a", "b"]]
  conditions
    + lists.map(texts => Condition.one_of(texts))
    + lists.map(texts => Condition.none_of(texts))
}

test "is_usable and overlaps agree with a search for a value" {
  var values: List<Value> = [:flag(true), :flag(false), :text("a"), :text("b"), :text("c")]
  for number in [-1.0, 0.0, 0.5, 1.0, 2.0] { values.push(:number(number)) }

  conditions = small_conditions()
  for a in conditions {
    expect a.is_usable() == values.any(value => a.matches(value))
  }

  usable = conditions.filter(condition => condition.is_usable())
  for a in usable {
    covered = Coverage([a])
    for b in usable {
      is_shared = values.any(value => a.matches(value) and b.matches(value))
      expected: (Size, Size)? = if is_shared { (0, 1) } else { none }
      expect coverage.find_overlap([a, b]) == expected and covered.overlaps(b) == is_shared
    }
  }
}
