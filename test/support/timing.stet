// The stopwatch that the scripts share.

// Whether `count` calls are all right, and done within the limit. It gives up once they can't be.
pub fn is_in_time<E>(what: Str, count: Int, limit: Duration, call: fn(Int) -> Bool fails E) -> Bool
    fails E {
  start = Clock.monotonic()
  var done = 0
  while done < count and Clock.monotonic() - start < limit and call(done) { done += 1 }
  took = Clock.monotonic() - start
  Console.print("{what}: {done} of {count} right, in {took}")
  done == count and took < limit
}
