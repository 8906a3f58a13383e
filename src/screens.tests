test "the texts that are shown keep their order, and any repeats" (
  texts: List<u8>,
  secret: List<u8>,
  known: List<u8>,
) {
  (all, hidden, own) = (few(texts), Set.of(few(secret)), Set.of(few(known)))
  expect Screened(all, hidden).shown(own)
    == all.filter(text => own.has(text) or not hidden.has(text))
}

fn few(numbers: [u8]) -> List<Text> { numbers.map(number => "{number % 8}") }
