test "the texts that are shown keep their order, and any repeats" (
  texts: List<u8>,
  secret: List<u8>,
  known: List<u8>,
) {
  (all, hidden, own) = (few(texts), Set.of(few(secret)), Set.of(few(known)))
  expect Screened(all, hidden).shown(own)
    == all.filter(text => own.has(text) or not hidden.has(text))
}

test "a short list is shown in time, however many secrets the reader knows" {
  texts = List.filled_by(120_000, at => "{at}")
  known = Set.of(texts)
  for text in texts { expect Screened([text], known).shown(known) == [text] }
}

fn few(numbers: [u8]) -> List<Text> { numbers.map(number => "{number % 8}") }
