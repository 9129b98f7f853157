import random

fn expect_sorted(texts: [List<u8>]) {
  var bytes = List<u8>(), entries = List<Entry>()
  for tag, text in texts {
    entries.push(Entry { start: bytes.size, size: u32(text.size), tag: u32(tag) })
    bytes.extend(text)
  }

  bytes.grow_by(window, 7)
  sort(edit entries, bytes)
  expect entries.map(entry => texts[entry.tag]) == texts.sorted()
}

test "sorts edits of one text, and their prefixes" (seed: u64) {
  var rng = random.new(seed), texts = Set<List<u8>>()
  size = rng.between(1, 100)
  for _ in 0..rng.below(80) {
    var text = List.filled(size, u8(1))
    for _ in 0..rng.below(3) { text[rng.below(size)] = [u8(0), 2, 255][rng.below(3)] }
    if rng.below(3) == 0 { text.truncate(rng.below(size)) }
    texts.add(text)
  }

  expect_sorted(texts.keys())
}

test "sorts texts whose common prefix outlasts the rounds" {
  prefix = List.filled(window * max_rounds + 5, u8('a'))
  expect_sorted(List.filled_by(20, i => prefix + [u8(i * 7 % 20)]))
}
