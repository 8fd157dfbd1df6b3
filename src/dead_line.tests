import random
import ./decoder
import ./samples { any_codewords, even_link, odd_link }

test "a pattern is read as it's printed, at any width" (seed: u32) {
  var rng = random.new(seed)
  bits = rng.between(1, 12)
  pattern = rng.below(1 << bits)
  expect parse(even_link(1, List.filled(bits, 0.1), 0), pattern.to_radix(2, width: bits)) == pattern
}

test "any other length or character is refused" {
  text = each("", "01", "0001", "012", "+01", "-00", " 01", "01\n", "0b1", "1_0", "1.0", "0¹")
  expect parse(even_link(2, [0.1; 3], 0), text) is none
}

test "pinned tables are those that their codewords get afresh, and do the same harm" (seed: u32) {
  var rng = random.new(seed)
  bits = rng.between(1, 12)
  count = rng.between(1, min(1 << bits, 6))
  link = odd_link(edit rng, bits, count)
  before = decoder.complete(link, any_codewords(edit rng, link))
  pattern = rng.below(1 << bits)

  after = pin(link, Scored { tables: before, harm: before.harm(link) }, pattern)
  expect after.tables.encode[0] == pattern and after.tables.decode[pattern] == :feel(0)
  expect after.tables == decoder.complete(link, after.tables.encode)
  expect after.tables.is_acceptable(link) == before.is_acceptable(link)
  expect (after.tables.harm(link) - after.harm).abs() <= 1e-12 * after.harm
}
