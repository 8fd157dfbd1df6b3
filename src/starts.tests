import ./layout { Layout }
import ./samples { any_link, even_link }

fn strain(link: Link, start: Start) -> Int {
  var rng = random.new(1)
  Layout.new(link, start.codewords(link, edit rng)).strain
}

test "every start gives each level its own codeword" (seed: u32, start: Start) {
  var rng = random.new(seed)
  link = any_link(edit rng, 5)
  words = start.codewords(link, edit rng)
  expect words.size == link.levels.size and Set.of(words).size == words.size
  expect words.all(word => word < link.pattern_count())
}

test "with a bit to spare, the Gray start allows no jump at all" {
  expect strain(even_link(each(1..=16), [0.1; 5], 0), :gray) == 0
}

test "the start by weight meets the known smallest jump of a full code" {
  // These are the bandwidths of the hypercubes (Harper, 1966).
  (bits, skip) = each((1, 1), (2, 2), (3, 4), (4, 7), (5, 13), (6, 23), (7, 43))
  rates = List.filled(bits, 0.1)
  expect strain(even_link(1 << bits, rates, u32(10 * skip)), :by_weight) == 0
  expect strain(even_link(1 << bits, rates, u32(10 * skip - 1)), :by_weight) > 0
}

test "the far-apart start matches the classic codes" {
  // Repetition, Hamming, extended Hamming and shortened Hamming, and then no room at all.
  (count, bits, distance) = each((2, 5, 5), (16, 7, 3), (16, 8, 4), (100, 11, 3), (5, 3, 1))
  words = far_apart(even_link(count, List.filled(bits, 0.1), 0))
  for at, word in words {
    expect words[..at].all(other => u64(word ^ other).count_ones() >= distance)
  }
}
