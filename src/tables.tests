import random
import ./samples { any_codewords, even_link, odd_link }

// Three levels on two bits, with the middle one beside both of the others.
fn gentle() -> Tables {
  Tables { encode: [0b00, 0b01, 0b11], decode: [:feel(0), :feel(1), :hold, :feel(2)] }
}

test "a single flip may reach the allowed jump, but not pass it" {
  expect gentle().is_acceptable(even_link(3, [0.1, 0.1], 10))
  expect not gentle().is_acceptable(even_link(3, [0.1, 0.1], 9))
}

test "a spare pattern can't jump too far, up or down, even on a bit that never flips" {
  link = even_link(3, [0.0, 0.0], 10)
  var tables = gentle()
  felt: LevelId = each(0..3)
  tables.decode[0b10] = :feel(u8(felt))
  expect tables.is_acceptable(link) == (felt == 1)
}

test "shared, misread, missing and impossible entries are refused" {
  link = even_link(3, [0.1, 0.1], 1000)
  broken = each(
    Tables { ..gentle(), encode: [0, 1, 1] },
    Tables { ..gentle(), encode: [0, 3, 1] },
    Tables { ..gentle(), encode: [0, 1, 2] },
    Tables { ..gentle(), encode: [0, 1, 4] },
    Tables { ..gentle(), encode: [0, 1] },
    Tables { ..gentle(), decode: [:feel(0), :feel(1), :hold] },
    Tables { ..gentle(), decode: [:feel(0), :feel(1), :feel(3), :feel(2)] },
  )
  expect not broken.is_acceptable(link)
}

test "expected harm, worked by hand" {
  // Bit 0 alone flips in 7 samples of 32, bit 1 alone in 3, and both in 1. A hold costs 2.
  link = even_link(3, [0.25, 0.125], 10, hold_cost: 2.0)
  lightest = 7.0 * 1.0 + 3.0 * 2.0 + 1.0 * 4.0
  middle = 7.0 * 1.0 + 3.0 * 1.0 + 1.0 * 2.0
  firmest = 7.0 * 2.0 + 3.0 * 1.0 + 1.0 * 4.0
  expect gentle().harm(link).is_near((lightest + middle + firmest) / 96.0, 1e-15)
}

// Follows a word through the link a bit at a time, so it needs no masks and no table of chances.
fn average_cost(link: Link, decode: [Action], sent: LevelId, word: Pattern, bit: Int) -> F64 {
  rate = link.bit_error_rates.get(bit) else return decode[word].cost(link, sent)
  rate * average_cost(link, decode, sent, word ^ (1 << bit), bit + 1)
    + (1.0 - rate) * average_cost(link, decode, sent, word, bit + 1)
}

test "any tables' harm is their average cost, on every width of codeword" (seed: u32) {
  var rng = random.new(seed)
  bits = rng.between(1, 12)
  count = rng.between(1, min(1 << bits, 5))
  link = odd_link(edit rng, bits, count)
  encode = any_codewords(edit rng, link)
  decode = List.filled_by(link.pattern_count(), _ => if rng.chance(0.3) {
    Action.hold
  } else {
    :feel(u8(rng.below(count)))
  })

  var cost = 0.0, samples = 0.0
  for sent, level in link.levels {
    cost += level.frequency * average_cost(link, decode, sent, encode[sent], 0)
    samples += level.frequency
  }

  expect (Tables { encode, decode }.harm(link) - cost / samples).abs() <= 1e-12 * cost / samples
}
