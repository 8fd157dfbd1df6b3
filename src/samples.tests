// Links for the other tests to use.
import random
import ./link { Amount, Level, Link, Pattern, Rate }

// Equally frequent levels at pressures 0, 10, 20…, where being n levels out costs n squared.
pub fn even_link(levels: Int, rates: [F64], allowed_jump: u32, hold_cost: F64 = 1.0) -> Link {
  Link {
    allowed_jump,
    bit_error_rates: rates.map(rate => Rate(rate)),
    levels: List.filled_by(levels, sent => Level {
      pressure: u32(10 * sent),
      frequency: 1.0,
      costs: List.filled_by(levels, felt => Amount(F64((felt - sent) * (felt - sent)))),
      hold_cost,
    }),
  }
}

// A link with uneven pressures and costs that follow no pattern. Zeros and ties are common.
pub fn odd_link(edit rng: random.Rng, bits: Int, level_count: Int) -> Link {
  rates = [0.0, 1e-6, 0.001, 0.02, 0.02, 0.1, 0.5, 1.0]
  var levels = List<Level>(), pressure = 0
  for sent in 0..level_count {
    pressure += 1 + rng.below(9)
    levels.push(Level {
      pressure: u32(pressure),
      frequency: F64(rng.below(5) + Int(sent == 0)),
      costs: List.filled_by(level_count, felt => Amount(F64(rng.below(20) * Int(felt != sent)))),
      hold_cost: F64(rng.below(12)),
    })
  }

  Link {
    allowed_jump: u32(rng.below(pressure + 1)),
    bit_error_rates: List.filled_by(bits, _ => Rate(rates[rng.below(rates.size)])),
    levels,
  }
}

// An odd link of any size up to `max_bits`, from a single level to one for every pattern.
pub fn any_link(edit rng: random.Rng, max_bits: Int) -> Link {
  bits = 1 + rng.below(max_bits)
  level_count = 1 + rng.below(1 << bits)
  odd_link(edit rng, bits, level_count)
}

// An odd link, or else one whose costs grow with distance, as a real link's do.
pub fn either_link(edit rng: random.Rng, bits: Int) -> Link {
  level_count = 1 + rng.below(1 << bits)
  odd = odd_link(edit rng, bits, level_count)
  if rng.chance(0.5) { return odd }
  rates = List.filled_by(bits, _ => 0.05 * rng.float())
  var even = even_link(level_count, rates, odd.allowed_jump, hold_cost: 20.0 * rng.float())
  for sent in 0..level_count { even.levels[sent].frequency = 1.0 + 9.0 * rng.float() }
  even
}

// A different codeword for each level, with no regard for the allowed jump.
pub fn any_codewords(edit rng: random.Rng, link: Link) -> List<Pattern> {
  var words = List.filled_by(link.pattern_count(), word => Pattern(word))
  rng.shuffle(edit words)
  words.truncate(link.levels.size)
  words
}
