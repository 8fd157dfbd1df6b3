// Links, layouts and swaps for the other tests to use.
import random
import ./decoder
import ./draft
import ./layout { Layout, Swap }
import ./link { Amount, Level, Link, LinkOf, Pattern, Rate }
import ./measure
import ./recording { Line, Recording }
import ./starts { Start }

// Reads a link as the command does when it has no recording.
pub fn parse_link(input: [u8]) -> Link {
  measure.fill_in(draft.parse(input, has_recording: false), recording.empty)
}

// Equally frequent levels at pressures 0, 10, 20…, where being n levels out costs n squared.
pub fn even_link(levels: Int, rates: [F64], allowed_jump: u32, hold_cost: F64 = 1.0) -> Link {
  LinkOf {
    allowed_jump,
    bit_error_rates: rates.map(rate => Rate(rate)),
    levels: List.filled_by(levels, sent => Level {
      pressure: u32(10 * sent),
      frequency: 1.0,
      costs: List.filled_by(levels, felt => Amount(F64((felt - sent) * (felt - sent)))),
      hold_cost,
    }),
  }
}

// A link with uneven pressures and costs that follow no pattern. Zeros and ties are common.
pub fn odd_link(edit rng: random.Rng, bits: Int, level_count: Int) -> Link {
  rates = [0.0, 1e-6, 0.001, 0.02, 0.02, 0.1, 0.5, 1.0]
  var levels = List<Level>(), pressure = 0
  for sent in 0..level_count {
    pressure += 1 + rng.below(9)
    levels.push(Level {
      pressure: u32(pressure),
      frequency: F64(rng.below(5) + Int(sent == 0)),
      costs: List.filled_by(level_count, felt => Amount(F64(rng.below(20) * Int(felt != sent)))),
      hold_cost: F64(rng.below(12)),
    })
  }

  LinkOf {
    allowed_jump: u32(rng.below(pressure + 1)),
    bit_error_rates: List.filled_by(bits, _ => Rate(rates[rng.below(rates.size)])),
    levels,
  }
}

// An odd link of any size up to `max_bits`, from a single level to one for every pattern.
pub fn any_link(edit rng: random.Rng, max_bits: Int) -> Link {
  bits = 1 + rng.below(max_bits)
  level_count = 1 + rng.below(1 << bits)
  odd_link(edit rng, bits, level_count)
}

// An odd link, or else one whose costs grow with distance, as a real link's do.
pub fn either_link(edit rng: random.Rng, bits: Int) -> Link {
  level_count = 1 + rng.below(1 << bits)
  odd = odd_link(edit rng, bits, level_count)
  if rng.chance(0.5) { return odd }
  rates = List.filled_by(bits, _ => 0.05 * rng.float())
  var even = even_link(level_count, rates, odd.allowed_jump, hold_cost: 20.0 * rng.float())
  for sent in 0..level_count { even.levels[sent].frequency = 1.0 + 9.0 * rng.float() }
  even
}

// A different codeword for each level, with no regard for the allowed jump.
pub fn any_codewords(edit rng: random.Rng, link: Link) -> List<Pattern> {
  var words = List.filled_by(link.pattern_count(), word => Pattern(word))
  rng.shuffle(edit words)
  words.truncate(link.levels.size)
  words
}

// At least one sample, with runs of one level and of blank lines, which may come first or last.
pub fn any_recording(edit rng: random.Rng, link: Link, max_lines: Int) -> Recording {
  var line: Line = none
  var lines = List.filled_by(rng.between(1, max_lines), _ => {
    if rng.chance(0.7) {
      line = if rng.chance(0.2) { none } else { u8(rng.below(link.levels.size)) }
    }

    line
  })

  at = rng.below(lines.size)
  lines[at] = u8(rng.below(link.levels.size))
  Recording { lines }
}

pub type Rates = uneven | equal | clean | wild

fn Rates.rate(self, bit: Int) -> Rate {
  match self {
    :uneven => 0.002 * F64(1 + bit * 7 % 12)
    :equal => 0.01
    :clean => 1e-7 * F64(1 + bit)
    :wild => [0.0, 0.9, 0.01, 0.5, 1.0, 0.2][bit % 6]
  }
}

pub type Costs = lopsided | square | slight | scattered

fn Costs.cost(self, sent: Int, felt: Int) -> Amount {
  gap = F64((felt - sent).abs())
  match self {
    :lopsided => gap * gap.sqrt() * if felt < sent { 2.0 } else { 1.0 }
    :square => gap * gap
    :slight => gap / 16.0
    :scattered => F64(((felt - sent) * (felt + 3 * sent + 1)).floor_mod(11))
  }
}

// Levels at pressures 0, 1, 2…, of which the lightest are sent the most.
pub fn shaped_link(count: Int, bits: Int, allowed_jump: Int, rates: Rates, costs: Costs) -> Link {
  LinkOf {
    allowed_jump: u32(allowed_jump),
    bit_error_rates: List.filled_by(bits, bit => rates.rate(bit)),
    levels: List.filled_by(count, sent => Level {
      pressure: u32(sent),
      frequency: F64((count + 1 - sent) / 2),
      costs: List.filled_by(count, felt => costs.cost(sent, felt)),
      hold_cost: F64(1 + sent % 3),
    }),
  }
}

// A link of any shape on 6 to 12 bits. The widest have the fewest levels, to keep tests quick.
pub fn wide_link(edit rng: random.Rng) -> Link {
  bits = rng.between(6, 12)
  count = rng.between(2, min(1 << bits, (1 << 16) >> bits))
  jump = rng.below(1 + count / rng.between(1, 8))
  var link = shaped_link(count, bits, jump, Rates.all[rng.below(4)], Costs.all[rng.below(4)])
  if rng.chance(0.5) {
    for sent in 0..count {
      link.levels[sent].frequency = 1.0 + 9.0 * rng.float()
      link.levels[sent].hold_cost = 20.0 * rng.float()
    }
  }

  link
}

// One of the search's own starts, which may be orderly or shuffled.
pub fn any_start(edit rng: random.Rng, link: Link) -> Layout {
  start = Start.all[rng.below(Start.all.size)]
  Layout.new(link, start.codewords(link, edit rng))
}

// Any level and any target, even its own codeword.
pub fn any_swap(edit rng: random.Rng, link: Link) -> Swap {
  Swap { level: rng.below(link.levels.size), target: rng.below(link.pattern_count()) }
}

// A swap that changes something, and lands within three flips of a similar level. On a wide link, a
// target that's picked evenly is nearly always spare and far away.
pub fn near_swap(edit rng: random.Rng, layout: Layout) -> Swap {
  count = layout.codewords.size
  level = rng.below(count)
  var target = layout.codewords[(level + rng.between(-9, 9)).clamp(0, count - 1)]
  for _ in 0..rng.below(4) { target ^= 1 << rng.below(layout.bits) }
  if target == layout.codewords[level] { target ^= rng.between(1, (1 << layout.bits) - 1) }
  Swap { level, target }
}

// A layout's harm, scored from its whole decode table.
pub fn fresh_harm(link: Link, layout: Layout) -> F64 {
  decoder.complete(link, layout.codewords).harm(link)
}

// How far rounding may move a harm: a tiny part of what it would be if all damage did its worst.
pub fn rounding_room(link: Link) -> F64 {
  var worst = 0.0
  for sent, share in link.shares() {
    level = link.levels[sent]
    worst += share * max(level.hold_cost, level.costs.max() else 0.0)
  }

  1e-13 * worst * link.damage_chances()[1..].sum()
}
