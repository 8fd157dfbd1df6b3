// What the team has measured and decided about one fingertip's link.
import json { Json }

pub const max_bits = 12
pub const max_levels = 256

// The bits that are sent or received for one sample.
pub type Pattern = Int where 0 <= it < 1 << max_bits

// A level's position in the link's list, which starts with the lightest.
pub type LevelId = Int where 0 <= it < max_levels

// Pressures are whole numbers, in a unit of the team's choice, so that jumps compare exactly.
pub type Pressure = u32

// A frequency or a cost. The upper limit only keeps their sums finite.
pub type Amount = F64 where 0.0 <= it <= 1e100, "must be from 0 to 1e100"
pub type Rate = F64 where 0.0 <= it <= 1.0, "must be from 0 to 1"

// N is the type of the two numbers that a recording can measure. It's optional in a Draft
// (draft.stet), which may leave them out.
pub data LevelOf<N> {
  pressure: Pressure,
  frequency: N,
  costs: List<Amount>,  // the harm of feeling each level when this one was sent
  hold_cost: N,         // the harm of still feeling the previous level when this one was sent
}

pub data LinkOf<N> {
  allowed_jump: Pressure,
  bit_error_rates: List<Rate>,  // the lowest bit is first
  levels: List<LevelOf<N>>,
}
  where 1 <= bit_error_rates.size <= max_bits, "bit_error_rates must have from 1 to 12 rates",
    1 <= levels.size <= max_levels, "there must be from 1 to 256 levels",
    levels.size <= 1 << bit_error_rates.size,
    "there are too few bits to give each level its own codeword",
    every id in 1..levels.size { levels[id - 1].pressure < levels[id].pressure },
    "each level's pressure must be above the one before",
    every level in levels { level.costs.size == levels.size },
    "each level's costs must have one number for every level",
    every id, level in levels { level.costs[id] == 0.0 },
    "the cost of feeling the level that was sent must be 0"

pub LevelOf<N: Json> is Json { null_is_none = false }
pub LinkOf<N: Json> is Json

pub type Level = LevelOf<Amount>

// A link with all its numbers. Shares are fractions of the total frequency, so that can't be 0.
pub type Link = LinkOf<Amount> where it.levels.any(level => level.frequency > 0.0)

pub fn Link.bits(self) -> Int { @bit_error_rates.size }
pub fn Link.pattern_count(self) -> Int { 1 << @bits() }

// How far apart two levels feel, whichever is the firmer.
pub fn Link.jump(self, sent: LevelId, felt: LevelId) -> Int {
  (Int(@levels[felt].pressure) - Int(@levels[sent].pressure)).abs()
}

// Whether both levels exist, and neither is more than the allowed jump above the other.
pub spec fn is_within_jump(link: Link, sent: Int, felt: Int) -> Bool {
  link.levels.get(sent) is some(meant)
    and link.levels.get(felt) is some(other)
    and other.pressure <= meant.pressure + link.allowed_jump
    and other.pressure >= meant.pressure - link.allowed_jump
}

pub fn Link.allows(self, sent: LevelId, felt: LevelId) -> Bool {
  claim result == is_within_jump(self, sent, felt)

  @jump(sent, felt) <= @allowed_jump
}

// The fraction of all samples that one level makes up.
pub spec fn share_of(link: Link, sent: Int) -> F64 {
  require 0 <= sent < link.levels.size
  claim 0.0 <= result <= 1.0 by { total_covers_each(link.levels) }

  link.levels[sent].frequency / link.levels.sum(level => F64(level.frequency))
}

proof fn total_covers_each(levels: [Level]) {
  claim 0.0 <= levels.sum(level => F64(level.frequency))
  claim every one in levels { one.frequency <= levels.sum(level => F64(level.frequency)) }
}

// The chance that, of the lowest `bits` bits, exactly those in the mask flip.
pub spec fn chance_of(link: Link, mask: Int, bits: Int) -> F64 {
  require 0 <= bits <= link.bit_error_rates.size
  decreases bits
  claim 0.0 <= result <= 1.0

  if bits == 0 { return 1.0 }
  rate: F64 = link.bit_error_rates[bits - 1]
  chance_of(link, mask, bits - 1) * if (mask >> (bits - 1)) & 1 == 1 { rate } else { 1.0 - rate }
}

// Returns the fraction of all samples that each level makes up.
pub fn Link.shares(self) -> List<F64> {
  claim result.size == @levels.size
  claim every sent, share in result { identical(share, share_of(self, sent)) }

  total = @levels.sum(level => F64(level.frequency))
  @levels.map(level => level.frequency / total)
}

// Returns, for each mask, the chance that a sample has exactly those bits flipped.
pub fn Link.damage_chances(self) -> List<F64> {
  claim result.size == 1 << @bit_error_rates.size
  claim every mask, chance in result {
    identical(chance, chance_of(self, mask, @bit_error_rates.size))
  }

  List.filled_by(@pattern_count(), mask => {
    var chance = 1.0
    for bit, rate in @bit_error_rates {
      invariant identical(chance, chance_of(self, mask, bit))

      chance *= if (mask >> bit) & 1 == 1 { rate } else { 1.0 - rate }
    }

    chance
  })
}
