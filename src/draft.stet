// A link as the team wrote it. With a recording, it may leave out the numbers that can be measured.
import json { Json }
import ./link { Amount, Link, Pressure, Rate, max_bits, max_levels }

pub data DraftLevel {
  pressure: Pressure,
  frequency: Amount?,
  costs: List<Amount>,
  hold_cost: Amount?,
}

// It has each of a Link's rules, so that filling it in always gives one.
pub data Draft { allowed_jump: Pressure, bit_error_rates: List<Rate>, levels: List<DraftLevel> }
  where 1 <= bit_error_rates.size <= max_bits, "bit_error_rates must have from 1 to 12 rates",
    1 <= levels.size <= max_levels, "there must be from 1 to 256 levels",
    levels.size <= 1 << bit_error_rates.size,
    "there are too few bits to give each level its own codeword",
    every id in 1..levels.size { levels[id - 1].pressure < levels[id].pressure },
    "each level's pressure must be above the one before",
    every level in levels { level.costs.size == levels.size },
    "each level's costs must have one number for every level",
    every id, level in levels { level.costs[id] == 0.0 },
    "the cost of feeling the level that was sent must be 0",
    every level in levels { (level.frequency is none) == (levels[0].frequency is none) },
    "frequency must be given for all levels or for none",
    levels.any(level => level.frequency != 0.0), "some level's frequency must be above 0"

pub DraftLevel is Json { null_is_none = false }
pub Draft is Json

pub fn parse(input: [u8]) -> Draft { json.decode_strict<Draft>(input) }

// Whether the link has every number that was written, just as it was written.
pub spec fn is_kept_in(written: Draft, link: Link) -> Bool {
  link.allowed_jump == written.allowed_jump
    and identical(link.bit_error_rates, written.bit_error_rates)
    and link.levels.size == written.levels.size
    and every id, level in written.levels {
      kept = link.levels[id]
      kept.pressure == level.pressure
        and identical(kept.costs, level.costs)
        and (if level.frequency is some(frequency) { identical(kept.frequency, frequency) })
        and (if level.hold_cost is some(hold_cost) { identical(kept.hold_cost, hold_cost) })
    }
}

pub spec fn leaves_nothing_out(written: Draft) -> Bool {
  every level in written.levels { level.frequency is not none and level.hold_cost is not none }
}

pub fn of(link: Link) -> Draft {
  claim is_kept_in(result, link) and leaves_nothing_out(result)

  levels = link.levels.map(level => DraftLevel {
    pressure: level.pressure,
    frequency: level.frequency,
    costs: level.costs,
    hold_cost: level.hold_cost,
  })

  Draft { allowed_jump: link.allowed_jump, bit_error_rates: link.bit_error_rates, levels }
}
