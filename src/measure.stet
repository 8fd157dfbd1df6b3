// Fills in the numbers that a draft leaves out, from a recording.
import ./draft { Draft }
import ./link { Amount, Level, Link }
import ./recording { Recording }

pub fn fill_in(written: Draft, recorded: Recording) -> Link {
  counts = count_steps(recorded, written.levels.size)
  levels = List.filled_by(written.levels.size, id => {
    level = written.levels[id]
    Level {
      pressure: level.pressure,
      frequency: level.frequency else F64(counts[id].sum()),
      costs: level.costs,
      hold_cost: level.hold_cost else hold_cost(level.costs, counts[id]),
    }
  })

  Link { allowed_jump: written.allowed_jump, bit_error_rates: written.bit_error_rates, levels }
}

// Returns, for each level, how many of its samples came just after each level.
fn count_steps(recorded: Recording, level_count: Size) -> List<List<Size>> {
  var counts = List.filled(level_count, List.filled(level_count, Size(0)))
  for at, line in recorded.lines {
    if line is some(sent) { counts[sent][recorded.level_before(at)] += 1 }
  }

  counts
}

// Returns the average of one level's costs, each taken `counts` times, or the largest if none is.
fn hold_cost(costs: [Amount], counts: [Size]) -> Amount {
  var total = 0.0, least = F64.infinity(), most = 0.0
  for before, cost in costs {
    if counts[before] == 0 { continue }
    total += F64(counts[before]) * cost
    (least, most) = (min(least, cost), max(most, cost))
  }

  samples = counts.sum()
  if samples == 0 { return costs.max() else panic("a link has a level") }

  // Rounding can put an average outside the costs that it's of, as it does for three of 0.1. That
  // would break a tie with holding, or pass the limit on a cost.
  (total / F64(samples)).clamp(least, most)
}
