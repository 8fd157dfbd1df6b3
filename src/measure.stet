// Fills in the numbers that a draft leaves out, from a recording.
import ./draft { Draft, is_kept_in }
import ./link { Amount, Level, Link, LinkOf }
import ./recording { Recording, samples_of }

// Whether each frequency that was left out is the level's number of samples.
pub spec fn has_sample_counts(written: Draft, recorded: Recording, link: Link) -> Bool {
  every id, level in written.levels {
    if level.frequency is none {
      link.levels.get(id) is some(filled)
        and filled.frequency == F64(samples_of(recorded.lines, id))
    }
  }
}

pub fn fill_in(written: Draft, recorded: Recording) -> Link {
  claim is_kept_in(written, result)
  claim has_sample_counts(written, recorded, result)

  // Holding is never priced above the worst that could be held.
  claim every id, level in written.levels {
    if level.hold_cost is none {
      any cost in level.costs { result.levels[id].hold_cost <= cost }
    }
  }

  samples = recorded.samples_by_level(written.levels.size)

  // The counts can take half a megabyte, so they're only made if they're needed.
  measures_holds = written.levels.any(level => level.hold_cost is none)
  counts = if measures_holds { count_steps(recorded, written.levels.size) } else { [] }
  levels = List.filled_by(written.levels.size, id => {
    level = written.levels[id]
    Level {
      pressure: level.pressure,
      frequency: level.frequency else F64(samples[id]),
      costs: level.costs,
      hold_cost: level.hold_cost else hold_cost(level.costs, counts[id]),
    }
  })

  LinkOf { allowed_jump: written.allowed_jump, bit_error_rates: written.bit_error_rates, levels }
}

// Whether the level's frequency is measured, and it has no samples.
spec fn is_missed(written: Draft, recorded: Recording, id: Int) -> Bool {
  written.levels.get(id) is some(level)
    and level.frequency is none
    and samples_of(recorded.lines, id) == 0
}

// Returns the levels that `fill_in` gives a frequency of 0, lightest first.
pub fn missed_levels(written: Draft, recorded: Recording) -> List<Int> {
  claim result == range_list(0, written.levels.size).filter(id => is_missed(written, recorded, id))

  var missed = List<Int>()
  for id, samples in recorded.samples_by_level(written.levels.size) {
    if samples == 0 and written.levels[id].frequency is none { missed.push(id) }
  }

  missed
}

// Returns, for each level, how many of its samples came just after each level.
fn count_steps(recorded: Recording, level_count: Size) -> List<List<Size>> {
  var counts = List.filled(level_count, List.filled(level_count, Size(0)))
  for at, line in recorded.lines {
    if line is some(sent) { counts[sent][recorded.level_before(at)] += 1 }
  }

  counts
}

// Returns the average of one level's costs, each taken `counts` times, or the largest if none is.
fn hold_cost(costs: [Amount], counts: [Size]) -> Amount {
  require costs.size == counts.size, costs.size > 0
  claim any cost in costs { result <= cost }

  var total = 0.0, least = F64.infinity(), most = 0.0
  for before, cost in costs {
    invariant any other in costs { most <= other }
    invariant least >= 0.0 and total >= 0.0
    invariant counts[..before].sum() == 0 or least <= most

    if counts[before] == 0 { continue }
    total += F64(counts[before]) * cost
    (least, most) = (min(least, cost), max(most, cost))
  }

  samples = counts.sum()
  if samples == 0 { return costs.max() else panic("a link has a level") }

  // Rounding can put an average outside the costs that it's of, as it does for three of 0.1. That
  // would break a tie with holding, or pass the limit on a cost.
  (total / F64(samples)).clamp(least, most)
}
