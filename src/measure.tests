import random
import ./draft { DraftLevel }
import ./samples { any_link, any_recording }

fn bare_draft(costs: [List<Amount>]) -> Draft {
  LinkOf {
    allowed_jump: 10,
    bit_error_rates: [0.1, 0.1],
    levels: List.filled_by(costs.size, id => DraftLevel {
      pressure: u32(id),
      frequency: none,
      costs: costs[id],
      hold_cost: none,
    }),
  }
}

test "measured numbers, worked by hand" {
  written = bare_draft([[0, 2, 6, 20], [3, 0, 2, 12], [9, 4, 0, 5], [30, 16, 7, 0]])
  given = fill_in(written, Recording { lines: [none, 0, 0, 1, 3, none, none, 3, 1] })
  expect given.levels.map(level => F64(level.frequency)) == [2.0, 2.0, 0.0, 2.0]
  expect given.levels.map(level => F64(level.hold_cost)) == [0.0, 7.5, 9.0, 23.0]
}

test "the average of one cost is that cost, however it rounds" {
  cost: Amount = each(0.1, 0.7, 1e100, 5e-324)
  takes = each(1..30)
  lines = List.filled_by(2 * takes, at => if at % 2 == 0 { some(u8(1)) } else { none })
  expect fill_in(bare_draft([[0, 1], [cost, 0]]), Recording { lines }).levels[1].hold_cost == cost
}

// The costs are whole numbers, so the order of their sum doesn't matter.
test "written numbers are kept, and the rest are measured a sample at a time" (seed: Int) {
  var rng = random.new(seed)
  expected = any_link(edit rng, 4)
  recorded = any_recording(edit rng, expected, 60)
  var held = List.filled(expected.levels.size, List<F64>()), previous = 0
  for line in recorded.lines {
    if line is some(sent) { held[sent].push(expected.levels[sent].costs[previous]) }
    previous = line else 0
  }

  has_frequency = rng.chance(0.5)
  var levels = List<DraftLevel>(), measured = copy expected.levels
  for id, level in expected.levels {
    has_hold_cost = rng.chance(0.3)
    levels.push(DraftLevel {
      pressure: level.pressure,
      frequency: if has_frequency { level.frequency } else { none },
      costs: level.costs,
      hold_cost: if has_hold_cost { level.hold_cost } else { none },
    })

    if not has_frequency { measured[id].frequency = F64(held[id].size) }
    if has_hold_cost { continue }
    measured[id].hold_cost = if held[id].is_empty() {
      level.costs.sorted()[level.costs.size - 1]
    } else {
      held[id].sum() / F64(held[id].size)
    }
  }

  written = LinkOf {
    allowed_jump: expected.allowed_jump,
    bit_error_rates: expected.bit_error_rates,
    levels,
  }

  expect fill_in(written, recorded) == LinkOf { ..expected, levels: measured }
}
