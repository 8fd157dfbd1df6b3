// How far apart a link's written costs are. Beside a huge cost, rounding hides small ones from the
// search.
import ./draft { Draft }
import ./link { Amount, LevelId }

pub data Cost { amount: Amount, level: LevelId }
pub data Spread { smallest: Cost, largest: Cost }

// This moves the decimal point, since a product's rounding would put 2.01e12 over 1e12 times 2.01.
fn times_1e12(value: F64) -> F64 {
  (digits, exponent) = value.decimal_digits() else return value  // An infinity stays as it is.
  F64.from_decimal(digits, exponent + 12)
}

// Whether it's above 0, and is the level's `hold_cost` or one of its `costs`.
spec fn is_given(written: Draft, cost: Cost) -> Bool {
  cost.amount > 0.0
    and written.levels.get(cost.level) is some(level)
    and (level.hold_cost == cost.amount or any amount in level.costs { amount == cost.amount })
}

// Whether no cost is smaller, and no lighter level has the same one.
spec fn is_smallest(written: Draft, cost: Cost) -> Bool {
  is_given(written, cost) and every other: Cost {
    if is_given(written, other) {
      cost.amount < other.amount or (cost.amount == other.amount and cost.level <= other.level)
    }
  }
}

// Whether no cost is larger, and no lighter level has the same one.
spec fn is_largest(written: Draft, cost: Cost) -> Bool {
  is_given(written, cost) and every other: Cost {
    if is_given(written, other) {
      cost.amount > other.amount or (cost.amount == other.amount and cost.level <= other.level)
    }
  }
}

// Whether the largest cost is over 1e12 times the smallest one above 0.
pub spec fn is_too_wide(written: Draft) -> Bool {
  any spread: Spread {
    is_smallest(written, spread.smallest)
      and is_largest(written, spread.largest)
      and spread.largest.amount > times_1e12(spread.smallest.amount)
  }
}

// Lists the costs that are above 0, with the lightest level's first.
fn given_costs(written: Draft) -> List<Cost> {
  claim every cost in result { is_given(written, cost) }
  claim every cost: Cost {
    if is_given(written, cost) { result.has(cost) }
  }

  claim every j in 0..result.size {
    every i in 0..j { result[i].level <= result[j].level }
  }

  var costs = List<Cost>()
  for id, level in written.levels {
    amounts = if level.hold_cost is some(hold) { level.costs + [hold] } else { level.costs }
    for at, amount in amounts {
      invariant every done in amounts[..at] {
        if done > 0.0 { costs.has(Cost { amount: done, level: id }) }
      }

      if amount > 0.0 { costs.push(Cost { amount, level: id }) }
    }
  }

  costs
}

// Returns the smallest cost above 0 and the largest, if they're far enough apart to warn of.
pub fn too_wide(written: Draft) -> Spread? {
  claim (result is not none) == is_too_wide(written)
  claim if result is some(spread) {
    is_smallest(written, spread.smallest) and is_largest(written, spread.largest)
  }

  costs = given_costs(written)
  smallest = try costs.min_by(cost => cost.amount)
  largest = try costs.max_by(cost => cost.amount)
  if largest.amount > times_1e12(smallest.amount) { Spread { smallest, largest } } else { none }
}
