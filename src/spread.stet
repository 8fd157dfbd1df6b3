// How far apart a link's costs are. Beside a huge cost, rounding hides small ones from the search.
import ./link { Amount, LevelId, Link }

pub data Cost { amount: Amount, level: LevelId }
pub data Spread { smallest: Cost, largest: Cost }

// This moves the decimal point, since a product's rounding would put 2.01e12 over 1e12 times 2.01.
fn times_1e12(value: F64) -> F64 {
  (digits, exponent) = value.decimal_digits() else return value  // An infinity stays as it is.
  F64.from_decimal(digits, exponent + 12)
}

// Whether it's above 0, and is the level's `hold_cost` or one of its `costs`.
spec fn is_given(link: Link, cost: Cost) -> Bool {
  cost.amount > 0.0
    and link.levels.get(cost.level) is some(level)
    and (level.hold_cost == cost.amount or any amount in level.costs { amount == cost.amount })
}

// Whether no cost is smaller, and no lighter level has the same one.
spec fn is_smallest(link: Link, cost: Cost) -> Bool {
  is_given(link, cost) and every other: Cost {
    if is_given(link, other) {
      cost.amount < other.amount or (cost.amount == other.amount and cost.level <= other.level)
    }
  }
}

// Whether no cost is larger, and no lighter level has the same one.
spec fn is_largest(link: Link, cost: Cost) -> Bool {
  is_given(link, cost) and every other: Cost {
    if is_given(link, other) {
      cost.amount > other.amount or (cost.amount == other.amount and cost.level <= other.level)
    }
  }
}

// Whether the largest cost is over 1e12 times the smallest one above 0.
pub spec fn is_too_wide(link: Link) -> Bool {
  any spread: Spread {
    is_smallest(link, spread.smallest)
      and is_largest(link, spread.largest)
      and spread.largest.amount > times_1e12(spread.smallest.amount)
  }
}
