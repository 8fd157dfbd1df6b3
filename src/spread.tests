import random
import ./draft { DraftLevel }
import ./link { LinkOf }

fn is_warned_of(smallest: Amount, largest: Amount) -> Bool {
  levels: List<DraftLevel> = [
    DraftLevel { pressure: 0, frequency: 1.0, costs: [0.0, smallest], hold_cost: 0.0 },
    DraftLevel { pressure: 10, frequency: 1.0, costs: [largest, 0.0], hold_cost: 0.0 },
  ]
  too_wide(LinkOf { allowed_jump: 10, bit_error_rates: [0.1], levels }) is not none
}

fn read(text: Str) -> F64 { text.to_float() else panic("it's a number") }

fn check_limit(digits: Int, exponent: Int) {
  smallest = read("{digits}e{exponent}")
  limit = read("{digits}e{exponent + 12}")
  expect not is_warned_of(smallest, limit)
  expect is_warned_of(smallest, limit.nextafter(F64.infinity()))
}

// These include 2.01 and 1e-16, where a product rounds the wrong way, and 0.29, where a quotient
// does.
test "exactly 1e12 times gets no warning, and the next float up does" {
  for digits in 1..1000 { check_limit(digits, -2) }
  for exponent in -323..88 { check_limit(1, exponent) }
}

test "so it is for any cost of up to 15 digits" (seed: Int) {
  var rng = random.new(seed)
  check_limit(rng.between(1, 999_999_999_999_999), rng.between(-307, 72))
}

test "the ends of the range of costs" {
  expect is_warned_of(5e-324, 1e100)
  expect not is_warned_of(1e88, 1e100) and not is_warned_of(1e100, 1e100)
  expect not is_warned_of(0.0, 1e100) and not is_warned_of(-0.0, 1e100)
}
