// How much worse a swap may make things, which shrinks as an annealing loop goes on.
import ./draws { Draws }

// This turns a base-2 logarithm into a natural one. Rounding it up keeps an upper limit true.
const ln_2_rounded_up = 0.69315

const bits_of_one = 1023 << 52  // of the float 1.0, whose logarithm is 0

// A temperature that falls by the same factor at each step.
pub type Schedule { temperature: F64, cooling: F64 }

pub fn Schedule.new(first: F64, last: F64, steps: Int) -> Schedule {
  Schedule { temperature: first, cooling: (last / first).pow(1.0 / F64(steps)) }
}

pub inline fn Schedule.next(edit self, edit draws: Draws) -> Slack {
  @temperature *= @cooling
  Slack { temperature: @temperature, draw: 1.0 - draws.float() }
}

// What one swap is allowed. Accepting some that are worse lets a search out of a dead end.
pub data Slack { temperature: F64, draw: F64 }

pub fn Slack.exact(self) -> F64 { -@temperature * @draw.ln() }

// An upper limit on `exact` that takes no logarithm. A float's bits, read as a number, follow its
// base-2 logarithm in straight lines that lie just below it, with a step of 2^52 for each doubling.
pub inline fn Slack.at_most(self) -> F64 {
  @temperature * (F64(bits_of_one - Int(@draw.bits())) * (ln_2_rounded_up / F64(1 << 52)))
}

test "the rough slack is never below the exact one, and never far above it" {
  draw = each(1.0, 1.0 - F64.epsilon() / 2.0, 0.9, 0.72, 0.51).ldexp(-each(0, 1, 7, 52))
  slack = Slack { temperature: 1.0, draw }
  expect slack.exact() <= slack.at_most() <= slack.exact() + 0.06
}
