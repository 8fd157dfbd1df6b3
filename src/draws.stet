// Gives the same numbers as a random.Rng, from draws that are made ahead. That lets a caller take a
// number or leave it without a branch, which the processor would often guess wrong.
import random

// How many numbers may be taken after each call of `top_up`.
const reserve = 8
const size = 256

pub type Draws { rng: random.Rng, ahead: [u64; size], at: Int }

pub fn Draws.new(rng: random.Rng) -> Draws {
  var draws = Draws { rng, ahead: [0; size], at: 0 }
  draws.fill_from(0)
  draws
}

fn Draws.fill_from(edit self, first: Size) {
  var rng = @rng
  for at in first..size { @ahead[at] = rng.next() }
  @rng = rng
}

pub inline fn Draws.top_up(edit self) {
  if @at >= size - reserve { @refill() }
}

fn Draws.refill(edit self) {
  left = size - @at
  for at in 0..left { @ahead[at] = @ahead[@at + at] }
  @fill_from(left)
  @at = 0
}

pub inline fn Draws.below(edit self, n: Int) -> Int { @below_if(true, n) }

// If the number isn't wanted, its draw is left for the next call.
pub inline fn Draws.below_if(edit self, is_wanted: Bool, n: Int) -> Int {
  claim if n > 0 { 0 <= result < n }

  if @ahead[@at] *% u64(n) < u64(n) and is_wanted { @skip_biased(u64(n)) }
  number = @ahead[@at].mul_high(u64(n))
  @at += Int(is_wanted)
  Int(number)
}

// Drops the draws that would make some numbers likelier than others, as Rng.below does.
fn Draws.skip_biased(edit self, n: u64) {
  while @ahead[@at] *% n < (0 -% n) % n {
    @at += 1
    @refill()
  }
}

pub inline fn Draws.float(edit self) -> F64 {
  steps = Int(@ahead[@at] >> 11)
  @at += 1
  F64(steps) / F64(1 << 53)
}

// A quarter of the draws are biased for the largest of these limits.
test "the numbers that are wanted are the generator's own" {
  var rng = random.new(7), draws = Draws.new(rng)
  n = each(1, 6, 4095, 3 << 61)
  for step in 0..400 {
    draws.top_up()
    number = draws.below_if(step % 3 > 0, n)
    if step % 3 > 0 { expect number == rng.below(n) }
    expect draws.float() == rng.float()
  }
}
