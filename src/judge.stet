// Decides whether to keep each swap that the search tries.
//
// The Scorer (scorer.stet) is the authority. It keeps the risk of every action at every pattern,
// which is the harm that taking it there would add. A QuickJudge makes the same decisions in far
// less time and memory. It keeps a sketch (sketch.stet), which has just one row of eight risks for
// each pattern: a view (views.stet) of the levels near its best action. Most swaps are bad, so it
// tries the cheapest ways to refuse one first:
//
// 1. The memo (memo.stet) may remember that the layout which the swap leads to is too harmful.
// 2. A move to a spare pattern has a quick lower bound on the harm that it adds (moves.stet).
// 3. Any swap has a tighter bound, from the rows near its two codewords (bounds.stet).
// 4. Only then is the swap made in the sketch, and undone if the harm is over the limit.
//
// A sketch rounds differently from the Scorer. So a QuickJudge gives up wherever rounding could tip
// a decision, or the Scorer would be faster, and stages.stet repeats that stage with the Scorer.
import ./layout { Layout, Swap }
import ./memo { Fingerprint, Memo }
import ./scorer { Scorer }
import ./sketch { Sketch }
import ./views { Views }

pub type GaveUp = too_close | unsuited

pub trait Judge {
  current_layout(self) -> read Layout
  current_harm(self) -> F64

  // The Scorer might rank two harms the other way if they differ by less than this.
  margin(self) -> F64

  // Returns true if a glance shows that the swap would take the harm over the limit.
  rules_out(edit self, swap: Swap, limit: F64) -> Bool

  // Makes the swap if that leaves the harm at or under the limit, and returns whether it did.
  decide(edit self, swap: Swap, limit: F64) -> Bool fails GaveUp
}

pub Scorer is Judge {
  fn current_layout(self) -> read Layout { @layout }
  fn current_harm(self) -> F64 { @harm }
  fn margin(self) -> F64 { 0.0 }
  fn rules_out(edit self, _swap: Swap, _limit: F64) -> Bool { false }
  fn decide(edit self, swap: Swap, limit: F64) -> Bool fails GaveUp { @try_swap(swap, limit) }
}

// For each pattern, the Scorer spends about as long on a try as a sketch does on this many rows.
const rows_per_try = 4
const tries_per_swap = 8  // in a typical round

// A sketch is credited with this many tries at first, so that it isn't given up for the work of
// building it, or for a few costly swaps early on.
const head_start = 1000

pub type QuickJudge {
  sketch: Sketch,
  floors: Memo = Memo.new(),
  fingerprint: Fingerprint = 0,
  noise: F64,  // about the most that one swap's rounding adds to the harm
  doubt: F64,  // the margin
  tries: Int = 0,
}

pub fn QuickJudge.new(views: Views, take layout: Layout) -> QuickJudge {
  if layout.bits < sketch.min_bits { fail GaveUp.unsuited }

  // Rounding stops being in proportion to a number's size near the smallest floats.
  noise = F64.epsilon() * views.typical_risks()
  if not (noise > 1e-250) { fail GaveUp.unsuited }

  // Patterns that are hard to settle now would be so again after each swap that's made.
  patience = (tries_per_swap * rows_per_try) << layout.bits
  start = Sketch.new(views, layout, patience) else fail GaveUp.unsuited
  var judge = QuickJudge { sketch: start, noise, doubt: 0.0 }
  judge.update_margin()
  judge
}

// The rounding errors in risks go both ways, so they grow as the square root of the number of
// additions. Those in the total needn't, since equal rates give many patterns the very same risk.
// The two factors are estimates with room to spare, and judge.tests checks that half would do.
fn QuickJudge.update_margin(edit self) {
  patterns = 1 << @sketch.layout.bits
  in_risks = 4.0 * @noise * F64(@sketch.swaps + 2 * patterns).sqrt()
  in_total = 2.0 * F64.epsilon() * F64(patterns) * @sketch.harm.abs()
  @doubt = in_risks + in_total
}

fn QuickJudge.apply(edit self, swap: Swap) {
  // If costs don't grow with distance, few patterns settle, and the Scorer is the faster.
  if @sketch.work > (rows_per_try * (@tries + head_start)) << @sketch.layout.bits {
    fail GaveUp.unsuited
  }

  @sketch.apply(swap)
  @update_margin()
}

pub QuickJudge is Judge {
  fn current_layout(self) -> read Layout { @sketch.layout }
  fn current_harm(self) -> F64 { @sketch.harm }
  fn margin(self) -> F64 { @doubt }

  inline fn rules_out(edit self, swap: Swap, limit: F64) -> Bool {
    @tries += 1
    outcome = @fingerprint ^ memo.change(@sketch.layout, swap)
    if @floors.floor(outcome) > limit + @doubt { return true }
    if @sketch.layout.owner(swap.target) is not none { return false }

    room = limit - @sketch.harm + @doubt
    rise = @sketch.least_rise_of_move(swap, room)
    @floors.put(outcome, @sketch.harm + rise)
    rise > room
  }

  fn decide(edit self, swap: Swap, limit: F64) -> Bool fails GaveUp {
    outcome = @fingerprint ^ memo.change(@sketch.layout, swap)
    room = limit - @sketch.harm + @doubt
    rise = @sketch.least_rise(swap, room)
    if rise > room {
      @floors.put(outcome, @sketch.harm + rise)
      return false
    }

    undo = Swap { level: swap.level, target: @sketch.layout.codewords[swap.level] }
    @apply(swap)
    @floors.put(outcome, @sketch.harm)
    if (@sketch.harm - limit).abs() < @doubt { fail GaveUp.too_close }
    if @sketch.harm > limit {
      @apply(undo)
      return false
    }

    @fingerprint = outcome
    true
  }
}
