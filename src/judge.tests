import random
import ./link { Link, LinkOf, Rate }
import ./samples {
  any_codewords, any_start, either_link, even_link, near_swap, odd_link, shaped_link, wide_link,
}

fn compare_judges(seed: u32) {
  var rng = random.new(seed)
  bits = rng.between(3, 5)
  link = either_link(edit rng, bits)
  all_views = Views.new(link)
  start = Layout.new(link, any_codewords(edit rng, link))
  var full = Scorer.new(link, start)
  var quick = QuickJudge.new(all_views, start) catch :unsuited { return }
  for _ in 0..40 {
    level = rng.below(link.levels.size)
    swap = Swap { level, target: full.layout.codewords[level] ^ rng.between(1, (1 << bits) - 1) }
    limit = full.harm * (1.0 + 0.1 * rng.float()) + 1e-9
    is_made = makes(edit quick, swap, limit) catch :too_close {
      // It may only give up on a swap that really lands at the limit.
      _ = full.try_swap(swap, F64.infinity())
      expect (full.harm - limit).abs() <= 1.5 * quick.margin()
      return
    }

    expect is_made == full.try_swap(swap, limit)
    expect quick.current_layout() == full.layout
    expect (quick.current_harm() - full.harm).abs() <= quick.margin() / 2.0
  }
}

test "a quick judge decides as the Scorer does, and stays well inside its margin" (seed: u32) {
  compare_judges(seed)
}

test "the judges agree where rates of 1e-6 and 0.001 put a swap at a limit of 1e-9" {
  compare_judges(3020862384)
}

test "it gives up on a swap that's exactly at the limit" {
  link = even_link(2, [0.1; 3], 10)
  all_views = Views.new(link)
  var quick = QuickJudge.new(all_views, Layout.new(link, [0b000, 0b011]))
  expect quick.decide(Swap { level: 1, target: 0b110 }, quick.current_harm()) fails :too_close
}

test "it gives up on a link that's tiny, or never goes wrong" {
  link = even_link(2, each(List.filled(2, 0.1), List.filled(3, 0.0), List.filled(3, 1e-300)), 10)
  all_views = Views.new(link)
  expect QuickJudge.new(all_views, Layout.new(link, [0, 1])) fails :unsuited
}

test "it gives up on many levels whose costs follow no pattern" {
  var rng = random.new(1)
  link = LinkOf {
    ..odd_link(edit rng, 6, 30),
    allowed_jump: 1000,
    bit_error_rates: List.filled(6, Rate(0.1)),
  }

  all_views = Views.new(link)
  expect QuickJudge.new(all_views, Layout.new(link, any_codewords(edit rng, link))) fails :unsuited
}

fn makes(edit judge: QuickJudge, swap: Swap, limit: F64) -> Bool {
  not judge.rules_out(swap, limit) and judge.decide(swap, limit)
}

// The limits are just either side of the true harm, where a bound that's a little high would show.
test "on a wide link, it refuses no swap under the limit and makes none over it" (seed: u32) {
  set_time_limit(120s)
  var rng = random.new(seed)
  link = wide_link(edit rng)
  all_views = Views.new(link)
  start = any_start(edit rng, link)
  var full = Scorer.new(link, start)
  var quick = QuickJudge.new(all_views, start) catch :unsuited { return }
  for _ in 0..30 {
    swap = near_swap(edit rng, full.layout)
    undo = Swap { level: swap.level, target: full.layout.codewords[swap.level] }

    // Going back and forth brings up layouts whose floors it remembers.
    steps: List<Swap> = if rng.chance(0.7) { [swap, undo] } else { [swap] }
    for step in steps {
      _ = full.try_swap(step, F64.infinity())

      // The margin is from before the swap, and part of it grows with the harm.
      gap = 2.0 * quick.margin() + 1e-11 * full.harm
      (under, over) = (full.harm - gap, full.harm + gap)

      // It may find partway that the Scorer would be faster.
      verdicts = [under, over].map(limit => makes(edit quick, step, limit)) catch :unsuited {
        return
      }

      expect verdicts == [false, true]
      expect quick.current_layout() == full.layout
      expect (quick.current_harm() - full.harm).abs() <= quick.margin() / 2.0
    }
  }
}

// A margin that took all rounding errors to go both ways would be too small for these.
test "the margin covers thousands of equal risks that all round the same way" {
  var rng = random.new(each(0..8))
  link = shaped_link(each(12, 13, 16), 12, 0, :equal, :slight)
  all_views = Views.new(link)
  start = any_start(edit rng, link)
  var quick = QuickJudge.new(all_views, start), full = Scorer.new(link, start)
  for _ in 0..4 {
    swap = near_swap(edit rng, full.layout)
    expect makes(edit quick, swap, F64.infinity()) and full.try_swap(swap, F64.infinity())
    expect (quick.current_harm() - full.harm).abs() <= quick.margin() / 2.0
  }
}
