import random
import ./samples {
  any_codewords, any_link, any_start, any_swap, even_link, fresh_harm, near_swap, rounding_room,
  wide_link,
}

test "a swap is kept or refused just as scoring it afresh would decide" (seed: u32) {
  var rng = random.new(seed)
  link = any_link(edit rng, 5)
  var scorer = Scorer.new(link, Layout.new(link, any_codewords(edit rng, link)))
  expect (scorer.harm - fresh_harm(link, scorer.layout)).abs() <= 1e-12
  for _ in 0..12 {
    swap = any_swap(edit rng, link)
    before = copy scorer.layout
    var after = copy before
    after.apply(swap)
    harm = fresh_harm(link, after)

    expect not scorer.try_swap(swap, harm - 1e-12) and scorer.layout == before
    if rng.chance(0.5) {
      expect scorer.try_swap(swap, harm + 1e-12) and scorer.layout == after
      expect (scorer.harm - harm).abs() <= 1e-12
    }
  }
}

test "thousands of swaps on a very clean link don't let the score drift" {
  var rng = random.new(1)
  link = even_link(4, [1e-9, 2e-9, 1e-9, 3e-9, 1e-9], 10)
  var scorer = Scorer.new(link, Layout.new(link, [0, 1, 2, 3]))
  for _ in 0..3000 {
    _ = scorer.try_swap(any_swap(edit rng, link), F64.infinity())
  }

  // These are three flips apart, so the harm that's left is a billionth of what came and went.
  for level, target in [0b00000, 0b00111, 0b11001, 0b11110] {
    _ = scorer.try_swap(Swap { level, target }, F64.infinity())
  }

  expect (scorer.harm / fresh_harm(link, scorer.layout) - 1.0).abs() <= 1e-4
}

test "on a wide link, where most patterns are far from a swap, leads stay true as they wear" {
  var rng = random.new(each(1, 2))
  link = even_link(9, [0.001, 0.002, 0.004, 0.01, 0.01, 0.02, 0.05, 0.1], each(10, 80), 3.0)
  var scorer = Scorer.new(link, Layout.new(link, any_codewords(edit rng, link)))
  for _ in 0..200 {
    _ = scorer.try_swap(any_swap(edit rng, link), scorer.harm * 1.1)
    expect (scorer.harm - fresh_harm(link, scorer.layout)).abs() <= 1e-12
  }
}

test "on a wide link of any shape, the score is that of scoring afresh" (seed: u32) {
  var rng = random.new(seed)
  link = wide_link(edit rng)
  var scorer = Scorer.new(link, any_start(edit rng, link))
  for _ in 0..20 {
    _ = scorer.try_swap(near_swap(edit rng, scorer.layout), scorer.harm * 1.5)
  }

  expect (scorer.harm - fresh_harm(link, scorer.layout)).abs() <= rounding_room(link)
}
