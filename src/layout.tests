import random
import ./decoder
import ./samples { any_codewords, any_link, any_start, even_link, near_swap, wide_link }

test "a swap exchanges two codewords, or moves one to a spare pattern" {
  var layout = Layout.new(even_link(3, [0.1, 0.1], 10), [0b00, 0b01, 0b10])
  expect layout.strain == 1

  layout.apply(Swap { level: 0, target: 0b01 })
  expect layout.codewords == [0b01, 0b00, 0b10] and layout.strain == 0

  layout.apply(Swap { level: 2, target: 0b11 })
  expect layout.codewords == [0b01, 0b00, 0b11] and layout.strain == 1
  expect layout.owner(0b10) is none and layout.window(0b10) == Window { start: 1, end: 3 }
}

fn plain_strain(link: Link, codewords: [Pattern]) -> Int {
  var strain = 0
  for firmer, word in codewords {
    for lighter in 0..firmer {
      if u64(word ^ codewords[lighter]).count_ones() != 1 { continue }
      for level in lighter..=firmer { strain += Int(not link.allows(lighter, level)) }
    }
  }

  strain
}

test "after any swaps, the layout is as if it were built afresh" (seed: u32) {
  var rng = random.new(seed)
  link = any_link(edit rng, 4)
  var layout = Layout.new(link, any_codewords(edit rng, link))
  for _ in 0..20 {
    layout.apply(Swap {
      level: rng.below(link.levels.size),
      target: rng.below(link.pattern_count()),
    })

    expect layout == Layout.new(link, layout.codewords)
    expect layout.strain == plain_strain(link, layout.codewords)
    expect (layout.strain == 0) == decoder.complete(link, layout.codewords).is_acceptable(link)
  }
}

test "the lightest and firmest of the most levels can be neighbors" {
  link = even_link(256, [0.1; 8], 0)
  var layout = Layout.new(link, List.filled_by(256, word => Pattern(word)))
  layout.apply(Swap { level: 255, target: 1 })
  expect layout.strain == plain_strain(link, layout.codewords)
}

test "strain stays true on wide links too" (seed: u32) {
  var rng = random.new(seed)
  link = wide_link(edit rng)
  var layout = any_start(edit rng, link)
  for _ in 0..40 { layout.apply(near_swap(edit rng, layout)) }
  expect layout == Layout.new(link, layout.codewords)
  expect layout.strain == plain_strain(link, layout.codewords)
}
