import random
import ./decoder
import ./samples { any_codewords, any_link, even_link }

test "a swap exchanges two codewords, or moves one to a spare pattern" {
  var layout = Layout.new(even_link(3, [0.1, 0.1], 10), [0b00, 0b01, 0b10])
  expect layout.strain == 1

  layout.apply(Swap { level: 0, target: 0b01 })
  expect layout.codewords == [0b01, 0b00, 0b10] and layout.strain == 0

  layout.apply(Swap { level: 2, target: 0b11 })
  expect layout.codewords == [0b01, 0b00, 0b11] and layout.strain == 1
  expect layout.owner(0b10) is none and layout.window(0b10) == Window { start: 1, end: 3 }
}

test "after any swaps, the layout is as if it were built afresh" (seed: u32) {
  var rng = random.new(seed)
  link = any_link(edit rng, 4)
  var layout = Layout.new(link, any_codewords(edit rng, link))
  for _ in 0..20 {
    layout.apply(Swap {
      level: rng.below(link.levels.size),
      target: rng.below(link.pattern_count()),
    })

    expect layout == Layout.new(link, layout.codewords)
    expect (layout.strain == 0) == decoder.complete(link, layout.codewords).is_acceptable(link)
  }
}
