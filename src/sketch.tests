import random
import ./decoder
import ./link { Link }
import ./samples { any_codewords, either_link }

fn fresh_harm(link: Link, layout: Layout) -> F64 {
  decoder.complete(link, layout.codewords).harm(link)
}

fn any_swap(edit rng: random.Rng, link: Link) -> Swap {
  Swap { level: rng.below(link.levels.size), target: rng.below(link.pattern_count()) }
}

test "after any swaps, the harm is that of scoring afresh" (seed: u32) {
  var rng = random.new(seed)
  bits = rng.between(min_bits, 5)
  link = either_link(edit rng, bits)
  all_views = Views.new(link)
  var sketch = try Sketch.new(all_views, Layout.new(link, any_codewords(edit rng, link)))
  for _ in 0..12 {
    expect (sketch.harm - fresh_harm(link, sketch.layout)).abs() <= 1e-12
    sketch.apply(any_swap(edit rng, link))
  }
}

test "a swap never adds less harm than its bound" (seed: u32) {
  var rng = random.new(seed)
  bits = rng.between(min_bits, 5)
  link = either_link(edit rng, bits)
  all_views = Views.new(link)
  var sketch = try Sketch.new(all_views, Layout.new(link, any_codewords(edit rng, link)))
  for _ in 0..20 {
    swap = any_swap(edit rng, link)
    if swap.target == sketch.layout.codewords[swap.level] { continue }
    var before = copy sketch
    sketch.apply(swap)

    // Asking for the true rise makes the bound go as far as it can.
    rise = sketch.harm - before.harm
    for enough in [0.0, rise / 2.0, rise] {
      expect before.least_rise(swap, enough) <= rise + 1e-12
      if before.layout.owner(swap.target) is none {
        expect before.least_rise_of_move(swap, enough) <= rise + 1e-12
      }
    }
  }
}
