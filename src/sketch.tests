import random
import ./decoder
import ./link { Link }
import ./samples { any_codewords, either_link }

fn fresh_harm(link: Link, layout: Layout) -> F64 {
  decoder.complete(link, layout.codewords).harm(link)
}

fn any_swap(edit rng: random.Rng, link: Link) -> Swap {
  Swap { level: rng.below(link.levels.size), target: rng.below(link.pattern_count()) }
}

test "after any swaps, the harm is that of scoring afresh" (seed: u32) {
  var rng = random.new(seed)
  bits = rng.between(min_bits, 5)
  link = either_link(edit rng, bits)
  all_views = Views.new(link)
  var sketch = Sketch.new(all_views, Layout.new(link, any_codewords(edit rng, link)))
  for _ in 0..12 {
    expect (sketch.harm - fresh_harm(link, sketch.layout)).abs() <= 1e-12
    sketch.apply(any_swap(edit rng, link))
  }
}
