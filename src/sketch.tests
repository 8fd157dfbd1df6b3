import random
import ./decoder
import ./link { Link }
import ./samples { any_codewords, even_link, odd_link }

fn fresh_harm(link: Link, layout: Layout) -> F64 {
  decoder.complete(link, layout.codewords).harm(link)
}

fn any_swap(edit rng: random.Rng, link: Link) -> Swap {
  Swap { level: rng.below(link.levels.size), target: rng.below(link.pattern_count()) }
}

// Views settle nearly every pattern of an even link, and few of an odd one.
fn either_link(edit rng: random.Rng) -> Link {
  bits = rng.between(min_bits, 5)
  odd = odd_link(edit rng, bits, 1 + rng.below(1 << bits))
  if rng.chance(0.5) { return odd }
  rates = List.filled_by(bits, _ => 0.05 * rng.float())
  even_link(odd.levels.size, rates, odd.allowed_jump, hold_cost: 20.0 * rng.float())
}

test "after any swaps, the harm is that of scoring afresh" (seed: u32) {
  var rng = random.new(seed)
  link = either_link(edit rng)
  all_views = Views.new(link)
  var sketch = Sketch.new(all_views, Layout.new(link, any_codewords(edit rng, link)))
  for _ in 0..12 {
    expect (sketch.harm - fresh_harm(link, sketch.layout)).abs() <= 1e-12
    sketch.apply(any_swap(edit rng, link))
  }
}
