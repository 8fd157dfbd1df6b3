import random
import ./link { Link }
import ./samples {
  any_codewords, any_start, any_swap, either_link, fresh_harm, near_swap, rounding_room, wide_link,
}

test "after any swaps, the harm is that of scoring afresh" (seed: u32) {
  var rng = random.new(seed)
  bits = rng.between(min_bits, 5)
  link = either_link(edit rng, bits)
  all_views = Views.new(link)
  var sketch = try Sketch.new(all_views, Layout.new(link, any_codewords(edit rng, link)))
  for _ in 0..12 {
    expect (sketch.harm - fresh_harm(link, sketch.layout)).abs() <= 1e-12
    sketch.apply(any_swap(edit rng, link))
  }
}

test "a swap never adds less harm than its bound" (seed: u32) {
  var rng = random.new(seed)
  bits = rng.between(min_bits, 5)
  link = either_link(edit rng, bits)
  all_views = Views.new(link)
  var sketch = try Sketch.new(all_views, Layout.new(link, any_codewords(edit rng, link)))
  for _ in 0..20 {
    swap = any_swap(edit rng, link)
    if swap.target == sketch.layout.codewords[swap.level] { continue }
    var before = copy sketch
    sketch.apply(swap)

    // Asking for the true rise makes the bound go as far as it can.
    rise = sketch.harm - before.harm
    for enough in [0.0, rise / 2.0, rise] {
      expect before.least_rise(swap, enough) <= rise + 1e-12
      if before.layout.owner(swap.target) is none {
        expect before.least_rise_of_move(swap, enough) <= rise + 1e-12
      }
    }
  }
}

// Makes some swaps, checks each against its bounds, and then scores the layout afresh.
fn check_swaps(link: Link, edit rng: random.Rng, swaps: Int) {
  all_views = Views.new(link)
  room = rounding_room(link)
  var sketch = Sketch.new(all_views, any_start(edit rng, link)) else panic("it has no limit")
  for _ in 0..swaps {
    // Several swaps are tried on each layout, since a bound reuses what earlier ones worked out.
    for _ in 0..4 {
      swap = near_swap(edit rng, sketch.layout)
      var after = copy sketch
      after.apply(swap)
      rise = after.harm - sketch.harm
      for enough in [0.0, rise / 2.0, rise] {
        expect sketch.least_rise(swap, enough) <= rise + room
        if sketch.layout.owner(swap.target) is none {
          expect sketch.least_rise_of_move(swap, enough) <= rise + room
        }
      }
    }

    sketch.apply(near_swap(edit rng, sketch.layout))
  }

  expect (sketch.harm - fresh_harm(link, sketch.layout)).abs() <= room
}

test "on a wide link of any shape, bounds hold and the harm stays true" (seed: u32) {
  set_time_limit(120s)
  var rng = random.new(seed)
  link = wide_link(edit rng)
  check_swaps(link, edit rng, 6)
}

test "they do with the most levels too" {
  set_time_limit(120s)
  var rng = random.new(1)
  (count, bits) = each((256, 8), (255, 10), (256, 12))
  check_swaps(samples.shaped_link(count, bits, 16, :uneven, :lopsided), edit rng, 12)
}
