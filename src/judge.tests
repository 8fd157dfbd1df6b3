import random
import ./link { Link, Rate }
import ./samples { any_codewords, either_link, even_link, odd_link }

test "a quick judge decides as the Scorer does, and stays well inside its margin" (seed: u32) {
  var rng = random.new(seed)
  bits = rng.between(3, 5)
  link = either_link(edit rng, bits)
  all_views = Views.new(link)
  start = Layout.new(link, any_codewords(edit rng, link))
  var full = Scorer.new(link, start)
  var quick = QuickJudge.new(all_views, start) catch :unsuited { return }
  for _ in 0..40 {
    level = rng.below(link.levels.size)
    swap = Swap { level, target: full.layout.codewords[level] ^ rng.between(1, (1 << bits) - 1) }
    limit = full.harm * (1.0 + 0.1 * rng.float()) + 1e-9
    expect (not quick.rules_out(swap, limit) and quick.decide(swap, limit))
      == full.try_swap(swap, limit)
    expect quick.current_layout() == full.layout
    expect (quick.current_harm() - full.harm).abs() <= quick.margin() / 2.0
  }
}

test "it gives up on a swap that's exactly at the limit" {
  link = even_link(2, [0.1; 3], 10)
  all_views = Views.new(link)
  var quick = QuickJudge.new(all_views, Layout.new(link, [0b000, 0b011]))
  expect quick.decide(Swap { level: 1, target: 0b110 }, quick.current_harm()) fails :too_close
}

test "it gives up on a link that's tiny, or never goes wrong" {
  link = even_link(2, each(List.filled(2, 0.1), List.filled(3, 0.0), List.filled(3, 1e-300)), 10)
  all_views = Views.new(link)
  expect QuickJudge.new(all_views, Layout.new(link, [0, 1])) fails :unsuited
}

test "it gives up on many levels whose costs follow no pattern" {
  var rng = random.new(1)
  link = Link {
    ..odd_link(edit rng, 6, 30),
    allowed_jump: 1000,
    bit_error_rates: List.filled(6, Rate(0.1)),
  }

  all_views = Views.new(link)
  expect QuickJudge.new(all_views, Layout.new(link, any_codewords(edit rng, link))) fails :unsuited
}
