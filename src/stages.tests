import ./plain_search
import ./samples { Costs, Rates, either_link, even_link, shaped_link, wide_link }
import ./search { Effort }

fn matches_plain(link: Link, swaps: u32, seed: Int, round: Int) -> Bool {
  effort = Effort { rounds: 1, swaps, seed }
  propose(link, Views.new(link), swaps, seed, round) == plain_search.propose(link, effort, round)
}

test "a round proposes the very tables that the plain search does" (seed: u32, round: u8) {
  var rng = random.new(seed)
  bits = rng.between(1, 5)
  expect matches_plain(either_link(edit rng, bits), 120, seed, round)
}

test "it does so where equal rates leave only rounding to choose between layouts" {
  link = even_link(each(3, 6), List.filled(each(4, 5), 0.03), 20)
  expect matches_plain(link, 1000, 1, each(0..4))
}

test "a round matches the plain search on a wide link of any shape" (seed: u32, round: u8) {
  set_time_limit(120s)
  var rng = random.new(seed)
  expect matches_plain(wide_link(edit rng), 200, seed, round)
}

test "it does so for every kind of rates and costs, on more levels and swaps" {
  set_time_limit(120s)
  (rates, costs) = (each(Rates.all), each(Costs.all))
  (count, bits, jump, swaps) = each((14, 6, 2, 5000), (61, 9, 4, 1000))
  link = shaped_link(count, bits, jump, rates, costs)
  expect matches_plain(link, u32(swaps), 1, Int(rates) + Int(costs))
}

// If it gave up here, the tests above could pass on the Scorer alone, and the search would be slow.
test "the quick judge finishes an ordinary link's stages itself, as the Scorer would" {
  set_time_limit(120s)
  (count, bits, jump, swaps) =
    each((16, 6, 2, 8000), (32, 8, 3, 4000), (64, 10, 4, 2000), (256, 12, 16, 600))
  var link = shaped_link(count, bits, jump, :uneven, :lopsided)
  var rng = random.new(1)
  for sent in 0..count { link.levels[sent].frequency = 1.0 + 9.0 * rng.float() }

  all_views = Views.new(link)
  var words = Start.gray.codewords(link, edit rng)
  var quick_draws = Draws.new(rng), full_draws = Draws.new(rng)
  for stage in Stage.all {
    start = Layout.new(link, words)
    words = stage.run_with(QuickJudge.new(all_views, start), swaps, edit quick_draws)
    expect words == stage.run_with(Scorer.new(link, start), swaps, edit full_draws)
  }
}

test "a stage that the quick judge gives up on partway is repeated from its start" {
  link = shaped_link(12, 6, 100, :uneven, :scattered)
  all_views = Views.new(link)
  var rng = random.new(1)
  words = Start.gray.codewords(link, edit rng)
  start = Layout.new(link, words)
  var draws = Draws.new(rng), quick_draws = Draws.new(rng), full_draws = Draws.new(rng)
  quick = QuickJudge.new(all_views, start)
  expect Stage.annealing.run_with(quick, 3000, edit quick_draws) fails :unsuited
  expect Stage.annealing.run(link, all_views, words, 3000, edit draws)
    == Stage.annealing.run_with(Scorer.new(link, start), 3000, edit full_draws)
  expect draws.float() == full_draws.float()
}
