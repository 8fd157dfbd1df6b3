import ./link { LinkOf }
import ./plain_search
import ./samples {
  Costs, Rates, any_link, either_link, even_link, odd_link, shaped_link, wide_link,
}

// Returns the least harm of any acceptable tables whose codewords begin with those that are chosen.
fn least_by_trying_all(link: Link, chosen: List<Pattern>) -> F64 {
  if chosen.size == link.levels.size {
    tables = decoder.complete(link, chosen)
    return if tables.is_acceptable(link) { tables.harm(link) } else { F64.infinity() }
  }

  var least = F64.infinity()
  for word in 0..link.pattern_count() {
    if not chosen.has(word) {
      least = min(least, least_by_trying_all(link, chosen + [Pattern(word)]))
    }
  }

  least
}

fn least_found(link: Link, effort: Effort) -> F64 { run(link, effort)?.harm else F64.infinity() }

test "on these small links, it finds the best tables there are, or none if there are none" {
  set_time_limit(120s)
  var rng = random.new(each(0..12))
  (bits, level_count) = each((2, 3), (2, 4), (3, 3), (3, 5), (3, 6), (4, 4))
  link = odd_link(edit rng, bits, level_count)

  // Flipping one bit of every codeword changes nothing, so the first may as well be 0.
  least = least_by_trying_all(link, [0])
  found = least_found(link, Effort { rounds: 24, swaps: 2000, seed: 1 })
  expect found == least or (found - least).abs() <= 1e-12
}

test "it finds a code that corrects every single flip, when there's just room for one" {
  link = even_link(16, [1e-4; 7], 0, hold_cost: 50.0)
  found = try run(link, Effort { rounds: 3, swaps: 3000, seed: 1 })
  for level, word in found.tables.encode {
    for bit in 0..7 {
      expect found.tables.decode[word ^ (1 << bit)] == :feel(u8(level))
    }
  }
}

test "it swaps its way to the allowed jump when no start keeps it" {
  link = even_link(12, [0.01; 4], 40)
  expect run(link, Effort { rounds: 3, swaps: 0, seed: 1 }) is none
  expect run(link, Effort { rounds: 3, swaps: 2000, seed: 1 }) is not none
}

test "more rounds never give costlier tables" (seed: u32) {
  var rng = random.new(seed)
  link = any_link(edit rng, 4)
  harms =
    [0, 1, 2, 4].map(rounds => least_found(link, Effort { rounds: u16(rounds), swaps: 30, seed }))
  for at in 1..harms.size { expect harms[at] <= harms[at - 1] }
}

test "a single level needs no search" {
  expect run(even_link(1, [0.5], 0), Effort { rounds: 3, swaps: 10, seed: 1 })?.harm == 0.0
}

test "rounds past the first batch are new ones" {
  // With no swaps, a round just proposes its start, so a longer search keeps finding better ones.
  var rng = random.new(3)
  link = LinkOf { ..odd_link(edit rng, 4, 8), allowed_jump: 1000 }
  expect least_found(link, Effort { rounds: 8 * rounds_per_batch + 1, swaps: 0, seed: 1 })
    < least_found(link, Effort { rounds: rounds_per_batch, swaps: 0, seed: 1 })
}

fn matches_plain(link: Link, swaps: u32, seed: Int, round: Int) -> Bool {
  effort = Effort { rounds: 1, swaps, seed }
  propose(link, Views.new(link), swaps, seed, round) == plain_search.propose(link, effort, round)
}

test "a round proposes the very tables that the plain search does" (seed: u32, round: u8) {
  var rng = random.new(seed)
  bits = rng.between(1, 5)
  expect matches_plain(either_link(edit rng, bits), 120, seed, round)
}

test "it does so where equal rates leave only rounding to choose between layouts" {
  link = even_link(each(3, 6), List.filled(each(4, 5), 0.03), 20)
  expect matches_plain(link, 1000, 1, each(0..4))
}

test "a round matches the plain search on a wide link of any shape" (seed: u32, round: u8) {
  set_time_limit(120s)
  var rng = random.new(seed)
  expect matches_plain(wide_link(edit rng), 200, seed, round)
}

test "it does so for every kind of rates and costs, on more levels and swaps" {
  set_time_limit(120s)
  (rates, costs) = (each(Rates.all), each(Costs.all))
  (count, bits, jump, swaps) = each((14, 6, 2, 5000), (61, 9, 4, 1000))
  link = shaped_link(count, bits, jump, rates, costs)
  expect matches_plain(link, u32(swaps), 1, Int(rates) + Int(costs))
}

// If it gave up here, the tests above could pass on the Scorer alone, and the search would be slow.
test "the quick judge finishes an ordinary link's stages itself, as the Scorer would" {
  set_time_limit(120s)
  (count, bits, jump, swaps) =
    each((16, 6, 2, 8000), (32, 8, 3, 4000), (64, 10, 4, 2000), (256, 12, 16, 600))
  var link = shaped_link(count, bits, jump, :uneven, :lopsided)
  var rng = random.new(1)
  for sent in 0..count { link.levels[sent].frequency = 1.0 + 9.0 * rng.float() }

  all_views = Views.new(link)
  var words = Start.gray.codewords(link, edit rng)
  var quick_draws = Draws.new(rng), full_draws = Draws.new(rng)
  for stage in Stage.all {
    start = Layout.new(link, words)
    words = stage.run_with(QuickJudge.new(all_views, start), swaps, edit quick_draws)
    expect words == stage.run_with(Scorer.new(link, start), swaps, edit full_draws)
  }
}

test "with a bit to spare, one round finds tables, however small the jump" (seed: u32, swaps: u8) {
  var rng = random.new(seed)
  bits = rng.between(1, 9)
  count = min(1 << (bits - 1), rng.between(1, 64))
  link = LinkOf { ..odd_link(edit rng, bits, count), allowed_jump: 0 }
  expect run(link, Effort { rounds: 1, swaps, seed }) is not none
}

test "a stage that the quick judge gives up on partway is repeated from its start" {
  link = shaped_link(12, 6, 100, :uneven, :scattered)
  all_views = Views.new(link)
  var rng = random.new(1)
  words = Start.gray.codewords(link, edit rng)
  start = Layout.new(link, words)
  var draws = Draws.new(rng), quick_draws = Draws.new(rng), full_draws = Draws.new(rng)
  quick = QuickJudge.new(all_views, start)
  expect Stage.annealing.run_with(quick, 3000, edit quick_draws) fails :unsuited
  expect Stage.annealing.run(link, all_views, words, 3000, edit draws)
    == Stage.annealing.run_with(Scorer.new(link, start), 3000, edit full_draws)
  expect draws.float() == full_draws.float()
}

// A team's way to say that these sensations should never happen.
fn with_huge_costs(take link: Link, beyond: Int) -> Link {
  for sent in 0..link.levels.size {
    for felt in 0..link.levels.size {
      if (felt - sent).abs() > beyond { link.levels[sent].costs[felt] = 1e18 }
    }
  }

  link
}

test "swaps don't make the tables costlier, even where rounding swamps their scores" {
  link = each(
    with_huge_costs(even_link(16, [0.0, 0.0, 0.0, 0.01, 0.02, 0.03, 0.01], 30), beyond: 8),
    even_link(2, [1e-9; 7], 10),
  )
  expect least_found(link, Effort { rounds: 4, swaps: 2000, seed: 1 })
    <= least_found(link, Effort { rounds: 4, swaps: 0, seed: 1 })
}

// Trying this many swaps would take far longer than a test may.
const endless = Effort { rounds: 1, swaps: u32.max_value(), seed: 1 }

test "a link on which no error was measured needs no swaps" {
  expect run(even_link(8, [0.0; 6], 10), endless)?.harm == 0.0
}

type Harmless = no_errors | no_costs | one_level

test "harmless tables get no swaps, whatever makes them so" (seed: u32, cause: Harmless) {
  var rng = random.new(seed)
  bits = rng.between(1, 9)
  count = if cause is :one_level { 1 } else { rng.between(1, min(1 << (bits - 1), 20)) }
  var link = odd_link(edit rng, bits, count)
  match cause {
    :no_errors => link.bit_error_rates.fill(0.0)
    :no_costs => for sent in 0..count {
      link.levels[sent].costs.fill(0.0)
      link.levels[sent].hold_cost = 0.0
    }
    :one_level => {}
  }

  expect run(link, endless)?.harm == 0.0
}
