import random
import ./link { LinkOf, Pattern }
import ./samples { any_link, even_link, odd_link }

// Returns the least harm of any acceptable tables whose codewords begin with those that are chosen.
fn least_by_trying_all(link: Link, chosen: List<Pattern>) -> F64 {
  if chosen.size == link.levels.size {
    tables = decoder.complete(link, chosen)
    return if tables.is_acceptable(link) { tables.harm(link) } else { F64.infinity() }
  }

  var least = F64.infinity()
  for word in 0..link.pattern_count() {
    if not chosen.has(word) {
      least = min(least, least_by_trying_all(link, chosen + [Pattern(word)]))
    }
  }

  least
}

fn least_found(link: Link, effort: Effort) -> F64 { run(link, effort)?.harm else F64.infinity() }

test "on these small links, it finds the best tables there are, or none if there are none" {
  set_time_limit(120s)
  var rng = random.new(each(0..12))
  (bits, level_count) = each((2, 3), (2, 4), (3, 3), (3, 5), (3, 6), (4, 4))
  link = odd_link(edit rng, bits, level_count)

  // Flipping one bit of every codeword changes nothing, so the first may as well be 0.
  least = least_by_trying_all(link, [0])
  found = least_found(link, Effort { rounds: 24, swaps: 2000, seed: 1 })
  expect found == least or (found - least).abs() <= 1e-12
}

test "it finds a code that corrects every single flip, when there's just room for one" {
  link = even_link(16, [1e-4; 7], 0, hold_cost: 50.0)
  found = try run(link, Effort { rounds: 3, swaps: 3000, seed: 1 })
  for level, word in found.tables.encode {
    for bit in 0..7 {
      expect found.tables.decode[word ^ (1 << bit)] == :feel(u8(level))
    }
  }
}

test "it swaps its way to the allowed jump when no start keeps it" {
  link = even_link(12, [0.01; 4], 40)
  expect run(link, Effort { rounds: 3, swaps: 0, seed: 1 }) is none
  expect run(link, Effort { rounds: 3, swaps: 2000, seed: 1 }) is not none
}

test "more rounds never give costlier tables" (seed: u32) {
  var rng = random.new(seed)
  link = any_link(edit rng, 4)
  harms =
    [0, 1, 2, 4].map(rounds => least_found(link, Effort { rounds: u16(rounds), swaps: 30, seed }))
  for at in 1..harms.size { expect harms[at] <= harms[at - 1] }
}

test "a single level needs no search" {
  expect run(even_link(1, [0.5], 0), Effort { rounds: 3, swaps: 10, seed: 1 })?.harm == 0.0
}

test "rounds past the first batch are new ones" {
  // With no swaps, a round just proposes its start, so a longer search keeps finding better ones.
  var rng = random.new(3)
  link = LinkOf { ..odd_link(edit rng, 4, 8), allowed_jump: 1000 }
  expect least_found(link, Effort { rounds: 8 * rounds_per_batch + 1, swaps: 0, seed: 1 })
    < least_found(link, Effort { rounds: rounds_per_batch, swaps: 0, seed: 1 })
}

test "with a bit to spare, one round finds tables, however small the jump" (seed: u32, swaps: u8) {
  var rng = random.new(seed)
  bits = rng.between(1, 9)
  count = min(1 << (bits - 1), rng.between(1, 64))
  link = LinkOf { ..odd_link(edit rng, bits, count), allowed_jump: 0 }
  expect run(link, Effort { rounds: 1, swaps, seed }) is not none
}

// A team's way to say that these sensations should never happen.
fn with_huge_costs(take link: Link, beyond: Int) -> Link {
  for sent in 0..link.levels.size {
    for felt in 0..link.levels.size {
      if (felt - sent).abs() > beyond { link.levels[sent].costs[felt] = 1e18 }
    }
  }

  link
}

test "swaps don't make the tables costlier, even where rounding swamps their scores" {
  link = each(
    with_huge_costs(even_link(16, [0.0, 0.0, 0.0, 0.01, 0.02, 0.03, 0.01], 30), beyond: 8),
    even_link(2, [1e-9; 7], 10),
  )
  expect least_found(link, Effort { rounds: 4, swaps: 2000, seed: 1 })
    <= least_found(link, Effort { rounds: 4, swaps: 0, seed: 1 })
}

// Trying this many swaps would take far longer than a test may.
const endless = Effort { rounds: 1, swaps: u32.max_value(), seed: 1 }

test "a link on which no error was measured needs no swaps" {
  expect run(even_link(8, [0.0; 6], 10), endless)?.harm == 0.0
}

type Harmless = no_errors | no_costs | one_level

test "harmless tables get no swaps, whatever makes them so" (seed: u32, cause: Harmless) {
  var rng = random.new(seed)
  bits = rng.between(1, 9)
  count = if cause is :one_level { 1 } else { rng.between(1, min(1 << (bits - 1), 20)) }
  var link = odd_link(edit rng, bits, count)
  match cause {
    :no_errors => link.bit_error_rates.fill(0.0)
    :no_costs => for sent in 0..count {
      link.levels[sent].costs.fill(0.0)
      link.levels[sent].hold_cost = 0.0
    }
    :one_level => {}
  }

  expect run(link, endless)?.harm == 0.0
}
