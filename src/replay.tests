import random
import ./decoder
import ./samples { any_codewords, any_link, any_recording, even_link }

// Two levels, where any single flip is held and a double one is felt as the other level.
fn holding() -> Tables {
  Tables { encode: [0b00, 0b11], decode: [:feel(0), :hold, :hold, :feel(1)] }
}

// A sample is wrong in 1 case of 16 and held in 6. So it's wrong in 7 of 16 after a rest, and next
// in 1/16 + 6/16 * 7/16 = 58/256. Level 0 is then wrong in 1/16 + 6/16 * 198/256 = 1444/4096.
test "a hold keeps a wrong or a held level, worked by hand" {
  var link = even_link(2, [0.25, 0.25], 9, hold_cost: 99.0)
  link.levels[0].costs[1] = 5.0
  (first, second, third) = (7.0 / 16.0, 58.0 / 256.0, 1444.0 / 4096.0)
  expect run(link, holding(), Recording { lines: [1, 1, 0, none, 1] }) == Replay {
    harm_per_sample: (first + second + 5.0 * third + first) / 4.0,
    samples_beyond_jump: first + second + third + first,
  }
}

test "a distance that equals the allowed jump isn't beyond it" {
  expect run(even_link(2, [0.25, 0.25], 10), holding(), Recording { lines: [1] })
    == Replay { harm_per_sample: 7.0 / 16.0, samples_beyond_jump: 0.0 }
}

test "a run of holds is followed to its end, however long" {
  recorded = Recording { lines: List.filled(100_000, some(u8(1))) }
  expect run(even_link(2, [1.0, 0.0], 0), holding(), recorded)
    == Replay { harm_per_sample: 1.0, samples_beyond_jump: 100_000.0 }

  // The nth sample is still at rest with a chance of 0.999 to the nth, and those add up to 999.
  expect run(even_link(2, [0.999, 0.0], 0), holding(), recorded).samples_beyond_jump
    .is_near(999.0, 1e-9)
}

test "the smallest chances and the largest costs both count" {
  var link = even_link(2, [1e-310, 0.0], 0)
  link.levels[1].costs[0] = 1e100
  expect run(link, holding(), Recording { lines: [1] })
    == Replay { harm_per_sample: 1e-310 * 1e100, samples_beyond_jump: 1e-310 }

  link.bit_error_rates[0] = 1.0
  expect run(link, holding(), Recording { lines: [1, 1] }).harm_per_sample == 1e100
}

// Returns the expected harm and samples beyond the jump of these lines, by playing every way that
// those samples can be damaged.
fn play(link: Link, tables: Tables, lines: [u8?], felt_before: Int) -> (F64, F64) {
  line = lines.first() else return (0.0, 0.0)
  sent = line else return play(link, tables, lines[1..], 0)
  var harm = 0.0, beyond = 0.0
  for received, action in tables.decode {
    var chance = 1.0
    for bit, rate in link.bit_error_rates {
      is_intact = (received >> bit) & 1 == (tables.encode[sent] >> bit) & 1
      chance *= if is_intact { 1.0 - rate } else { rate }
    }

    felt = if action is :feel(level) { Int(level) } else { felt_before }
    distance = (Int(link.levels[felt].pressure) - link.levels[sent].pressure).abs()
    later = play(link, tables, lines[1..], felt)
    harm += chance * (link.levels[sent].costs[felt] + later.0)
    beyond += chance * (F64(Int(distance > link.allowed_jump)) + later.1)
  }

  (harm, beyond)
}

test "it's the average over every way that a recording can be damaged" (seed: Int) {
  var rng = random.new(seed)
  link = any_link(edit rng, 4)
  tables = decoder.complete(link, any_codewords(edit rng, link))
  recorded = any_recording(edit rng, link, 12 / link.bits())
  (harm, beyond) = play(link, tables, recorded.lines, 0)
  replayed = run(link, tables, recorded)
  samples = F64(recorded.lines.filter_map(line => line).size)
  expect (replayed.harm_per_sample * samples - harm).abs() <= 1e-12 * harm
  expect (replayed.samples_beyond_jump - beyond).abs() <= 1e-12 * beyond
}
