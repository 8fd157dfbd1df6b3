import random
import ./decoder
import ./samples { any_codewords, any_link, any_recording, even_link }

test "a hold counts, from level 0 at the start of a take, even if no bit ever flips" {
  link = even_link(4, [0.0, 0.0, 0.0], 0)
  tables = Tables {
    encode: [0b000, 0b011, 0b101, 0b110],
    decode: [:feel(0), :hold, :hold, :feel(1), :hold, :feel(2), :feel(3), :hold],
  }

  expect find(link, tables, Recording { lines: [1, 2, 3, 3, 1, 3] })
    == Furthest { distance: 20, line: 5 }
  expect find(link, tables, Recording { lines: [1, 2, 3, none, 3] })
    == Furthest { distance: 30, line: 5 }
  expect find(link, tables, Recording { lines: [none, none, 0, 0] })
    == Furthest { distance: 0, line: 3 }
}

// Plays the whole recording with one bit flipped, and returns the furthest out that any sample is.
fn play(link: Link, tables: Tables, recorded: Recording, damaged: Int, bit: Int) -> Int {
  var felt = 0, furthest = 0
  for at, line in recorded.lines {
    sent = line else {
      felt = 0
      continue
    }

    if tables.decode[tables.encode[sent] ^ (Int(at == damaged) << bit)] is :feel(level) {
      felt = level
    }

    furthest = max(furthest, (Int(link.levels[felt].pressure) - link.levels[sent].pressure).abs())
  }

  furthest
}

test "it's the worst of playing the recording with each flip in turn" (seed: Int) {
  var rng = random.new(seed), outcomes = List<Furthest>()
  link = any_link(edit rng, 5)
  tables = decoder.complete(link, any_codewords(edit rng, link))
  recorded = any_recording(edit rng, link, 20)
  for at, line in recorded.lines {
    if line is none { continue }
    for bit in 0..link.bits() {
      outcomes.push(Furthest { distance: play(link, tables, recorded, at, bit), line: at + 1 })
    }
  }

  outcomes.sort_by(outcome => (-outcome.distance, outcome.line))
  expect find(link, tables, recorded) == outcomes[0]
}
