// What's expected when a recording is sent through the tables, with any number of flips.
//
// It follows the chance of feeling each level from one sample to the next, so a hold keeps whatever
// was felt, however long ago that arrived.
import ./link { LevelId, Link }
import ./recording { Recording }
import ./tables { Tables }

// Arithmetic on floats below the normal range is very slow, and a chance that fades through a run
// of holds can stay there for good. So chances are kept this many times too large, and count as 0
// once they leave that range. What's lost is too small for any float to show, even at a cost of
// 1e100.
const scale = F64(1.0).ldexp(512)

pub data Replay { harm_per_sample: F64, samples_beyond_jump: F64 }

pub fn run(link: Link, tables: Tables, recorded: Recording) -> Replay {
  var harm = 0.0, beyond = 0.0
  for sent, times in times_felt(link, tables, recorded) {
    for felt, expected in times {
      harm += expected * link.levels[sent].costs[felt]
      if not link.allows(sent, felt) { beyond += expected }
    }
  }

  Replay {
    harm_per_sample: harm / F64(recorded.sample_count()) / scale,
    samples_beyond_jump: beyond / scale,
  }
}

// The chance of each action when one level is sent. Those in `feel` are scaled.
data Odds { feel: List<F64>, hold: F64 }

fn odds_for(link: Link, tables: Tables, damage_chances: [F64], sent: LevelId) -> Odds {
  var feel = List.filled(link.levels.size, 0.0), hold = 0.0
  for received, action in tables.decode {
    chance = damage_chances[tables.encode[sent] ^ received]
    match action {
      :feel(felt) => feel[felt] += chance * scale
      :hold => hold += chance
    }
  }

  Odds { feel, hold }
}

// Returns, for each level, how many of its samples are expected to be felt as each level, scaled.
fn times_felt(link: Link, tables: Tables, recorded: Recording) -> List<List<F64>> {
  count = link.levels.size
  damage_chances = link.damage_chances()
  odds = List.filled_by(count, sent => odds_for(link, tables, damage_chances, sent))
  at_rest = List.filled_by(count, felt => if felt == 0 { scale } else { 0.0 })
  var chances = copy at_rest, times = List.filled(count, List.filled(count, 0.0))
  for line in recorded.lines {
    match line {
      some(sent) => send(odds[sent], edit chances, edit times[sent])
      none => chances.copy_from(at_rest)
    }
  }

  times
}

// Moves the chance of feeling each level on by one sample, and adds it to `times`.
simd fn send(odds: Odds, edit chances: [F64], edit times: [F64]) {
  require odds.feel.size == chances.size, times.size == chances.size

  least = F64.smallest_normal() / odds.hold
  for felt in 0..chances.size {
    before = if chances[felt] < least { 0.0 } else { chances[felt] }
    chances[felt] = odds.feel[felt] + odds.hold * before
    times[felt] += chances[felt]
  }
}
