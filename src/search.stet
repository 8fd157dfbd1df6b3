// Looks for the tables with the least expected harm, by running rounds and choosing among them.
//
// The rounds (stages.stet) only propose tables. It's best.stet that accepts them. The top
// of judge.stet says how a round's swaps are made fast.
import parallel
import ./best { Best, Scored, is_no_worse, is_sound, score }
import ./decoder { has_best_actions }
import ./link { Link }
import ./stages { begin_round, loses_nothing, propose }
import ./starts
import ./tables { Tables, keeps_rules }
import ./views { Views }

// Each round's tables stay in memory until its batch has been offered.
const rounds_per_batch = 256

// Rounds after the one that first finds tables are wasted, so a search that goes on runs few at
// once.
const extra_rounds_per_batch = 16

pub data Effort {
  rounds: u16,
  swaps: u32,  // to try in each round as it lowers the harm. Its other stages are in proportion
  seed: Int,
}

// What all of a search's rounds share. They're numbered from 0.
type Rounds { link: read Link, all_views: Views, swaps: Int, seed: Int }

fn Rounds.new(link: Link, effort: Effort) -> Rounds {
  claim identical(result.link, link) and identical(result.all_views, Views.new(link))
  claim result.swaps == effort.swaps and result.seed == effort.seed

  Rounds { link, all_views: Views.new(link), swaps: effort.swaps, seed: effort.seed }
}

// The search's claims name this, as its code does, so it has a claim of its own.
fn Rounds.tables(self, round: Int) -> Tables {
  claim result == propose(@link, @all_views, @swaps, @seed, round)

  propose(@link, @all_views, @swaps, @seed, round)
}

// Runs `count` rounds side by side, and returns their tables.
fn Rounds.batch(self, first: Size, count: Size) -> List<Tables> {
  claim result.size == count
  claim every tables in result { has_best_actions(@link, tables) }
  claim every round in first..first + count { identical(result[round - first], @tables(round)) }
  claim every round in first..first + count {
    if begin_round(@link, @seed, round) returns (start, _) {
      loses_nothing(@link, start, result[round - first])
    }
  }

  parallel.filled_by(count, at => @tables(first + at))
}

// Returns none if it found no acceptable tables, which doesn't show that there are none.
pub fn run(link: Link, effort: Effort) -> Scored? {
  claim if result is some(found) {
    is_sound(link, found) and has_best_actions(link, found.tables)
  }

  // If plain binary codewords or any round's tables are acceptable, it returns some that cost no
  // more.
  claim is_no_worse(link, result, plain_binary(link))
  claim every round in 0..Int(effort.rounds) {
    is_no_worse(link, result, Rounds.new(link, effort).tables(round))
  }

  // So it does if a round began with acceptable tables, however far rounding misled its swaps.
  claim every round in 0..Int(effort.rounds) {
    if begin_round(link, effort.seed, round) returns (start, _) { is_no_worse(link, result, start) }
  }

  // It returns the plain binary tables or a round's.
  claim if result is some(found) {
    found.tables == plain_binary(link) or any round in 0..Int(effort.rounds) {
      found.tables == Rounds.new(link, effort).tables(round)
    }
  }

  rounds = Rounds.new(link, effort)
  var best = Best.new()
  best.offer(link, plain_binary(link))
  var first = 0
  while first < effort.rounds {
    invariant 0 <= first <= effort.rounds
    invariant if best.kept is some(found) {
      is_sound(link, found) and has_best_actions(link, found.tables)
    }

    invariant is_no_worse(link, best.kept, plain_binary(link))
    invariant every round in 0..first { is_no_worse(link, best.kept, rounds.tables(round)) }

    invariant every round in 0..first {
      if begin_round(link, effort.seed, round) returns (start, _) {
        is_no_worse(link, best.kept, start)
      }
    }

    invariant if best.kept is some(found) {
      found.tables == plain_binary(link)
        or any round in 0..first { found.tables == rounds.tables(round) }
    }

    count = min(rounds_per_batch, effort.rounds - first)
    offer_all(edit best, link, rounds.batch(first, count))
    first += count
  }

  best.kept
}

pub proof fn more_rounds_never_cost_more(link: Link, effort: Effort, more: u16) {
  require effort.rounds <= more
  claim if run(link, effort) returns some(shorter)
      and run(link, Effort { ..effort, rounds: more }) returns longer {
    longer is some(found) and found.harm <= shorter.harm
  }
}

// Like `run`, but if that finds no tables, it goes on to the first round that does. Returns none if
// `most_rounds` in all find none.
pub fn run_until_found(link: Link, effort: Effort, most_rounds: u16) -> Scored? {
  claim if result is some(found) {
    is_sound(link, found) and has_best_actions(link, found.tables)
  }

  claim if run(link, effort) returns usual {
    if usual is not none or most_rounds <= effort.rounds { identical(result, usual) }
  }

  // No acceptable round is passed over for a later one, or for none.
  claim if run(link, effort) returns none {
    match result {
      some(found) => any round in Int(effort.rounds)..Int(most_rounds) {
        found.tables == Rounds.new(link, effort).tables(round) and every earlier in 0..round {
          not keeps_rules(link, Rounds.new(link, effort).tables(earlier))
        }
      }
      none => every round in 0..Int(most_rounds) {
        not keeps_rules(link, Rounds.new(link, effort).tables(round))
      }
    }
  }

  if run(link, effort) is some(found) { return found }

  rounds = Rounds.new(link, effort)
  var first = Int(effort.rounds)
  while first < most_rounds {
    invariant effort.rounds <= first
    invariant every round in 0..first { not keeps_rules(link, rounds.tables(round)) }

    count = min(extra_rounds_per_batch, most_rounds - first)
    for at, proposed in rounds.batch(first, count) {
      invariant every round in 0..first + at { not keeps_rules(link, rounds.tables(round)) }

      if score(link, proposed) is some(found) { return found }
    }

    first += count
  }

  none
}

pub proof fn going_on_answers_as_the_fewest_rounds(
  link: Link,
  effort: Effort,
  most: u16,
  fewest: u16,
) {
  require effort.rounds < fewest <= most
  claim if run(link, effort) returns none
      and run(link, Effort { ..effort, rounds: fewest - 1 }) returns none
      and run(link, Effort { ..effort, rounds: fewest }) returns some(first)
      and run_until_found(link, effort, most) returns answer {
    answer is some(found) and found.tables == first.tables
  }
}

// The tables of a link that nobody has tuned, which the search has to match or beat.
pub fn plain_binary(link: Link) -> Tables {
  claim every level, word in result.encode { word == level }
  claim has_best_actions(link, result)

  decoder.complete(link, starts.counting(link))
}

fn offer_all(edit best: Best, link: Link, proposals: [Tables]) {
  claim identical(best.kept, old best.kept)
    or (best.kept is some(after) and is_sound(link, after) and proposals.has(after.tables))
  claim if old best.kept is some(before) {
    best.kept is some(after) and (identical(after, before) or after.harm < before.harm)
  }

  claim every tables in proposals { is_no_worse(link, best.kept, tables) }

  for tables in proposals { best.offer(link, tables) }
}
