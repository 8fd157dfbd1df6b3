import random
import ./samples { any_codewords, any_link, either_link, even_link }

test "a repetition code is decoded by majority, unless holding is cheaper" {
  // One flip is 9 times as likely as two, so a correction is wrong a tenth of the time.
  rates = [0.1, 0.1, 0.1]
  expect complete(even_link(2, rates, 10, hold_cost: 0.11), [0b000, 0b111]).decode
    == [:feel(0), :feel(0), :feel(0), :feel(1), :feel(0), :feel(1), :feel(1), :feel(1)]
  expect complete(even_link(2, rates, 10, hold_cost: 0.09), [0b000, 0b111]).decode
    == [:feel(0), :hold, :hold, :hold, :hold, :hold, :hold, :feel(1)]
}

test "a pattern between two far levels is felt halfway, or held if that jumps too far" {
  codewords: List<Pattern> = [0b000, 0b110, 0b011]
  expect complete(even_link(3, [0.1, 0.1, 0.1], 10, hold_cost: 99.0), codewords).decode[1]
    == :feel(1)
  expect complete(even_link(3, [0.1, 0.1, 0.1], 9, hold_cost: 99.0), codewords).decode[1] == :hold
}

test "a tie goes to holding, and then to the lighter level" {
  expect choose([1.0, 1.0], 1.0, [true, true]) == :hold
  expect choose([0.0, 1.0, 1.0], 2.0, [false, true, true]) == :feel(1)
}

test "the tables are acceptable exactly when the codewords themselves are" (seed: u32) {
  var rng = random.new(seed)
  link = any_link(edit rng, 4)
  codewords = any_codewords(edit rng, link)
  var has_clash = false
  for a, word in codewords {
    for b, other in codewords {
      if u64(word ^ other).count_ones() == 1 and not link.allows(a, b) { has_clash = true }
    }
  }

  expect complete(link, codewords).is_acceptable(link) == not has_clash
}

test "no other acceptable action for any pattern does less harm" (seed: u32) {
  var rng = random.new(seed)
  level_count = 1 + rng.below(5)
  link = samples.odd_link(edit rng, 4, level_count)
  chosen = complete(link, any_codewords(edit rng, link))
  for received in 0..link.pattern_count() {
    for action in List.filled_by(level_count, felt => Action.feel(u8(felt))) + [Action.hold] {
      var other = copy chosen
      other.decode[received] = action

      // The margin is for rounding, since a whole table's harm is added up in another order.
      if other.is_acceptable(link) { expect other.harm(link) >= chosen.harm(link) * (1.0 - 1e-12) }
    }
  }
}

// The decoder with none of its shortcuts, which adds up the harm of every level.
fn plain_complete(link: Link, codewords: [Pattern]) -> Tables {
  require codewords.size == link.levels.size

  shares = link.shares()
  chances = link.damage_chances()
  decode = List.filled_by(link.pattern_count(), received => {
    if codewords.find(received) is some(owner) { return Action.feel(u8(owner)) }

    arrivals =
      List.filled_by(codewords.size, sent => shares[sent] * chances[codewords[sent] ^ received])
    allowed = allowed_levels(link, codewords, received)
    choose(harms_of_feeling(link, arrivals), harm_of_holding(link, arrivals), allowed)
  })

  Tables { encode: copy codewords, decode }
}

// `arrivals` has, for each level, the chance that it's sent and that this pattern is what arrives.
fn harms_of_feeling(link: Link, arrivals: [F64]) -> List<F64> {
  var harms = List.filled(link.levels.size, 0.0)
  for sent, level in link.levels {
    arrival = arrivals[sent]
    for felt, cost in level.costs { harms[felt] += arrival * cost }
  }

  harms
}

fn harm_of_holding(link: Link, arrivals: [F64]) -> F64 {
  var harm = 0.0
  for sent, level in link.levels { harm += arrivals[sent] * level.hold_cost }
  harm
}

// Says, for each level, whether it's within the allowed jump of every level that's one flip away.
fn allowed_levels(link: Link, codewords: [Pattern], received: Pattern) -> List<Bool> {
  var senders = List<Int>()
  for bit in 0..link.bits() {
    if codewords.find(received ^ (1 << bit)) is some(sent) { senders.push(sent) }
  }

  List.filled_by(link.levels.size, felt => senders.all(sent => link.allows(sent, felt)))
}

test "ruling out bands of levels changes no action" (seed: u32) {
  var rng = random.new(seed)
  bits = rng.between(1, 6)
  link = either_link(edit rng, bits)
  codewords = any_codewords(edit rng, link)
  expect complete(link, codewords) == plain_complete(link, codewords)
}
