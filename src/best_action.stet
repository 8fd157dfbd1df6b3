// What it means for a pattern to have its best action, for claims to use.
part of decoder

// For each level, the chance that it's sent and that this pattern is what arrives.
spec fn arrivals_at(link: Link, codewords: [Pattern], received: Int) -> [F64] {
  require codewords.size == link.levels.size
  claim result.size == codewords.size and are_chances(result)

  range_list(0, codewords.size).map(sent => {
    share_of(link, sent) * chance_of(link, codewords[sent] ^ received, link.bit_error_rates.size)
  })
}

spec fn are_chances(arrivals: [F64]) -> Bool {
  every arrival in arrivals { 0.0 <= arrival <= 1.0 }
}

// The harm that taking this action at a pattern does to the first few senders.
spec fn risk_to(link: Link, arrivals: [F64], action: Action, senders: Int) -> F64 {
  require 0 <= senders <= arrivals.size
  claim if are_chances(arrivals) { result >= 0.0 }

  if senders == 0 { return 0.0 }
  risk_to(link, arrivals, action, senders - 1)
    + arrivals[senders - 1] * cost_of(link, senders - 1, action)
}

spec fn risk(link: Link, arrivals: [F64], action: Action) -> F64 {
  risk_to(link, arrivals, action, arrivals.size)
}

// Whether this level is within the allowed jump of every level that's one flip from the pattern.
spec fn may_feel(link: Link, codewords: [Pattern], received: Int, felt: Int) -> Bool {
  every sent, word in codewords {
    every bit in 0..link.bit_error_rates.size {
      if word == received ^ (1 << bit) { is_within_jump(link, sent, felt) }
    }
  }
}

// Whether the action is allowed, and beats every other one that is. A tie goes to holding, and then
// to the lighter level.
spec fn is_best_action(link: Link, codewords: [Pattern], received: Int, action: Action) -> Bool {
  require codewords.size == link.levels.size

  arrivals = arrivals_at(link, codewords, received)
  least = risk(link, arrivals, action)
  (if action is :feel(felt) {
    felt < codewords.size
      and may_feel(link, codewords, received, felt)
      and least < risk(link, arrivals, :hold)
  })
    and every other in 0..codewords.size {
      if may_feel(link, codewords, received, other) {
        least <= risk(link, arrivals, :feel(u8(other)))
          and if action is :feel(felt) and other < felt {
            least < risk(link, arrivals, :feel(u8(other)))
          }
      }
    }
}

// Whether every pattern that isn't a codeword has its best action.
pub spec fn has_best_actions(link: Link, tables: Tables) -> Bool {
  tables.encode.size == link.levels.size and every received, action in tables.decode {
    tables.encode.has(received) or is_best_action(link, tables.encode, received, action)
  }
}

// The decoder never spoils good codewords. Only two that are one flip and too big a jump apart make
// its tables unacceptable.
pub proof fn only_codewords_can_clash(link: Link, tables: Tables) {
  require is_complete(link, tables), decodes_exactly(tables), has_best_actions(link, tables)
  claim keeps_rules(link, tables)
    == every level, word in tables.encode { may_feel(link, tables.encode, word, level) }

  prove every word in tables.encode {
    every bit in 0..link.bit_error_rates.size {
      word ^ (1 << bit) < tables.decode.size and (word ^ (1 << bit)) ^ (1 << bit) == word
    }
  }
}

pub proof fn inversion_keeps_best_actions(
  link: Link,
  before: Tables,
  after: Tables,
  mask: Pattern,
) {
  require is_complete(link, before), has_best_actions(link, before)
  require is_inversion(before, after, mask)
  claim has_best_actions(link, after)

  prove every received, action in after.decode {
    after.encode.has(received) or is_best_action(link, after.encode, received, action)
  } by {
    inversion_keeps_choices(link, before, after, mask, received)
  }
}

proof fn inversion_keeps_choices(
  link: Link,
  before: Tables,
  after: Tables,
  mask: Pattern,
  received: Pattern,
) {
  require before.encode.size == link.levels.size, is_inversion(before, after, mask)
  claim after.encode.has(received) == before.encode.has(received ^ mask)
  claim identical(
    arrivals_at(link, after.encode, received),
    arrivals_at(link, before.encode, received ^ mask),
  )
  claim every felt in 0..link.levels.size {
    may_feel(link, after.encode, received, felt)
      == may_feel(link, before.encode, received ^ mask, felt)
  }

  prove every sent, word in after.encode {
    word ^ received == before.encode[sent] ^ (received ^ mask)
  }
}

// Whether, for each sender, no level costs less than its band's floor.
spec fn are_least_costs(link: Link, least_costs: [Floors]) -> Bool {
  least_costs.size == link.levels.size and every sent, least in least_costs {
    every felt in 0..link.levels.size {
      0.0 <= least[felt / band_size] <= cost_of(link, sent, :feel(u8(felt)))
    }
  }
}

// Rounding keeps a floor under its harm as one more sender is added to both.
proof fn stays_below(floor: F64, harm: F64, arrival: F64, least: F64, cost: F64) {
  require 0.0 <= floor <= harm, 0.0 <= arrival <= 1.0, 0.0 <= least <= cost <= 1e100
  claim 0.0 <= floor + arrival * least <= harm + arrival * cost

  prove 0.0 <= arrival * least <= arrival * cost
  prove floor + arrival * least <= harm + arrival * least
}
