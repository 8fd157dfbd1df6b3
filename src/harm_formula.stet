// What expected harm means, for claims to use. Tables.harm is proved to give just this number.
//
// The sums are of floats, so their order is part of the definition.
part of tables

// What the team said that it costs to take this action when `sent` was meant.
pub spec fn cost_of(link: Link, sent: Int, action: Action) -> F64 {
  claim 0.0 <= result <= 1e100

  meant = link.levels.get(sent) else return 0.0
  match action {
    :feel(felt) => meant.costs.get(felt) else 0.0
    :hold => meant.hold_cost
  }
}

// The chance that `sent` arrives as `received`, times the cost of what's then felt.
spec fn harm_from(link: Link, tables: Tables, sent: Int, received: Int) -> F64 {
  require 0 <= sent < tables.encode.size, 0 <= received < tables.decode.size
  claim 0.0 <= result <= 1e100

  chance_of(link, tables.encode[sent] ^ received, link.bit_error_rates.size)
    * cost_of(link, sent, tables.decode[received])
}

// The average cost of sending one level, over the first few patterns.
spec fn harm_to(link: Link, tables: Tables, sent: Int, patterns: Int) -> F64 {
  require 0 <= sent < tables.encode.size, 0 <= patterns <= tables.decode.size
  claim 0.0 <= result <= 1e120

  if patterns == 0 { return 0.0 }
  before = harm_to(link, tables, sent, patterns - 1)
  added = harm_from(link, tables, sent, patterns - 1)
  prove before + added <= 1e120 + added <= 1e120 + 1e100
  before + added
}

// What the first few levels add to the average cost of a sample.
spec fn harm_to_levels(link: Link, tables: Tables, levels: Int) -> F64 {
  require 0 <= levels <= link.levels.size, tables.encode.size == link.levels.size
  claim result >= 0.0

  if levels == 0 { return 0.0 }
  harm_to_levels(link, tables, levels - 1)
    + share_of(link, levels - 1) * harm_to(link, tables, levels - 1, tables.decode.size)
}

// The average cost of a sample. It's never NaN, so any two harms can be compared.
pub spec fn expected_harm(link: Link, tables: Tables) -> F64 {
  require tables.encode.size == link.levels.size
  claim result >= 0.0

  harm_to_levels(link, tables, link.levels.size)
}

// No wrong sensation goes uncounted, however many bits have to flip for it.
pub proof fn every_outcome_counts(link: Link, tables: Tables, sent: LevelId, received: Pattern) {
  require is_complete(link, tables), sent < tables.encode.size, received < tables.decode.size
  claim share_of(link, sent) * harm_from(link, tables, sent, received)
    <= expected_harm(link, tables)

  prove every patterns in received + 1..=tables.decode.size {
    harm_from(link, tables, sent, received) <= harm_to(link, tables, sent, patterns)
  }

  prove every levels in sent + 1..=link.levels.size {
    share_of(link, sent) * harm_to(link, tables, sent, tables.decode.size)
      <= harm_to_levels(link, tables, levels)
  }
}

// Inverting bits only changes the order of the harm's terms.
pub proof fn inversion_keeps_harms(link: Link, before: Tables, after: Tables, mask: Pattern) {
  require is_complete(link, before), is_inversion(before, after, mask), mask < before.decode.size
  claim every sent in 0..after.encode.size {
    every received in 0..after.decode.size {
      identical(
        harm_from(link, after, sent, received),
        harm_from(link, before, sent, received ^ mask),
      )
    }
  }
}

// No harm is counted for a sample that arrives undamaged.
pub proof fn clean_link_is_harmless(link: Link, tables: Tables) {
  require keeps_rules(link, tables), never_flips(link)
  claim expected_harm(link, tables) == 0.0

  no_harm_to_levels(link, tables, link.levels.size)
}

spec fn never_flips(link: Link) -> Bool {
  every rate in link.bit_error_rates { rate == 0.0 }
}

proof fn no_harm_to_levels(link: Link, tables: Tables, levels: Int) {
  require keeps_rules(link, tables), never_flips(link), 0 <= levels <= link.levels.size
  claim harm_to_levels(link, tables, levels) == 0.0

  if levels > 0 {
    no_harm_to_levels(link, tables, levels - 1)
    no_harm_to(link, tables, levels - 1, tables.decode.size)
  }
}

proof fn no_harm_to(link: Link, tables: Tables, sent: Int, patterns: Int) {
  require keeps_rules(link, tables), never_flips(link)
  require 0 <= sent < link.levels.size, 0 <= patterns <= tables.decode.size
  claim harm_to(link, tables, sent, patterns) == 0.0

  if patterns > 0 {
    no_harm_to(link, tables, sent, patterns - 1)
    (word, received) = (tables.encode[sent], patterns - 1)
    if word == received {
      prove cost_of(link, sent, tables.decode[received]) == 0.0
    } else {
      no_chance(link, word, received, link.bit_error_rates.size)
      prove word % (1 << link.bit_error_rates.size) == word
      prove received % (1 << link.bit_error_rates.size) == received
      prove chance_of(link, word ^ received, link.bit_error_rates.size) == 0.0
    }

    prove harm_from(link, tables, sent, received) == 0.0
  }
}

proof fn no_chance(link: Link, word: Pattern, received: Pattern, bits: Int) {
  require never_flips(link), 0 <= bits <= link.bit_error_rates.size
  claim chance_of(link, word ^ received, bits) == 0.0
    or word % (1 << bits) == received % (1 << bits)

  if bits > 0 {
    no_chance(link, word, received, bits - 1)
    prove if word % (1 << (bits - 1)) == received % (1 << (bits - 1))
        and ((word ^ received) >> (bits - 1)) & 1 != 1 {
      word % (1 << bits) == received % (1 << bits)
    } by bits
  }
}
