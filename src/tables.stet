// The two lookup tables, the rules that they have to keep, and the harm that they let through.
part harm_formula

import ./link { Amount, Link, LevelId, Pattern, chance_of, is_within_jump, share_of }

// What the hand does when a pattern arrives. A level is kept in a byte, so that tables are small.
pub type Action = feel(u8) | hold

pub data Tables {
  encode: List<Pattern>,  // the codeword for each level
  decode: List<Action>,   // the action for each pattern
}

// Whether there's an entry for every level and every pattern, and each names something that exists.
pub spec fn is_complete(link: Link, tables: Tables) -> Bool {
  patterns = 1 << link.bit_error_rates.size
  tables.encode.size == link.levels.size
    and tables.decode.size == patterns
    and (every word in tables.encode { word < patterns })
    and (every action in tables.decode {
      if action is :feel(id) { id < link.levels.size }
    })
}

pub spec fn has_own_codewords(tables: Tables) -> Bool {
  every a, word in tables.encode {
    every b in 0..a { tables.encode[b] != word }
  }
}

pub spec fn decodes_exactly(tables: Tables) -> Bool {
  every id, word in tables.encode { tables.decode.get(word) is some(:feel(felt)) and felt == id }
}

// Whether receiving this pattern, when `sent` was meant, holds or stays within the allowed jump.
pub spec fn is_gentle(link: Link, tables: Tables, sent: Int, received: Int) -> Bool {
  match tables.decode.get(received) {
    some(:hold) => true
    some(:feel(felt)) => is_within_jump(link, sent, felt)
    none => false
  }
}

pub spec fn flips_are_gentle(link: Link, tables: Tables) -> Bool {
  every id, word in tables.encode {
    every bit in 0..link.bit_error_rates.size { is_gentle(link, tables, id, word ^ (1 << bit)) }
  }
}

pub spec fn keeps_rules(link: Link, tables: Tables) -> Bool {
  is_complete(link, tables)
    and has_own_codewords(tables)
    and decodes_exactly(tables)
    and flips_are_gentle(link, tables)
}

// Whether `after` is `before` with the mask's bits inverted in every pattern, sent or received.
pub spec fn is_inversion(before: Tables, after: Tables, mask: Pattern) -> Bool {
  after.encode.size == before.encode.size
    and after.decode.size == before.decode.size
    and (every level, word in after.encode { word == before.encode[level] ^ mask })
    and (every received, action in after.decode { before.decode.get(received ^ mask) == action })
}

pub proof fn inversion_keeps_rules(link: Link, before: Tables, after: Tables, mask: Pattern) {
  require keeps_rules(link, before), is_inversion(before, after, mask), mask < before.decode.size
  claim keeps_rules(link, after)

  prove is_complete(link, after)
  prove decodes_exactly(after)
  prove every id, word in after.encode {
    every bit in 0..link.bit_error_rates.size { is_gentle(link, after, id, word ^ (1 << bit)) }
  } by {
    prove word ^ (1 << bit) < after.decode.size
    prove (word ^ (1 << bit)) ^ mask == before.encode[id] ^ (1 << bit)
  }
}

// Decides whether tables may be used. It takes nothing on trust from the code that made them.
pub fn Tables.is_acceptable(self, link: Link) -> Bool {
  claim result == keeps_rules(link, self)

  patterns = link.pattern_count()
  if @encode.size != link.levels.size or @decode.size != patterns { return false }
  if @encode.any(word => word >= patterns) { return false }
  if @decode.any(action => action is :feel(id) and id >= link.levels.size) { return false }

  for sent, word in @encode {
    // Two levels can't both pass this with one codeword.
    if @decode[word] != :feel(u8(sent)) { return false }
    for bit in 0..link.bits() {
      if @decode[word ^ (1 << bit)] is :feel(felt) and not link.allows(sent, felt) { return false }
    }
  }

  true
}

pub fn Action.cost(self, link: Link, sent: LevelId) -> F64 {
  claim identical(result, cost_of(link, sent, self))

  match self {
    :feel(felt) => link.levels[sent].costs[felt]
    :hold => link.levels[sent].hold_cost
  }
}

// Returns the expected harm of one sample, over every level and any number of flipped bits.
pub fn Tables.harm(self, link: Link) -> F64 {
  require @encode.size == link.levels.size
  claim identical(result, expected_harm(link, self))

  chances = link.damage_chances()
  var total = 0.0
  for sent, share in link.shares() {
    var harm = 0.0
    for received, action in @decode {
      invariant identical(harm, harm_to(link, self, sent, received))

      harm += chances[@encode[sent] ^ received] * action.cost(link, sent)
    }

    total += share * harm
  }

  total
}
