// Builds the least harmful decode table for a given set of codewords.
//
// Expected harm is a sum over the received patterns, so each pattern can be decided by itself.
import ./link { Link, Pattern, max_levels }
import ./tables { Action, Tables }

// The tables are acceptable unless two codewords are equal, or are one flip and too big a jump
// apart.
pub fn complete(link: Link, codewords: [Pattern]) -> Tables {
  require codewords.size == link.levels.size

  shares = link.shares()
  chances = link.damage_chances()
  decode = List.filled_by(link.pattern_count(), received => {
    if codewords.find(received) is some(owner) { return Action.feel(owner) }

    arrivals =
      List.filled_by(codewords.size, sent => shares[sent] * chances[codewords[sent] ^ received])
    allowed = allowed_levels(link, codewords, received)
    choose(harms_of_feeling(link, arrivals), harm_of_holding(link, arrivals), allowed)
  })

  Tables { encode: copy codewords, decode }
}

// `arrivals` has, for each level, the chance that it's sent and that this pattern is what arrives.
simd fn harms_of_feeling(link: Link, arrivals: [F64]) -> List<F64> {
  var harms = List.filled(link.levels.size, 0.0)
  for sent, level in link.levels {
    arrival = arrivals[sent]
    for felt, cost in level.costs { harms[felt] += arrival * cost }
  }

  harms
}

fn harm_of_holding(link: Link, arrivals: [F64]) -> F64 {
  var harm = 0.0
  for sent, level in link.levels { harm += arrivals[sent] * level.hold_cost }
  harm
}

// Says, for each level, whether it's within the allowed jump of every level that's one flip away.
fn allowed_levels(link: Link, codewords: [Pattern], received: Pattern) -> List<Bool> {
  var senders = List<Int>()
  for bit in 0..link.bits() {
    if codewords.find(received ^ (1 << bit)) is some(sent) { senders.push(sent) }
  }

  List.filled_by(link.levels.size, felt => senders.all(sent => link.allows(sent, felt)))
}

// A tie goes to holding, and then to the lighter level.
fn choose(harms: [F64], hold_harm: F64, allowed: [Bool]) -> Action {
  require harms.size == allowed.size, harms.size <= max_levels

  claim (result is :hold) == every id, harm in harms { not (allowed[id] and harm < hold_harm) }
  claim if result is :feel(felt) {
    felt < harms.size
      and allowed[felt]
      and harms[felt] < hold_harm
      and every id, harm in harms { not (allowed[id] and harm < harms[felt]) }
  }

  var action = Action.hold, least = hold_harm
  for id, harm in harms {
    invariant match action {
      :hold => identical(least, hold_harm)
      :feel(felt) =>
        felt < id and allowed[felt] and identical(least, harms[felt]) and least < hold_harm
    }

    if allowed[id] and harm < least {
      action = :feel(id)
      least = harm
    }
  }

  action
}
