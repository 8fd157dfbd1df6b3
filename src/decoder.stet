// Builds the least harmful decode table for a given set of codewords.
//
// Expected harm is a sum over the received patterns, so each pattern can be decided by itself.
import ./layout { Layout }
import ./link { Amount, Link, Pattern, max_levels }
import ./tables { Action, Tables }

// Levels are ruled out, or have their harms added up, a band at a time.
const band_size = 16
const max_bands = max_levels / band_size

// The tables are acceptable unless two codewords are one flip and too big a jump apart.
pub simd fn complete(link: Link, codewords: [Pattern]) -> Tables {
  require codewords.size == link.levels.size

  shares = link.shares()
  chances = link.damage_chances()
  places = Layout.new(link, codewords)
  least_costs = link.levels.map(level => least_in_each_band(level.costs))
  var arrivals = List.filled(codewords.size, 0.0), harms = List.filled(codewords.size, 0.0)
  var allowed = List.filled(codewords.size, false), decode = List<Action>()
  for received in 0..link.pattern_count() {
    if places.owner(received) is some(owner) {
      decode.push(:feel(u8(owner)))
      continue
    }

    // An arrival is the chance that a level is sent and that this pattern is what arrives.
    var hold_harm = 0.0, floors = [0.0; max_bands]
    for sent, edit arrival in arrivals {
      arrival = shares[sent] * chances[codewords[sent] ^ received]
      hold_harm += arrival * link.levels[sent].hold_cost
      for band in 0..max_bands { floors[band] += arrival * least_costs[sent][band] }
    }

    // A floor is added up in the same order as its band's harms, so rounding can't lift it above
    // them.
    allowed.fill(false)
    window = places.window(received)
    for band in Int(window.start) / band_size..Int(window.end).ceil_div(band_size) {
      start = max(band * band_size, window.start)
      end = min((band + 1) * band_size, window.end)
      if start >= end or floors[band] >= hold_harm { continue }
      allowed[start..end].fill(true)
      add_up_harms(edit harms[start..end], link, arrivals, start)
    }

    decode.push(choose(harms, hold_harm, allowed))
  }

  Tables { encode: copy codewords, decode }
}

fn least_in_each_band(costs: [Amount]) -> [F64; max_bands] {
  var least = [0.0; max_bands]
  for band, part in costs.chunks(band_size) {
    least[band] = part.min() else panic("no chunk is empty")
  }

  least
}

// Works out the harm of feeling each of the levels from `first` on.
simd fn add_up_harms(edit harms: [F64], link: Link, arrivals: [F64], first: Int) {
  harms.fill(0.0)
  for sent, level in link.levels {
    arrival = arrivals[sent]
    for at, cost in level.costs[first..][..harms.size] { harms[at] += arrival * cost }
  }
}

// A tie goes to holding, and then to the lighter level.
fn choose(harms: [F64], hold_harm: F64, allowed: [Bool]) -> Action {
  require harms.size == allowed.size, harms.size <= max_levels

  claim (result is :hold) == every id, harm in harms { not (allowed[id] and harm < hold_harm) }
  claim if result is :feel(felt) {
    felt < harms.size
      and allowed[felt]
      and harms[felt] < hold_harm
      and every id, harm in harms { not (allowed[id] and harm < harms[felt]) }
  }

  var action = Action.hold, least = hold_harm
  for id, harm in harms {
    invariant match action {
      :hold => identical(least, hold_harm)
      :feel(felt) =>
        felt < id and allowed[felt] and identical(least, harms[felt]) and least < hold_harm
    }

    if allowed[id] and harm < least {
      action = :feel(u8(id))
      least = harm
    }
  }

  action
}
