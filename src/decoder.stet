// Builds the least harmful decode table for a given set of codewords.
//
// Expected harm is a sum over the received patterns, so each pattern can be decided by itself.
part best_action

import ./layout { Layout, Window }
import ./link { Amount, Link, Pattern, chance_of, is_within_jump, max_levels, share_of }
import ./tables {
  Action, Tables, cost_of, decodes_exactly, is_complete, keeps_rules, has_own_codewords, is_gentle,
  flips_are_gentle, is_inversion,
}

// Levels are ruled out, or have their harms added up, a band at a time.
const band_size = 16
const max_bands = max_levels / band_size

// A number for each band that's never above those of its levels.
type Floors = [F64; max_bands]

// The tables are acceptable unless two codewords are one flip and too big a jump apart.
pub simd fn complete(link: Link, codewords: [Pattern]) -> Tables {
  require codewords.size == link.levels.size
  claim result.encode == codewords and is_complete(link, result) and decodes_exactly(result)
  claim has_best_actions(link, result)

  shares = link.shares()
  chances = link.damage_chances()
  places = Layout.new(link, codewords)
  least_costs = link.levels.map(level => least_in_each_band(level.costs))
  var arrivals = List.filled(codewords.size, 0.0), harms = List.filled(codewords.size, 0.0)
  var allowed = List.filled(codewords.size, false), decode = List<Action>()
  for received in 0..link.pattern_count() {
    invariant every sent, word in codewords {
      if word < received { decode[word] == :feel(u8(sent)) }
    }

    if places.owner(received) is some(owner) {
      decode.push(:feel(u8(owner)))
      continue
    }

    for sent, edit arrival in arrivals {
      arrival = shares[sent] * chances[codewords[sent] ^ received]
    }

    prove identical(arrivals[..], arrivals_at(link, codewords, received))
    window = places.window(received)
    prove every felt in 0..codewords.size {
      places.neighbors_reach(received, felt) == may_feel(link, codewords, received, felt)
    }

    action = choose_in(window, link, arrivals, least_costs, edit harms, edit allowed)
    decode.push(action)
  }

  Tables { encode: copy codewords, decode }
}

// `harms` and `allowed` are only space to work in.
inline fn choose_in(
  window: Window,
  link: Link,
  arrivals: [F64],
  least_costs: [Floors],
  edit harms: [F64],
  edit allowed: [Bool],
) -> Action {
  proved require arrivals.size == link.levels.size and are_chances(arrivals)
  proved require harms.size == arrivals.size
    and allowed.size == arrivals.size
    and window.end <= arrivals.size
  proved require are_least_costs(link, least_costs)
  claim if result is :feel(felt) {
    window.has(felt) and risk(link, arrivals, result) < risk(link, arrivals, :hold)
  }

  claim every other in 0..arrivals.size {
    if window.has(other) {
      risk(link, arrivals, result) <= risk(link, arrivals, :feel(u8(other)))
        and if result is :feel(felt) and other < felt {
          risk(link, arrivals, result) < risk(link, arrivals, :feel(u8(other)))
        }
    }
  }

  (hold_harm, floors) = weigh(link, arrivals, least_costs)
  allowed.fill(false)
  for band in Int(window.start) / band_size..Int(window.end).ceil_div(band_size) {
    // A level is only left out if it can't beat holding.
    invariant every felt in 0..arrivals.size {
      if allowed[felt] {
        window.has(felt)
          and felt < band * band_size
          and identical(harms[felt], risk(link, arrivals, :feel(u8(felt))))
      } else if window.has(felt) and felt < band * band_size {
        hold_harm <= risk(link, arrivals, :feel(u8(felt)))
      }
    }

    start = max(band * band_size, window.start)
    end = min((band + 1) * band_size, window.end)
    if start >= end or floors[band] >= hold_harm { continue }
    allowed[start..end].fill(true)
    add_up_harms(edit harms[start..end], link, arrivals, start)
  }

  choose(harms, hold_harm, allowed)
}

// Returns the harm of holding, and floors under the harms of feeling the levels. A floor is added
// up in the same order as its band's harms, so rounding can't lift it above them.
inline fn weigh(link: Link, arrivals: [F64], least_costs: [Floors]) -> (F64, Floors) {
  proved require arrivals.size == link.levels.size and are_chances(arrivals)
  proved require are_least_costs(link, least_costs)
  claim identical(result.0, risk(link, arrivals, :hold))
  claim every felt in 0..arrivals.size {
    result.1[felt / band_size] <= risk(link, arrivals, :feel(u8(felt)))
  }

  var hold_harm = 0.0, floors = [0.0; max_bands]
  for sent, arrival in arrivals {
    invariant every felt in 0..arrivals.size {
      0.0 <= floors[felt / band_size] <= risk_to(link, arrivals, :feel(u8(felt)), sent)
    }

    hold_harm += arrival * link.levels[sent].hold_cost
    spec before = floors
    for band in 0..max_bands { floors[band] += arrival * least_costs[sent][band] }

    prove every felt in 0..arrivals.size {
      0.0 <= floors[felt / band_size] <= risk_to(link, arrivals, :feel(u8(felt)), sent + 1)
    } by {
      stays_below(
        before[felt / band_size],
        risk_to(link, arrivals, :feel(u8(felt)), sent),
        arrival,
        least_costs[sent][felt / band_size],
        cost_of(link, sent, :feel(u8(felt))),
      )
    }
  }

  (hold_harm, floors)
}

fn least_in_each_band(costs: [Amount]) -> Floors {
  require costs.size <= max_levels
  claim every felt, cost in costs { 0.0 <= result[felt / band_size] <= cost }

  var least = [0.0; max_bands]
  for band in 0..costs.size.ceil_div(band_size) {
    part = costs[band * band_size..].first_items(band_size)
    least[band] = part.min() else panic("no band is empty")
  }

  least
}

// Works out the harm of feeling each of the levels from `first` on.
simd fn add_up_harms(edit harms: [F64], link: Link, arrivals: [F64], first: Int) {
  proved require arrivals.size == link.levels.size
    and 0 <= first
    and first + harms.size <= arrivals.size
  claim every at, harm in harms { identical(harm, risk(link, arrivals, :feel(u8(first + at)))) }

  harms.fill(0.0)
  for sent, level in link.levels {
    arrival = arrivals[sent]
    for at, cost in level.costs[first..][..harms.size] { harms[at] += arrival * cost }
  }
}

// A tie goes to holding, and then to the lighter level.
fn choose(harms: [F64], hold_harm: F64, allowed: [Bool]) -> Action {
  require harms.size == allowed.size, harms.size <= max_levels

  claim (result is :hold) == every id, harm in harms { not (allowed[id] and harm < hold_harm) }
  claim if result is :feel(felt) {
    felt < harms.size
      and allowed[felt]
      and harms[felt] < hold_harm
      and every id, harm in harms { not (allowed[id] and harm < harms[felt]) }
      and every id in 0..felt { not (allowed[id] and harms[id] <= harms[felt]) }
  }

  var action = Action.hold, least = hold_harm
  for id, harm in harms {
    invariant match action {
      :hold => identical(least, hold_harm)
      :feel(felt) => felt < id
        and allowed[felt]
        and identical(least, harms[felt])
        and least < hold_harm
        and every lighter in 0..felt { not (allowed[lighter] and harms[lighter] <= least) }
    }

    if allowed[id] and harm < least {
      action = :feel(u8(id))
      least = harm
    }
  }

  action
}
