// Rescores a swap from what it changes, with each pattern still given its best action.
//
// It keeps the risk of every action at every pattern:
//
//   risk[pattern][action] = the sum over levels of chance[codeword ^ pattern] * weight[level][action]
//
// where a weight is a level's share of the samples times the action's cost. A swap changes only two
// terms of each sum, and their change factors into one number for the pattern and one for the
// action:
//
//   (chance[target ^ pattern] - chance[source ^ pattern]) * (weight[level] - weight[other])[action]
//
// So making a swap takes one multiplication for each risk, where building a decode table afresh
// takes one for each level too. Only trying a swap is cheaper still. Most patterns are so far from
// both codewords that their best action can't lose its lead, and then its risk is the only one to
// look at.
//
// Rounding errors add up over many swaps, so these scores only guide the search. It mostly uses
// the quicker sketch.stet, and comes here when that can't decide (judge.stet).
import ./layout { Layout, Swap, Window }
import ./link { Link, Pattern }

pub type Scorer {
  pub readonly layout: Layout,
  pub readonly harm: F64,
  width: Size,  // the number of actions: one for each level, and then holding
  chances: List<F64>,
  weights: List<F64>,     // a row for each level, and then a row of zeros for a spare pattern
  risks: List<F64>,       // a row for each pattern
  choices: List<Choice>,  // for each pattern
  shift: List<F64>,       // the actions' factors for the swap that's being scored
}

// A pattern's best action.
data Choice {
  risk: F64,
  lead: F64,  // every other allowed action is at least this much riskier
  action: u16,
  window: Window,
}

// A lead is wearing thin once fewer than this many swaps like the last could use it up.
const thin_lead = 8.0

// A swap's two patterns, and the range of its factors for the actions.
data Change { source: Pattern, target: Pattern, least_shift: F64, most_shift: F64 }

// Whether the swap may alter which actions this pattern is allowed.
fn Change.is_beside(self, pattern: Pattern) -> Bool {
  (u64(pattern ^ @source).count_ones() <= 1) | (u64(pattern ^ @target).count_ones() <= 1)
}

// The most that any action can gain on one whose risk rises by `rise`.
fn Change.threat(self, scale: F64, rise: F64) -> F64 {
  rise - lesser(scale * @least_shift, scale * @most_shift)
}

pub simd fn Scorer.new(link: Link, take layout: Layout) -> Scorer {
  width = link.levels.size + 1

  // An undamaged codeword does no harm. Leaving out that chance, which is near 1, keeps its
  // rounding errors from drowning the small risks.
  var chances = link.damage_chances()
  chances[0] = 0.0

  var weights = List<F64>()
  for sent, share in link.shares() {
    for cost in link.levels[sent].costs { weights.push(share * cost) }
    weights.push(share * link.levels[sent].hold_cost)
  }

  weights.grow_by(width, 0.0)

  var risks = List.filled(chances.size * width, 0.0)
  for pattern in 0..chances.size {
    for sent, word in layout.codewords {
      add_scaled(
        edit risks[pattern * width..][..width],
        chances[word ^ pattern],
        weights[sent * width..][..width],
      )
    }
  }

  choices = List.filled_by(
    chances.size,
    pattern => choose(layout, pattern, risks[pattern * width..][..width]),
  )
  harm = choices.sum(choice => choice.risk)
  Scorer { layout, harm, width, chances, weights, risks, choices, shift: List.filled(width, 0.0) }
}

// Makes the swap if that leaves the harm at or under the limit, and returns whether it did.
pub fn Scorer.try_swap(edit self, swap: Swap, limit: F64) -> Bool {
  change = @prepare(swap)
  @layout.apply(swap)
  harm = @harm_after(change)
  if harm > limit {
    @layout.apply(Swap { level: swap.level, target: change.source })
    return false
  }

  @update_risks(change)
  @harm = harm
  true
}

fn Scorer.prepare(edit self, swap: Swap) -> Change {
  other = @layout.owner(swap.target) else @layout.codewords.size
  arriving = @weights[swap.level * @width..][..@width]
  leaving = @weights[other * @width..][..@width]
  var least_shift = F64.infinity(), most_shift = -F64.infinity()
  for action, edit shift in @shift {
    shift = arriving[action] - leaving[action]
    least_shift = lesser(least_shift, shift)
    most_shift = greater(most_shift, shift)
  }

  Change { source: @layout.codewords[swap.level], target: swap.target, least_shift, most_shift }
}

// Returns what the harm will be once the risks have caught up with a change to the layout.
simd fn Scorer.harm_after(self, change: Change) -> F64 {
  hold = @width - 1
  var total = 0.0
  for pattern, choice in @choices {
    scale = @chances[change.target ^ pattern] - @chances[change.source ^ pattern]
    rise = scale * @shift[choice.action]
    is_beside = change.is_beside(pattern)
    if not is_beside and change.threat(scale, rise) <= choice.lead {
      total += choice.risk + rise
      continue
    }

    row = @risks[pattern * @width..][..@width]
    if @layout.owner(pattern) is some(level) {
      total += row[level] + scale * @shift[level]
      continue
    }

    window = if is_beside { @layout.window(pattern) } else { choice.window }
    start = Int(window.start)
    end = max(start, Int(window.end))
    total += least_shifted(
      row[hold] + scale * @shift[hold],
      row[start..end],
      scale,
      @shift[start..end],
    )
  }

  total
}

simd fn Scorer.update_risks(edit self, change: Change) {
  for pattern, edit choice in @choices {
    scale = @chances[change.target ^ pattern] - @chances[change.source ^ pattern]
    edit row = @risks[pattern * @width..][..@width]
    add_scaled(edit row, scale, @shift)

    // A lead that's wearing thin is measured again early, or every try would have to scan the row.
    threat = change.threat(scale, scale * @shift[choice.action])
    if thin_lead * threat > choice.lead or change.is_beside(pattern) {
      choice = choose(@layout, pattern, row)
    } else {
      choice.risk = row[choice.action]
      choice.lead -= threat
    }
  }
}

fn choose(layout: Layout, pattern: Pattern, row: [F64]) -> Choice {
  if layout.owner(pattern) is some(level) {
    window = Window { start: u16(level), end: u16(level + 1) }
    return Choice { risk: row[level], lead: F64.infinity(), action: u16(level), window }
  }

  window = layout.window(pattern)
  var action = row.size - 1, risk = row[action], runner_up = F64.infinity()
  for level in Int(window.start)..Int(window.end) {
    runner_up = lesser(runner_up, greater(risk, row[level]))
    if row[level] < risk { (action, risk) = (level, row[level]) }
  }

  Choice { risk, lead: runner_up - risk, action: u16(action), window }
}

// Returns the least of `first` and each `row[i] + scale * shift[i]`.
inline fn least_shifted(first: F64, row: [F64], scale: F64, shift: [F64]) -> F64 {
  require row.size == shift.size

  if row.size < 4 {
    var least = first
    for i in 0..row.size { least = lesser(least, row[i] + scale * shift[i]) }
    return least
  }

  // The last four go first, so that the loop can stop short. Seeing some of them twice is harmless.
  last = row.size - 4
  var lanes = [0.0; 4]
  for k in 0..4 { lanes[k] = row[last + k] + scale * shift[last + k] }
  for at in 0..last by 4 {
    for k in 0..4 {
      lanes[k] = lesser(lanes[k], row[at + k] + scale * shift[at + k])
    }
  }

  lesser(first, lesser(lesser(lanes[0], lanes[1]), lesser(lanes[2], lanes[3])))
}

inline fn add_scaled(edit row: [F64], scale: F64, other: [F64]) {
  require row.size == other.size

  for i in 0..row.size { row[i] += scale * other[i] }
}

// No risk is NaN, and unlike min and max, each of these is a single instruction.
fn lesser(a: F64, b: F64) -> F64 {
  if a < b { a } else { b }
}

fn greater(a: F64, b: F64) -> F64 {
  if a > b { a } else { b }
}
