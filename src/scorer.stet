// Rescores a swap from what it changes, with each pattern still given its best action.
//
// It keeps the risk of every action at every pattern:
//
//   risk[pattern][action] = the sum over levels of chance[codeword ^ pattern] * weight[level][action]
//
// where a weight is a level's share of the samples times the action's cost. A swap changes only two
// terms of each sum, and their change factors into one number for the pattern and one for the
// action:
//
//   (chance[target ^ pattern] - chance[source ^ pattern]) * (weight[level] - weight[other])[action]
//
// So a swap takes one multiplication for each risk, where building a decode table afresh takes one
// for each level too. Rounding errors add up over many swaps, so these scores only guide the
// search.
import ./layout { Layout, Swap, Window }
import ./link { Link, Pattern }

pub type Scorer {
  pub readonly layout: Layout,
  pub readonly harm: F64,
  width: Size,  // the number of actions: one for each level, and then holding
  chances: List<F64>,
  weights: List<F64>,     // a row for each level, and then a row of zeros for a spare pattern
  risks: List<F64>,       // a row for each pattern
  windows: List<Window>,  // for each spare pattern
  shift: List<F64>,       // the actions' factors for the swap that's being scored
}

pub fn Scorer.new(link: Link, take layout: Layout) -> Scorer {
  width = link.levels.size + 1

  // An undamaged codeword does no harm. Leaving out that chance, which is near 1, keeps its
  // rounding errors from drowning the small risks.
  var chances = link.damage_chances()
  chances[0] = 0.0

  var weights = List<F64>()
  for sent, share in link.shares() {
    for cost in link.levels[sent].costs { weights.push(share * cost) }
    weights.push(share * link.levels[sent].hold_cost)
  }

  weights.grow_by(width, 0.0)

  var risks = List.filled(chances.size * width, 0.0)
  for pattern in 0..chances.size {
    for sent, word in layout.codewords {
      add_scaled(
        edit risks[pattern * width..][..width],
        chances[word ^ pattern],
        weights[sent * width..][..width],
      )
    }
  }

  windows = List.filled_by(chances.size, pattern => layout.window(pattern))
  var scorer = Scorer {
    layout,
    harm: 0.0,
    width,
    chances,
    weights,
    risks,
    windows,
    shift: List.filled(width, 0.0),
  }

  scorer.harm = scorer.shifted_harm(0, 0)
  scorer
}

// Makes the swap if that leaves the harm at or under the limit, and returns whether it did.
pub fn Scorer.try_swap(edit self, swap: Swap, limit: F64) -> Bool {
  source = @layout.codewords[swap.level]
  other = @layout.owner(swap.target) else @layout.codewords.size
  for action in 0..@width {
    @shift[action] = @weights[swap.level * @width + action] - @weights[other * @width + action]
  }

  @move(swap)
  harm = @shifted_harm(source, swap.target)
  if harm > limit {
    @move(Swap { level: swap.level, target: source })
    return false
  }

  for pattern in 0..@chances.size {
    add_scaled(
      edit @risks[pattern * @width..][..@width],
      @chances[swap.target ^ pattern] - @chances[source ^ pattern],
      @shift,
    )
  }

  @harm = harm
  true
}

// Swaps the codewords and updates the windows around them, but leaves the risks alone.
fn Scorer.move(edit self, swap: Swap) {
  source = @layout.codewords[swap.level]
  @layout.apply(swap)
  for bit in 0..@layout.bits {
    for pattern in [source ^ (1 << bit), swap.target ^ (1 << bit)] {
      @windows[pattern] = @layout.window(pattern)
    }
  }
}

// Returns what the harm would be once the risks had caught up with a move.
simd fn Scorer.shifted_harm(self, source: Pattern, target: Pattern) -> F64 {
  hold = @width - 1
  var total = 0.0
  for pattern in 0..@chances.size {
    scale = @chances[target ^ pattern] - @chances[source ^ pattern]
    row = @risks[pattern * @width..][..@width]
    if @layout.owner(pattern) is some(level) {
      total += row[level] + scale * @shift[level]
      continue
    }

    var least = row[hold] + scale * @shift[hold]
    for level in Int(@windows[pattern].start)..Int(@windows[pattern].end) {
      risk = row[level] + scale * @shift[level]
      least = if risk < least { risk } else { least }
    }

    total += least
  }

  total
}

simd fn add_scaled(edit row: [F64], scale: F64, other: [F64]) {
  require row.size == other.size

  for i in 0..row.size { row[i] += scale * other[i] }
}
