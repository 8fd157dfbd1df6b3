// Shows that a swap would add too much harm from a few patterns' rows, without making it.
//
// A row's least lane is never above its pattern's best risk, whether or not the pattern is settled.
// So the patterns near the two codewords give a lower bound, and the rest can be bounded all at
// once.
part of sketch

// The patterns that haven't been seen seldom add more than this part of what they could.
const hope = 0.125

// A swap, with what it takes to rescore one row.
data Trial {
  level: Int,
  other: Int,
  source: Pattern,
  target: Pattern,
  arriving: [Row],
  leaving: [Row],
}

inline fn Trial.new(all_views: Views, before: Layout, swap: Swap) -> Trial {
  other = before.sender(swap.target)
  Trial {
    level: swap.level,
    other,
    source: before.codewords[swap.level],
    target: swap.target,
    arriving: all_views.weights_of(swap.level),
    leaving: all_views.weights_of(other),
  }
}

// Returns a lower bound on the harm that the swap adds. It stops improving the bound once it's
// above `enough`, or looks as if it never will be. The target can't be the level's own codeword.
pub simd fn Sketch.least_rise(self, swap: Swap, enough: F64) -> F64 {
  trial = Trial.new(@views, @layout, swap)
  var rise = @rise_at_codewords(trial) + @rise_beside_codewords(trial)

  // The most that a pattern on each side could gain, for each unit of the chance of reaching it.
  spread = @views.spread(trial.level, trial.other)
  var has_looked = false
  for group in @views.far_damage {
    unseen = spread * group.chance_from_here
    if rise - unseen > enough { return rise - unseen }
    if rise + hope * unseen < enough {
      if not has_looked { rise += @hidden_rise(trial, enough - rise - hope * unseen) }
      has_looked = true
      if rise - unseen > enough or rise + hope * unseen < enough { return rise - unseen }
    }

    rise += @rise_further_out(trial, group)
  }

  rise
}

// An outer lane hides most of the harm of a level that arrives from far outside the view. Returns
// how much more shows at the target and beside it in a view of that level. That takes fresh rows,
// so it stops if they can't add up to what's needed.
simd fn Sketch.hidden_rise(self, trial: Trial, needed: F64) -> F64 {
  view = @views.centered_on(trial.level)
  shift = rows.subtract(trial.arriving[view], trial.leaving[view])
  apart = trial.source ^ trial.target
  var rise = 0.0
  lane = views.lane_of(@spots[trial.target].view, trial.level)
  if lane >= span {
    scale = -@views.chances[apart]
    row = rows.add_scaled(@views.risks(view, @arrivals, trial.target), scale, shift)
    rise = row[views.lane_of(view, trial.level)] - @shifted(trial, trial.target, scale)[lane]
  }

  // A pattern can't hide more than the gap between its least lane and its least inner one.
  var seen = [0.0; max_bits], gaps = [0.0; max_bits], hidden = 0.0, hiding = u64(0)
  for bit in 0..@layout.bits {
    flip = 1 << bit
    pattern = trial.target ^ flip
    barred = barred_by(@vetoes_after(pattern, trial.other, trial.level))
    row = @shifted(trial, pattern, @views.chances[flip] - @views.chances[flip ^ apart])
    least = rows.least_of_two(without(barred, row), without(barred | outer_lanes, row))
    seen[bit] = least[0]
    gaps[bit] = if u64(flip ^ apart).count_ones() < 2 { 0.0 } else { least[1] - least[0] }
    hidden += gaps[bit]
    hiding |= u64(Int(gaps[bit] > 0.0)) << bit
  }

  while hiding != 0 and rise + hidden > needed {
    bit = masks.first_set_bit(hiding)
    hiding = masks.clear_first_set_bit(hiding)
    flip = 1 << bit
    scale = @views.chances[flip] - @views.chances[flip ^ apart]
    row = rows.add_scaled(@views.risks(view, @arrivals, trial.target ^ flip), scale, shift)
    rise += greater(
      rows.least(without(@views.too_far_for(trial.level, view), row)) - seen[bit],
      0.0,
    )
    hidden -= gaps[bit]
  }

  rise
}

inline fn Sketch.rise_at_codewords(self, trial: Trial) -> F64 {
  scale = @views.chances[trial.source ^ trial.target]
  target_view = @spots[trial.target].view
  lane = views.lane_of(target_view, trial.level)
  at_target = @rows[trial.target][lane]
    - scale * (trial.arriving[target_view][lane] - trial.leaving[target_view][lane])

  view = @spots[trial.source].view
  vetoes = @vetoes[trial.source] - @bias(trial.level, view) + @bias(trial.other, view)
  at_source = rows.least(without(barred_by(vetoes), @shifted(trial, trial.source, scale)))
  at_target + at_source - @least[trial.target] - @least[trial.source]
}

inline fn Sketch.rise_beside_codewords(self, trial: Trial) -> F64 {
  apart = trial.source ^ trial.target
  var after = rows.zeros, before = 0.0
  for bit in 0..@layout.bits {
    flip = 1 << bit
    (near_source, near_target) = (trial.source ^ flip, trial.target ^ flip)
    if flip == apart { continue }

    // A pattern that's beside both codewords keeps its neighbors, and comes up once on each side.
    is_shared = u64(flip ^ apart).is_power_of_two()
    (level, other) = (trial.level, if is_shared { trial.level } else { trial.other })
    var scale = @views.chances[flip] - @views.chances[flip ^ apart]
    if is_shared { scale = greater(scale, 0.0) }
    left = without(
      barred_by(@vetoes_after(near_source, level, other)),
      @shifted(trial, near_source, -scale),
    )
    reached = without(
      barred_by(@vetoes_after(near_target, other, level)),
      @shifted(trial, near_target, scale),
    )
    after = rows.add(after, rows.least_of_two(left, reached))
    before += @least[near_source] + @least[near_target]
  }

  after[0] + after[1] - before
}

// Each pattern comes up once on each side, and counts on the side that's likelier to turn into it.
// One that's beside the other codeword has been counted already, so its rival chance is 1.
inline fn Sketch.rise_further_out(self, trial: Trial, group: damage.Group) -> F64 {
  apart = trial.source ^ trial.target
  var after = rows.zeros, before = 0.0
  for first in 0..8 by 4 {
    var block = [rows.zeros; 8]
    for at in 0..4 {
      mask = Int(group.masks[first + at])
      (near_source, near_target) = (trial.source ^ mask, trial.target ^ mask)
      scale = greater(group.chances[first + at] - @views.rival_chances[mask ^ apart], 0.0)
      block[2 * at] = without(@spots[near_source].barred, @shifted(trial, near_source, -scale))
      block[2 * at + 1] = without(@spots[near_target].barred, @shifted(trial, near_target, scale))
      before += @least[near_source] + @least[near_target]
    }

    (inner, outer) = rows.least_of_each(block)
    after = rows.add(after, rows.lesser_lanes(inner, outer))
  }

  rows.total(after) - before
}

inline fn Sketch.shifted(self, trial: Trial, pattern: Int, scale: F64) -> Row {
  view = @spots[pattern].view
  rows.add_scaled(@rows[pattern], scale, rows.subtract(trial.arriving[view], trial.leaving[view]))
}
