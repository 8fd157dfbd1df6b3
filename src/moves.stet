// Bounds a move to a spare pattern in two halves: what taking the level away saves, and what adding
// it at the target costs. The first half needs the more patterns, but it's the same for every
// target.
//
// A pattern's least risk is concave in a sender's chance of reaching it. So adding the level while
// it's still at its source costs no more than adding it afterward would.
part of sketch

// These only share out the work: how many groups to look at around the source for each around the
// target, and how much of what the target's unseen patterns could add is worth waiting for.
const saved_per_costed = 4
const hope_for_move = 0.03

// What taking a level away saves, over the patterns that have been looked at so far.
data Saving {
  swaps: Int,    // the number that had been made, since the next one makes this stale
  groups: Size,  // of damage that have been looked at
  so_far: F64,
}

// Like least_rise, for a target that's spare. It's much quicker, and not quite as tight.
pub simd fn Sketch.least_rise_of_move(edit self, swap: Swap, enough: F64) -> F64 {
  source = @layout.codewords[swap.level]
  weights = @views.weights_of(swap.level)
  heaviest = @views.spread(swap.level, @views.no_sender())
  groups = @views.any_damage[..]

  var saving = @savings[swap.level]
  if saving.swaps != @swaps {
    saving = Saving { swaps: @swaps, groups: 0, so_far: @saving_nearby(swap.level, weights) }
  }

  lane = views.lane_of(@spots[swap.target].view, swap.level)
  var cost = @rows[swap.target][lane] - @least[swap.target], costed = 0, rise = 0.0
  loop {
    cost += @cost_of_arriving(swap.target, source, weights, groups[costed])
    costed += 1

    // Looking further around the source only helps while the cost is ahead.
    loop {
      next = @views.far_damage[saving.groups]
      rise = cost - saving.so_far - heaviest * next.chance_from_here
      if rise > enough
          or cost - saving.so_far <= enough
          or saving.groups >= saved_per_costed * costed {
        break
      }

      saving.so_far -= @rise_around(source, weights, next, at => -next.chances[at])
      saving.groups += 1
    }

    if rise > enough or costed == groups.size { break }
    if cost - saving.so_far + hope_for_move * heaviest * groups[costed].chance_from_here <= enough {
      break
    }
  }

  @savings[swap.level] = saving
  rise
}

inline fn Sketch.saving_nearby(self, level: Int, weights: [Row]) -> F64 {
  source = @layout.codewords[level]
  view = @spots[source].view
  vetoes = @vetoes[source] - @bias(level, view) + spare_bias
  var saving = @least[source] - rows.least(without(barred_by(vetoes), @rows[source]))
  for bit in 0..@layout.bits {
    pattern = source ^ (1 << bit)
    row = rows.add_scaled(@rows[pattern], -@views.chances[1 << bit], weights[@spots[pattern].view])
    barred =
      barred_by(@vetoes[pattern] - one_veto_each[@views.too_far_for(level, @spots[pattern].view)])
    saving += @least[pattern] - rows.least(without(barred, row))
  }

  saving
}

// Patterns beside the source are left out, since taking the level away changes what they're
// allowed.
inline fn Sketch.cost_of_arriving(
  self,
  target: Pattern,
  source: Pattern,
  weights: [Row],
  group: damage.Group,
) -> F64 {
  @rise_around(target, weights, group, at => {
    greater(group.chances[at] - @views.rival_chances[target ^ source ^ group.masks[at]], 0.0)
  })
}

inline fn Sketch.rise_around(
  self,
  word: Pattern,
  weights: [Row],
  group: damage.Group,
  scale: fn(Int) -> F64,
) -> F64 {
  var block = [rows.zeros; 8], before = 0.0
  for at in 0..8 {
    pattern = word ^ group.masks[at]
    spot = @spots[pattern]
    block[at] = without(spot.barred, rows.add_scaled(@rows[pattern], scale(at), weights[spot.view]))
    before += @least[pattern]
  }

  (inner, outer) = rows.least_of_each(block)
  rows.total(rows.lesser_lanes(inner, outer)) - before
}
