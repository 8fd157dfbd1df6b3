import random
import ./samples { any_link }

test "a lane costs the least of its levels, and is too far only if they all are" (seed: u32) {
  var rng = random.new(seed)
  link = any_link(edit rng, 4)
  views = Views.new(link)
  sent = rng.below(link.levels.size)
  level = link.levels[sent]
  for view, row in views.weights_of(sent)[..views.count] {
    for lane, weight in row {
      felt = List.filled_by(link.levels.size, id => id).filter(id => lane_of(view, id) == lane)
      cost = felt.map(id => F64(level.costs[id])).min() else level.hold_cost
      expect weight == views.shares[sent] * cost

      is_too_far = (views.too_far_for(sent, view) >> lane) & 1 == 1
      expect is_too_far == (lane != hold_lane and not felt.any(id => link.allows(sent, id)))
    }
  }
}
