// Picks the next swap for the search to try.
import ./draws { Draws }
import ./layout { Layout, Swap }
import ./link { Pattern }

// Two levels are similar if their numbers differ by no more than this.
const similar_within = 2

// Most useful swaps keep a level near its old codeword or near a similar level's, so those are
// favored. But any swap can be picked.
pub inline fn pick_swap(layout: Layout, edit draws: Draws) -> Swap {
  // The lower bounds are only true of a swap that changes something.
  claim layout.codewords.get(result.level) is some(own) and result.target != own

  draws.top_up()
  count = layout.codewords.size
  level = draws.below(count)
  lightest = max(level - similar_within, 0)
  similar = lightest + draws.below(min(level + similar_within + 1, count) - lightest)

  // A kind below 3 is a number of bits to flip: in the similar level's codeword if it's below 2,
  // and otherwise in the level's own. Any pattern at all is taken if that comes to the level's own.
  kind = draws.below(4)
  (flips_one, flips_two) = (((kind + 1) & 2) != 0, kind == 2)
  first = Int(flips_one) << draws.below_if(flips_one, layout.bits)
  second = Int(flips_two) << draws.below_if(flips_two, layout.bits)
  near = layout.codewords[level + (similar - level) * Int(kind < 2)] ^ first ^ second

  is_own = near == layout.codewords[level]
  leap = Int(is_own) * (1 + draws.below_if(is_own, (1 << layout.bits) - 1))
  proof flipping_changes(near, leap)
  Swap { level, target: near ^ leap }
}

proof fn flipping_changes(word: Pattern, mask: Pattern) {
  claim (word ^ mask == word) == (mask == 0)
}
