// An assignment of codewords that the search changes one swap at a time.
import ./link { LevelId, Link, Pattern }

// Gives `level` the codeword `target`. Any level that had it gets the one that's given up.
pub data Swap { level: LevelId, target: Pattern }

// The levels from `start` up to but not including `end`. It's empty if `end` isn't above `start`.
pub data Window { start: u16, end: u16 }

pub type Layout {
  pub readonly bits: Int,
  pub readonly codewords: List<Pattern>,
  owners: List<u8?>,    // for each pattern, the level whose codeword it is
  reach: List<Window>,  // for each level, those that are within its allowed jump

  // Adds up, over the pairs of codewords that are one flip apart, how many levels too far each
  // flip goes. The layout has an acceptable decode table exactly when this is 0.
  pub readonly strain: Int,
}

pub fn Layout.new(link: Link, take codewords: List<Pattern>) -> Layout {
  require codewords.size == link.levels.size

  var owners = List<u8?>.filled(link.pattern_count(), none)
  for level, word in codewords {
    if owners[word] is not none { panic("two levels were given the same codeword") }
    owners[word] = u8(level)
  }

  reach = List.filled_by(codewords.size, level => reach_of(link, level))
  var layout = Layout { bits: link.bits(), codewords, owners, reach, strain: 0 }
  var from_both_ends = 0
  for level, word in layout.codewords { from_both_ends += layout.strain_at(level, word, word) }
  layout.strain = from_both_ends / 2
  layout
}

// Pressures rise with the level, so the levels that are near enough form one run.
fn reach_of(link: Link, level: LevelId) -> Window {
  var start: Int = level, end = level + 1
  while start > 0 and link.allows(level, start - 1) { start -= 1 }
  while end < link.levels.size and link.allows(level, end) { end += 1 }
  Window { start: u16(start), end: u16(end) }
}

pub fn Layout.owner(self, pattern: Pattern) -> LevelId? { LevelId(try @owners[pattern]) }

// Returns the levels that a spare pattern may decode to.
pub fn Layout.window(self, pattern: Pattern) -> Window {
  var start = u16(0), end = u16(@codewords.size)
  for bit in 0..@bits {
    sent = @owner(pattern ^ (1 << bit)) else continue
    start = max(start, @reach[sent].start)
    end = min(end, @reach[sent].end)
  }

  Window { start, end }
}

// Returns the strain that a level would have at `word`, leaving out whatever is at `ignored`.
fn Layout.strain_at(self, level: LevelId, word: Pattern, ignored: Pattern) -> Int {
  var total = 0
  for bit in 0..@bits {
    neighbor = word ^ (1 << bit)
    other = @owner(neighbor) else continue
    if neighbor != ignored {
      total += max(0, max(level, other) + 1 - Int(@reach[min(level, other)].end))
    }
  }

  total
}

// Only the two patterns' neighbors matter. If they're each other's, that pair's strain stays the
// same.
pub fn Layout.strain_after(self, swap: Swap) -> Int {
  source = @codewords[swap.level]
  var strain = @strain
    + @strain_at(swap.level, swap.target, source)
    - @strain_at(swap.level, source, swap.target)
  if @owner(swap.target) is some(other) {
    strain += @strain_at(other, source, swap.target) - @strain_at(other, swap.target, source)
  }

  strain
}

pub fn Layout.apply(edit self, swap: Swap) {
  @strain = @strain_after(swap)
  source = @codewords[swap.level]
  if @owner(swap.target) is some(other) { @codewords[other] = source }
  @codewords[swap.level] = swap.target
  @owners.swap(source, swap.target)
}
