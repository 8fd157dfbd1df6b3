// An assignment of codewords that the search changes one swap at a time.
import ./link { LevelId, Link, Pattern, is_within_jump, max_bits, max_levels }

// Gives `level` the codeword `target`. Any level that had it gets the one that's given up.
pub data Swap { level: LevelId, target: Pattern }

// The levels from `start` up to but not including `end`. It's empty if `end` isn't above `start`.
pub data Window { start: u16, end: u16 }

// A level, and the firmest level that's within its allowed jump.
data Occupant { level: u8, ceiling: u8 }

// This stands for a spare pattern, since it has no strain beside any level.
const vacancy = Occupant { level: 0, ceiling: 255 }

// The occupants that are one flip from a pattern, with a vector lane for each bit.
data Neighbors { levels: [u8; 16], ceilings: [u8; 16] }

pub type Layout {
  pub readonly bits: Int where 1 <= it <= max_bits,
  pub readonly codewords: List<Pattern>,
  senders: List<u16>,          // for each pattern, its sender
  neighbors: List<Neighbors>,  // for each pattern
  reach: List<Window>,         // for each sender, the levels within its allowed jump

  // Adds up, over the pairs of codewords that are one flip apart, how many levels too far each
  // flip goes. The layout has an acceptable decode table exactly when this is 0.
  pub readonly strain: Int,
}
  claim @senders.size == 1 << @bits and @codewords.size <= max_levels

  // Whatever is swapped, each level has its own codeword, and no other pattern has a sender.
  claim every level, word in @codewords { word < @senders.size and @senders[word] == level }
  claim every word, level in @senders { level == @codewords.size or @codewords.get(level) == word }

  // A spare pattern rules out no level for its neighbors.
  claim @reach.get(@codewords.size) is some(window)
    and window.start == 0
    and window.end == @codewords.size

// Whether a flip of this sender's codeword may be felt as this level.
pub spec fn Layout.reaches(self, sender: Int, felt: Int) -> Bool {
  @reach.get(sender) is some(window) and window.has(felt)
}

// Whether that's so of every sender that's one flip from the pattern.
pub spec fn Layout.neighbors_reach(self, pattern: Int, felt: Int) -> Bool {
  every sent, word in @codewords {
    every bit in 0..@bits {
      if word == pattern ^ (1 << bit) { @reaches(sent, felt) }
    }
  }
}

pub spec fn Window.has(self, level: Int) -> Bool { @start <= level < @end }

pub fn Layout.new(link: Link, take codewords: List<Pattern>) -> Layout {
  require codewords.size == link.levels.size
  claim result.codewords == old codewords and result.bits == link.bit_error_rates.size
  claim every sent in 0..link.levels.size {
    every felt in 0..link.levels.size {
      result.reaches(sent, felt) == is_within_jump(link, sent, felt)
    }
  }

  var senders = List.filled(link.pattern_count(), u16(codewords.size))
  for level, word in codewords {
    if senders[word] < codewords.size { panic("two levels were given the same codeword") }
    senders[word] = u16(level)
  }

  var reach = List.filled_by(codewords.size, level => reach_of(link, level))
  reach.push(Window { start: 0, end: u16(codewords.size) })
  alone = Neighbors { levels: [vacancy.level; 16], ceilings: [vacancy.ceiling; 16] }
  neighbors = List.filled(link.pattern_count(), alone)
  var layout = Layout { bits: link.bits(), codewords, senders, neighbors, reach, strain: 0 }
  for level, word in codewords {
    layout.place(Occupant { level: u8(level), ceiling: u8(layout.reach[level].end - 1) }, word)
  }

  var from_both_ends = 0
  for word in codewords {
    from_both_ends += layout.strain_at(layout.occupant(word), word)
  }

  layout.strain = from_both_ends / 2
  layout
}

// Pressures rise with the level, so the levels that are near enough form one run.
fn reach_of(link: Link, level: LevelId) -> Window {
  require level < link.levels.size
  claim every felt in 0..link.levels.size { result.has(felt) == is_within_jump(link, level, felt) }

  prove every firmer in 0..link.levels.size {
    every lighter in 0..firmer { link.levels[lighter].pressure < link.levels[firmer].pressure }
  }

  var start: Int = level, end = level + 1
  while start > 0 and link.allows(level, start - 1) { start -= 1 }
  while end < link.levels.size and link.allows(level, end) { end += 1 }
  Window { start: u16(start), end: u16(end) }
}

// Returns the level whose codeword this is, or the number of levels for a spare pattern.
pub fn Layout.sender(self, pattern: Pattern) -> Int { @senders[pattern] }

pub fn Layout.owner(self, pattern: Pattern) -> LevelId? {
  claim if result is some(level) {
    @codewords.get(level) == pattern
  } else {
    not @codewords.has(pattern)
  }

  if @sender(pattern) < @codewords.size { LevelId(@sender(pattern)) } else { none }
}

// Returns the levels that a spare pattern may decode to.
pub fn Layout.window(self, pattern: Pattern) -> Window {
  claim result.end <= @codewords.size
  claim every felt in 0..@codewords.size { result.has(felt) == @neighbors_reach(pattern, felt) }

  var start = u16(0), end = u16(@codewords.size)
  for bit in 0..@bits {
    sent = @sender(pattern ^ (1 << bit))
    start = max(start, @reach[sent].start)
    end = min(end, @reach[sent].end)
  }

  Window { start, end }
}

// Reading this from a neighbor's lanes takes no branch on whether the pattern is spare.
fn Layout.occupant(self, pattern: Pattern) -> Occupant {
  beside = @neighbors[pattern ^ 1]
  Occupant { level: beside.levels[0], ceiling: beside.ceilings[0] }
}

fn Layout.place(edit self, occupant: Occupant, word: Pattern) {
  for bit in 0..@bits {
    edit beside = @neighbors[word ^ (1 << bit)]
    beside.levels[bit] = occupant.level
    beside.ceilings[bit] = occupant.ceiling
  }
}

// Returns how many levels too far a flip between these two would go.
inline fn Occupant.strain_beside(self, other: Occupant) -> u8 {
  max(max(other.level, @ceiling) - @ceiling, max(@level, other.ceiling) - other.ceiling)
}

inline fn Layout.strain_at(self, occupant: Occupant, word: Pattern) -> Int {
  around = @neighbors[word]
  var strains = [u8(0); 16]
  for k in 0..16 {
    strains[k] =
      occupant.strain_beside(Occupant { level: around.levels[k], ceiling: around.ceilings[k] })
  }

  var total: u32 = 0
  for k in 0..16 { total += strains[k] }
  total
}

// Only the two patterns' neighbors matter.
pub inline fn Layout.strain_after(self, swap: Swap) -> Int {
  source = @codewords[swap.level]
  mover = @occupant(source)
  displaced = @occupant(swap.target)
  added = @strain_at(mover, swap.target) + @strain_at(displaced, source)
  if @strain == 0 { return added }

  // If they're each other's neighbors, that pair's strain stays, though both ends count it here.
  removed = @strain_at(mover, source) + @strain_at(displaced, swap.target)
  kept = Int(mover.strain_beside(displaced)) * Int(u64(source ^ swap.target).is_power_of_two())
  @strain + added - removed + 2 * kept
}

pub fn Layout.apply(edit self, swap: Swap) {
  claim @codewords.size == (old @codewords).size
  claim every level, word in old @codewords {
    @codewords[level]
      == if level == swap.level {
        swap.target
      } else if word == swap.target {
        (old @codewords)[swap.level]
      } else {
        word
      }
  }

  @strain = @strain_after(swap)
  source = @codewords[swap.level]
  displaced = @occupant(swap.target)
  @place(@occupant(source), swap.target)
  @place(displaced, source)
  if @owner(swap.target) is some(other) { @codewords[other] = source }
  @codewords[swap.level] = swap.target
  @senders.swap(source, swap.target)
}
