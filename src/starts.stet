// Codewords for the search to start from.
import random
import ./link { Link, Pattern }

pub type Start = gray | by_weight | shuffled

// Each level's codeword is its position, as on a link that nobody has tuned.
pub fn counting(link: Link) -> List<Pattern> {
  List.filled_by(link.levels.size, level => Pattern(level))
}

// The bits are put in a random order, since they have different error rates, and swapping one pair
// of codewords at a time could seldom exchange the roles of two bits.
pub fn Start.codewords(self, link: Link, edit rng: random.Rng) -> List<Pattern> {
  var words = match self {
    :gray => gray(link)
    :by_weight => by_weight(link)
    :shuffled => rng.sample(all_patterns(link), link.levels.size)
  }

  var places = List.filled_by(link.bits(), bit => bit)
  rng.shuffle(edit places)
  for edit word in words {
    var moved = 0
    for bit, place in places { moved |= ((word >> bit) & 1) << place }
    word = moved
  }

  words
}

fn all_patterns(link: Link) -> List<Pattern> {
  List.filled_by(link.pattern_count(), pattern => Pattern(pattern))
}

// A Gray code, with a parity bit if there's room. Then no two codewords are one flip apart, so the
// allowed jump can be kept however small it is.
fn gray(link: Link) -> List<Pattern> {
  step = if 2 * link.levels.size <= link.pattern_count() { 2 } else { 1 }
  List.filled_by(link.levels.size, level => Pattern((level * step) ^ ((level * step) >> 1)))
}

// Harper's order: by the number of ones, and then from the highest pattern down. When every pattern
// is a codeword, no other order lets a flip skip fewer levels.
fn by_weight(link: Link) -> List<Pattern> {
  var words = all_patterns(link).sorted_by(word => (u64(word).count_ones(), -word))
  words.truncate(link.levels.size)
  words
}
