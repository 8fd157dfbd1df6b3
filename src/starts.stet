// Codewords for the search to start from.
import random
import ./link { Link, Pattern }

pub type Start = gray | far_apart | by_weight | shuffled

// Each level's codeword is its position, as on a link that nobody has tuned.
pub fn counting(link: Link) -> List<Pattern> {
  List.filled_by(link.levels.size, level => Pattern(level))
}

// The bits are put in a random order, since they have different error rates, and swapping one pair
// of codewords at a time could seldom exchange the roles of two bits.
pub fn Start.codewords(self, link: Link, edit rng: random.Rng) -> List<Pattern> {
  var words = match self {
    :gray => gray(link)
    :far_apart => far_apart(link)
    :by_weight => by_weight(link)
    :shuffled => rng.sample(all_patterns(link), link.levels.size)
  }

  var places = List.filled_by(link.bits(), bit => bit)
  rng.shuffle(edit places)
  for edit word in words {
    var moved = 0
    for bit, place in places { moved |= ((word >> bit) & 1) << place }
    word = moved
  }

  words
}

fn all_patterns(link: Link) -> List<Pattern> {
  List.filled_by(link.pattern_count(), pattern => Pattern(pattern))
}

// A Gray code, with a parity bit if there's room. Then no two codewords are one flip apart, so the
// allowed jump can be kept however small it is.
fn gray(link: Link) -> List<Pattern> {
  step = if 2 * link.levels.size <= link.pattern_count() { 2 } else { 1 }
  List.filled_by(link.levels.size, level => gray_code(level * step))
}

fn gray_code(position: Pattern) -> Pattern { position ^ (position >> 1) }

// An error-correcting code, such as Hamming's, with as many flips between codewords as this finds
// room for. Swaps alone seldom find one, since it only pays off once every codeword is in place.
fn far_apart(link: Link) -> List<Pattern> {
  count = link.levels.size
  size = 1 << u64(count - 1).bit_width()
  for distance in reverse 1..link.bits() + 1 {
    words = lexicode(link, distance, size) else continue
    return List.filled_by(count, level => words[gray_code(level)])
  }

  panic("a link has a pattern for every level")
}

// Takes each pattern in turn that's at least `distance` flips from those already taken.
fn lexicode(link: Link, distance: Int, size: Int) -> List<Pattern>? {
  var words = List<Pattern>()
  for pattern in 0..link.pattern_count() {
    if words.all(word => u64(word ^ pattern).count_ones() >= distance) { words.push(pattern) }
    if words.size == size { return words }
  }

  none
}

// Harper's order: by the number of ones, and then from the highest pattern down. When every pattern
// is a codeword, no other order lets a flip skip fewer levels.
fn by_weight(link: Link) -> List<Pattern> {
  var words = all_patterns(link).sorted_by(word => (u64(word).count_ones(), -word))
  words.truncate(link.levels.size)
  words
}
