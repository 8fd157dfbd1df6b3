// The chance that each level's codeword turns into a given pattern, for eight levels at a time.
//
// Bits flip independently, so a mask's chance is the product of those of its three nibbles. Their
// tables fit in vector registers, where a table of whole masks would be read a lane at a time.
import ./link { Link, Pattern }
import ./rows { Row }

pub type NibbleChances = [[F64; 16]; 3]

pub fn nibble_chances(link: Link) -> NibbleChances {
  var chances = [[1.0; 16]; 3]
  for bit, rate in link.bit_error_rates {
    for nibble in 0..16 {
      chances[bit / 4][nibble] *= if (nibble >> (bit % 4)) & 1 == 1 { rate } else { 1.0 - rate }
    }
  }

  chances
}

pub type Arrivals { nibbles: NibbleChances, codewords: List<[u64; 8]> }

pub fn Arrivals.new(nibbles: NibbleChances, codewords: [Pattern]) -> Arrivals {
  var arrivals = Arrivals {
    nibbles,
    codewords: List.filled(codewords.size.ceil_div(8), [u64(0); 8]),
  }

  for level, word in codewords { arrivals.set_codeword(level, word) }
  arrivals
}

pub inline fn Arrivals.set_codeword(edit self, level: Size, word: Pattern) {
  @codewords[level / 8][level % 8] = u64(word)
}

// Passes on each row of chances with its number. Lanes past the last level mean nothing, and as in
// views.stet, the chance of arriving undamaged is left as 0.
pub inline fn Arrivals.each_row(self, pattern: Pattern, visit: fn(Int, Row)) {
  (low, middle, high) = (copy @nibbles[0], copy @nibbles[1], copy @nibbles[2])
  for at, words in @codewords {
    var masks = [u64(0); 8]
    for k in 0..8 { masks[k] = words[k] ^ u64(pattern) }
    lows = rows.of(k => low[Int(masks[k] & 15)])
    middles = rows.of(k => middle[Int((masks[k] >> 4) & 15)])
    highs = rows.of(k => high[Int((masks[k] >> 8) & 15)])
    visit(at, rows.of(k => if masks[k] == 0 { 0.0 } else { lows[k] * middles[k] * highs[k] }))
  }
}
