// Makes the pattern that a dead line delivers level 0's codeword.
//
// A bit is as likely to flip from 0 as from 1, so inverting the same bits of every pattern changes
// no outcome's chance. The search's tables only need that, and lose nothing by it.
import ./best { Scored }
import ./link { Link, Pattern }
import ./tables { Tables }

// Returns none unless the text is a 0 or a 1 for each of the link's bits, with bit 0 on the right.
pub fn parse(link: Link, text: Str) -> Pattern? {
  if text.size != link.bits() { return none }
  Pattern(try text.parse_digits(2))
}

// The harm isn't added up again. Its terms are the same, but their new order could round it up past
// that of tables which the search had matched or beaten.
pub fn pin(found: Scored, pattern: Pattern) -> Scored {
  Tables { encode, decode } = found.tables
  mask = encode[0] ^ pattern
  tables = Tables {
    encode: encode.map(word => Pattern(word ^ mask)),
    decode: List.filled_by(decode.size, received => decode[received ^ mask]),
  }

  Scored { tables, harm: found.harm }
}
