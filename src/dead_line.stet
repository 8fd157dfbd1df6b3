// Makes the pattern that a dead line delivers level 0's codeword.
//
// A bit is as likely to flip from 0 as from 1, so inverting the same bits of every pattern changes
// no outcome's chance. The search's tables only need that, and lose nothing by it.
import ./best { Scored, is_printable, is_sound }
import ./decoder { has_best_actions }
import ./link { Link, Pattern }
import ./tables { Tables, is_inversion, keeps_rules }

// Returns none unless the text is a 0 or a 1 for each of the link's bits, with bit 0 on the right.
pub fn parse(link: Link, text: Str) -> Pattern? {
  claim (result is not none)
    == (text.size == link.bits() and every digit in text.bytes { digit == '0' or digit == '1' })
  claim if result is some(pattern) {
    pattern < link.pattern_count() and pattern == value_of_digits(text.bytes, 2)
  }

  if text.size != link.bits() { return none }
  Pattern(try text.parse_digits(2))
}

// Whether level 0 is sent as the pattern, and the pattern is felt as level 0.
pub spec fn is_pinned(given: Tables, pattern: Pattern) -> Bool {
  given.encode.get(0) == pattern and given.decode.get(pattern) is some(:feel(0))
}

// The harm isn't added up again. Its terms are the same, but their new order could round it up past
// that of tables which the search had matched or beaten.
pub fn pin(link: Link, found: Scored, pattern: Pattern) -> Scored {
  require pattern < link.pattern_count()
  claim if is_sound(link, found) {
    is_pinned(result.tables, pattern) and is_printable(link, result)
  }

  claim if is_sound(link, found) and has_best_actions(link, found.tables) {
    has_best_actions(link, result.tables)
  }

  claim is_inversion(found.tables, result.tables, found.tables.encode[0] ^ pattern)
  claim identical(result.harm, found.harm)

  Tables { encode, decode } = found.tables
  mask = encode[0] ^ pattern
  pinned = Tables {
    encode: encode.map(word => Pattern(word ^ mask)),
    decode: List.filled_by(decode.size, received => decode[received ^ mask]),
  }

  prove if is_sound(link, found) { keeps_rules(link, pinned) } by {
    tables.inversion_keeps_rules(link, found.tables, pinned, mask)
  }

  prove if is_sound(link, found) and has_best_actions(link, found.tables) {
    has_best_actions(link, pinned)
  } by {
    decoder.inversion_keeps_best_actions(link, found.tables, pinned, mask)
  }

  Scored { tables: pinned, harm: found.harm }
}
