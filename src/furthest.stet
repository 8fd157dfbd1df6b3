// How far out a single flipped bit can leave the wearer, anywhere in a recording.
import ./link { Link }
import ./recording { Recording }
import ./tables { Tables }

pub data Furthest { distance: Int, line: Int }

// Returns the greatest distance between what's sent and felt, and the earliest line that reaches
// it. Undamaged samples are felt exactly, so a hold keeps the level that was sent before, and the
// next sample puts things right.
pub fn find(link: Link, tables: Tables, recorded: Recording) -> Furthest {
  var found: Furthest? = none
  for at, line in recorded.lines {
    sent = line else continue
    before = recorded.level_before(at)
    for bit in 0..link.bits() {
      distance = match tables.decode[tables.encode[sent] ^ (1 << bit)] {
        :feel(felt) => link.jump(sent, felt)
        :hold => link.jump(sent, before)
      }

      if found is some(earlier) and earlier.distance >= distance { continue }
      found = Furthest { distance, line: at + 1 }
    }
  }

  found else panic("a recording has a sample")
}
