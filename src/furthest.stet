// How far out a single flipped bit can leave the wearer, anywhere in a recording.
import ./link { Link }
import ./recording { Recording }
import ./tables { Tables, decodes_exactly, is_complete }

pub data Furthest { distance: Int, line: Int }

spec fn level_on(recorded: Recording, line: Int) -> Int? {
  if recorded.lines.get(line - 1) is some(some(level)) { Int(level) } else { none }
}

// The level that's felt on a line, if the bits in `mask` flip on line `damaged` and no others do.
spec fn felt_on(tables: Tables, recorded: Recording, damaged: Int, mask: Int, line: Int) -> Int {
  decreases line

  sent = level_on(recorded, line) else return 0
  word = tables.encode.get(sent) else return 0
  match tables.decode.get(if line == damaged { word ^ mask } else { word }) {
    some(:feel(felt)) => felt
    else => felt_on(tables, recorded, damaged, mask, line - 1)
  }
}

// How far out the wearer then is on that line. It's 0 on a blank one.
spec fn distance_on(
  link: Link,
  tables: Tables,
  recorded: Recording,
  damaged: Int,
  mask: Int,
  line: Int,
) -> Int {
  sent = level_on(recorded, line) else return 0
  meant = link.levels.get(sent) else return 0
  felt = link.levels.get(felt_on(tables, recorded, damaged, mask, line)) else return 0
  max(felt.pressure, meant.pressure) - min(felt.pressure, meant.pressure)
}

// Returns the greatest distance between what's sent and felt, and the earliest line that reaches
// it. Undamaged samples are felt exactly, so a hold keeps the level that was sent before, and the
// next sample puts things right.
pub fn find(link: Link, tables: Tables, recorded: Recording) -> Furthest {
  proved require is_complete(link, tables) and decodes_exactly(tables)
  require every line in recorded.lines {
    if line is some(level) { level < link.levels.size }
  }

  // No flip leaves the wearer further out, on its own line or on any other.
  claim every damaged in 1..=recorded.lines.size {
    every bit in 0..link.bit_error_rates.size {
      every line in 1..=recorded.lines.size {
        distance_on(link, tables, recorded, damaged, 1 << bit, line) <= result.distance
      }
    }
  }

  // A flip of the named sample reaches it, and no flip of an earlier one does.
  claim level_on(recorded, result.line) is not none and any bit in 0..link.bit_error_rates.size {
    distance_on(link, tables, recorded, result.line, 1 << bit, result.line) == result.distance
  }

  claim every line in 1..result.line {
    every bit in 0..link.bit_error_rates.size {
      if level_on(recorded, line) is not none {
        distance_on(link, tables, recorded, line, 1 << bit, line) < result.distance
      }
    }
  }

  var found: Furthest? = none
  for at, line in recorded.lines {
    invariant if found is some(best) {
      best.line <= at
        and level_on(recorded, best.line) is not none
        and best.distance >= 0
        and any bit in 0..link.bit_error_rates.size {
          distance_on(link, tables, recorded, best.line, 1 << bit, best.line) == best.distance
        }
    }

    invariant every done in 1..=at {
      every bit in 0..link.bit_error_rates.size {
        if level_on(recorded, done) is not none {
          found is some(best)
            and distance_on(link, tables, recorded, done, 1 << bit, done) + Int(done < best.line)
              <= best.distance
        }
      }
    }

    if line is none { continue }
    distance = furthest_at(link, tables, recorded, at)
    if found is some(earlier) and earlier.distance >= distance { continue }
    found = Furthest { distance, line: at + 1 }
  }

  found else panic("a recording has a sample")
}

// Returns the furthest out that one flip of the sample at this index leaves the wearer.
fn furthest_at(link: Link, tables: Tables, recorded: Recording, at: Size) -> Int {
  proved require is_complete(link, tables) and decodes_exactly(tables)
  claim result >= 0
  claim every bit in 0..link.bit_error_rates.size {
    distance_on(link, tables, recorded, at + 1, 1 << bit, at + 1) <= result
  }

  claim any bit in 0..link.bit_error_rates.size {
    distance_on(link, tables, recorded, at + 1, 1 << bit, at + 1) == result
  }

  sent = recorded.lines[at] else panic("the line has a sample")
  held = link.jump(sent, recorded.level_before(at))
  var most = 0
  for bit in 0..link.bits() {
    invariant (bit == 0 and most == 0) or any done in 0..bit {
      distance_on(link, tables, recorded, at + 1, 1 << done, at + 1) == most
    }

    distance = match tables.decode[tables.encode[sent] ^ (1 << bit)] {
      :feel(felt) => link.jump(sent, felt)
      :hold => held
    }

    prove felt_on(tables, recorded, at + 1, 1 << bit, at) == recorded.level_before(at)
    prove distance == distance_on(link, tables, recorded, at + 1, 1 << bit, at + 1)
    most = max(most, distance)
  }

  most
}
