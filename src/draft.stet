// A link as the team wrote it. With a recording, it may leave out the numbers that can be measured.
import json
import ./link { Amount, Link, LinkOf }

pub type Draft = LinkOf<Amount?>
  where every level in it.levels {
    (level.frequency is none) == (it.levels[0].frequency is none)
  }, "frequency must be given for all levels or for none",
    it.levels.any(level => level.frequency != 0.0), "some level's frequency must be above 0"

// Only a link that has a recording to be measured by may leave numbers out.
pub fn parse(input: [u8], has_recording: Bool) -> Draft {
  claim if succeeds { has_recording or leaves_nothing_out(result) }

  written = json.decode_strict<Draft>(input) catch e {
    if not has_recording { refuse_missing_numbers(input) }
    fail e
  }

  if has_recording or written.is_complete() { return written }
  refuse_missing_numbers(input)
  panic("a number is missing")
}

// Reads wrong input again with every number required. So a missing one is named as any other field
// is, and only if it's the first fault in the text.
fn refuse_missing_numbers(input: [u8]) { _ = json.decode_strict<LinkOf<Amount>>(input) }

fn Draft.is_complete(self) -> Bool {
  @levels.all(level => level.frequency is not none and level.hold_cost is not none)
}

// Whether the link has every number that was written, just as it was written.
pub spec fn is_kept_in(written: Draft, link: Link) -> Bool {
  link.allowed_jump == written.allowed_jump
    and identical(link.bit_error_rates, written.bit_error_rates)
    and link.levels.size == written.levels.size
    and every id, level in written.levels {
      kept = link.levels[id]
      kept.pressure == level.pressure
        and identical(kept.costs, level.costs)
        and (if level.frequency is some(frequency) { identical(kept.frequency, frequency) })
        and (if level.hold_cost is some(hold_cost) { identical(kept.hold_cost, hold_cost) })
    }
}

pub spec fn leaves_nothing_out(written: Draft) -> Bool {
  every level in written.levels { level.frequency is not none and level.hold_cost is not none }
}
