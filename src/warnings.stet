// What a team is told before the search, about input that's allowed but may not be what it meant.
import ./inputs { Input, is_consistent }
import ./link { Link }
import ./measure
import ./report
import ./spread { Spread, is_too_wide }

// Whether harm to some level counts for nothing, though the team never wrote a frequency for it.
pub spec fn ignores_a_level(input: Input) -> Bool {
  any id, level in input.link.levels {
    level.frequency == 0.0
      and input.written.levels.get(id) is some(written)
      and written.frequency is none
  }
}

pub spec fn count_due(input: Input) -> Int {
  Int(is_too_wide(input.written)) + Int(ignores_a_level(input))
}

// Returns the warnings in the order that they're given.
pub fn list(input: Input) -> List<Text> {
  proved require is_consistent(input)
  claim result.size == count_due(input)
  claim huge_cost called == is_too_wide(input.written)
  claim no_samples called == ignores_a_level(input)

  var texts = List<Text>()
  if spread.too_wide(input.written) is some(wide) { texts.push(huge_cost(wide)) }
  if input.recorded is some(samples) {
    missed = measure.missed_levels(input.written, samples)
    if not missed.is_empty() { texts.push(no_samples(input.link, missed)) }
  }

  texts
}

fn huge_cost(wide: Spread) -> Text {
  "the largest cost ({report.number(wide.largest.amount)}, in level {wide.largest.level}) "
    + "is over 1e12 times the smallest "
    + "({report.number(wide.smallest.amount)}, in level {wide.smallest.level}), "
    + "so the search may miss better tables. "
    + "For a sensation that's never wanted, give about a million times the usual cost"
}

fn no_samples(given: Link, missed: [Int]) -> Text {
  "the recording has no samples for {missed.size} of the {given.levels.size} levels, "
    + "starting with level {missed[0]}, so their harm is ignored. "
    + "Check its unit, or write in the frequencies"
}
