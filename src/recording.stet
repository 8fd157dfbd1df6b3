// A recording of pressures, as the levels that would be sent for them.
import json
import ./link { LevelId, Pressure }

const padding = ascii_set(" \t\r")

// The level that one line of the file is sent as, or none if it's blank, which ends a take.
pub type Line = u8?

pub data Recording { lines: List<Line> }

pub const empty = Recording { lines: [] }

pub fn Recording.sample_count(self) -> Int { @lines.count(line => line is not none) }

pub spec fn samples_of(lines: [Line], level: Int) -> Int {
  lines.count(line => line is some(sent) and sent == level)
}

pub fn Recording.samples_by_level(self, level_count: Size) -> List<Size> {
  claim result.size == level_count
  claim every level, count in result { count == samples_of(@lines, level) }

  var counts = List.filled(level_count, Size(0))
  for line in @lines {
    if line is some(level) { counts[level] += 1 }
  }

  counts
}

// The level that's sent just before the line at this index. It's level 0 at the start of a take.
pub fn Recording.level_before(self, at: Size) -> LevelId {
  if at > 0 and @lines[at - 1] is some(level) { level } else { 0 }
}

pub type Problem = not_a_number(line: Int) | no_samples

pub Problem is Shown {
  fn text(self) -> LogLine {
    match self {
      :not_a_number(line) => "line {line} of the recording isn't a number"
      :no_samples => "the recording has no samples"
    }
  }
}

// Takes a file a line at a time, since an hour of it can be 100 MB.
pub type Parser {
  midpoints: List<F64>,  // between each level's pressure and the next, which floats keep exactly
  lines: List<Line> = [],
}

pub fn Parser.new(pressures: [Pressure]) -> Parser {
  Parser {
    midpoints: List.filled_by(
      pressures.size - 1,
      id => (F64(pressures[id]) + F64(pressures[id + 1])) / 2.0,
    ),
  }
}

pub fn Parser.add(edit self, line: [u8]) {
  written = line.trim_chars(padding)
  if written.is_empty() { return @lines.push(none) }
  sample = parse_number(written) else fail Problem.not_a_number(@lines.size + 1)
  @lines.push(u8(@nearest_level(sample)))
}

pub fn Parser.finish(take self) -> Recording {
  if @lines.all(line => line is none) { fail Problem.no_samples }
  Recording { lines: take @lines }
}

fn parse_number(written: [u8]) -> json.Number? { json.Number.of(try written.utf8()) }

// Of two levels that tie, it's the lighter.
fn Parser.nearest_level(self, sample: json.Number) -> LevelId {
  // A number that's too large for a float is beyond every level.
  rounded = sample.float()
    else return if sample.source.starts_with("-") { 0 } else { @midpoints.size }

  // Rounding can move a number onto a midpoint, but never past one.
  @midpoints.partition_point(
    midpoint => midpoint < rounded or (midpoint == rounded and is_above(sample, midpoint))
  )
}

// This goes by all the digits of a sample that rounds to the midpoint.
fn is_above(sample: json.Number, midpoint: F64) -> Bool {
  exact = json.Number.of(midpoint.to_fixed(1)) else panic("a midpoint is finite")
  (sample.compare(exact) else panic("a number that's near a midpoint has a small exponent")) > 0
}
