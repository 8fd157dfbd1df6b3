import random

fn parse(text: [u8], pressures: [Pressure] = [0, 5, 20, 50]) -> Recording {
  var parser = Parser.new(pressures)
  for line in text.split('\n') { parser.add(line) }
  parser.finish()
}

fn level_of(sample: Str) -> Int { parse(sample).lines[0] else panic("it isn't blank") }

test level_of {
  "0"                            => 0
  "-0"                           => 0
  "-7.5"                         => 0
  "2.5"                          => 0
  "2.6"                          => 1
  "12.5"                         => 1
  "35"                           => 2
  "350E-1"                       => 2
  "35.5"                         => 3
  "1.2e+2"                       => 3
  " \t20\t \r"                   => 2
  "2.50000000000000000001"       => 1
  "2.49999999999999999999"       => 0
  "2.5e00000000000000000000"     => 0
  "0.25e+00000000000000000001"   => 0
  "1e999"                        => 3
  "-1e999"                       => 0
  "1e-999"                       => 0
  "1e99999999999999999999999999" => 3
  "0e99999999999999999999999999" => 0
}

test "only a JSON number is a sample, and blank lines count toward a line's number" {
  line = each(
    "12,5",
    "+1",
    ".5",
    "1.",
    "01",
    "-",
    "1e",
    "0x10",
    "1_0",
    "1 2",
    "1\r2",
    "NaN",
    "Infinity",
    "null",
    `"1"`,
    "[1]",
    "\u{c}1",
    "\u{a0}",
    "１",
  )
  expect parse("0\n5\n\n{line}\nx") fails Problem.not_a_number(4)
  expect parse([0xff]) fails Problem.not_a_number(1)
}

test "a recording needs a sample" {
  expect parse(each("", "\n", "\n \t\r\n")) fails Problem.no_samples
}

test "each take starts from level 0" {
  recorded = parse("50\n20\n \r\n\n5\n50")
  expect recorded.lines == [3, 2, none, none, 1, 3] and recorded.sample_count() == 4
  expect [0, 1, 4, 5].map(at => Int(recorded.level_before(at))) == [0, 3, 0, 1]
}

test "with one level, every sample is that level" {
  expect parse("-1\n9\n1e999", [7]).lines == [0, 0, 0]
}

test "a sample is sent as the first of the levels that are nearest" (seed: Int) {
  var rng = random.new(seed), pressures = List<Pressure>()
  count = rng.between(1, 256)
  var pressure = if rng.chance(0.5) { 0 } else { (1 << 32) - 3 * count }
  for _ in 0..count {
    pressures.push(u32(pressure))
    pressure += rng.between(1, 3)
  }

  for _ in 0..20 {
    hundredths =
      100 * Int(pressures[rng.below(count)]) + 50 * rng.between(-3, 3) + rng.between(-1, 1)
    nearest = pressures.find_min_by(other => (100 * Int(other) - hundredths).abs())
    expect parse("{hundredths}e-2", pressures).lines[0].map(level => Int(level)) == nearest
  }
}
