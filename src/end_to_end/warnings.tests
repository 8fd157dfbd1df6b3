// The warnings about costs that are too far apart, and about levels that have no samples.
import printf
import random
import server/scenarios { CommandResult, run_command }
import ../header
import ../report
import ../samples { parse_link }
import ../search { Effort }
import ./helpers {
  bare, bare_fingertip, cost_warning, header_opening, no_samples_warning, no_tables_error, refused,
  run_recorded, small, steep, with_tool,
}

fn steep_report(least_cost: Str) -> Text {
  """
    Expected harm per sample: 5e+07
    With plain binary codewords: 2.45e+09
    Largest jump from a single flip, holds left out: 0 of the 10 allowed
    Single flips: 0 corrected, 4 held, 0 felt as another level

    Encode
    level  pressure  codeword
        0         0        11
        1        10        00

    Decode
    received  felt
          00     1
          01  hold
          10  hold
          11     0

    Worst single flips
    sent  bit  received  felt  jump  cost
       1    0        01  hold     -     2
       1    1        10  hold     -     2
       0    0        10  hold     -  {least_cost.pad_start(4)}
       0    1        01  hold     -  {least_cost.pad_start(4)}

    """
}

test "costs that are over 1e12 times apart get a warning, and the usual report" with scenarios {
  with_tool(() => {
    expect run_command("--swaps 100", input: steep) == CommandResult { stdout: steep_report("1") }
    expect run_command("--swaps 100", input: steep.replace(`cost": 1`, `cost": 0.5`))
      == CommandResult {
        stdout: steep_report("0.5"),
        stderr: cost_warning("1e+12, in level 1", "0.5, in level 0"),
      }
  })
}

test "a level that's never sent counts toward the cost warning, and a cost of 0 doesn't"
    with scenarios {
  input = """
    \{"allowed_jump": 10, "bit_error_rates": [0.01, 0.02], "levels": [
      \{"pressure": 0, "frequency": 3, "hold_cost": 0, "costs": [0, 4]},
      \{"pressure": 10, "frequency": 0, "hold_cost": 5e15, "costs": [4, 0]}]}
    """

  with_tool(() => {
    result = run_command("--swaps 100", input)
    expect result.stderr == cost_warning("5e+15, in level 1", "4, in level 0")
    expect result.exit_code == 0 and result.stdout.starts_with("Expected harm per sample: 0.0008\n")
  })
}

test "costs that are all 0 get no warning" with scenarios {
  input = """
    \{"allowed_jump": 0, "bit_error_rates": [0.01], "levels": [
      \{"pressure": 0, "frequency": 1, "hold_cost": 0, "costs": [0]}]}
    """

  with_tool(() => {
    result = run_command("", input)
    expect result.stderr == ""
    expect result.exit_code == 0 and result.stdout.starts_with("Expected harm per sample: 0\n")
  })
}

test "a written hold_cost counts toward the cost warning, and a measured one doesn't"
    with scenarios {
  input = bare.replace("30", "2e12")
  with_tool(() => {
    measured = run_recorded(input, "5\n5\n5\n5\n")
    expect measured.stdout.contains("    1        4       0.75\n")
    expect measured.stderr == no_samples_warning(3, 4, lightest: 0)
    expect run_recorded(input.replace("2, 12]", `2, 12], "hold_cost": 0.75`), "5\n").stderr
      == cost_warning("2e+12, in level 3", "0.75, in level 1")
        + no_samples_warning(3, 4, lightest: 0)
  })
}

test "the cost warning comes before no tables are found, and not for refused input" with scenarios {
  input = """
    \{"allowed_jump": 5, "bit_error_rates": [0.01], "levels": [
      \{"pressure": 0, "frequency": 1, "hold_cost": 2, "costs": [0, 1e18]},
      \{"pressure": 10, "frequency": 1, "hold_cost": 1, "costs": [3, 0]}]}
    """

  with_tool(() => {
    expect run_command("--swaps 100", input) == CommandResult {
      exit_code: 1,
      stderr: cost_warning("1e+18, in level 0", "1, in level 1")
        + no_tables_error(jump: 5, enough_bits: 2),
    }

    expect run_command("", input: input.replace("0.01", "2"))
      == refused(`"bit_error_rates[0]": must be from 0 to 1`)
  })
}

// A cost as it's written, so that comparing two needs no floats. The digits are 0, or 100 to 999.
data Written { exponent: Int, digits: Int }

Written is Ordered

fn Written.text(self) -> Text { "{@digits}e{@exponent}" }

fn Written.printed(self) -> Text {
  printf.format_double(@text().to_float() else panic("it's a number"), 'g', 6)
}

// Returns each level's costs and then its hold's. Zeros, ties and spreads near 1e12 are common.
fn draw_costs(edit rng: random.Rng, count: Int) -> List<List<Written>> {
  exponent = rng.between(-300, 84)
  digits = rng.between(100, 998)
  List.filled_by(count, sent => List.filled_by(count + 1, felt => Written {
    exponent: exponent + [0, 0, 0, 1, 11, 12, 12, 12, 13][rng.below(9)],
    digits: if felt == sent { 0 } else { [0, digits, digits, digits + 1][rng.below(4)] },
  }))
}

fn expected_cost_warning(rows: [List<Written>]) -> Text {
  costs = rows.flat_map(row => row.filter(cost => cost.digits > 0)).sorted()
  smallest = costs.first() else return ""
  largest = costs[costs.size - 1]
  if largest <= Written { ..smallest, exponent: smallest.exponent + 12 } { return "" }

  named = [largest, smallest].map(cost => {
    "{cost.printed()}, in level {rows.find_where(row => row.has(cost)) else panic("it's in a row")}"
  })

  cost_warning(named[0], named[1])
}

test "any costs get just the cost warning that's due, and the search's tables" (seed: Int)
    with scenarios {
  var rng = random.new(seed)
  count = rng.between(1, 4)
  rows = draw_costs(edit rng, count)
  levels = List.filled_by(count, id => {
    costs = rows[id].map(cost => cost.text())
    "\{\"pressure\": {id}, \"frequency\": {rng.below(2) + Int(id == 0)}, "
      + "\"costs\": [{costs[..count].join(", ")}], \"hold_cost\": {costs[count]}}"
  })

  input =
    `{"allowed_jump": 3, "bit_error_rates": [0.01, 0.2], "levels": [` + levels.join(", ") + "]}"
  given = parse_link(input)
  found = search.run(given, Effort { rounds: 1, swaps: 10, seed: 1 }) else panic("any jump will do")
  (option, stdout) = if rng.chance(0.5) {
    ("--c-header", header.text(given, found))
  } else {
    ("--worst 3", report.text(given, found, 3))
  }

  with_tool(() => {
    expect run_command("--rounds 1 --swaps 10 {option}", input)
      == CommandResult { stdout, stderr: expected_cost_warning(rows) }
  })
}

test "a grasp in the wrong unit gets a warning, and the usual header" with scenarios {
  tenths = "0 0 0.1 0 0.4 0.6 1.4 1.6 2.8 3.3 3.1 3 5.8 6.2 9.7 10 10.4 9.9 0 0 0.1 0 "
  with_tool(() => {
    expect run_recorded(bare_fingertip, tenths.replace(" ", "\n"), "--c-header") == CommandResult {
      stdout: header_opening + """
        #define GENTLE_BITS 4
        #define GENTLE_HOLD 6

        static const uint8_t gentle_encode[6] = \{
          3, 13, 0, 4, 6, 14,
        };

        static const uint8_t gentle_decode[16] = \{
          2, 6, 6, 0, 3, 1, 4, 6, 2, 1, 6, 0, 6, 1, 5, 6,
        };

        """,
      stderr: no_samples_warning(3, 6, lightest: 3),
    }
  })
}

test "levels with no samples get no warning if frequencies are written, even as 0" with scenarios {
  with_tool(() => {
    result = run_recorded(small.replace(`frequency": 2`, `frequency": 0`), "10\n", "--swaps 100")
    expect result.exit_code == 0 and result.stderr == ""
  })
}

test "missed levels are warned of before a search that fails, and not for refused input"
    with scenarios {
  input = bare.replace(", 0.05", "")
  with_tool(() => {
    failed = run_recorded(input, "0\n50\n", "--swaps 100")
    expect failed.exit_code == 1
    expect failed.stderr.starts_with(no_samples_warning(2, 4, lightest: 1) + "gentle: found no")
    expect run_recorded(input, "0\n50\n", "--dead-line 0")
      == refused("--dead-line must be one 0 or 1 for each bit, and the link has 2")
  })
}

test "both warnings come with the usual report, and the one about costs is first" with scenarios {
  input = """
    \{"allowed_jump": 10, "bit_error_rates": [0.01, 0.02, 0.05], "levels": [
      \{"pressure": 0, "costs": [0, 2, 6, 20]},
      \{"pressure": 5, "costs": [3, 0, 2, 12], "hold_cost": 0.123456789},
      \{"pressure": 20, "costs": [9, 4, 0, 5]},
      \{"pressure": 50, "costs": [2000000000000.0, 16, 7, 0]}]}
    """

  pressures = "-1e999\n2.5\n2.50000000000000000001\n1e999\n"
  with_tool(() => {
    expect run_recorded(input, pressures, "--worst 1") == CommandResult {
      stdout: """
        Expected harm per sample: 9.5e+07
        With plain binary codewords, which jump too far: 9.5e+07
        Largest jump from a single flip, holds left out: 0 of the 10 allowed
        Single flips: 0 corrected, 12 held, 0 felt as another level
        Replayed harm per sample: 3.0645e+09
        Samples expected beyond the allowed jump: 0.0804195 of 4
        Furthest from a single flip, holds included: 45, on line 4

        Recording
        level  samples    hold_cost
            0        2            0
            1        1  0.123456789
            2        0            9
            3        1           16

        Encode
        level  pressure  codeword
            0         0       000
            1         5       110
            2        20       101
            3        50       011

        Decode
        received  felt
             000     0
             001  hold
             010  hold
             011     3
             100  hold
             101     2
             110     1
             111  hold

        Worst single flips
        sent  bit  received  felt  jump  cost
           3    0       010  hold     -    16

        """,
      stderr: cost_warning("2e+12, in level 3", "0.123457, in level 1")
        + no_samples_warning(1, 4, lightest: 2),
    }
  })
}
