// Measuring a link by --recording, and replaying that through the tables.
import json
import random
import server/scenarios { CommandResult, run_command }
import ../draft
import ../link { Link, LinkOf }
import ../measure
import ../recording { Recording }
import ../samples { any_link, any_recording, parse_link }
import ./helpers {
  bare, bare_fingertip, grasp, header_opening, no_samples_warning, run_recorded, with_tool,
}

const two_takes = "\r\n-0.4\r\n2.5\r\n 2.6\t\r\n1.2e2\r\n\r\n\r\n35.5\r\n12.5"

test "a grasp's whole report" with scenarios {
  with_tool(() => {
    expect run_recorded(bare_fingertip, grasp, "--worst 3") == CommandResult {
      stdout: """
        Expected harm per sample: 0.0382728
        With plain binary codewords, which jump too far: 0.372375
        Largest jump from a single flip, holds left out: 40 of the 40 allowed
        Single flips: 5 corrected, 12 held, 7 felt as another level
        Replayed harm per sample: 0.0389011
        Samples expected beyond the allowed jump: 0.00374811 of 22
        Furthest from a single flip, holds included: 100, on line 19

        Recording
        level  samples  hold_cost
            0        8        7.5
            1        2        1.5
            2        2          1
            3        4        0.5
            4        2          2
            5        4        1.5

        Encode
        level  pressure  codeword
            0         0      0110
            1         5      0100
            2        15      1000
            3        30      1101
            4        60      0001
            5       100      1011

        Decode
        received  felt
            0000  hold
            0001     4
            0010     0
            0011     5
            0100     1
            0101     3
            0110     0
            0111  hold
            1000     2
            1001  hold
            1010  hold
            1011     5
            1100     2
            1101     3
            1110     0
            1111  hold

        Worst single flips
        sent  bit  received  felt  jump  cost
           0    0      0111  hold     -   7.5
           4    2      0101     3    30     4
           1    0      0101     3    25     4

        """,
    }
  })
}

test "a grasp's header has nothing added" with scenarios {
  with_tool(() => {
    expect run_recorded(bare_fingertip, grasp, "--c-header") == CommandResult {
      stdout: header_opening + """
        #define GENTLE_BITS 4
        #define GENTLE_HOLD 6

        static const uint8_t gentle_encode[6] = \{
          6, 4, 8, 13, 1, 11,
        };

        static const uint8_t gentle_decode[16] = \{
          6, 4, 0, 5, 1, 3, 0, 6, 2, 6, 6, 5, 2, 3, 0, 6,
        };

        """,
    }
  })
}

test "takes, ties and a level with no samples, in a whole report" with scenarios {
  with_tool(() => {
    expect run_recorded(bare, two_takes, "--worst 2") == CommandResult {
      stdout: """
        Expected harm per sample: 0.79198
        With plain binary codewords, which jump too far: 0.267067
        Largest jump from a single flip, holds left out: 0 of the 10 allowed
        Single flips: 0 corrected, 12 held, 0 felt as another level
        Replayed harm per sample: 0.796761
        Samples expected beyond the allowed jump: 0.230124 of 6
        Furthest from a single flip, holds included: 50, on line 8

        Recording
        level  samples  hold_cost
            0        2          0
            1        2        7.5
            2        0          9
            3        2         23

        Encode
        level  pressure  codeword
            0         0       000
            1         5       110
            2        20       101
            3        50       011

        Decode
        received  felt
             000     0
             001  hold
             010  hold
             011     3
             100  hold
             101     2
             110     1
             111  hold

        Worst single flips
        sent  bit  received  felt  jump  cost
           3    0       010  hold     -    23
           3    1       001  hold     -    23

        """,
      stderr: no_samples_warning(1, 4, lightest: 2),
    }
  })
}

test "written numbers are used as written, and the replay goes by the samples" with scenarios {
  input = """
    \{"allowed_jump": 0, "bit_error_rates": [0.1, 0.2], "levels": [
      \{"pressure": 0, "costs": [0, 4], "frequency": 3},
      \{"pressure": 30, "costs": [10, 0], "frequency": 1, "hold_cost": 2}]}
    """

  with_tool(() => {
    expect run_recorded(input, "30\n30\n30\n0\n") == CommandResult {
      stdout: """
        Expected harm per sample: 1.02
        With plain binary codewords, which jump too far: 0.55
        Largest jump from a single flip, holds left out: 0 of the 0 allowed
        Single flips: 0 corrected, 4 held, 0 felt as another level
        Replayed harm per sample: 1.31085
        Samples expected beyond the allowed jump: 0.685455 of 4
        Furthest from a single flip, holds included: 30, on line 1

        Recording
        level  samples  hold_cost
            0        1          4
            1        3          2

        Encode
        level  pressure  codeword
            0         0        11
            1        30        00

        Decode
        received  felt
              00     1
              01  hold
              10  hold
              11     0

        Worst single flips
        sent  bit  received  felt  jump  cost
           0    0        10  hold     -     4
           0    1        01  hold     -     4
           1    0        01  hold     -     2
           1    1        10  hold     -     2

        """,
    }
  })
}

test "the furthest flip may be on a bit that never flips" with scenarios {
  input = """
    \{"allowed_jump": 0, "bit_error_rates": [0, 0], "levels": [
      \{"pressure": 0, "costs": [0, 4], "frequency": 1, "hold_cost": 1},
      \{"pressure": 30, "costs": [10, 0], "frequency": 1, "hold_cost": 1}]}
    """

  with_tool(() => {
    expect run_recorded(input, "0\n0\n30\n0\n", "--worst 1") == CommandResult {
      stdout: """
        Expected harm per sample: 0
        With plain binary codewords, which jump too far: 0
        Largest jump from a single flip, holds left out: 0 of the 0 allowed
        Single flips: 0 corrected, 4 held, 0 felt as another level
        Replayed harm per sample: 0
        Samples expected beyond the allowed jump: 0 of 4
        Furthest from a single flip, holds included: 30, on line 3

        Recording
        level  samples  hold_cost
            0        3          1
            1        1          1

        Encode
        level  pressure  codeword
            0         0        00
            1        30        11

        Decode
        received  felt
              00     0
              01  hold
              10  hold
              11     1

        Worst single flips
        sent  bit  received  felt  jump  cost
           0    0        01  hold     -     1

        """,
    }
  })
}

test "a recording may begin with a byte-order mark" with scenarios {
  with_tool(() => {
    expect run_recorded(bare, "\u{feff}50\n5\n") == run_recorded(bare, "50\n5\n")
  })
}

test "a recording gives the tables and the figures of its measured numbers" with scenarios {
  written_in = bare
    .replace("20]", `20], "frequency": 2, "hold_cost": 0`)
    .replace("12]", `12], "frequency": 2, "hold_cost": 7.5`)
    .replace(" 5]", ` 5], "frequency": 0, "hold_cost": 9`)
    .replace(" 0]", ` 0], "frequency": 2, "hold_cost": 23`)

  with_tool(() => {
    expect run_recorded(bare, two_takes, "--c-header") == CommandResult {
      ..run_command("--c-header", written_in),
      stderr: no_samples_warning(1, 4, lightest: 2),
    }

    usual = run_command("", written_in).stdout
    report = run_recorded(bare, two_takes).stdout
    expect report.cut_text("Replayed").0 + "\n" == usual.cut_text("Encode").0
    expect report.cut_text("Encode").1 == usual.cut_text("Encode").1
  })
}

// The average of 0.3, 0 and 0 is just below 0.1 in floats, which is enough to break a tie.
test "writing in a report's numbers gives the recording's codewords" with scenarios {
  input = """
    \{"allowed_jump": 20, "bit_error_rates": [0.01, 0.01], "levels": [
      \{"pressure": 0, "costs": [0, 0.3, 0.6]},
      \{"pressure": 10, "costs": [0.3, 0, 0.3]},
      \{"pressure": 20, "costs": [0.6, 0.3, 0]}]}
    """

  written_in = input
    .replace("0.6]", `0.6], "frequency": 1, "hold_cost": 0`)
    .replace("0.3]", `0.3], "frequency": 3, "hold_cost": 0.09999999999999999`)
    .replace(" 0]", ` 0], "frequency": 0, "hold_cost": 0.6`)

  summary = """
    Expected harm per sample: 0.004485
    With plain binary codewords: 0.004485
    Largest jump from a single flip, holds left out: 20 of the 20 allowed
    Single flips: 0 corrected, 2 held, 4 felt as another level

    """

  replayed = """
    Replayed harm per sample: 0.00450727
    Samples expected beyond the allowed jump: 0 of 4
    Furthest from a single flip, holds included: 20, on line 1

    Recording
    level  samples            hold_cost
        0        1                    0
        1        3  0.09999999999999999
        2        0                  0.6

    """

  rest = """

    Encode
    level  pressure  codeword
        0         0        11
        1        10        00
        2        20        01

    Decode
    received  felt
          00     1
          01     2
          10  hold
          11     0

    Worst single flips
    sent  bit  received  felt  jump  cost
       0    1        01     2    20   0.6

    """

  with_tool(() => {
    expect run_command("--worst 1", written_in) == CommandResult { stdout: summary + rest }
    expect run_recorded(input, "0\n10\n10\n10\n", "--worst 1") == CommandResult {
      stdout: summary + replayed + rest,
      stderr: no_samples_warning(1, 3, lightest: 2),
    }
  })
}

// Each level's text lacks its braces, so that a test can add fields to it.
fn link_text(given: Link, levels: [Text]) -> Text {
  "\{\"allowed_jump\": {given.allowed_jump}, \"bit_error_rates\": {given.bit_error_rates}, "
    + "\"levels\": [{levels.map(fields => "\{{fields}}").join(", ")}]}"
}

fn bare_levels(given: Link) -> List<Text> {
  given.levels.map(level => "\"pressure\": {level.pressure}, \"costs\": {json.encode(level.costs)}")
}

fn recording_text(given: Link, recorded: Recording) -> Text {
  recorded.lines
    .map(line => if line is some(sent) { "{given.levels[sent].pressure}\n" } else { "\n" })
    .join("")
}

// Most rounding leaves the tables alone, so this compares the very numbers that the search is
// given.
test "any report's numbers, written in, give the link that was measured" (seed: Int)
    with scenarios {
  var rng = random.new(seed)
  var given = LinkOf { ..any_link(edit rng, 3), allowed_jump: 100 }
  unit = [0.1, 1.0, 1e15, 1e98, 5e-324, rng.float().ldexp(rng.between(-1070, 320))][rng.below(6)]
  for sent in 0..given.levels.size {
    for felt in 0..given.levels.size { given.levels[sent].costs[felt] *= unit }
  }

  recorded = any_recording(edit rng, given, 40)
  levels = bare_levels(given)
  input = link_text(given, levels)
  options = "--rounds 1 --swaps 10"
  with_tool(() => {
    report = run_recorded(input, recording_text(given, recorded), options).stdout
    rows = (report.cut_text("hold_cost\n").1 else panic("any jump will do")).lines()
    written_in = link_text(given, List.filled_by(levels.size, id => {
      cells = rows[id].words().list()
      "{levels[id]}, \"frequency\": {cells[1]}, \"hold_cost\": {cells[2]}"
    }))

    expect parse_link(written_in)
      == measure.fill_in(draft.parse(input, has_recording: true), recorded)
    expect run_command(options, written_in).stdout.cut_text("Encode").1
      == report.cut_text("Encode").1
  })
}
