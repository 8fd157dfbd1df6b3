// The report and the C header, for a link that has all its numbers.
import json
import server/scenarios { CommandResult, run_command, start_command }
import ../link { Level, LinkOf }
import ../samples { parse_link }
import ./helpers { fingertip, small, with_tool }

// By hand, the harm is (10.5 / 2 + 14 / 4 + 33.5 / 4) / 32.
test "a small link's whole report" with scenarios {
  with_tool(() => {
    expect run_command("small.json --swaps 100 --worst 4") == CommandResult {
      stdout: """
        Expected harm per sample: 0.535156
        With plain binary codewords, which jump too far: 0.710938
        Largest jump from a single flip, holds left out: 10 of the 10 allowed
        Single flips: 0 corrected, 2 held, 4 felt as another level

        Encode
        level  pressure  codeword
            0         0        11
            1        10        01
            2        20        00

        Decode
        received  felt
              00     2
              01     1
              10  hold
              11     0

        Worst single flips
        sent  bit  received  felt  jump  cost
           2    0        01     1    10     3
           1    1        11     0    10     2
           2    1        10  hold     -   1.5
           0    1        01     1    10     1

        """,
    }
  })
}

test "README.md's first report" with scenarios {
  with_tool(() => {
    expect run_command("--worst 3", fingertip) == CommandResult {
      stdout: """
        Expected harm per sample: 0.032836
        With plain binary codewords, which jump too far: 0.298872
        Largest jump from a single flip, holds left out: 40 of the 40 allowed
        Single flips: 6 corrected, 6 held, 12 felt as another level

        Encode
        level  pressure  codeword
            0         0      0101
            1         5      1111
            2        15      1011
            3        30      1110
            4        60      1000
            5       100      0000

        Decode
        received  felt
            0000     5
            0001  hold
            0010     4
            0011     2
            0100  hold
            0101     0
            0110     3
            0111     1
            1000     4
            1001  hold
            1010     3
            1011     2
            1100     4
            1101     0
            1110     3
            1111     1

        Worst single flips
        sent  bit  received  felt  jump  cost
           3    0      1111     1    25     9
           5    0      0001  hold     -     9
           5    2      0100  hold     -     9

        """,
    }
  })
}

test "the example runs" with scenarios {
  with_tool(() => {
    result = run_command("--rounds 4 --swaps 100", input: fingertip)
    expect result.exit_code == 0 and result.stdout.contains("of the 40 allowed")
  })
}

test "the example's whole report, with no swaps and no flips listed" with scenarios {
  with_tool(() => {
    expect run_command("--rounds 1 --swaps 0 --worst 0", fingertip) == CommandResult {
      stdout: """
        Expected harm per sample: 0.0534474
        With plain binary codewords, which jump too far: 0.298872
        Largest jump from a single flip, holds left out: 40 of the 40 allowed
        Single flips: 3 corrected, 15 held, 6 felt as another level

        Encode
        level  pressure  codeword
            0         0      0000
            1         5      1001
            2        15      1010
            3        30      0011
            4        60      0110
            5       100      1111

        Decode
        received  felt
            0000     0
            0001     1
            0010  hold
            0011     3
            0100  hold
            0101  hold
            0110     4
            0111     4
            1000     0
            1001     1
            1010     2
            1011  hold
            1100  hold
            1101  hold
            1110  hold
            1111     5

        Worst single flips
        sent  bit  received  felt  jump  cost

        """,
    }
  })
}

// Nothing ever flips, so no tables beat the plain binary ones.
test "columns widen for long codewords, and acceptable plain ones aren't said to jump"
    with scenarios {
  with_tool(() => {
    input = small.replace("0.25, 0.125", "0, ".repeat(9) + "0").replace(`jump": 10`, `jump": 20`)
    lines = run_command("--swaps 100 --worst 1", input).stdout.lines().map(line => "{line}")
    expect lines[1] == "With plain binary codewords: 0"
    expect lines[6..8] == ["level  pressure    codeword", "    0         0  0000000000"]
    expect lines[12..14] == ["  received  felt", "0000000000     0"]
    expect lines.last_items(2)
      == ["sent  bit    received  felt  jump  cost", "   2    1  0000000000     0    20     8"]
  })
}

// Every flip is held here, so one can leave the wearer feeling 0 when 100 was sent.
test "the summary says that its largest jump leaves holds out" with scenarios {
  free_holds = parse_link(fingertip).levels.map(level => Level { ..level, hold_cost: 0.0 })
  input = json.encode(LinkOf { ..parse_link(fingertip), levels: free_holds })
  with_tool(() => {
    expect run_command("--worst 1", input) == CommandResult {
      stdout: """
        Expected harm per sample: 0.00158353
        With plain binary codewords, which jump too far: 0.284975
        Largest jump from a single flip, holds left out: 0 of the 40 allowed
        Single flips: 0 corrected, 24 held, 0 felt as another level

        Encode
        level  pressure  codeword
            0         0      1001
            1         5      0101
            2        15      1111
            3        30      1100
            4        60      0110
            5       100      1010

        Decode
        received  felt
            0000  hold
            0001  hold
            0010  hold
            0011  hold
            0100  hold
            0101     1
            0110     4
            0111  hold
            1000  hold
            1001     0
            1010     5
            1011  hold
            1100     3
            1101  hold
            1110  hold
            1111     2

        Worst single flips
        sent  bit  received  felt  jump  cost
           0    0      1000  hold     -     0

        """,
    }
  })
}

test "the same tables as a C header" with scenarios {
  with_tool(() => {
    expect run_command("small.json --swaps 100 --c-header").stdout.ends_with("""
      #define GENTLE_BITS 2
      #define GENTLE_HOLD 3

      static const uint8_t gentle_encode[3] = \{
        3, 1, 0,
      };

      static const uint8_t gentle_decode[4] = \{
        2, 1, 3, 0,
      };

      """)
  })
}

test "standard input gives the same report as a file" with scenarios {
  with_tool(() => {
    expect run_command("--swaps 100", input: small) == run_command("small.json --swaps 100")
  })
}

test "a reader that goes away ends the tool with 141" with scenarios {
  with_tool(() => {
    process = start_command("small.json --swaps 100")
    process.close_output()
    expect process.wait_for_exit(1m) == 141
  })
}
