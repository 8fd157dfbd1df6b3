// Making a dead line's pattern level 0's codeword, by --dead-line.
import server/scenarios { CommandResult, run_command }
import ./helpers { fingertip, header_opening, refused, run_recorded, steep, with_tool }

test "README.md's dead line" with scenarios {
  with_tool(() => {
    expect run_command("--dead-line 0000", fingertip).stdout.contains("""
      Encode
      level  pressure  codeword
          0         0      0000
          1         5      1010
          2        15      1110
          3        30      1011
          4        60      1101
          5       100      0101

      Decode
      received  felt
          0000     0

      """)
  })
}

test "a dead line's pattern is read with bit 0 on the right" with scenarios {
  input = """
    \{"allowed_jump": 50, "bit_error_rates": [0.01, 0.02, 0.05], "levels": [
      \{"pressure": 0, "frequency": 7, "hold_cost": 0.5, "costs": [0, 4]},
      \{"pressure": 50, "frequency": 3, "hold_cost": 1, "costs": [9, 0]}]}
    """

  with_tool(() => {
    expect run_command("--dead-line 110", input) == CommandResult {
      stdout: """
        Expected harm per sample: 0.00924
        With plain binary codewords: 0.055
        Largest jump from a single flip, holds left out: 0 of the 50 allowed
        Single flips: 6 corrected, 0 held, 0 felt as another level

        Encode
        level  pressure  codeword
            0         0       110
            1        50       001

        Decode
        received  felt
             000     1
             001     1
             010     0
             011     1
             100     0
             101     1
             110     0
             111     0

        Worst single flips
        sent  bit  received  felt  jump  cost

        """,
    }
  })
}

test "a dead line of zeros is felt as level 0" with scenarios {
  input = """
    \{"allowed_jump": 90, "bit_error_rates": [0.002, 0.004, 0.01, 0.03], "levels": [
      \{"pressure": 0, "frequency": 50, "hold_cost": 0.7, "costs": [0, 2, 9, 31]},
      \{"pressure": 10, "frequency": 25, "hold_cost": 1.1, "costs": [3, 0, 4, 17]},
      \{"pressure": 40, "frequency": 15, "hold_cost": 2.3, "costs": [13, 5, 0, 6]},
      \{"pressure": 90, "frequency": 10, "hold_cost": 5, "costs": [47, 23, 7, 0]}]}
    """

  with_tool(() => {
    expect run_command("--dead-line 0000 --worst 3", input) == CommandResult {
      stdout: """
        Expected harm per sample: 0.0105345
        With plain binary codewords: 0.0587448
        Largest jump from a single flip, holds left out: 30 of the 90 allowed
        Single flips: 9 corrected, 6 held, 1 felt as another level

        Encode
        level  pressure  codeword
            0         0      0000
            1        10      1110
            2        40      1101
            3        90      0011

        Decode
        received  felt
            0000     0
            0001  hold
            0010  hold
            0011     3
            0100     0
            0101     2
            0110     1
            0111     3
            1000     0
            1001     2
            1010     1
            1011     3
            1100     1
            1101     2
            1110     1
            1111  hold

        Worst single flips
        sent  bit  received  felt  jump  cost
           2    0      1100     1    30     5
           3    0      0010  hold     -     5
           3    1      0001  hold     -     5

        """,
    }
  })
}

const three_levels = """
  \{"allowed_jump": 100, "bit_error_rates": [0.01, 0.03, 0.08], "levels": [
    \{"pressure": 0, "frequency": 60, "hold_cost": 0.5, "costs": [0, 2, 20]},
    \{"pressure": 30, "frequency": 30, "hold_cost": 1, "costs": [3, 0, 5]},
    \{"pressure": 100, "frequency": 10, "hold_cost": 4, "costs": [40, 7, 0]}]}
  """

test "a dead line of ones is felt as level 0" with scenarios {
  with_tool(() => {
    expect run_command("--dead-line 111", three_levels) == CommandResult {
      stdout: """
        Expected harm per sample: 0.0928636
        With plain binary codewords: 0.50338
        Largest jump from a single flip, holds left out: 70 of the 100 allowed
        Single flips: 3 corrected, 3 held, 3 felt as another level

        Encode
        level  pressure  codeword
            0         0       111
            1        30       110
            2       100       000

        Decode
        received  felt
             000     2
             001  hold
             010     1
             011     0
             100  hold
             101     0
             110     1
             111     0

        Worst single flips
        sent  bit  received  felt  jump  cost
           2    1       010     1    70     7
           2    0       001  hold     -     4
           2    2       100  hold     -     4
           1    0       111     0    30     3
           0    0       110     1    30     2
           1    1       100  hold     -     1

        """,
    }
  })
}

test "the header has the dead line's pattern too" with scenarios {
  with_tool(() => {
    expect run_command("--dead-line 001 --c-header", three_levels) == CommandResult {
      stdout: header_opening + """
        #define GENTLE_BITS 3
        #define GENTLE_HOLD 3

        static const uint8_t gentle_encode[3] = \{
          1, 0, 6,
        };

        static const uint8_t gentle_decode[8] = \{
          1, 0, 3, 0, 1, 0, 2, 3,
        };

        """,
    }
  })
}

test "a pattern of nine bits widens the header's codewords" with scenarios {
  input = """
    \{"allowed_jump": 0, "bit_error_rates": [0.01, 0.02, 0.03, 0.04, 0.05, 0.06, 0.07, 0.08, 0.09],
      "levels": [
      \{"pressure": 0, "frequency": 3, "hold_cost": 0.5, "costs": [0, 4]},
      \{"pressure": 50, "frequency": 1, "hold_cost": 1, "costs": [9, 0]}]}
    """

  with_tool(() => {
    expect run_command("--swaps 1000 --dead-line 100000000 --c-header", input) == CommandResult {
      stdout: header_opening + """
        #define GENTLE_BITS 9
        #define GENTLE_HOLD 2

        static const uint16_t gentle_encode[2] = \{
          256, 255,
        };

        static const uint8_t gentle_decode[512] = \{
          0, 0, 0, 0, 0, 0, 0, 2, 0, 0, 0, 2, 0, 2, 0, 1,
          0, 0, 0, 2, 0, 2, 0, 1, 0, 0, 0, 1, 0, 1, 1, 1,
          0, 0, 0, 2, 0, 0, 0, 1, 0, 0, 0, 1, 0, 1, 1, 1,
          0, 0, 0, 1, 0, 1, 1, 1, 0, 1, 2, 1, 2, 1, 1, 1,
          0, 0, 0, 2, 0, 0, 0, 1, 0, 0, 0, 1, 0, 1, 1, 1,
          0, 0, 0, 1, 0, 1, 2, 1, 0, 1, 2, 1, 2, 1, 1, 1,
          0, 0, 0, 1, 0, 1, 2, 1, 0, 1, 2, 1, 2, 1, 1, 1,
          0, 2, 2, 1, 2, 1, 1, 1, 2, 1, 1, 1, 1, 1, 1, 1,
          0, 0, 0, 0, 0, 0, 0, 1, 0, 0, 0, 1, 0, 1, 1, 1,
          0, 0, 0, 1, 0, 1, 2, 1, 0, 1, 2, 1, 2, 1, 1, 1,
          0, 0, 0, 1, 0, 1, 2, 1, 0, 1, 2, 1, 2, 1, 1, 1,
          0, 2, 2, 1, 2, 1, 1, 1, 2, 1, 1, 1, 1, 1, 1, 1,
          0, 0, 0, 1, 0, 1, 2, 1, 0, 2, 2, 1, 2, 1, 1, 1,
          0, 2, 2, 1, 2, 1, 1, 1, 2, 1, 1, 1, 1, 1, 1, 1,
          0, 2, 2, 1, 2, 1, 1, 1, 2, 1, 1, 1, 1, 1, 1, 1,
          0, 1, 1, 1, 1, 1, 1, 1, 1, 1, 1, 1, 1, 1, 1, 1,
          0, 0, 0, 0, 0, 0, 0, 0, 0, 0, 0, 0, 0, 0, 0, 2,
          0, 0, 0, 0, 0, 0, 0, 2, 0, 0, 0, 2, 0, 2, 2, 1,
          0, 0, 0, 0, 0, 0, 0, 2, 0, 0, 0, 2, 0, 2, 2, 1,
          0, 0, 0, 2, 0, 2, 0, 1, 0, 2, 0, 1, 0, 1, 1, 1,
          0, 0, 0, 0, 0, 0, 0, 2, 0, 0, 0, 2, 0, 2, 0, 1,
          0, 0, 0, 2, 0, 2, 0, 1, 0, 2, 0, 1, 0, 1, 1, 1,
          0, 0, 0, 2, 0, 2, 0, 1, 0, 0, 0, 1, 0, 1, 1, 1,
          0, 0, 0, 1, 0, 1, 1, 1, 0, 1, 1, 1, 2, 1, 1, 1,
          0, 0, 0, 0, 0, 0, 0, 2, 0, 0, 0, 2, 0, 2, 0, 1,
          0, 0, 0, 2, 0, 2, 0, 1, 0, 0, 0, 1, 0, 1, 1, 1,
          0, 0, 0, 2, 0, 2, 0, 1, 0, 0, 0, 1, 0, 1, 1, 1,
          0, 0, 0, 1, 0, 1, 1, 1, 0, 1, 2, 1, 2, 1, 1, 1,
          0, 0, 0, 2, 0, 0, 0, 1, 0, 0, 0, 1, 0, 1, 1, 1,
          0, 0, 0, 1, 0, 1, 1, 1, 0, 1, 2, 1, 2, 1, 1, 1,
          0, 0, 0, 1, 0, 1, 2, 1, 0, 1, 2, 1, 2, 1, 1, 1,
          0, 1, 2, 1, 2, 1, 1, 1, 2, 1, 1, 1, 1, 1, 1, 1,
        };

        """,
    }
  })
}

test "a recording is replayed through the tables with the dead line's pattern" with scenarios {
  input = """
    \{"allowed_jump": 100, "bit_error_rates": [0.01, 0.03, 0.08], "levels": [
      \{"pressure": 0, "costs": [0, 2, 20]},
      \{"pressure": 30, "costs": [3, 0, 5]},
      \{"pressure": 100, "costs": [40, 7, 0]}]}
    """

  pressures = "0\n0\n1\n0\n28\n33\n31\n97\n100\n104\n99\n30\n2\n0\n\n0\n0\n0\n26\n30\n0\n"
  with_tool(() => {
    expect run_recorded(input, pressures, "--dead-line 001") == CommandResult {
      stdout: """
        Expected harm per sample: 0.100524
        With plain binary codewords: 0.564697
        Largest jump from a single flip, holds left out: 70 of the 100 allowed
        Single flips: 4 corrected, 1 held, 4 felt as another level
        Replayed harm per sample: 0.100997
        Samples expected beyond the allowed jump: 0 of 20
        Furthest from a single flip, holds included: 70, on line 5

        Recording
        level  samples           hold_cost
            0       10                 0.4
            1        6  1.8333333333333333
            2        4                1.75

        Encode
        level  pressure  codeword
            0         0       001
            1        30       011
            2       100       110

        Decode
        received  felt
             000  hold
             001     0
             010     2
             011     1
             100     2
             101     0
             110     2
             111     1

        Worst single flips
        sent  bit  received  felt  jump  cost
           2    0       111     1    70     7
           1    0       010     2    70     5
           1    1       001     0    30     3
           0    1       011     1    30     2
           0    0       000  hold     -   0.4

        """,
    }
  })
}

test "a dead line changes neither the cost warning nor a search that finds nothing" with scenarios {
  input = steep.replace("0.01, 0.02", "0.01").replace(`jump": 10`, `jump": 9`).replace("e12", "e18")
  with_tool(() => {
    usual = run_command("--swaps 100", input)
    expect usual.exit_code == 1 and usual.stderr.starts_with("gentle: warning")
    expect run_command("--swaps 100 --dead-line 1", input) == usual
  })
}

// On paper this harm is 0.1326875, so the order that it's added up in decides its sixth digit.
test "rounding can't make a dead line's tables cost more than plain binary ones" with scenarios {
  input = """
    \{"allowed_jump": 100, "bit_error_rates": [0.03, 0.005], "levels": [
      \{"pressure": 0, "frequency": 1, "hold_cost": 5, "costs": [0, 2, 8, 27]},
      \{"pressure": 10, "frequency": 1, "hold_cost": 0.5, "costs": [1, 0, 4, 6]},
      \{"pressure": 20, "frequency": 1, "hold_cost": 0.5, "costs": [12, 8, 0, 1]},
      \{"pressure": 30, "frequency": 1, "hold_cost": 2, "costs": [12, 8, 8, 0]}]}
    """

  with_tool(() => {
    for pattern in ["00", "01", "10", "11"] {
      expect run_command("--swaps 100 --dead-line {pattern}", input).stdout
        .starts_with("Expected harm per sample: 0.132687\nWith plain binary codewords: 0.132687\n")
    }
  })
}

test "a wrong pattern is refused before any warning or search" with scenarios {
  message = "--dead-line must be one 0 or 1 for each bit, and the link has 3"
  endless = "--swaps {u32.max_value()}"
  with_tool(() => {
    for input in ["{three_levels}", three_levels.replace("40", "1e18")] {
      for rest in [" 00", " 0000", " 012 --c-header", " -01", "="] {
        expect run_command("{endless} --dead-line{rest}", input) == refused(message)
      }
    }
  })
}
