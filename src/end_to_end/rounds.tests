// How many rounds the search gets, and what happens if they find no tables.
import json
import random
import server/scenarios { CommandResult, run_command }
import ../samples { even_link }
import ./helpers { header_opening, no_tables_error, small, with_tool }

test "no tables are printed when the jump can't be kept" with scenarios {
  with_tool(() => {
    expect run_command("--swaps 100", input: small.replace(`jump": 10`, `jump": 9`))
      == CommandResult { exit_code: 1, stderr: no_tables_error(jump: 9, enough_bits: 3) }
  })
}

// The 42nd round is the first to find tables here.
test "the search goes on past 16 rounds, unless it's given that many" with scenarios {
  set_time_limit(120s)
  var crowded = even_link(37, [0.01; 6], 30)
  for sent in 0..37 {
    for felt in 0..37 { crowded.levels[sent].costs[felt] = F64((felt - sent).abs()) }
  }

  input = json.encode(crowded)
  with_tool(() => {
    given_up = run_command("--c-header --rounds 16", input)
    expect given_up.exit_code == 1 and given_up.stdout == ""
    expect given_up.stderr.starts_with("gentle: found no tables")
    expect run_command("--c-header", input) == CommandResult {
      stdout: header_opening + """
        #define GENTLE_BITS 6
        #define GENTLE_HOLD 37

        static const uint8_t gentle_encode[37] = \{
          63, 39, 53, 5, 37, 36, 45, 33, 43, 41, 57, 40, 9, 60, 29, 12,
          28, 24, 20, 30, 15, 46, 0, 10, 6, 48, 54, 58, 50, 34, 51, 18,
          17, 19, 27, 3, 23,
        };

        static const uint8_t gentle_decode[64] = \{
          22, 37, 37, 35, 37, 3, 24, 37, 37, 12, 23, 37, 15, 37, 37, 20,
          37, 32, 31, 33, 18, 37, 37, 36, 17, 37, 37, 34, 16, 14, 19, 37,
          37, 7, 29, 37, 5, 4, 37, 1, 11, 9, 37, 8, 37, 6, 21, 37,
          25, 37, 28, 30, 37, 2, 26, 37, 37, 10, 27, 37, 13, 37, 37, 0,
        };

        """,
    }
  })
}

test "tables from the 17th round get the dead line's pattern too" with scenarios {
  input = json.encode(even_link(12, [0.01; 4], 40))
  with_tool(() => {
    expect run_command("--swaps 12 --seed 46 --dead-line 1111 --worst 2", input) == CommandResult {
      stdout: """
        Expected harm per sample: 0.310708
        With plain binary codewords, which jump too far: 0.585368
        Largest jump from a single flip, holds left out: 40 of the 40 allowed
        Single flips: 0 corrected, 8 held, 40 felt as another level

        Encode
        level  pressure  codeword
            0         0      1111
            1        10      0011
            2        20      1011
            3        30      0111
            4        40      1101
            5        50      0001
            6        60      1001
            7        70      0101
            8        80      1100
            9        90      0000
           10       100      1000
           11       110      0100

        Decode
        received  felt
            0000     9
            0001     5
            0010  hold
            0011     1
            0100    11
            0101     7
            0110  hold
            0111     3
            1000    10
            1001     6
            1010  hold
            1011     2
            1100     8
            1101     4
            1110  hold
            1111     0

        Worst single flips
        sent  bit  received  felt  jump  cost
           0    1      1101     4    40    16
           1    1      0001     5    40    16

        """,
    }
  })
}

fn run_rounds(input: Str, options: Str, rounds: Int) -> CommandResult {
  run_command("{options} --rounds {rounds}", input)
}

// With so few swaps, these links need anything from one round to more than 256.
test "without --rounds, it answers as the fewest from 16 to 256 that find tables" (seed: u32)
    with scenarios {
  set_time_limit(120s)
  var rng = random.new(seed)
  input = json.encode(even_link(rng.between(11, 13), [0.002, 0.004, 0.01, 0.03], 40))
  options = "--swaps {rng.between(5, 30)} --seed {seed} --dead-line 0110"
  with_tool(() => {
    // More rounds never lose tables, so the fewest can be found by halving.
    var fewest = 16, enough = 256
    while fewest < enough {
      middle = (fewest + enough) / 2
      if run_rounds(input, options, middle).exit_code == 0 {
        enough = middle
      } else {
        fewest = middle + 1
      }
    }

    expect run_command(options, input) == run_rounds(input, options, fewest)
  })
}

test "the search goes on to the 256th round, and no further" with scenarios {
  (seed, needed) = each((3409, 16), (46, 17), (16209, 256), (66, 257))
  input = json.encode(even_link(12, [0.01; 4], 40))
  options = "--swaps 12 --seed {seed}"
  with_tool(() => {
    expect run_rounds(input, options, needed - 1).exit_code == 1
    expect run_rounds(input, options, needed).exit_code == 0
    expect run_command(options, input) == run_rounds(input, options, min(needed, 256))
  })
}
