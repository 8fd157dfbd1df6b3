// These tests run the real main on a simulated machine.
import json
import random
import server/scenarios { CommandResult, run_command, start_command, write_file }
import ./end_to_end/helpers {
  bare, bare_fingertip, fingertip, grasp, header_opening, no_tables_error, refused, run_recorded,
  small, with_tool,
}
import ./samples { even_link }

// By hand, the harm is (10.5 / 2 + 14 / 4 + 33.5 / 4) / 32.
test "a small link's whole report" with scenarios {
  with_tool(() => {
    expect run_command("small.json --swaps 100 --worst 4") == CommandResult {
      stdout: """
        Expected harm per sample: 0.535156
        With plain binary codewords, which jump too far: 0.710938
        Largest jump from a single flip, holds left out: 10 of the 10 allowed
        Single flips: 0 corrected, 2 held, 4 felt as another level

        Encode
        level  pressure  codeword
            0         0        11
            1        10        01
            2        20        00

        Decode
        received  felt
              00     2
              01     1
              10  hold
              11     0

        Worst single flips
        sent  bit  received  felt  jump  cost
           2    0        01     1    10     3
           1    1        11     0    10     2
           2    1        10  hold     -   1.5
           0    1        01     1    10     1

        """,
    }
  })
}

// Nothing ever flips, so no tables beat the plain binary ones.
test "columns widen for long codewords, and acceptable plain ones aren't said to jump"
    with scenarios {
  with_tool(() => {
    input = small.replace("0.25, 0.125", "0, ".repeat(9) + "0").replace(`jump": 10`, `jump": 20`)
    lines = run_command("--swaps 100 --worst 1", input).stdout.lines().map(line => "{line}")
    expect lines[1] == "With plain binary codewords: 0"
    expect lines[6..8] == ["level  pressure    codeword", "    0         0  0000000000"]
    expect lines[12..14] == ["  received  felt", "0000000000     0"]
    expect lines.last_items(2)
      == ["sent  bit    received  felt  jump  cost", "   2    1  0000000000     0    20     8"]
  })
}

test "the same tables as a C header" with scenarios {
  with_tool(() => {
    expect run_command("small.json --swaps 100 --c-header").stdout.ends_with("""
      #define GENTLE_BITS 2
      #define GENTLE_HOLD 3

      static const uint8_t gentle_encode[3] = \{
        3, 1, 0,
      };

      static const uint8_t gentle_decode[4] = \{
        2, 1, 3, 0,
      };

      """)
  })
}

test "standard input gives the same report as a file" with scenarios {
  with_tool(() => {
    expect run_command("--swaps 100", input: small) == run_command("small.json --swaps 100")
  })
}

test "the example runs" with scenarios {
  with_tool(() => {
    result = run_command("--rounds 4 --swaps 100", input: fingertip)
    expect result.exit_code == 0 and result.stdout.contains("of the 40 allowed")
  })
}

test "no tables are printed when the jump can't be kept" with scenarios {
  with_tool(() => {
    expect run_command("--swaps 100", input: small.replace(`jump": 10`, `jump": 9`))
      == CommandResult { exit_code: 1, stderr: no_tables_error(jump: 9, enough_bits: 3) }
  })
}

test "wrong input and options exit with 2" with scenarios {
  with_tool(() => {
    expect run_command("x") == refused(`"x": no such file or folder`)
    expect run_command("", input: small.replace("0.125", "2"))
      == refused(`"bit_error_rates[1]": must be from 0 to 1`)
    expect run_command("", input: "").exit_code == 2
    expect run_command("small.json --rounds 0").exit_code == 2
  })
}

test "a reader that goes away ends the tool with 141" with scenarios {
  with_tool(() => {
    process = start_command("small.json --swaps 100")
    process.close_output()
    expect process.wait_for_exit(1m) == 141
  })
}

test "a wrong recording is refused before any warning" with scenarios {
  huge = bare.replace("30", "1e18")
  with_tool(() => {
    expect run_recorded(huge, "0\n5\n\n12,5\n20\n")
      == refused("line 4 of the recording isn't a number")
    expect run_recorded(huge, "x", "--c-header")
      == refused("line 1 of the recording isn't a number")
    expect run_recorded(huge, "\n \n") == refused("the recording has no samples")
    expect run_recorded(huge, "") == refused("the recording has no samples")
    expect run_command("--recording x", huge) == refused(`"x": no such file or folder`)
    expect run_recorded(huge.replace("20]", `20], "frequency": 5`), "0\n5\n20\n")
      == refused("frequency must be given for all levels or for none")
  })
}

test "without a recording, nothing may be left out" with scenarios {
  with_tool(() => {
    expect run_command("", bare) == refused(`"levels[0].frequency": is needed`)
    expect run_command("", small.replace(`, "hold_cost": 1.5`, ""))
      == refused(`"levels[2].hold_cost": is needed`)
  })
}

fn given_twice(option: Str) -> CommandResult { refused("{option} was given twice (see --help)") }

test "a second dead line or recording is refused" with scenarios {
  with_tool(() => {
    expect run_command("--dead-line 0000 --dead-line 1111", fingertip) == given_twice("--dead-line")
    write_file("a.txt", grasp)
    write_file("b.txt", grasp)
    expect run_command("--recording a.txt --recording b.txt --c-header", bare_fingertip)
      == given_twice("--recording")
  })
}

// The options come from the help, so that a new one is tried too. Each can take the value 11.
test "no option may be given a value twice, even the same one" with scenarios {
  with_tool(() => {
    write_file("11", grasp)
    help = run_command("--help").stdout
    names = help.lines().filter_map(line => match line.words().list() {
      [name, "N" | "FILE" | "PATTERN", ..] => "{name}"
      else => none
    })

    expect names.size >= 6
    for name in names {
      expect run_command("small.json {name} 11").exit_code == 0
      expect run_command("small.json {name} 11 {name} 11") == given_twice(name)
      expect run_command("{name}=11 small.json --c-header {name} 11") == given_twice(name)
    }
  })
}

test "a flag may be repeated, since that drops nothing" with scenarios {
  with_tool(() => {
    expect run_command("small.json --swaps 100 --c-header --c-header")
      == run_command("small.json --swaps 100 --c-header")
  })
}

// Every flip is held here, so one can leave the wearer feeling 0 when 100 was sent.
test "the summary says that its largest jump leaves holds out" with scenarios {
  free_holds = link.parse(fingertip).levels.map(level => link.Level { ..level, hold_cost: 0.0 })
  input = json.encode(Link { ..link.parse(fingertip), levels: free_holds })
  with_tool(() => {
    expect run_command("--worst 1", input) == CommandResult {
      stdout: """
        Expected harm per sample: 0.00158353
        With plain binary codewords, which jump too far: 0.284975
        Largest jump from a single flip, holds left out: 0 of the 40 allowed
        Single flips: 0 corrected, 24 held, 0 felt as another level

        Encode
        level  pressure  codeword
            0         0      1001
            1         5      0101
            2        15      1111
            3        30      1100
            4        60      0110
            5       100      1010

        Decode
        received  felt
            0000  hold
            0001  hold
            0010  hold
            0011  hold
            0100  hold
            0101     1
            0110     4
            0111  hold
            1000  hold
            1001     0
            1010     5
            1011  hold
            1100     3
            1101  hold
            1110  hold
            1111     2

        Worst single flips
        sent  bit  received  felt  jump  cost
           0    0      1000  hold     -     0

        """,
    }
  })
}

// The 42nd round is the first to find tables here.
test "the search goes on past 16 rounds, unless it's given that many" with scenarios {
  set_time_limit(120s)
  var crowded = even_link(37, [0.01; 6], 30)
  for sent in 0..37 {
    for felt in 0..37 { crowded.levels[sent].costs[felt] = F64((felt - sent).abs()) }
  }

  input = json.encode(crowded)
  with_tool(() => {
    given_up = run_command("--c-header --rounds 16", input)
    expect given_up.exit_code == 1 and given_up.stdout == ""
    expect given_up.stderr.starts_with("gentle: found no tables")
    expect run_command("--c-header", input) == CommandResult {
      stdout: header_opening + """
        #define GENTLE_BITS 6
        #define GENTLE_HOLD 37

        static const uint8_t gentle_encode[37] = \{
          63, 39, 53, 5, 37, 36, 45, 33, 43, 41, 57, 40, 9, 60, 29, 12,
          28, 24, 20, 30, 15, 46, 0, 10, 6, 48, 54, 58, 50, 34, 51, 18,
          17, 19, 27, 3, 23,
        };

        static const uint8_t gentle_decode[64] = \{
          22, 37, 37, 35, 37, 3, 24, 37, 37, 12, 23, 37, 15, 37, 37, 20,
          37, 32, 31, 33, 18, 37, 37, 36, 17, 37, 37, 34, 16, 14, 19, 37,
          37, 7, 29, 37, 5, 4, 37, 1, 11, 9, 37, 8, 37, 6, 21, 37,
          25, 37, 28, 30, 37, 2, 26, 37, 37, 10, 27, 37, 13, 37, 37, 0,
        };

        """,
    }
  })
}

fn run_rounds(input: Str, options: Str, rounds: Int) -> CommandResult {
  run_command("{options} --rounds {rounds}", input)
}

// With so few swaps, these links need anything from one round to more than 256.
test "without --rounds, it answers as the fewest from 16 to 256 that find tables" (seed: u32)
    with scenarios {
  set_time_limit(120s)
  var rng = random.new(seed)
  input = json.encode(even_link(rng.between(11, 13), [0.002, 0.004, 0.01, 0.03], 40))
  options = "--swaps {rng.between(5, 30)} --seed {seed} --dead-line 0110"
  with_tool(() => {
    // More rounds never lose tables, so the fewest can be found by halving.
    var fewest = 16, enough = 256
    while fewest < enough {
      middle = (fewest + enough) / 2
      if run_rounds(input, options, middle).exit_code == 0 {
        enough = middle
      } else {
        fewest = middle + 1
      }
    }

    expect run_command(options, input) == run_rounds(input, options, fewest)
  })
}

test "the search goes on to the 256th round, and no further" with scenarios {
  (seed, needed) = each((3409, 16), (46, 17), (16209, 256), (66, 257))
  input = json.encode(even_link(12, [0.01; 4], 40))
  options = "--swaps 12 --seed {seed}"
  with_tool(() => {
    expect run_rounds(input, options, needed - 1).exit_code == 1
    expect run_rounds(input, options, needed).exit_code == 0
    expect run_command(options, input) == run_rounds(input, options, min(needed, 256))
  })
}
