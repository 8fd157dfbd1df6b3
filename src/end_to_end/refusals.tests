// Options, links and recordings that are refused. A wrong pattern is in dead_lines.tests.
import server/scenarios { CommandResult, run_command, write_file }
import ./helpers { bare, bare_fingertip, fingertip, grasp, refused, run_recorded, small, with_tool }

test "wrong input and options exit with 2" with scenarios {
  with_tool(() => {
    expect run_command("x") == refused(`"x": no such file or folder`)
    expect run_command("", input: small.replace("0.125", "2"))
      == refused(`"bit_error_rates[1]": must be from 0 to 1`)
    expect run_command("", input: "").exit_code == 2
    expect run_command("small.json --rounds 0").exit_code == 2
  })
}

test "without a recording, nothing may be left out" with scenarios {
  with_tool(() => {
    expect run_command("", bare) == refused(`"levels[0].frequency": is needed`)
    expect run_command("", small.replace(`, "hold_cost": 1.5`, ""))
      == refused(`"levels[2].hold_cost": is needed`)
  })
}

test "without a recording, a missing number is named unless a fault comes before it"
    with scenarios {
  input = small.replace(`"frequency": 1, "costs": [2`, `"costs": [2`)
  with_tool(() => {
    is_needed = refused(`"levels[1].frequency": is needed`)
    expect run_command("", input) == is_needed
    expect run_command("", input.replace("[8,", "[-8,")) == is_needed
    expect run_command("", input.replace(`pressure": 20`, `pressure": 10`)) == is_needed
    expect run_command("", input.replace("[0,", "[-1,"))
      == refused(`"levels[0].costs[0]": must be from 0 to 1e100`)
  })
}

test "with a recording, a number that may be left out can't be null" with scenarios {
  with_tool(() => {
    expect run_recorded(small.replace(`cost": 1}`, `cost": null}`), "5\n9\n")
      == refused(`"levels[1].hold_cost": is null`)
  })
}

test "if the link and the recording are both wrong, only the link's error is given" with scenarios {
  with_tool(() => {
    expect run_recorded(bare.replace(`pressure": 0`, `pressure": 5`), "x\n")
      == refused("each level's pressure must be above the one before")
  })
}

test "a wrong recording is refused before any warning" with scenarios {
  huge = bare.replace("30", "1e18")
  with_tool(() => {
    expect run_recorded(huge, "0\n5\n\n12,5\n20\n")
      == refused("line 4 of the recording isn't a number")
    expect run_recorded(huge, "x", "--c-header")
      == refused("line 1 of the recording isn't a number")
    expect run_recorded(huge, "\n \n") == refused("the recording has no samples")
    expect run_recorded(huge, "") == refused("the recording has no samples")
    expect run_command("--recording x", huge) == refused(`"x": no such file or folder`)
    expect run_recorded(huge.replace("20]", `20], "frequency": 5`), "0\n5\n20\n")
      == refused("frequency must be given for all levels or for none")
  })
}

fn given_twice(option: Str) -> CommandResult { refused("{option} was given twice (see --help)") }

test "a second dead line or recording is refused" with scenarios {
  with_tool(() => {
    expect run_command("--dead-line 0000 --dead-line 1111", fingertip) == given_twice("--dead-line")
    write_file("a.txt", grasp)
    write_file("b.txt", grasp)
    expect run_command("--recording a.txt --recording b.txt --c-header", bare_fingertip)
      == given_twice("--recording")
  })
}

// The options come from the help, so that a new one is tried too. Each can take the value 11.
test "no option may be given a value twice, even the same one" with scenarios {
  with_tool(() => {
    write_file("11", grasp)
    help = run_command("--help").stdout
    names = help.lines().filter_map(line => match line.words().list() {
      [name, "N" | "FILE" | "PATTERN", ..] => "{name}"
      else => none
    })

    expect names.size >= 6
    for name in names {
      expect run_command("small.json {name} 11").exit_code == 0
      expect run_command("small.json {name} 11 {name} 11") == given_twice(name)
      expect run_command("{name}=11 small.json --c-header {name} 11") == given_twice(name)
    }
  })
}

test "a flag may be repeated, since that drops nothing" with scenarios {
  with_tool(() => {
    expect run_command("small.json --swaps 100 --c-header --c-header")
      == run_command("small.json --swaps 100 --c-header")
  })
}
