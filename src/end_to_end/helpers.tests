// The tests in this folder run the real main on a simulated machine, with a file for each feature.
// This one has what they share.
import server/scenarios { CommandResult, run_command, write_file }
import ../main

// The scene may name `small` as the file small.json.
pub fn with_tool(scene: fn()) {
  scenarios.run(main.main, autostart: false, files: [("small.json", small)], scene)
}

pub fn run_recorded(input: [u8], pressures: [u8], options: Str = "") -> CommandResult {
  write_file("grasp.txt", pressures)
  run_command("--recording grasp.txt {options}", input)
}

// Links and recordings

// These are README.md's examples.
pub const fingertip: [u8] = embed "../../examples/fingertip.json"
pub const bare_fingertip: [u8] = embed "../../examples/unmeasured.json"
pub const grasp: [u8] = embed "../../examples/grasp.txt"

// Three levels on two bits. Only the middle one may have two neighbors.
pub const small = """
  \{"allowed_jump": 10, "bit_error_rates": [0.25, 0.125], "levels": [
    \{"pressure": 0, "frequency": 2, "costs": [0, 1, 4], "hold_cost": 0.5},
    \{"pressure": 10, "frequency": 1, "costs": [2, 0, 1], "hold_cost": 1},
    \{"pressure": 20, "frequency": 1, "costs": [8, 3, 0], "hold_cost": 1.5}]}
  """

// Its largest cost is exactly 1e12 times its smallest.
pub const steep = """
  \{"allowed_jump": 10, "bit_error_rates": [0.01, 0.02], "levels": [
    \{"pressure": 0, "frequency": 3, "hold_cost": 1, "costs": [0, 4]},
    \{"pressure": 10, "frequency": 1, "hold_cost": 2, "costs": [1e12, 0]}]}
  """

// This leaves out all that a recording can measure.
pub const bare = """
  \{"allowed_jump": 10, "bit_error_rates": [0.01, 0.02, 0.05], "levels": [
    \{"pressure": 0, "costs": [0, 2, 6, 20]},
    \{"pressure": 5, "costs": [3, 0, 2, 12]},
    \{"pressure": 20, "costs": [9, 4, 0, 5]},
    \{"pressure": 50, "costs": [30, 16, 7, 0]}]}
  """

// What the tool prints

pub fn refused(message: Str) -> CommandResult {
  CommandResult { exit_code: 2, stderr: "gentle: {message}\n" }
}

pub fn no_tables_error(jump: Int, enough_bits: Int) -> Text {
  "gentle: found no tables that keep every single flip within a jump of {jump}. "
    + "Search longer, allow a larger jump, or use {enough_bits} bits, which can keep any jump\n"
}

pub fn cost_warning(largest: Str, smallest: Str) -> Text {
  "gentle: warning: the largest cost ({largest}) is over 1e12 times the smallest ({smallest}), "
    + "so the search may miss better tables. For a sensation that's never wanted, "
    + "give about a million times the usual cost\n"
}

pub fn no_samples_warning(missed: Int, levels: Int, lightest: Int) -> Text {
  "gentle: warning: the recording has no samples for {missed} of the {levels} levels, "
    + "starting with level {lightest}, so their harm is ignored. "
    + "Check its unit, or write in the frequencies\n"
}

pub const header_opening = """
  #pragma once
  #include <stdint.h>

  /* Send the low GENTLE_BITS bits of gentle_encode[level], and look up what arrives in
     gentle_decode. On GENTLE_HOLD, keep the previous level. */

  """
