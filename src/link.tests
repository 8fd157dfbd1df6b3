import ./samples { parse_link }

const sample = """
  \{"allowed_jump": 30, "bit_error_rates": [0.25, 0.125], "levels": [
    \{"pressure": 0, "frequency": 6, "costs": [0, 1, 9], "hold_cost": 0.5},
    \{"pressure": 30, "frequency": 2, "costs": [2, 0, 4], "hold_cost": 1},
    \{"pressure": 61, "frequency": 0, "costs": [8, 3, 0], "hold_cost": 2}]}
  """

test "a link's shares and chances, worked by hand" {
  link = parse_link(sample)
  expect link.bits() == 2 and link.pattern_count() == 4
  expect link.shares() == [0.75, 0.25, 0.0]
  expect link.damage_chances() == [21.0 / 32.0, 7.0 / 32.0, 3.0 / 32.0, 1.0 / 32.0]
}

test "a jump may reach the limit, in either direction, but not pass it" {
  link = parse_link(sample)
  expect link.allows(0, 1) and link.allows(1, 0)
  expect not link.allows(1, 2) and not link.allows(2, 1)
}

// Returns why the sample is refused after one change to its text.
fn refusal(before: Str, after: Str) -> Text {
  _ = parse_link(sample.replace(before, after)) catch e { return "{e}" }
  "accepted"
}

test refusal {
  "0.25, 0.125", ""                    => "bit_error_rates must have from 1 to 12 rates"
  "0.25, 0.125", "0,".repeat(12) + "1" => "bit_error_rates must have from 1 to 12 rates"
  "0.25, 0.125", "0,".repeat(11) + "1" => "accepted"
  "0.25, 0.125", "0.25"                => "there are too few bits to give each level its own codeword"
  "0.125", "1.5"                       => `"bit_error_rates[1]": must be from 0 to 1`
  "61", "30"                           => "each level's pressure must be above the one before"
  "61", "60.5"                         => `"levels[2].pressure": must be a whole number`
  "[8, 3, 0]", "[8, 3]"                => "each level's costs must have one number for every level"
  "[8, 3, 0]", "[8, 3, 1]"             => "the cost of feeling the level that was sent must be 0"
  "[8, 3, 0]", "[-8, 3, 0]"            => `"levels[2].costs[0]": must be from 0 to 1e100`
  "[8, 3, 0]", "[1e308, 3, 0]"         => `"levels[2].costs[0]": must be from 0 to 1e100`
  "allowed_jump", "alowed_jump"        => "line 1: alowed_jump isn't allowed here. Did you mean allowed_jump?"
}

test "a link needs a level that's sometimes sent" {
  expect parse_link(`{"allowed_jump": 0, "bit_error_rates": [0], "levels": []}`) fails
  expect parse_link(sample.replace(": 6,", ": 0,").replace(": 2,", ": 0,")) fails
}
