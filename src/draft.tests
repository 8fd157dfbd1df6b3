import ./link { LevelOf }

pub type DraftLevel = LevelOf<Amount?>

const sample = """
  \{"allowed_jump": 30, "bit_error_rates": [0.25, 0.125], "levels": [
    \{"pressure": 0, "frequency": 6, "costs": [0, 1, 9], "hold_cost": 0.5},
    \{"pressure": 30, "frequency": 0, "costs": [2, 0, 4], "hold_cost": 1},
    \{"pressure": 61, "frequency": 0, "costs": [8, 3, 0], "hold_cost": 2}]}
  """

fn refusal(input: Str) -> Text {
  _ = parse(input, has_recording: true) catch e { return "{e}" }
  "accepted"
}

test "any hold_cost may be left out, and frequency for all levels or for none" {
  expect parse(sample.replace(`, "hold_cost": 1`, ""), has_recording: true).levels
      .map(level => level.hold_cost)
    == [0.5, none, 2.0]

  first = `"frequency": 6,`
  others = `"frequency": 0,`
  expect parse(sample.replace(first, "").replace(others, ""), has_recording: true).levels
    .all(level => level.frequency is none)
  expect refusal(sample.replace(each(first, others), ""))
    == "frequency must be given for all levels or for none"
}

test "whatever else is wrong with a link is refused in the same words as without a recording" {
  (before, after) = each(
    ("0.25, 0.125", ""),
    ("0.25, 0.125", "0,0,0,0,0,0,0,0,0,0,0,0,1"),
    ("0.25, 0.125", "0.25"),
    ("0.125", "1.5"),
    ("61", "30"),
    ("[8, 3, 0]", "[8, 3]"),
    ("[8, 3, 0]", "[8, 3, 1]"),
    (`"costs": [8, 3, 0],`, ""),
    (": 6,", ": 0,"),
    (": 6,", ": -6,"),
    (": 6,", ": null,"),
    ("0.5", "1e101"),
    ("0.5", "null"),
    ("hold_cost", "hold_costs"),
  )
  input = sample.replace(before, after)
  _ = parse(input, has_recording: false) catch e {
    expect refusal(input) == "{e}"
    return
  }

  panic("the link is accepted")
}

test "a draft needs a level" {
  expect refusal(`{"allowed_jump": 0, "bit_error_rates": [0], "levels": []}`)
    == "there must be from 1 to 256 levels"
}
