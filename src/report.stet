// The tables and their worst single flips, as text for people to read.
import printf
import unicode
import ./best { Scored, is_printable }
import ./decoder { has_best_actions }
import ./flips { Flip }
import ./furthest
import ./link { Amount, Link, Pattern }
import ./recording { Recording }
import ./replay
import ./search
import ./tables { Action, Tables, keeps_rules }

pub fn text(link: Link, found: Scored, worst_count: Size, recorded: Recording? = none) -> Text {
  proved require is_printable(link, found) and has_best_actions(link, found.tables)

  // The tables that are replayed are the ones that are printed.
  claim before replay.run(_, used, _) { identical(used, found.tables) }
  claim before furthest.find(_, used, _) { identical(used, found.tables) }
  claim before encode_table(_, shown) { identical(shown, found.tables) }
  claim before decode_table(_, shown) { identical(shown, found.tables) }

  var opening = summary(link, found)
  if recorded is some(samples) {
    opening.add("{replay_summary(link, found.tables, samples)}\n{recording_table(link, samples)}")
  }

  sections = [
    opening,
    encode_table(link, found.tables),
    decode_table(link, found.tables),
    flips_table(link, flips.worst(link, found.tables, worst_count)),
  ]
  sections.join("\n")
}

fn summary(link: Link, found: Scored) -> Text {
  untuned = search.plain_binary(link)
  caveat = if untuned.is_acceptable(link) { "" } else { ", which jump too far" }
  all_flips = flips.list(link, found.tables)
  largest = all_flips.map(flip => flip.jump).max() else panic("every codeword has a bit to flip")
  corrected = all_flips.count(flip => flip.is_corrected())
  held = all_flips.count(flip => flip.action is :hold)

  "Expected harm per sample: {number(found.harm)}\n"
    + "With plain binary codewords{caveat}: {number(untuned.harm(link))}\n"
    + "Largest jump from a single flip, holds left out: {largest} of the {link.allowed_jump} allowed\n"
    + "Single flips: {corrected} corrected, {held} held, "
    + "{all_flips.size - corrected - held} felt as another level\n"
}

fn replay_summary(link: Link, tables: Tables, recorded: Recording) -> Text {
  proved require keeps_rules(link, tables)

  worst = furthest.find(link, tables, recorded)
  replayed = replay.run(link, tables, recorded)

  "Replayed harm per sample: {number(replayed.harm_per_sample)}\n"
    + "Samples expected beyond the allowed jump: "
    + "{number(replayed.samples_beyond_jump)} of {recorded.sample_count()}\n"
    + "Furthest from a single flip, holds included: {worst.distance}, on line {worst.line}\n"
}

fn recording_table(link: Link, recorded: Recording) -> Text {
  var rows: List<List<Text>> = [["level", "samples", "hold_cost"]]
  for level, samples in recorded.samples_by_level(link.levels.size) {
    rows.push(["{level}", "{samples}", exact_number(link.levels[level].hold_cost)])
  }

  section("Recording", rows)
}

fn encode_table(link: Link, tables: Tables) -> Text {
  var rows: List<List<Text>> = [["level", "pressure", "codeword"]]
  for level, word in tables.encode {
    rows.push(["{level}", "{link.levels[level].pressure}", binary(link, word)])
  }

  section("Encode", rows)
}

// This can have thousands of rows, so they're written out as they come. No outcome is wider than
// its heading.
fn decode_table(link: Link, tables: Tables) -> Text {
  width = max("received".size, link.bits())
  var out = "Decode\n{"received".pad_start(width)}  felt\n"
  for pattern, action in tables.decode {
    out.add("{binary(link, pattern).pad_start(width)}  {outcome(action).pad_start("felt".size)}\n")
  }

  out
}

fn flips_table(link: Link, worst: [Flip]) -> Text {
  var rows: List<List<Text>> = [["sent", "bit", "received", "felt", "jump", "cost"]]
  for flip in worst {
    jump = if flip.action is :hold { "-" } else { "{flip.jump}" }
    rows.push([
      "{flip.sent}",
      "{flip.bit}",
      binary(link, flip.received),
      outcome(flip.action),
      jump,
      number(flip.cost),
    ])
  }

  section("Worst single flips", rows)
}

fn section(title: Str, rows: [List<Text>]) -> Text {
  "{title}\n" + unicode.format_table(rows, rows[0].map(_ => unicode.Align.right))
}

fn outcome(action: Action) -> Text {
  match action {
    :feel(level) => "{level}"
    :hold => "hold"
  }
}

fn binary(link: Link, pattern: Pattern) -> Text { pattern.to_radix(2, width: link.bits()) }
pub fn number(value: F64) -> Text { printf.format_double(value, 'g', 6) }

// Like `number`, with the fewest further digits that read back as the very same value.
fn exact_number(value: Amount) -> Text {
  (shortest, _) = value.decimal_digits() else panic("an amount is finite")
  digits = "{shortest}"
  rounded = printf.format_double(value, 'g', max(digits.size, 6))
  if rounded.to_float() == value { return rounded }

  // At a few powers of two, such as 2^-24, the digits that read back aren't the nearest ones.
  exponent = rounded.cut('e').1 else panic("those are all tiny or huge")
  "{digits[..1]}.{digits[1..]}e{exponent}"
}
