// Exits with 1 if it finds no acceptable tables, 2 for a wrong option or input, and 3 if the output
// is lost.
import cli
import io
import system
import ./best { Scored }
import ./dead_line { is_pinned }
import ./draft { Draft, is_kept_in, leaves_nothing_out }
import ./header
import ./link { Link, Pattern }
import ./measure { has_sample_counts }
import ./recording { Recording }
import ./report
import ./search { Effort }
import ./spread { Spread, is_too_wide }
import ./tables { is_inversion }

type Rounds = u16 where it >= 1

// Without --rounds, the search has the usual number, and only goes on if those find no tables.
const usual_rounds = 16
const most_rounds = 256

// Assigns codewords to a prosthetic hand's pressure levels, so that bit errors are felt gently.
data Options {
  file: cli.File?,       // the link, in JSON. Without it, standard input is read
  recording: cli.File?,  // pressures, one on each line, to measure the link by and replay
  dead_line: Text?,      // what a dead line delivers, such as 0000, to use as level 0's codeword
  rounds: Rounds?,       // how many times to start afresh: 16, or up to 256 if those find nothing
  swaps: u32 = 50_000,   // how many swaps to try in each round
  seed: Int = 1,         // another seed gives another search
  worst: u32 = 10,       // how many of the worst single flips to list
  c_header: Bool,        // print the tables as C, in place of the report
}

Options is cli.Cli {
  file as "FILE", recording as "--recording FILE", dead_line as "--dead-line PATTERN"
}

data Input {
  written: Draft,
  link: Link,  // what was written, and what the recording measured
  recorded: Recording?,
}

fn read_input(options: Options) -> Input {
  claim if succeeds {
    is_kept_in(result.written, result.link) and match result.recorded {
      some(samples) => identical(result.link, measure.fill_in(result.written, samples))
        and has_sample_counts(result.written, samples, result.link)
      none => leaves_nothing_out(result.written)
    }
  }

  text = io.reader_or_stdin(options.file?.path()).read_all()
  written = draft.parse(text, has_recording: options.recording is not none)
  recorded = if options.recording is some(file) { read_recording(file, written) } else { none }
  given = measure.fill_in(written, recorded else recording.empty)
  Input { written, link: given, recorded }
}

fn read_recording(file: cli.File, written: Draft) -> Recording {
  var parser = recording.Parser.new(written.levels.map(level => level.pressure))
  io.reader(file.path()).each_line(line => parser.add(line))
  parser.finish()
}

fn wrong_pattern(given: Link) -> Text {
  "--dead-line must be one 0 or 1 for each bit, and the link has {given.bits()}"
}

fn nothing_found(given: Link) -> Text {
  // With a parity bit, no codeword is one flip from another, so any flip can be held.
  enough_bits = u64(given.levels.size - 1).bit_width() + 1
  "found no tables that keep every single flip within a jump of {given.allowed_jump}. "
    + "Search longer, allow a larger jump, or use {enough_bits} bits, which can keep any jump"
}

fn huge_cost_warning(wide: Spread) -> Text {
  "the largest cost ({report.number(wide.largest.amount)}, in level {wide.largest.level}) "
    + "is over 1e12 times the smallest "
    + "({report.number(wide.smallest.amount)}, in level {wide.smallest.level}), "
    + "so the search may miss better tables. "
    + "For a sensation that's never wanted, give about a million times the usual cost"
}

fn missed_levels_warning(given: Link, missed: [Int]) -> Text {
  "the recording has no samples for {missed.size} of the {given.levels.size} levels, "
    + "starting with level {missed[0]}, so their harm is ignored. "
    + "Check its unit, or write in the frequencies"
}

fn report_error(exit_code: u8, message: Str) -> u8 {
  io.report(exit_code, "gentle: {system.unquoted_line(message)}")
}

// Without a dead line, the search's tables are shown as they are. With one, they have its pattern
// for level 0, and only differ by inverted bits.
spec fn is_as_asked(options: Options, given: Link, found: Scored, shown: Scored) -> Bool {
  text = options.dead_line else return identical(shown, found)
  dead_line.parse(given, text) is some(pattern)
    and is_pinned(shown.tables, pattern)
    and found.tables.encode.get(0) is some(word)
    and is_inversion(found.tables, shown.tables, word ^ pattern)
    and identical(shown.harm, found.harm)
}

// Whether harm to some level counts for nothing, though the team never wrote a frequency for it.
spec fn ignores_a_level(input: Input) -> Bool {
  any id, level in input.link.levels {
    level.frequency == 0.0
      and input.written.levels.get(id) is some(written)
      and written.frequency is none
  }
}

spec fn warnings_due(input: Input) -> Int {
  Int(is_too_wide(input.written)) + Int(ignores_a_level(input))
}

fn main() -> u8 {
  // The tables that are shown come from those that the search returned, and none are if it found
  // none.
  claim before header.text(shown, chosen) {
    any search.run_until_found(searched, _, _) returned some(found) {
      identical(shown, searched)
        and any cli.read<Options> returned options { is_as_asked(options, shown, found, chosen) }
    }
  }

  claim before report.text(shown, chosen, _, _) {
    any search.run_until_found(searched, _, _) returned some(found) {
      identical(shown, searched)
        and any cli.read<Options> returned options { is_as_asked(options, shown, found, chosen) }
    }
  }

  // The recording that's replayed is the one that the link was measured by.
  claim before report.text(shown, _, _, replayed) {
    any read_input returned input { identical(shown, input.link) and replayed == input.recorded }
  }

  claim before io.with_stdout(_) { search.run_until_found returned some(_) }

  // Costs that are too far apart get one warning, and no level's harm is ignored without one.
  claim before search.run(searched, _) {
    any read_input returned input {
      identical(searched, input.link)
        and huge_cost_warning called == is_too_wide(input.written)
        and missed_levels_warning called == ignores_a_level(input)
        and io.print_error.calls.size == warnings_due(input)
    }
  }

  // There's no other warning, and none once the search has begun.
  claim before io.print_error(_) {
    search.run never called
      and any read_input returned input { io.print_error.calls.size < warnings_due(input) }
  }

  // A wrong pattern gets no search and no warning.
  claim if dead_line.parse returned none { search.run never called and io.print_error never called }

  options = cli.read<Options>("gentle", reject_repeats: true) catch e { return cli.report(e) }
  input = read_input(options) catch e { return report_error(2, "{e}") }
  given = input.link
  var dead: Pattern? = none
  if options.dead_line is some(text) {
    dead = dead_line.parse(given, text) else return report_error(2, wrong_pattern(given))
  }

  if spread.too_wide(input.written) is some(wide) {
    io.print_error("gentle: warning: {huge_cost_warning(wide)}")
  }

  if input.recorded is some(samples) {
    missed = measure.missed_levels(input.written, samples)
    if not missed.is_empty() {
      io.print_error("gentle: warning: {missed_levels_warning(given, missed)}")
    }
  }

  effort = Effort {
    rounds: options.rounds else usual_rounds,
    swaps: options.swaps,
    seed: options.seed,
  }

  found = search.run_until_found(given, effort, options.rounds else most_rounds)
    else return report_error(1, nothing_found(given))
  chosen = if dead is some(pattern) { dead_line.pin(given, found, pattern) } else { found }
  output = if options.c_header {
    header.text(given, chosen)
  } else {
    report.text(given, chosen, options.worst, input.recorded)
  }

  io.with_stdout(print => print(output)) catch e {
    return report_error(3, "the output is incomplete: {e}")
  }

  0
}
