// Exits with 1 if it finds no acceptable tables, 2 for a wrong option or input, and 3 if the output
// is lost.
import cli
import io
import system
import ./best { Scored }
import ./dead_line { is_pinned }
import ./header
import ./inputs
import ./link { Link, Pattern }
import ./report
import ./search { Effort }
import ./spread { is_too_wide }
import ./stages
import ./tables { is_inversion }
import ./warnings { ignores_a_level }

type RoundCount = u16 where it >= 1

const usual_rounds = 16
const most_rounds = 256

// Assigns codewords to a prosthetic hand's pressure levels, so that bit errors are felt gently.
data Options {
  file: cli.File?,       // the link, in JSON. Without it, standard input is read
  recording: cli.File?,  // pressures, one on each line, to measure the link by and replay
  dead_line: Text?,      // what a dead line delivers, such as 0000, to use as level 0's codeword
  rounds: RoundCount?,   // how many times to start afresh: 16, or up to 256 if those find nothing
  swaps: u32 = 50_000,   // how many swaps to try in each round
  seed: Int = 1,         // another seed gives another search
  worst: u32 = 10,       // how many of the worst single flips to list
  c_header: Bool,        // print the tables as C, in place of the report
}

Options is cli.Cli {
  file as "FILE", recording as "--recording FILE", dead_line as "--dead-line PATTERN"
}

// Returns how many rounds to run, and how many there may be in all if those find no tables. A given
// --rounds is both, so it's obeyed exactly.
fn rounds_and_limit(options: Options) -> (u16, u16) {
  match options.rounds {
    some(asked) => (asked, asked)
    none => (usual_rounds, most_rounds)
  }
}

fn wrong_pattern(given: Link) -> Text {
  "--dead-line must be one 0 or 1 for each bit, and the link has {given.bits()}"
}

fn nothing_found(given: Link) -> Text {
  // With a parity bit, no codeword is one flip from another, so any flip can be held.
  enough_bits = u64(given.levels.size - 1).bit_width() + 1
  "found no tables that keep every single flip within a jump of {given.allowed_jump}. "
    + "Search longer, allow a larger jump, or use {enough_bits} bits, which can keep any jump"
}

fn report_error(exit_code: u8, message: Str) -> u8 {
  io.report(exit_code, "gentle: {system.unquoted_line(message)}")
}

// Without a dead line, the search's tables are shown as they are. With one, they have its pattern
// for level 0, and only differ by inverted bits.
spec fn is_as_asked(options: Options, given: Link, found: Scored, shown: Scored) -> Bool {
  text = options.dead_line else return identical(shown, found)
  dead_line.parse(given, text) is some(pattern)
    and is_pinned(shown.tables, pattern)
    and found.tables.encode.get(0) is some(word)
    and is_inversion(found.tables, shown.tables, word ^ pattern)
    and identical(shown.harm, found.harm)
}

// Whether the search has returned tables for this link, and these are those tables as asked for.
spec fn is_from_the_search(given: Link, shown: Scored) -> Bool {
  any search.run_until_found(searched, _, _) returned some(found) {
    identical(given, searched)
      and any cli.read<Options> returned options { is_as_asked(options, given, found, shown) }
  }
}

fn main() -> u8 {
  // No round runs except inside run_until_found, so the claims that name it cover the whole search.
  claim never uses stages.propose except [search.run_until_found]

  // The tables that are shown come from those that the search returned, and none are if it found
  // none.
  claim before header.text(given, shown) { is_from_the_search(given, shown) }
  claim before report.text(given, shown, _, _) { is_from_the_search(given, shown) }
  claim before io.with_stdout(_) { search.run_until_found returned some(_) }

  // The recording that's replayed is the one that the link was measured by.
  claim before report.text(given, _, _, replayed) {
    any inputs.read returned input { identical(given, input.link) and replayed == input.recorded }
  }

  // Costs that are too far apart get one warning, and no level's harm is ignored without one.
  claim before search.run_until_found(searched, _, _) {
    any inputs.read returned input {
      identical(searched, input.link)
        and warnings.huge_cost called == is_too_wide(input.written)
        and warnings.no_samples called == ignores_a_level(input)
        and io.print_error.calls.size == warnings.count_due(input)
    }
  }

  // There's no other warning, and none once the search has begun.
  claim before io.print_error(_) {
    search.run_until_found never called
      and any inputs.read returned input { io.print_error.calls.size < warnings.count_due(input) }
  }

  // A wrong pattern gets no search and no warning.
  claim if dead_line.parse returned none {
    search.run_until_found never called and io.print_error never called
  }

  options = cli.read<Options>("gentle", reject_repeats: true) catch e { return cli.report(e) }
  input = inputs.read(options.file?.path(), options.recording?.path()) catch e {
    return report_error(2, "{e}")
  }

  given = input.link
  var dead: Pattern? = none
  if options.dead_line is some(text) {
    dead = dead_line.parse(given, text) else return report_error(2, wrong_pattern(given))
  }

  for printed, warning in warnings.list(input) {
    invariant io.print_error.calls.size == printed

    io.print_error("gentle: warning: {warning}")
  }

  (rounds, limit) = rounds_and_limit(options)
  effort = Effort { rounds, swaps: options.swaps, seed: options.seed }
  found =
    search.run_until_found(given, effort, limit) else return report_error(1, nothing_found(given))
  chosen = if dead is some(pattern) { dead_line.pin(given, found, pattern) } else { found }
  output = if options.c_header {
    header.text(given, chosen)
  } else {
    report.text(given, chosen, options.worst, input.recorded)
  }

  io.with_stdout(print => print(output)) catch e {
    return report_error(3, "the output is incomplete: {e}")
  }

  0
}
