// Reads the team's link, and any recording that it's to be measured by.
import io
import ./draft { Draft, is_kept_in, leaves_nothing_out }
import ./link { Link }
import ./measure { has_sample_counts }
import ./recording { Recording }

pub data Input {
  written: Draft,
  link: Link,  // what was written, and what the recording measured
  recorded: Recording?,
}

// Whether the link has the numbers that were written, and a sample count for any other frequency.
pub spec fn is_consistent(input: Input) -> Bool {
  is_kept_in(input.written, input.link) and match input.recorded {
    some(samples) => has_sample_counts(input.written, samples, input.link)
    none => leaves_nothing_out(input.written)
  }
}

// Reads the link from standard input if there's no file.
pub fn read(link_file: Path?, recording_file: Path?) -> Input {
  claim if succeeds { is_consistent(result) }
  claim if succeeds and result.recorded is some(samples) {
    identical(result.link, measure.fill_in(result.written, samples))
  }

  text = io.reader_or_stdin(link_file).read_all()
  written = draft.parse(text, has_recording: recording_file is not none)
  recorded = if recording_file is some(file) { read_recording(file, written) } else { none }
  given = measure.fill_in(written, recorded else recording.empty)
  Input { written, link: given, recorded }
}

fn read_recording(file: Path, written: Draft) -> Recording {
  var parser = recording.Parser.new(written.levels.map(level => level.pressure))
  io.reader(file).each_line(line => parser.add(line))
  parser.finish()
}
