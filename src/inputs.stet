// Reads the team's link, and any recording that it's to be measured by.
import cli
import io
import ./draft { Draft, is_kept_in, leaves_nothing_out }
import ./link { Link }
import ./measure { has_sample_counts }
import ./recording { Recording }

pub data Input {
  written: Draft,
  link: Link,  // what was written, and what the recording measured
  recorded: Recording?,
}

// Reads the link from standard input if there's no file.
pub fn read(link_file: cli.File?, recording_file: cli.File?) -> Input {
  claim if succeeds {
    is_kept_in(result.written, result.link) and match result.recorded {
      some(samples) => identical(result.link, measure.fill_in(result.written, samples))
        and has_sample_counts(result.written, samples, result.link)
      none => leaves_nothing_out(result.written)
    }
  }

  text = io.reader_or_stdin(link_file?.path()).read_all()
  written = draft.parse(text, has_recording: recording_file is not none)
  recorded = if recording_file is some(file) { read_recording(file, written) } else { none }
  given = measure.fill_in(written, recorded else recording.empty)
  Input { written, link: given, recorded }
}

fn read_recording(file: cli.File, written: Draft) -> Recording {
  var parser = recording.Parser.new(written.levels.map(level => level.pressure))
  io.reader(file.path()).each_line(line => parser.add(line))
  parser.finish()
}
