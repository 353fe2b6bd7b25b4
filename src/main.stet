// platemap [FILE...]
//
// Reads plate maps from the named files, or from standard input if there are none, and prints the
// transfers that fill the plate.
import cli
import io
import system
import ./document { Document }
import ./mistake { Mistake }
import ./overlay { combine }
import ./plan { make_plan }
import ./report { plan_text, refusal_text }

const exit_refused: u8 = 1
const exit_bad_input: u8 = 2
const exit_output_lost: u8 = 3

// Turns maps of a sample plate into an ordered list of liquid transfers.
data Options {
  files: List<cli.File>,  // settings and grids, which are combined (default: standard input)
}

Options is cli.Cli { files as "FILE" }

spec fn was_added(bytes: [u8]) -> Bool {
  any Document.add_file(_, _, text) returned _ { text.bytes == bytes }
}

// Whether these are the maps as the last file left them, or are empty if there hasn't been one.
spec fn are_as_left(maps: Document) -> Bool {
  Document.add_file never called and identical(maps, Document {})
    or last Document.add_file(left) returned _ and identical(maps, left)
}

fn read_maps(files: [cli.File]) -> Document {
  // Each file that's named is read, and all of its text is added to the maps.
  claim if succeeds {
    every file in files {
      any io.read(path, _) returned bytes { path == file.path() and was_added(bytes) }
    }
  }

  claim if succeeds and files.is_empty() {
    any io.read_stdin returned bytes { was_added(bytes) }
  }

  claim if succeeds { Document.add_file.calls.size == max(files.size, 1) }

  // Nothing else changes the maps, between one file and the next or after the last.
  claim before Document.add_file(so_far) { are_as_left(so_far) }
  claim if succeeds { are_as_left(result) }

  var maps = Document {}
  if files.is_empty() { add_bytes(edit maps, "stdin", io.read_stdin()) }
  for file in files { add_bytes(edit maps, "{file}", io.read(file.path())) }
  maps
}

fn add_bytes(edit maps: Document, file: Str, bytes: [u8]) {
  text = bytes.utf8() else fail Mistake { place: none, message: "{file} isn't UTF-8 text" }
  maps.add_file(file, text)
}

// Prints the message on standard error, with any control characters escaped, and returns the code.
fn report_error(exit_code: u8, message: Str) -> u8 {
  io.report(exit_code, "platemap: {system.unquoted_line(message)}")
}

// Whether the maps that were read have been planned, within their own limits, and that plan is all
// that has been printed.
spec fn has_printed_their_plan(files: [cli.File]) -> Bool {
  any read_maps(named) returned maps {
    named == files and any combine(given) returned experiment {
      identical(given, maps) and any make_plan(layout, limits, diluent) returned planned {
        identical((layout, limits), (experiment.layout, experiment.limits))
          and diluent == experiment.diluent
          and io.printed() == plan_text(planned, experiment).bytes
      }
    }
  }
}

fn main() -> u8 {
  // Nothing that could be run on an instrument is printed unless the whole plan was accepted.
  claim before io.with_stdout(_) { make_plan returned _ }
  claim never uses Stdout except [io.with_stdout, cli.read, cli.report]

  // If it gets past its command line and exits with 0, it has printed the plan for those files.
  claim result != 0
    or cli.read<Options> failed
    or any cli.read<Options> returned options { has_printed_their_plan(options.files) }

  // A plan that's accepted is printed, unless the output is lost.
  claim not make_plan returned _
    or result == 0
    or result == exit_output_lost and io.with_stdout failed

  // It always tries to plan, unless a step before that fails, which exits with 2.
  claim make_plan called or cli.read<Options> failed or read_maps failed or combine failed
  claim (result == exit_bad_input) == (read_maps failed or combine failed)
    or cli.read<Options> failed

  // A refusal exits with 1, and prints nothing.
  claim (result == exit_refused) == (make_plan failed)
  claim if result == exit_refused { io.printed() == [] }

  options = cli.read<Options>("platemap") catch e { return cli.report(e) }
  experiment = combine(read_maps(options.files)) catch e {
    return match e {
      Mistake(found) => report_error(exit_bad_input, found.text())
      io.Error(error) => report_error(exit_bad_input, "{error}")
    }
  }

  planned = make_plan(experiment.layout, experiment.limits, experiment.diluent) catch refusal {
    return report_error(exit_refused, "refused: {refusal_text(refusal, experiment)}")
  }

  io.with_stdout(add => add(plan_text(planned, experiment))) catch e {
    return report_error(exit_output_lost, "the plan is incomplete: {e}")
  }

  0
}
