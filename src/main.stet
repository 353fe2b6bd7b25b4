// platemap [FILE...]
//
// Reads plate maps from the named files, or from standard input if there are none, and prints the
// transfers that fill the plate.
import cli
import io
import system
import ./document { Document }
import ./mistake { Mistake }
import ./overlay { Experiment, combine }
import ./plan { make_plan }
import ./report { plan_text, refusal_text }

const exit_refused: u8 = 1
const exit_bad_input: u8 = 2
const exit_output_lost: u8 = 3

// Turns maps of a sample plate into an ordered list of liquid transfers.
data Options {
  files: List<cli.File>,  // settings and grids, which are combined (default: standard input)
}

Options is cli.Cli { files as "FILE" }

fn read_experiment(files: [cli.File]) -> Experiment {
  var maps = Document {}
  if files.is_empty() { add_bytes(edit maps, "stdin", io.read_stdin()) }
  for file in files { add_bytes(edit maps, "{file}", io.read(file.path())) }
  combine(maps)
}

fn add_bytes(edit maps: Document, file: Str, bytes: [u8]) {
  text = bytes.utf8() else fail Mistake { place: none, message: "{file} isn't UTF-8 text" }
  maps.add_file(file, text)
}

// Prints the message on standard error, with any control characters escaped, and returns the code.
fn report_error(exit_code: u8, message: Str) -> u8 {
  io.report(exit_code, "platemap: {system.unquoted_line(message)}")
}

fn main() -> u8 {
  // Nothing that could be run on an instrument is printed unless the whole plan was accepted.
  claim before io.with_stdout(_) { make_plan returned _ }

  options = cli.read<Options>("platemap") catch e { return cli.report(e) }
  experiment = read_experiment(options.files) catch e {
    return match e {
      Mistake(found) => report_error(exit_bad_input, found.text())
      io.Error(error) => report_error(exit_bad_input, "{error}")
    }
  }

  planned = make_plan(experiment.layout, experiment.limits, experiment.diluent) catch refusal {
    return report_error(exit_refused, "refused: {refusal_text(refusal, experiment)}")
  }

  io.with_stdout(add => add(plan_text(planned, experiment))) catch e {
    return report_error(exit_output_lost, "the plan is incomplete: {e}")
  }

  0
}
