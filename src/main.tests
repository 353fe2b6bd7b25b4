// These tests are about the command itself: its files, its exit codes and the memory that it uses.
import tasks
import server/scenarios { CommandResult, run_command, start_command, write_file }
import ./command { curve, failed, instrument, with_tool }

const curve_plan: [u8] = embed "../examples/curve.plan"

// Runs a series in A1 and A2, with wells of 200 uL and a minimum of 1 uL.
fn run_pair(samples: Str, volumes: Str) -> CommandResult {
  write_file(
    "pair",
    "diluent water\nsolution dye\nsamples\n1 2\nA {samples}\nvolumes\n1 2\nA {volumes}\n",
  )

  run_command("instrument pair")
}

// Does what main does with one file, but with no machine around it, so that a test can limit its
// memory and its time. Returns the plan, the refusal or the mistake.
fn outcome_of(input: [u8]) -> Text {
  var maps = Document {}
  add_bytes(edit maps, "map", input) catch mistake { return mistake.text() }
  experiment = combine(maps) catch mistake { return mistake.text() }
  planned = make_plan(experiment.layout, experiment.limits, experiment.diluent) catch refusal {
    return refusal_text(refusal, experiment)
  }

  plan_text(planned, experiment)
}

test "the example gives its plan, from files in any order or from standard input" with scenarios {
  with_tool(() => {
    planned = CommandResult { stdout: curve_plan.utf8_lossy() }
    expect run_command("instrument curve") == planned
    expect run_command("curve instrument") == planned
    expect run_command("", input: concat([instrument, curve])) == planned
  })
}

test "files that begin with a byte-order mark can be piped in together" with scenarios {
  with_tool(() => {
    expect run_command("", input: concat(["\u{feff}", instrument, "\u{feff}", curve]))
      == CommandResult { stdout: curve_plan.utf8_lossy() }
  })
}

test "a comment at the end of a named file doesn't run on into the next" with scenarios {
  planned = """
    Transfers
    step  from    to     uL
       1  buffer  A2     50
       2  buffer  A2   49.5
       3  buffer  A2      1
       4  dye     A1  49.25
       5  dye     A1      1

    Wells
    well  holds   concentration  in uL  out uL  final uL
    A1    dye            100 uM  50.25       0     50.25
    A2    buffer              -  100.5       0     100.5

    Starting solutions
    solution     uL
    buffer    100.5
    dye       50.25

    """

  with_tool(() => {
    map = "plate 8x12\ncapacity 200\nminimum 1\ndiluent buffer\nsolution dye 100 uM\n"
      + "samples\n1 2\nA dye buffer\nvolumes\n1 2\nA 50.25 100.5\n# the end"
    write_file("map.txt", map)
    write_file("tips.txt", "maximum 50\n")
    expect run_command("map.txt tips.txt") == CommandResult { stdout: planned }
  })
}

test "a grid doesn't run on into the next file" with scenarios {
  with_tool(() => {
    write_file("more", "C 1 1 1 1\n")
    expect run_command("instrument curve more")
      == failed(2, "more:1: 'C' isn't a setting, 'samples', 'volumes' or 'additives'")
  })
}

test "a refused plan prints the reason and no transfers" with scenarios {
  with_tool(() => {
    expect run_pair("dye >2", "150 100").exit_code == 0
    expect run_pair("dye >2", "150.001 100")
      == failed(1, "refused: A1 has to be filled to 200.001 uL, and a well holds 200 uL")
    expect run_pair("dye >100", "100 100").exit_code == 0
    expect run_pair("dye >100", "100 99.9")
      == failed(1, "refused: A2 needs 0.999 uL from A1, and the smallest transfer is 1 uL")
    expect run_pair("dye/1.005 .", "100 .")
      == failed(1, "refused: A1 needs 0.498 uL from water, and the smallest transfer is 1 uL")
    expect run_pair("dye/1000000 .", "100 .") == failed(
      1,
      "refused: A1 needs less than 0.001 uL from dye, and the smallest transfer is 1 uL",
    )
  })
}

test "a refusal calls the diluent by its name" with scenarios {
  with_tool(() => {
    write_file("more", "samples\n1\nC dye/1.005\nvolumes\n1\nC 100\n")
    expect run_command("instrument curve more")
      == failed(1, "refused: C1 needs 0.498 uL from buffer, and the smallest transfer is 1 uL")
  })
}

test "input that's wrong or can't be read exits with 2" with scenarios {
  with_tool(() => {
    expect run_pair("dye >2", "100 .") == failed(2, "pair:5: A2 has a sample but no volume")
    expect run_command("instrument instrument") == failed(2, "instrument:2: 'plate' is already set")
    expect run_command("x") == failed(2, "\"x\": no such file or folder")
    expect run_command("", input: [0xb5]) == failed(2, "stdin isn't UTF-8 text")
    expect run_command("", input: "\u{1b}c")
      == failed(2, "stdin:1: '\\x1bc' isn't a setting, 'samples', 'volumes' or 'additives'")
    expect run_command("--unknown").exit_code == 2
  })
}

test "a slip in the plate's size is a mistake, and doesn't use up the memory" {
  map = "plate 8000x12000\ncapacity 200\nminimum 1\ndiluent buffer\n"
    + "samples\n1-12000\nA-KUR buffer\nvolumes\n1-12000\nA-KUR 100\n"
  outcome = tasks.isolated(limits: tasks.Limits { memory: 1 << 26 }, () => outcome_of(map))
  expect outcome == "map:1: a plate can have at most 1000000 wells"
}

test "a tiny maximum is refused, and doesn't use up the memory" {
  map = "plate 8x12\ncapacity 200\nminimum 0.001\nmaximum 0.001\ndiluent buffer\n"
    + "samples\n1-12\nA-H buffer\nvolumes\n1-12\nA-H 200\n"
  outcome = tasks.isolated(limits: tasks.Limits { memory: 1 << 26 }, () => outcome_of(map))
  expect outcome == "splitting would add more than 5000000 steps"
}

// Changes one byte of a valid input, or cuts the input off there.
test "damaged input doesn't hang or crash the program" (position: u16, new_byte: u8?) {
  var input = concat([instrument, curve])
  index = Int(position) % input.size
  if new_byte is some(byte) { input[index] = byte } else { input.truncate(index) }
  _ = tasks.isolated(
    limits: tasks.Limits { cpu: :total(1s), memory: 1 << 28 },
    () => outcome_of(input),
  )
}

test "a reader that goes away ends the tool with 141" with scenarios {
  with_tool(() => {
    process = start_command("instrument curve")
    process.close_output()
    expect process.wait_for_exit(1m) == 141
  })
}
