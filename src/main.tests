// These tests run the real main on a simulated machine.
import tasks
import server/scenarios { CommandResult, run_command, start_command, write_file }
import ./command { curve, failed, instrument, run_grids, with_tool }

const curve_plan: [u8] = embed "../examples/curve.plan"

// Runs a series in A1 and A2, with wells of 200 uL and a minimum of 1 uL.
fn run_pair(samples: Str, volumes: Str) -> CommandResult {
  write_file(
    "pair",
    "diluent water\nsolution dye\nsamples\n1 2\nA {samples}\nvolumes\n1 2\nA {volumes}\n",
  )

  run_command("instrument pair")
}

fn off_dilution(transfer: Str) -> CommandResult {
  failed(1, "refused: {transfer}, which is more than 1% off its dilution")
}

// Does what main does with one file, but with no machine around it, so that a test can limit its
// memory and its time. Returns the plan, the refusal or the mistake.
fn outcome_of(input: [u8]) -> Text {
  var maps = Document {}
  add_bytes(edit maps, "map", input) catch mistake { return mistake.text() }
  experiment = combine(maps) catch mistake { return mistake.text() }
  planned = make_plan(experiment.layout, experiment.limits, experiment.diluent) catch refusal {
    return refusal_text(refusal, experiment)
  }

  plan_text(planned, experiment)
}

test "the example gives its plan, from files in any order or from standard input" with scenarios {
  with_tool(() => {
    planned = CommandResult { stdout: curve_plan.utf8_lossy() }
    expect run_command("instrument curve") == planned
    expect run_command("curve instrument") == planned
    expect run_command("", input: concat([instrument, curve])) == planned
  })
}

test "files that begin with a byte-order mark can be piped in together" with scenarios {
  with_tool(() => {
    expect run_command("", input: concat(["\u{feff}", instrument, "\u{feff}", curve]))
      == CommandResult { stdout: curve_plan.utf8_lossy() }
  })
}

test "a refused plan prints the reason and no transfers" with scenarios {
  with_tool(() => {
    expect run_pair("dye >2", "150 100").exit_code == 0
    expect run_pair("dye >2", "150.001 100")
      == failed(1, "refused: A1 has to be filled to 200.001 uL, and a well holds 200 uL")
    expect run_pair("dye >100", "100 100").exit_code == 0
    expect run_pair("dye >100", "100 99.9")
      == failed(1, "refused: A2 needs 0.999 uL from A1, and the smallest transfer is 1 uL")
    expect run_pair("dye/1.005 .", "100 .")
      == failed(1, "refused: A1 needs 0.498 uL from water, and the smallest transfer is 1 uL")
    expect run_pair("dye/1000000 .", "100 .") == failed(
      1,
      "refused: A1 needs less than 0.001 uL from dye, and the smallest transfer is 1 uL",
    )
  })
}

test "a refusal calls the diluent by its name" with scenarios {
  with_tool(() => {
    write_file("more", "samples\n1\nC dye/1.005\nvolumes\n1\nC 100\n")
    expect run_command("instrument curve more")
      == failed(1, "refused: C1 needs 0.498 uL from buffer, and the smallest transfer is 1 uL")
  })
}

test "a well that rounding would make twice as strong is refused" with scenarios {
  with_tool(() => {
    expect run_grids("capacity 200; minimum 0.001", "samples; 1; A dye/1000; volumes; 1; A 0.5")
      == off_dilution("A1 would get 0.001 uL from dye")
  })
}

test "a sample may be exactly 1% off in either direction, and no more" with scenarios {
  with_tool(() => {
    grids = "samples; 1 2; A dye/101 dye/99; B dye/100 >2; volumes; 1 2; A 0.1 0.1; B 0.15 0.1"
    planned = """
      Transfers
      step  from    to     uL
         1  buffer  A1  0.099
         2  buffer  A2  0.099
         3  buffer  B1  0.198
         4  buffer  B2   0.05
         5  dye     A1  0.001
         6  dye     A2  0.001
         7  dye     B1  0.002
         8  B1      B2   0.05

      Wells
      well  holds  concentration  in uL  out uL  final uL
      A1    dye             1 uM    0.1       0       0.1
      A2    dye             1 uM    0.1       0       0.1
      B1    dye             1 uM    0.2    0.05      0.15
      B2    dye           0.5 uM    0.1       0       0.1

      Starting solutions
      solution     uL
      buffer    0.446
      dye       0.004

      """

    expect run_grids("capacity 200; minimum 0.001", grids) == CommandResult { stdout: planned }
    expect run_grids(
      "capacity 200; minimum 0.001",
      "samples; 1 2; A dye/98.999999 dye/101; volumes; 1-2; A 0.1",
    ) == off_dilution("A1 would get 0.001 uL from dye")
    expect run_grids(
      "capacity 200; minimum 0.001",
      "samples; 1 2; A dye/99 dye/101.000001; volumes; 1-2; A 0.1",
    ) == off_dilution("A2 would get 0.001 uL from dye")
  })
}

test "a refusal names the last well that can't be made, whatever the reason" with scenarios {
  with_tool(() => {
    expect run_grids(
      "capacity 200; minimum 0.002",
      "samples; 1 2-3 4; A dye >1000 >2; volumes; 1 2-4; A 300 2.2",
    ) == off_dilution("A3 would get 0.003 uL from A2")
    expect run_grids(
      "capacity 200; minimum 0.002",
      "samples; 1 2; A dye/1000 dye; volumes; 1 2; A 2.5 300",
    ) == failed(1, "refused: A2 has to be filled to 300 uL, and a well holds 200 uL")
  })
}

test "a sample that's both off and below the minimum is refused for the minimum" with scenarios {
  with_tool(() => {
    expect run_grids("capacity 200; minimum 1", "samples; 1; A dye/1000; volumes; 1; A 2.5")
      == failed(1, "refused: A1 needs 0.003 uL from dye, and the smallest transfer is 1 uL")
  })
}

test "input that's wrong or can't be read exits with 2" with scenarios {
  with_tool(() => {
    expect run_pair("dye >2", "100 .") == failed(2, "pair:5: A2 has a sample but no volume")
    expect run_command("instrument instrument") == failed(2, "instrument:2: 'plate' is already set")
    expect run_command("x") == failed(2, "\"x\": no such file or folder")
    expect run_command("", input: [0xb5]) == failed(2, "stdin isn't UTF-8 text")
    expect run_command("", input: "\u{1b}c")
      == failed(2, "stdin:1: '\\x1bc' isn't a setting, 'samples', 'volumes' or 'additives'")
    expect run_command("--unknown").exit_code == 2
  })
}

test "a slip in the plate's size is a mistake, and doesn't use up the memory" {
  map = "plate 8000x12000\ncapacity 200\nminimum 1\ndiluent buffer\n"
    + "samples\n1-12000\nA-KUR buffer\nvolumes\n1-12000\nA-KUR 100\n"
  outcome = tasks.isolated(limits: tasks.Limits { memory: 1 << 26 }, () => outcome_of(map))
  expect outcome == "map:1: a plate can have at most 1000000 wells"
}

test "a tiny maximum is refused, and doesn't use up the memory" {
  map = "plate 8x12\ncapacity 200\nminimum 0.001\nmaximum 0.001\ndiluent buffer\n"
    + "samples\n1-12\nA-H buffer\nvolumes\n1-12\nA-H 200\n"
  outcome = tasks.isolated(limits: tasks.Limits { memory: 1 << 26 }, () => outcome_of(map))
  expect outcome == "splitting would add more than 5000000 steps"
}

test "a plate may have a million wells and no more, however few are in use" with scenarios {
  with_tool(() => {
    settings = "capacity 200\nminimum 1\ndiluent buffer\nsolution dye 100 uM\n"
    last_well = "samples\n1000\nALL dye/4\nvolumes\n1000\nALL 100\n"
    planned = """
      Transfers
      step  from    to       uL
         1  buffer  ALL1000  75
         2  dye     ALL1000  25

      Wells
      well     holds  concentration  in uL  out uL  final uL
      ALL1000  dye            25 uM    100       0       100

      Starting solutions
      solution  uL
      buffer    75
      dye       25

      """

    expect run_command("", input: "plate 1000x1000\n{settings}{last_well}")
      == CommandResult { stdout: planned }

    first_well = "samples\n1\nA dye\nvolumes\n1\nA 100\n"
    expect run_command("", input: "plate 101x9901\n{settings}{first_well}")
      == failed(2, "stdin:1: a plate can have at most 1000000 wells")
  })
}

test "a grid doesn't run on into the next file" with scenarios {
  with_tool(() => {
    write_file("more", "C 1 1 1 1\n")
    expect run_command("instrument curve more")
      == failed(2, "more:1: 'C' isn't a setting, 'samples', 'volumes' or 'additives'")
  })
}

test "a misspelled 'additives' is told all three kinds of grid" with scenarios {
  with_tool(() => {
    grids = "samples; 1 2 3 4; A dye >2 >2 buffer; volumes; 1-4; A 100; additive; 1-4; A cells/4"
    expect run_grids("capacity 200; minimum 1", grids) == failed(
      2,
      "stdin:12: 'additive' isn't a row such as C or A-H, a setting, "
        + "'samples', 'volumes' or 'additives'",
    )
  })
}

test "a thousand that's written as 1.000 isn't read as 1" with scenarios {
  with_tool(() => {
    expect run_grids("capacity 200; minimum 1", "samples; 1; A dye/1.000; volumes; 1; A 100")
      == failed(2, "stdin:8: '1.000' could mean two numbers: write 1 or 1000")
    expect run_grids(
      "capacity 200; minimum 1",
      "solution cells 250.000 /mL; samples; 1; A cells; volumes; 1; A 100",
    ) == failed(2, "stdin:6: '250.000' could mean two numbers: write 250 or 250000")
  })
}

// Changes one byte of a valid input, or cuts the input off there.
test "damaged input doesn't hang or crash the program" (position: u16, new_byte: u8?) {
  var input = concat([instrument, curve])
  index = Int(position) % input.size
  if new_byte is some(byte) { input[index] = byte } else { input.truncate(index) }
  _ = tasks.isolated(
    limits: tasks.Limits { cpu: :total(1s), memory: 1 << 28 },
    () => outcome_of(input),
  )
}

test "a reader that goes away ends the tool with 141" with scenarios {
  with_tool(() => {
    process = start_command("instrument curve")
    process.close_output()
    expect process.wait_for_exit(1m) == 141
  })
}

test "a comment at the end of a named file doesn't run on into the next" with scenarios {
  planned = """
    Transfers
    step  from    to     uL
       1  buffer  A2     50
       2  buffer  A2   49.5
       3  buffer  A2      1
       4  dye     A1  49.25
       5  dye     A1      1

    Wells
    well  holds   concentration  in uL  out uL  final uL
    A1    dye            100 uM  50.25       0     50.25
    A2    buffer              -  100.5       0     100.5

    Starting solutions
    solution     uL
    buffer    100.5
    dye       50.25

    """

  with_tool(() => {
    map = "plate 8x12\ncapacity 200\nminimum 1\ndiluent buffer\nsolution dye 100 uM\n"
      + "samples\n1 2\nA dye buffer\nvolumes\n1 2\nA 50.25 100.5\n# the end"
    write_file("map.txt", map)
    write_file("tips.txt", "maximum 50\n")
    expect run_command("map.txt tips.txt") == CommandResult { stdout: planned }
  })
}

test "a series may branch every way, in a file from a Windows editor" with scenarios {
  planned = """
    Transfers
    step  from    to    uL
       1  buffer  B2    50
       2  buffer  B1  22.5
       3  buffer  A1    30
       4  buffer  B3    90
       5  buffer  C1    35
       6  buffer  C2    20
       7  dye     B2  12.5
       8  B2      B1  22.5
       9  B1      A1    10
      10  B2      B3    10
      11  B1      C1    35
      12  C1      C2    20
      13  C2      C3    20

    Wells
    well  holds  concentration  in uL  out uL  final uL
    A1    dye           2.5 uM     40       0        40
    B1    dye            10 uM     45      45         0
    B2    dye            20 uM   62.5    32.5        30
    B3    dye             2 uM    100       0       100
    C1    dye             5 uM     70      20        50
    C2    dye           2.5 uM     40      20        20
    C3    dye           2.5 uM     20       0        20

    Starting solutions
    solution     uL
    buffer    247.5
    dye        12.5

    """

  with_tool(() => {
    map = "\u{feff}plate 8x12; capacity 200; minimum 1; diluent buffer; solution dye 100 uM; "
      + "dilution 2; samples; 1 2 3; A ↑4 . .; B ← dye/5 →10; C v > >1; "
      + "volumes; 1 2 3; A 40 . .; B 0 30 100; C 50 20 20; "
    expect run_command("", input: map.replace("; ", "\r\n")) == CommandResult { stdout: planned }
  })
}

test "the diluent of a well that an arrow fills has to reach the minimum" with scenarios {
  with_tool(() => {
    expect run_grids("capacity 200; minimum 1", "samples; 1 2; A dye >1.005; volumes; 1-2; A 100")
      == failed(1, "refused: A2 needs 0.498 uL from buffer, and the smallest transfer is 1 uL")
  })
}

test "a circle of arrows is a mistake, even beside a solution" with scenarios {
  with_tool(() => {
    expect run_grids("capacity 200; minimum 1", "samples; 1 2 3; A <2 >2 dye; volumes; 1-3; A 50")
      == failed(
        2,
        "stdin:8: the arrow in A1 is in a circle of arrows, with no solution to start from",
      )
  })
}
