// These tests run the real main on maps that have a maximum.
import server/scenarios { CommandResult, run_command }
import ./command { failed, run_grids, run_map, with_tool, write_map }

const series = "samples; 1 2 3 4; A dye >2 >2 buffer; volumes; 1-4; A 100"

test "a transfer above the maximum takes several steps" with scenarios {
  planned = """
    Transfers
    step  from    to  uL
       1  buffer  A2  50
       2  buffer  A2  25
       3  buffer  A3  50
       4  buffer  A4  50
       5  buffer  A4  50
       6  dye     A1  50
       7  dye     A1  50
       8  dye     A1  50
       9  dye     A1  25
      10  A1      A2  50
      11  A1      A2  25
      12  A2      A3  50

    Wells
    well  holds   concentration  in uL  out uL  final uL
    A1    dye            100 uM    175      75       100
    A2    dye             50 uM    150      50       100
    A3    dye             25 uM    100       0       100
    A4    buffer              -    100       0       100

    Starting solutions
    solution   uL
    buffer    225
    dye       175

    """

  with_tool(() => {
    expect run_grids("capacity 200; minimum 1; maximum 50", series)
      == CommandResult { stdout: planned }
  })
}

test "top-ups are split too" with scenarios {
  planned = """
    Transfers
    step  from   to    uL
       1  broth  A1  22.5
       2  broth  A2    20
       3  broth  A3    30
       4  broth  A3    10
       5  cells  A1    30
       6  cells  A1    30
       7  cells  A1    15
       8  cells  A2    25
       9  cells  A3    30
      10  cells  A3    20
      11  gent   A1    15
      12  gent   A2     5
      13  gent   A3    10
      14  amp    A1    30
      15  amp    A1   7.5
      16  A1     A2    30
      17  A1     A2    20

    Wells
    well  holds  concentration  in uL  out uL  final uL
    A1    amp         160 mg/L    150      50       100
    A1    cells     500000 /mL    150      50       100
    A1    gent         16 mg/L    150      50       100
    A2    amp          80 mg/L    100       0       100
    A2    cells     500000 /mL    100       0       100
    A2    gent         16 mg/L    100       0       100
    A3    cells     500000 /mL    100       0       100
    A3    gent         16 mg/L    100       0       100

    Starting solutions
    solution    uL
    broth     82.5
    cells      150
    gent        30
    amp       37.5

    """

  with_tool(() => {
    map = "plate 8x12; capacity 200; minimum 1; maximum 30; diluent broth; "
      + "solution amp 640 mg/L; solution cells 1e6 /mL; solution gent 160 mg/L; "
      + "samples; 1 2 3; A amp/4 >2 broth; additives; 1-3; A gent/10; A cells/2; "
      + "volumes; 1-3; A 100"
    expect run_map(map) == CommandResult { stdout: planned }
  })
}

test "the maximum may be in another file, and have decimal places" with scenarios {
  planned = """
    Transfers
    step  from   to     uL
       1  water  A2   12.5
       2  water  A2   12.5
       3  water  A2  3.333
       4  water  A1   12.5
       5  water  A1   12.5
       6  water  A1  8.333
       7  water  A3   12.5
       8  water  A3    2.5
       9  serum  A2   12.5
      10  serum  A2   12.5
      11  serum  A2  3.334
      12  A2     A1   12.5
      13  A2     A1  4.167
      14  A2     A3   12.5
      15  A2     A3   12.5
      16  A2     A3      5

    Wells
    well  holds  concentration   in uL  out uL  final uL
    A1    serum     0.166673 x      50       0        50
    A2    serum     0.500009 x  56.667  46.667        10
    A3    serum     0.333339 x      45       0        45

    Starting solutions
    solution      uL
    water     76.666
    serum     28.334

    """

  with_tool(() => {
    map = "diluent water; solution serum; samples; 1 2 3; A <3 serum/2 >1.5; "
      + "volumes; 1 2 3; A 50 10 45"
    write_map("map", map)
    write_map("tips", "plate 8x12; capacity 200; minimum 1; maximum 12.5  # the small tips;")
    expect run_command("map tips") == CommandResult { stdout: planned }
  })
}

test "a maximum above the capacity splits nothing" with scenarios {
  planned = """
    Transfers
    step  from    to   uL
       1  buffer  A2   75
       2  buffer  A3   50
       3  buffer  A4  100
       4  dye     A1  175
       5  A1      A2   75
       6  A2      A3   50

    Wells
    well  holds   concentration  in uL  out uL  final uL
    A1    dye            100 uM    175      75       100
    A2    dye             50 uM    150      50       100
    A3    dye             25 uM    100       0       100
    A4    buffer              -    100       0       100

    Starting solutions
    solution   uL
    buffer    225
    dye       175

    """

  with_tool(() => {
    expect run_grids("capacity 200; minimum 1; maximum 1000", series)
      == CommandResult { stdout: planned }
  })
}

test "a well overflows by all of its steps together" with scenarios {
  with_tool(() => {
    expect run_grids("capacity 150; minimum 1; maximum 50", series)
      == failed(1, "refused: A1 has to be filled to 175 uL, and a well holds 150 uL")
  })
}

test "a full tip never leaves a step below the minimum" with scenarios {
  with_tool(() => {
    ran = run_grids("capacity 200; minimum 1; maximum 50", "samples; 1; A dye; volumes; 1; A 100.5")
    expect ran.stdout.lines()[2..6]
      == ["   1  dye   A1    50", "   2  dye   A1  49.5", "   3  dye   A1     1", ""]
  })
}

test "the README's example gives its steps" with scenarios {
  transfers = """
    Transfers
    step  from    to    uL
       1  buffer  A2    50
       2  buffer  A2  49.5
       3  buffer  A2     1
       4  dye     A1    50
       5  dye     A1    50
       6  dye     A1    50
       7  dye     A1    25
    """

  with_tool(() => {
    grids = "samples; 1 2; A dye buffer; volumes; 1 2; A 175 100.5"
    ran = run_grids("capacity 200; minimum 1; maximum 50", grids)
    expect ran.stdout.cut_text("\n\n").0 == transfers
  })
}

test "a transfer with no steps within both limits is refused" with scenarios {
  with_tool(() => {
    (from, grids) = each(
      ("dye", "samples; 1; A dye; volumes; 1; A 55"),
      ("buffer", "samples; 1; A buffer; volumes; 1; A 55"),
      ("dye", "samples; 1; A buffer; additives; 1; A dye; volumes; 1; A 55"),
      ("A2", "samples; 1 2; A <1 dye; volumes; 1 2; A 55 45"),
    )

    expect run_grids("capacity 200; minimum 30; maximum 50", grids) == failed(
      1,
      "refused: A1 needs 55 uL from {from}, which can't be split into steps "
        + "of at least 30 uL and at most 50 uL",
    )
  })
}

test "a maximum below the minimum allows no plan" with scenarios {
  with_tool(() => {
    expect run_grids("capacity 200; minimum 1; maximum 0.5", series) == failed(
      1,
      "refused: A4 needs 100 uL from buffer, which can't be split into steps "
        + "of at least 1 uL and at most 0.5 uL",
    )
  })
}

test "a top-up that can't be split is named, though its well's sample can be" with scenarios {
  with_tool(() => {
    grids = "solution cells 2000 /uL; samples; 1; A dye/4; additives; 1; A cells/3; "
      + "volumes; 1; A 165"
    expect run_grids("capacity 200; minimum 30; maximum 50", grids) == failed(
      1,
      "refused: A1 needs 55 uL from cells, which can't be split into steps "
        + "of at least 30 uL and at most 50 uL",
    )
  })
}
