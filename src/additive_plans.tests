// These tests run the real main on maps that have additives.
import server/scenarios { CommandResult, run_command }
import ./command { dye_map, failed, instrument, run_grids, with_tool, write_map }

const checkerboard: [u8] = embed "../examples/checkerboard.txt"
const checkerboard_plan: [u8] = embed "../examples/checkerboard.plan"

test "the checkerboard gives its plan" with scenarios {
  with_tool(() => {
    expect run_command("", input: concat([instrument, checkerboard]))
      == CommandResult { stdout: checkerboard_plan.utf8_lossy() }
  })
}

test "a series and its blanks may all have the same cells" with scenarios {
  planned = """
    Transfers
    step  from    to     uL
       1  buffer  A1  43.75
       2  buffer  A2   37.5
       3  buffer  A3     25
       4  buffer  A4     50
       5  buffer  A5    100
       6  cells   A1   87.5
       7  cells   A2   37.5
       8  cells   A3     25
       9  cells   A4     50
      10  cells   A6    100
      11  dye     A1  43.75
      12  A1      A2     75
      13  A2      A3     50

    Wells
    well  holds   concentration  in uL  out uL  final uL
    A1    dye             25 uM    175      75       100
    A1    cells        1000 /uL    175      75       100
    A2    dye           12.5 uM    150      50       100
    A2    cells        1000 /uL    150      50       100
    A3    dye           6.25 uM    100       0       100
    A3    cells        1000 /uL    100       0       100
    A4    cells        1000 /uL    100       0       100
    A5    buffer              -    100       0       100
    A6    cells        2000 /uL    100       0       100

    Starting solutions
    solution      uL
    buffer    256.25
    cells        300
    dye        43.75

    """

  with_tool(() => {
    grids = "solution cells 2000 /uL; samples; 1 2-3 4-6; A dye/4 >2 buffer; volumes; 1-6; A 100; "
      + "additives; 1-4 5 6; A cells/2 . cells"
    expect run_grids("capacity 200; minimum 1", grids) == CommandResult { stdout: planned }
  })
}

test "several grids give a well its additives, which may be samples elsewhere" with scenarios {
  planned = """
    Transfers
    step  from    to      uL
       1  buffer  A2      60
       2  buffer  A1  43.333
       3  buffer  A3      65
       4  buffer  B2  76.666
       5  buffer  B1  51.667
       6  buffer  B3      90
       7  Gent    A2  33.333
       8  Gent    A1  16.667
       9  Gent    B2  16.667
      10  Gent    B1   8.333
      11  cells   A2  13.333
      12  cells   A1   6.667
      13  cells   A3      10
      14  cells   B2  13.333
      15  cells   B1   6.667
      16  cells   B3      10
      17  dye     A2  26.667
      18  A2      A1  33.333
      19  Gent    A3      25
      20  dye     B2  26.667
      21  B2      B1  33.333

    Wells
    well  holds  concentration    in uL  out uL  final uL
    A1    dye        6.6667 uM      100       0       100
    A1    Gent    16.0001 mg/L      100       0       100
    A1    cells    200.005 /uL      100       0       100
    A2    dye       20.0003 uM  133.333  33.333       100
    A2    Gent    15.9999 mg/L  133.333  33.333       100
    A2    cells    199.995 /uL  133.333  33.333       100
    A3    Gent         16 mg/L      100       0       100
    A3    cells        200 /uL      100       0       100
    B1    dye        6.6667 uM      100       0       100
    B1    Gent    7.99982 mg/L      100       0       100
    B1    cells    200.005 /uL      100       0       100
    B2    dye       20.0003 uM  133.333  33.333       100
    B2    Gent    8.00018 mg/L  133.333  33.333       100
    B2    cells    199.995 /uL  133.333  33.333       100
    B3    cells        200 /uL      100       0       100

    Starting solutions
    solution       uL
    buffer    386.666
    Gent          100
    cells          60
    dye        53.334

    """

  with_tool(() => {
    layers = "solution Gent 64 mg/L; additives; 1-3; A-B cells/10; "
      + "additives; 1-2 3; A Gent/4 .; B Gent/8 ."
    plate = "solution cells 2000 /uL; samples; 1 2 3; A <3 dye/5 Gent/4; B <3 dye/5 buffer; "
      + "volumes; 1-3; A-B 100"
    write_map("layers.txt", layers)
    write_map("plate.txt", dye_map("capacity 200; minimum 1", plate))
    expect run_command("layers.txt plate.txt") == CommandResult { stdout: planned }
  })
}

test "a well that its sample and additives fill doesn't fail over rounding" with scenarios {
  planned = """
    Transfers
    step  from    to      uL
       1  cells   A1      50
       2  cells   A2  33.334
       3  cells   A3  25.001
       4  enzyme  A2  33.333
       5  enzyme  A3      50
       6  dye     A1  50.001
       7  dye     A2  33.333
       8  dye     A3  25.001

    Wells
    well  holds   concentration    in uL  out uL  final uL
    A1    dye        50.0005 uM  100.001       0   100.001
    A1    cells      999.99 /uL  100.001       0   100.001
    A2    dye         33.333 uM      100       0       100
    A2    cells      666.68 /uL      100       0       100
    A2    enzyme      9.9999 nM      100       0       100
    A3    dye        25.0005 uM  100.002       0   100.002
    A3    cells      500.01 /uL  100.002       0   100.002
    A3    enzyme     14.9997 nM  100.002       0   100.002

    Starting solutions
    solution       uL
    cells     108.335
    enzyme     83.333
    dye       108.335

    """

  with_tool(() => {
    grids = "solution cells 2000 /uL; solution enzyme 30 nM; samples; 1 2 3; A dye/2 dye/3 dye/4; "
      + "volumes; 1 2 3; A 100.001 100 100.002; additives; 1 2 3; A cells/2 cells/3 cells/4; "
      + "additives; 2 3; A enzyme/3 enzyme/2"
    expect run_grids("capacity 200; minimum 1", grids) == CommandResult { stdout: planned }
  })
}

test "a top-up is left out if the arrow carries in enough" with scenarios {
  planned = """
    Transfers
    step  from    to     uL
       1  buffer  A2     55
       2  buffer  A4     60
       3  buffer  A5  28.95
       4  cells   A2     55
       5  cells   A5  11.05
       6  dye     A1    190
       7  A1      A2    110
       8  A2      A3    140
       9  A3      A4     60
      10  A4      A5     40

    Wells
    well  holds  concentration  in uL  out uL  final uL
    A1    dye           100 uM    190     110        80
    A2    dye            50 uM    220     140        80
    A2    cells        500 /uL    220     140        80
    A3    dye            50 uM    140      60        80
    A3    cells        500 /uL    140      60        80
    A4    dye            25 uM    120      40        80
    A4    cells        250 /uL    120      40        80
    A5    dye          12.5 uM     80       0        80
    A5    cells     401.25 /uL     80       0        80

    Starting solutions
    solution      uL
    buffer    143.95
    cells      66.05
    dye          190

    """

  with_tool(() => {
    grids = "solution cells 2000 /uL; samples; 1 2 3 4 5; A dye >2 >1 >2 >2; volumes; 1-5; A 80; "
      + "additives; 2-3 4 5; A cells/4 cells/8.08 cells/5"
    expect run_grids("capacity 300; minimum 1", grids) == CommandResult { stdout: planned }
  })
}

test "an arrow can't carry in over 1% too much" with scenarios {
  with_tool(() => {
    grids = "solution cells 2000 /uL; samples; 1 2; A dye/4 >2; volumes; 1-2; A 100; "
      + "additives; 1 2; A cells/2 cells/4.040001"
    expect run_grids("capacity 200; minimum 1", grids)
      == failed(1, "refused: A2 would be more than 1% off its level of cells")
  })
}

test "a well needs room for its sample and additives" with scenarios {
  with_tool(() => {
    grids = "solution cells 2000 /uL; samples; 1 2; A dye >2; volumes; 1 2; A 60 80; "
      + "additives; 1-2; A cells/4"
    expect run_grids("capacity 200; minimum 1", grids)
      == failed(1, "refused: A1 needs 125 uL of sample and additives, and is filled to 100 uL")
  })
}

test "a top-up has to reach the minimum" with scenarios {
  with_tool(() => {
    grids = "solution cells 2000 /uL; samples; 1 2; A dye/4 >2; volumes; 1-2; A 100; "
      + "additives; 1-2; A cells/80"
    expect run_grids("capacity 200; minimum 1", grids)
      == failed(1, "refused: A2 needs 0.625 uL from cells, and the smallest transfer is 1 uL")
  })
}

test "a top-up below the minimum is left out if its well is within 1% without it" with scenarios {
  planned = """
    Transfers
    step  from    to      uL
       1  buffer  A1  85.555
       2  buffer  A2  68.377
       3  buffer  B1      60
       4  gent    A1  13.162
       5  dye     A1  32.906
       6  A1      A2  31.623
       7  dye     B1      40
       8  B1      B2      50

    Wells
    well  holds  concentration    in uL  out uL  final uL
    A1    dye       25.0002 uM  131.623  31.623       100
    A1    gent    15.9996 mg/L  131.623  31.623       100
    A2    dye       7.90581 uM      100       0       100
    A2    gent    5.05956 mg/L      100       0       100
    B1    dye            40 uM      100      50        50
    B2    dye            40 uM       50       0        50

    Starting solutions
    solution       uL
    buffer    213.932
    gent       13.162
    dye        72.906

    """

  with_tool(() => {
    grids = "solution gent 160 mg/L; samples; 1 2; A dye/4 >3.162278; B dye/2.500 >1.0; "
      + "additives; 1 2; A gent/10 gent/31.6; additives; 1-2; B .; volumes; 1-2; A 100; B 50.000"
    expect run_grids("capacity 300; minimum 1", grids) == CommandResult { stdout: planned }
  })
}

test "a top-up that the difference takes to 0 or less is below the minimum" with scenarios {
  with_tool(() => {
    grids = "solution cells 2000 /uL; samples; 1; A dye; volumes; 1; A 100; "
      + "additives; 1; A cells/100000; A a/100000; solution a"
    expect run_grids("capacity 200; minimum 1", grids)
      == failed(1, "refused: A1 needs less than 0.001 uL from a, and the smallest transfer is 1 uL")
  })
}
