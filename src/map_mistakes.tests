// These tests run the real main on maps that have a mistake in a grid or a setting.
import server/scenarios { CommandResult, run_command }
import ./command { dye_map, failed, run_grids, with_tool, write_map }

test "a plate may have a million wells and no more, however few are in use" with scenarios {
  with_tool(() => {
    settings = "capacity 200\nminimum 1\ndiluent buffer\nsolution dye 100 uM\n"
    last_well = "samples\n1000\nALL dye/4\nvolumes\n1000\nALL 100\n"
    planned = """
      Transfers
      step  from    to       uL
         1  buffer  ALL1000  75
         2  dye     ALL1000  25

      Wells
      well     holds  concentration  in uL  out uL  final uL
      ALL1000  dye            25 uM    100       0       100

      Starting solutions
      solution  uL
      buffer    75
      dye       25

      """

    expect run_command("", input: "plate 1000x1000\n{settings}{last_well}")
      == CommandResult { stdout: planned }

    first_well = "samples\n1\nA dye\nvolumes\n1\nA 100\n"
    expect run_command("", input: "plate 101x9901\n{settings}{first_well}")
      == failed(2, "stdin:1: a plate can have at most 1000000 wells")
  })
}

test "a misspelled 'additives' is told all three kinds of grid" with scenarios {
  with_tool(() => {
    grids = "samples; 1 2 3 4; A dye >2 >2 buffer; volumes; 1-4; A 100; additive; 1-4; A cells/4"
    expect run_grids("capacity 200; minimum 1", grids) == failed(
      2,
      "stdin:12: 'additive' isn't a row such as C or A-H, a setting, "
        + "'samples', 'volumes' or 'additives'",
    )
  })
}

test "a file that's cut off in its grid of additives gives no plan without them" with scenarios {
  with_tool(() => {
    grids = "solution cells 2000 /uL; samples; 1 2; A dye/10 >2; volumes; 1-2; A 100; "
      + "additives; 1-2;"
    expect run_grids("capacity 300; minimum 1", grids)
      == failed(2, "stdin:13: this grid of additives has no rows")
  })
}

test "a thousand that's written as 1.000 isn't read as 1" with scenarios {
  with_tool(() => {
    expect run_grids("capacity 200; minimum 1", "samples; 1; A dye/1.000; volumes; 1; A 100")
      == failed(2, "stdin:8: '1.000' could mean two numbers: write 1 or 1000")
    expect run_grids(
      "capacity 200; minimum 1",
      "solution cells 250.000 /mL; samples; 1; A cells; volumes; 1; A 100",
    ) == failed(2, "stdin:6: '250.000' could mean two numbers: write 250 or 250000")
  })
}

test "a circle of arrows is a mistake, even beside a solution" with scenarios {
  with_tool(() => {
    expect run_grids("capacity 200; minimum 1", "samples; 1 2 3; A <2 >2 dye; volumes; 1-3; A 50")
      == failed(
        2,
        "stdin:8: the arrow in A1 is in a circle of arrows, with no solution to start from",
      )
  })
}

test "a well can't get an additive unasked" with scenarios {
  with_tool(() => {
    grids = "solution cells 2000 /uL; samples; 1 2-3; A dye/4 >2; volumes; 1-3; A 100; "
      + "additives; 1-2; A cells/2"
    expect run_grids("capacity 200; minimum 1", grids)
      == failed(2, "stdin:9: A3 draws from A2, so it needs a level of cells too")
  })
}

test "an additive that's given again in another file is told both places" with scenarios {
  with_tool(() => {
    grids = "solution cells 2000 /uL; samples; 1-3; A-B dye/4; volumes; 1-3; A-B 100; "
      + "additives; 2-3; B cells/2;"
    write_map("map.txt", dye_map("capacity 200; minimum 1", grids))
    write_map("more.txt", "additives; 1-3; A-B cells/4;")
    expect run_command("map.txt more.txt")
      == failed(2, "more.txt:3: B2 was already given cells at map.txt:15")
  })
}

test "a maximum that's 0 or is given twice is a mistake" with scenarios {
  grids = "samples; 1 2 3 4; A dye >2 >2 buffer; volumes; 1-4; A 100"
  with_tool(() => {
    expect run_grids("capacity 200; minimum 1; maximum 0", grids)
      == failed(2, "stdin:4: the maximum has to be more than 0")
    expect run_grids("capacity 200; minimum 1; maximum 50; maximum 20", grids)
      == failed(2, "stdin:5: 'maximum' is already set")
  })
}
