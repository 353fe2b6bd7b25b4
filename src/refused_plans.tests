// These tests run the real main on wells that only just can be made, or can't.
import server/scenarios { CommandResult }
import ./command { failed, run_grids, with_tool }

fn off_dilution(transfer: Str) -> CommandResult {
  failed(1, "refused: {transfer}, which is more than 1% off its dilution")
}

test "the diluent of a well that an arrow fills has to reach the minimum" with scenarios {
  with_tool(() => {
    expect run_grids("capacity 200; minimum 1", "samples; 1 2; A dye >1.005; volumes; 1-2; A 100")
      == failed(1, "refused: A2 needs 0.498 uL from buffer, and the smallest transfer is 1 uL")
  })
}

test "a well that rounding would make twice as strong is refused" with scenarios {
  with_tool(() => {
    expect run_grids("capacity 200; minimum 0.001", "samples; 1; A dye/1000; volumes; 1; A 0.5")
      == off_dilution("A1 would get 0.001 uL from dye")
  })
}

test "a sample may be exactly 1% off in either direction, and no more" with scenarios {
  with_tool(() => {
    grids = "samples; 1 2; A dye/101 dye/99; B dye/100 >2; volumes; 1 2; A 0.1 0.1; B 0.15 0.1"
    planned = """
      Transfers
      step  from    to     uL
         1  buffer  A1  0.099
         2  buffer  A2  0.099
         3  buffer  B1  0.198
         4  buffer  B2   0.05
         5  dye     A1  0.001
         6  dye     A2  0.001
         7  dye     B1  0.002
         8  B1      B2   0.05

      Wells
      well  holds  concentration  in uL  out uL  final uL
      A1    dye             1 uM    0.1       0       0.1
      A2    dye             1 uM    0.1       0       0.1
      B1    dye             1 uM    0.2    0.05      0.15
      B2    dye           0.5 uM    0.1       0       0.1

      Starting solutions
      solution     uL
      buffer    0.446
      dye       0.004

      """

    expect run_grids("capacity 200; minimum 0.001", grids) == CommandResult { stdout: planned }
    expect run_grids(
      "capacity 200; minimum 0.001",
      "samples; 1 2; A dye/98.999999 dye/101; volumes; 1-2; A 0.1",
    ) == off_dilution("A1 would get 0.001 uL from dye")
    expect run_grids(
      "capacity 200; minimum 0.001",
      "samples; 1 2; A dye/99 dye/101.000001; volumes; 1-2; A 0.1",
    ) == off_dilution("A2 would get 0.001 uL from dye")
  })
}

test "a refusal names the last well that can't be made, whatever the reason" with scenarios {
  with_tool(() => {
    expect run_grids(
      "capacity 200; minimum 0.002",
      "samples; 1 2-3 4; A dye >1000 >2; volumes; 1 2-4; A 300 2.2",
    ) == off_dilution("A3 would get 0.003 uL from A2")
    expect run_grids(
      "capacity 200; minimum 0.002",
      "samples; 1 2; A dye/1000 dye; volumes; 1 2; A 2.5 300",
    ) == failed(1, "refused: A2 has to be filled to 300 uL, and a well holds 200 uL")
  })
}

test "a sample that's both off and below the minimum is refused for the minimum" with scenarios {
  with_tool(() => {
    expect run_grids("capacity 200; minimum 1", "samples; 1; A dye/1000; volumes; 1; A 2.5")
      == failed(1, "refused: A1 needs 0.003 uL from dye, and the smallest transfer is 1 uL")
  })
}
