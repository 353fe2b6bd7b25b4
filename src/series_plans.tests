// These tests run the real main on series of wells, along which small errors add up.
import server/scenarios { CommandResult, run_command }
import ./command { failed, run_grids, with_tool }

fn drifted(well: Str, solution: Str) -> CommandResult {
  failed(1, "refused: {well} would end more than 1% off its concentration of {solution}")
}

test "a series may branch every way, in a file from a Windows editor" with scenarios {
  planned = """
    Transfers
    step  from    to    uL
       1  buffer  B2    50
       2  buffer  B1  22.5
       3  buffer  A1    30
       4  buffer  B3    90
       5  buffer  C1    35
       6  buffer  C2    20
       7  dye     B2  12.5
       8  B2      B1  22.5
       9  B1      A1    10
      10  B2      B3    10
      11  B1      C1    35
      12  C1      C2    20
      13  C2      C3    20

    Wells
    well  holds  concentration  in uL  out uL  final uL
    A1    dye           2.5 uM     40       0        40
    B1    dye            10 uM     45      45         0
    B2    dye            20 uM   62.5    32.5        30
    B3    dye             2 uM    100       0       100
    C1    dye             5 uM     70      20        50
    C2    dye           2.5 uM     40      20        20
    C3    dye           2.5 uM     20       0        20

    Starting solutions
    solution     uL
    buffer    247.5
    dye        12.5

    """

  with_tool(() => {
    map = "\u{feff}plate 8x12; capacity 200; minimum 1; diluent buffer; solution dye 100 uM; "
      + "dilution 2; samples; 1 2 3; A ↑4 . .; B ← dye/5 →10; C v > >1; "
      + "volumes; 1 2 3; A 40 . .; B 0 30 100; C 50 20 20; "
    expect run_command("", input: map.replace("; ", "\r\n")) == CommandResult { stdout: planned }
  })
}

test "a sample can't drift along its series" with scenarios {
  with_tool(() => {
    expect run_grids(
      "capacity 300; minimum 0.001",
      "samples; 1 2-12; A dye >2; volumes; 1-11 12; A 0.05 0.101",
    ) == drifted("A3", "dye")
  })
}

test "an additive can't drift along a series" with scenarios {
  with_tool(() => {
    grids = "solution cells 1e7 /mL; samples; 1 2-12; A dye/2 >1.01; "
      + "additives; 1-12; A cells/10100; volumes; 1-11 12; A 1 101"
    expect run_grids("capacity 300; minimum 0.001", grids) == drifted("A3", "cells")
  })
}

// A1 gets 0.1 uL of dye in 0.301 or 0.299, so its own error has no end as a decimal.
test "a sample may end exactly 1% off in either direction, and no more" with scenarios {
  (left, exact, beyond) = each(("0.251", "2.9799", "2.979899"), ("0.249", "3.0199", "3.019901"))
  grids = "volumes; 1 2; A {left} 0.15; samples; 1 2; A dye/3 >"
  with_tool(() => {
    expect run_grids("capacity 300; minimum 0.001", grids + exact).exit_code == 0
    expect run_grids("capacity 300; minimum 0.001", grids + beyond) == drifted("A2", "dye")
  })
}

test "an additive may end exactly 1% off in either direction, and no more" with scenarios {
  (left, exact, beyond) = each(("0.251", "8.9397", "8.939699"), ("0.249", "9.0597", "9.059701"))
  grids = "samples; 1 2; A buffer >3; volumes; 1 2; A {left} 0.15; additives; 1 2; A dye/3 dye/"
  with_tool(() => {
    expect run_grids("capacity 300; minimum 0.001", grids + exact).exit_code == 0
    expect run_grids("capacity 300; minimum 0.001", grids + beyond) == drifted("A2", "dye")
  })
}

test "a series of blanks has no sample to drift" with scenarios {
  with_tool(() => {
    grids = "samples; 1 2-12; A buffer >2; volumes; 1-11 12; A 0.05 0.101"
    expect run_grids("capacity 300; minimum 0.001", grids).exit_code == 0
  })
}

test "a drift is named at the first well to be filled, its sample and then its additives"
    with scenarios {
  // The series runs to the left, and all that's in it ends 2% high in A2 and 3% high in A1.
  grids = "solution a; solution B; volumes; 1 2-4; A 0.101 0.05; "
    + "additives; 1 2 3 4; A a/80.8 a/40.4 a/20.2 a/10.1; A B/80.8 B/40.4 B/20.2 B/10.1; "
    + "samples; 1-3 4; A <2 "
  with_tool(() => {
    expect run_grids("capacity 300; minimum 0.001", grids + "dye/101") == drifted("A2", "dye")
    expect run_grids("capacity 300; minimum 0.001", grids + "buffer") == drifted("A2", "B")
  })
}

test "a well that fails its own checks is named before any drift" with scenarios {
  with_tool(() => {
    grids = "samples; 1 2-3; A dye >2; B dye .; volumes; 1 2 3; A 0.05 0.05 0.101; B 301 . ."
    expect run_grids("capacity 300; minimum 0.001", grids).stderr
      == "platemap: refused: B1 has to be filled to 301 uL, and a well holds 300 uL\n"
  })
}

test "top-ups that are left out can't add up to more than 1%" with scenarios {
  with_tool(() => {
    grids = "solution gent 160 mg/L; samples; 1 2-3; A dye/4 >2; "
      + "additives; 1 2 3; A gent/10 gent/19.85 gent/39.4; volumes; 1-3; A 100"
    expect run_grids("capacity 300; minimum 1", grids) == drifted("A3", "gent")
  })
}

test "the Wells table shows a concentration that ends exactly 1% low" with scenarios {
  planned = """
    Transfers
    step  from    to     uL
       1  buffer  A1  0.201
       2  buffer  A2    0.1
       3  dye     A1    0.1
       4  A1      A2   0.05

    Wells
    well  holds  concentration  in uL  out uL  final uL
    A1    dye       33.2226 uM  0.301    0.05     0.251
    A2    dye       11.0742 uM   0.15       0      0.15

    Starting solutions
    solution     uL
    buffer    0.301
    dye         0.1

    """

  with_tool(() => {
    expect run_grids(
      "capacity 300; minimum 0.001",
      "samples; 1 2; A dye/3 >2.9799; volumes; 1 2; A 0.251 0.15",
    ) == CommandResult { stdout: planned }
  })
}

test "of two additives that drift in a series of blanks, the first by code point is named"
    with scenarios {
  with_tool(() => {
    grids = "solution amp; solution Gent; samples; 1-3 4; A <2 buffer; additives; 1 2 3 4; "
      + "A amp/80.8 amp/40.4 amp/20.2 amp/10.1; A Gent/80.8 Gent/40.4 Gent/20.2 Gent/10.1; "
      + "volumes; 1 2-4; A 0.101 0.05"
    expect run_grids("capacity 300; minimum 0.001", grids) == drifted("A2", "Gent")
  })
}
