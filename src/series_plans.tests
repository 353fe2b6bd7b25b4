// These tests run the real main on series in which small errors add up.
import server/scenarios { CommandResult, run_command }
import ./main

// In `grids`, a semicolon ends a line.
fn run_grids(minimum: Str, grids: Str) -> CommandResult {
  map = "plate 8x12; capacity 300; minimum {minimum}; diluent buffer; solution dye 100 uM; {grids}"
  run_command("", input: map.replace(";", "\n"))
}

fn with_tool(scene: fn()) { scenarios.run(main.main, autostart: false, scene) }

fn drifted(well: Str, solution: Str) -> CommandResult {
  reason = "{well} would end more than 1% off its concentration of {solution}"
  CommandResult { exit_code: 1, stderr: "platemap: refused: {reason}\n" }
}

test "a sample can't drift along its series" with scenarios {
  with_tool(() => {
    expect run_grids("0.001", "samples; 1 2-12; A dye >2; volumes; 1-11 12; A 0.05 0.101")
      == drifted("A3", "dye")
  })
}

test "an additive can't drift along a series" with scenarios {
  with_tool(() => {
    grids = "solution cells 1e7 /mL; samples; 1 2-12; A dye/2 >1.01; "
      + "additives; 1-12; A cells/10100; volumes; 1-11 12; A 1 101"
    expect run_grids("0.001", grids) == drifted("A3", "cells")
  })
}
