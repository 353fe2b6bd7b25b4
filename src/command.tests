// Helpers for the tests that run the real main on a simulated machine. In a map that's given to one
// of them, a semicolon ends a line.
import server/scenarios { CommandResult, run_command, write_file }
import ./main

pub const instrument: [u8] = embed "../examples/instrument.txt"
pub const curve: [u8] = embed "../examples/curve.txt"

// The machine has the README's first example, in the files "instrument" and "curve".
pub fn with_tool(scene: fn()) {
  files = [("instrument", instrument), ("curve", curve)]
  scenarios.run(main.main, autostart: false, files: files, scene)
}

// Each test gives its own limits, and any solution besides the dye.
pub fn dye_map(limits: Str, grids: Str) -> Text {
  "plate 8x12; {limits}; diluent buffer; solution dye 100 uM; {grids}"
}

pub fn write_map(file: Str, map: Str) { write_file(file, map.replace(";", "\n")) }

pub fn run_map(map: Str) -> CommandResult { run_command("", input: map.replace(";", "\n")) }

pub fn run_grids(limits: Str, grids: Str) -> CommandResult { run_map(dye_map(limits, grids)) }

pub fn failed(exit_code: u8, message: Str) -> CommandResult {
  CommandResult { exit_code, stderr: "platemap: {message}\n" }
}
