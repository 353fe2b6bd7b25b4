import unicode
import ./helpers { chars_with }

const settings = "plate 2x3\ncapacity 200\nminimum 1\ndiluent water\nsolution dye\n"

fn additive_text(additive: Additive) -> Text {
  source_factor = additive.source_factor.map(factor => "<{factor.text().without_trailing_zeros()}")
  "+{additive.name}/{additive.factor.text().without_trailing_zeros()}{source_factor else ""}"
}

// Returns each well's recipe, or else the mistake. In `maps`, a semicolon ends a line.
fn combined(maps: Str, setup: Str = settings) -> Text {
  var read = Document {}
  read.add_file("map", maps.replace(";", "\n")) catch error { return error.text() }
  read.add_file("setup", setup)
  experiment = combine(read) catch error { return error.text() }
  experiment.layout.recipes
    .map(((well, recipe)) => {
      factor = recipe.factor.text().without_trailing_zeros()
      "{well.name()}={recipe.source.name()}/{factor}:{recipe.final_volume}"
        + recipe.additives.map(additive => additive_text(additive)).join("")
    })
    .join(" ")
}

test "grids are matched by their labels, and not by their shapes" {
  expect combined("samples; 1 2; A dye >4; B . v5; volumes; 2 1; B 3 .; A 2 1")
    == "A1=dye/1:1000 A2=A1/4:2000 B2=A2/5:3000"
}

test "an arrow may come from a well in another grid" {
  expect combined("samples; 1 2; A <3 .; volumes; 1 2; A 1 2; samples; 2; A dye/2")
    == "A2=dye/2:2000 A1=A2/3:1000"
}

test "only an arrow with no factor takes the dilution setting" {
  expect combined("samples; 1 2 3; A dye > >10; volumes; 1 2 3; A 1 1 1; dilution 3")
    == "A1=dye/1:1000 A2=A1/3:1000 A3=A2/10:1000"
}

test "a range stands for each of its rows or columns" {
  expect combined("samples; 1 2-3; A-B dye >2; volumes; 1-3; A 1; B 2")
    == combined("samples; 1 2 3; A dye >2 >2; B dye >2 >2; volumes; 1 2 3; A 1 1 1; B 2 2 2")
  expect combined("samples; 2-3; A-B dye; volumes; 2-3; A-B 1")
    == "A2=dye/1:1000 A3=dye/1:1000 B2=dye/1:1000 B3=dye/1:1000"
}

test "a range can't overlap another, or run off the plate" {
  expect combined("volumes; 1-2 2-3; A 1 1") == "map:3: A2 was already given at map:3"
  expect combined("volumes; 1-999999999999; A 1") == "map:2: the plate's last column is 3"
  expect combined("volumes; 1; A-C 1") == "map:3: the plate's last row is B"
}

test "the grids have to agree with each other and with the plate" {
  expect combined("") == "no well has a sample"
  expect combined("samples; 1; A dye") == "map:3: A1 has a sample but no volume"
  expect combined("samples; 1; A dye; volumes; 1 2; A 1 1")
    == "map:6: A2 has a volume but no sample"
  expect combined("samples; 1; A dye; samples; 1; A dye") == "map:6: A1 was already given at map:3"
  expect combined("volumes; 1; A 1; A 2") == "map:4: A1 was already given at map:3"
  expect combined("samples; 4; A dye") == "map:2: the plate's last column is 3"
  expect combined("samples; 3; C dye") == "map:3: the plate's last row is B"
}

test "each well has to lead back to a solution" {
  (row, message) = each(
    ("dye Dye .", "A2 has 'Dye', which no 'solution' line names"),
    ("dye water/2 .", "A2 dilutes 'water', which is the diluent"),
    ("dye ^2 .", "the arrow in A2 comes from B2, which has no sample"),
    ("dye v2 .", "the arrow in A2 comes from off the plate"),
    ("<2 >2 .", "the arrow in A1 is in a circle of arrows, with no solution to start from"),
    ("dye > .", "the arrow in A2 needs a factor, as in '>2', or a 'dilution' line"),
  )

  expect combined("samples; 1 2 3; A {row}; volumes; 1 2; A 1 1") == "map:3: {message}"
}

// The wells A1, A2, B1 and B2 are 0 to 3. A series that hasn't ended in four steps is a circle.
fn leads_to_dye(words: [Str], start: Int) -> Bool {
  var at = start
  for _ in words {
    at = match (words[at], at) {
      ("dye", _) => return true
      (">", 1 | 3) => at - 1
      ("<", 0 | 2) => at + 1
      ("v", 2 | 3) => at - 2
      ("^", 0 | 1) => at + 2
      else => return false
    }
  }

  false
}

test "any map of four wells is accepted just if they all lead back to a solution" {
  cells: [Str] = [".", "dye", ">", "<", "v", "^"]
  words = [each(cells), each(cells), each(cells), each(cells)]
  volumes = words.map(word => if word == "." { "." } else { "1" })
  outcome = combined(
    "samples; 1 2; A {words[..2].join(" ")}; B {words[2..].join(" ")}; "
      + "volumes; 1 2; A {volumes[..2].join(" ")}; B {volumes[2..].join(" ")}; dilution 2",
    setup: settings.replace("2x3", "2x2"),
  )

  used = [0, 1, 2, 3].filter(at => words[at] != ".")
  if used.is_empty() {
    expect outcome == "no well has a sample"
  } else if used.all(at => leads_to_dye(words, at)) {
    expect outcome.count("=") == used.size
  } else {
    stranded = used.filter(at => not leads_to_dye(words, at))
    expect stranded.any(at => {
      outcome.starts_with("map:{3 + at / 2}: the arrow in {["A1", "A2", "B1", "B2"][at]} ")
    })
  }
}

test "a solution can't be named after a well on the plate" {
  expect combined("solution b03") == "map:1: 'b03' can't be a name, since it's a well on this plate"
  expect combined("solution S1; samples; 1; A S1; volumes; 1; A 1") == "A1=S1/1:1000"
}

test "an invisible character doesn't let a solution pass for a well" {
  expect combined("solution A1\u{200b}; samples; 1 2 3; A dye >2 A1\u{200b}; volumes; 1-3; A 50")
    == "map:1: a name can't have a control character or an invisible one"
}

test "a name is the same however its accents are stored" {
  (joined, apart) = ("s\u{e9}rum", "se\u{301}rum")
  expect combined("solution {joined}; samples; 1; A {apart}; volumes; 1; A 1")
    == "A1={joined}/1:1000"
  expect combined("solution {joined} 1 M; solution {apart} 2 M")
    == "map:2: '{joined}' was already named at map:1"
}

// Whether these lines are accepted, beside a map that has no mistake.
fn can_add(lines: Str) -> Bool {
  combined("samples; 1; A dye; volumes; 1; A 1; {lines}") == "A1=dye/1:1000"
}

test "nothing that can't be seen makes a new name, or a unit" {
  // These would look like a well, another solution, the diluent or nothing.
  (start, end) = each(("", "A1"), ("A", "1"), ("dye", ""), ("wa", "ter"), ("", ""), ("a 5 ", ""))
  expect can_add("solution {start}q{end}q")
  for hidden in chars_with("Default_Ignorable_Code_Point") {
    expect not can_add("solution {start}{hidden}{end}")
  }
}

test "no letter has two forms that make two names" {
  for letter in chars_with("Letter") {
    other_form = unicode.nfd("{letter}")
    if other_form == "{letter}" { continue }
    expect can_add("solution q{other_form}")
    expect not can_add("solution q{letter}; solution q{other_form}")
  }
}

test "the instrument's settings have no defaults" {
  keyword = each("plate", "capacity", "minimum", "diluent")
  expect combined("", setup: settings.replace(keyword, "#"))
    .starts_with("a setting is missing: add a line such as '{keyword} ")
}

// Adds grids, from line 2, to a series in A1 to A3, a sample of cells in B1 and a blank in B2.
fn with_additives(grids: Str) -> Text {
  series = "solution cells\nsolution Gent\nsamples\n1 2 3\nA <2 <2 dye\nB cells water .\n"
  combined("additives; {grids}", setup: settings + series + "volumes\n1 2 3\nA 1 1 1\nB 1 1 .")
}

test "a well has the additives of all the grids, by name, with their factors in its source" {
  expect with_additives(
    "1 2 3; A cells/4 cells/2.5 .; additives; 1-2; A Gent/8; B dye; additives; 2; B cells/3"
  )
    == "A3=dye/1:1000 A2=A3/2:1000+Gent/8+cells/2.5 A1=A2/2:1000+Gent/8<8+cells/4<2.5 "
      + "B1=cells/1:1000+dye/1 B2=water/1:1000+cells/3+dye/1"
}

test "one grid may give a well two additives" {
  expect with_additives("1; A cells/4; A Gent/8").contains(" A1=A2/2:1000+Gent/8+cells/4 ")
}

test "an additive is a declared solution" {
  (word, message) = each(
    (">", "A1 can't have an arrow as an additive"),
    ("↓2", "A1 can't have an arrow as an additive"),
    ("water", "A1 can't have 'water' as an additive, since it's the diluent"),
    ("water/2", "A1 can't have 'water' as an additive, since it's the diluent"),
    ("Cells/2", "A1 has 'Cells', which no 'solution' line names"),
    (
      "cells/0.5",
      "'0.5' isn't a dilution factor: expected 1 or more, with at most 6 decimal places",
    ),
  )

  expect with_additives("1-2; A {word}") == "map:3: {message}"
}

test "an additive goes once into a well that has a sample" {
  expect with_additives("2-3; B cells/2") == "map:3: B3 has an additive but no sample"
  expect with_additives("1-4; A cells/2") == "map:2: the plate's last column is 3"
  expect with_additives("1; A-C cells/2") == "map:3: the plate's last row is B"
  expect with_additives("1-2; A cells/2; additives; 2; A cells/{each(2, 3)}")
    == "map:6: A2 was already given cells at map:3"
}

test "an additive isn't the solution that its well's series starts from" {
  column = each(1, 2, 3)
  expect with_additives("{column}; A dye/2")
    == "map:3: A{column} can't have 'dye' as an additive, since its series starts from that"
}

test "a well needs a level of each additive that its source has" {
  expect with_additives("2-3; A cells/2; A Gent/4")
    == "setup:10: A1 draws from A2, so it needs a level of Gent too"
  expect with_additives("1 2-3; A . cells/2; A Gent/4 Gent/4")
    == "setup:10: A1 draws from A2, so it needs a level of cells too"
}

// Reads maps that have the number in place of N. In `maps`, a semicolon ends a line.
fn with_number(maps: Str, number: Str) -> Experiment {
  var read = Document {}
  read.add_file("map", maps.replace("N", number).replace(";", "\n"))
  read.add_file("setup", settings)
  combine(read)
}

type Whole = Int where 1 <= it <= 999_999_999

test "only a factor or a concentration that could be whole thousands is turned away" (
  whole: Whole,
) {
  volumes = "volumes; 1-2; A 1"
  (maps, line) = each(
    ("samples; 1-2; A dye/N; {volumes}", 3),
    ("samples; 1 2; A dye >N; {volumes}", 3),
    ("samples; 1 2; A ←N dye; {volumes}", 3),
    ("dilution N; samples; 1 2; A dye >; {volumes}", 1),
    ("additives; 1; A dye/N; samples; 1-2; A water; {volumes}", 3),
    ("solution cells N /mL; samples; 1-2; A cells; {volumes}", 1),
  )

  expect combined(maps.replace("N", "{whole}.000"))
    == "map:{line}: '{whole}.000' could mean two numbers: write {whole} or {whole * 1000}"
  expect with_number(maps, "{whole * 1000}") == with_number(maps, "{whole}.000e3")
  for digits in ["", "0", "00", "0000", "500", "001", "5000"] {
    expect with_number(maps, "{whole}.{digits}")
      == with_number(maps, "{whole}{digits}e-{digits.size}")
  }
}

test "a volume may end in .000" (whole: Whole) {
  maps = "maximum N; samples; 1; A dye; volumes; 1; A N"
  expect with_number(maps, "{whole}.000") == with_number(maps, "{whole}")
}
