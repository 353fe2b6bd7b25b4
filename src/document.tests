import ./helpers { chars_with }

fn read(text: Str) -> Document {
  var document = Document {}
  document.add_file("map", text)
  document
}

fn try_read(text: Str) -> Document? {
  read(text) catch _ { return none }
}

fn span(first: Ordinal, last: Ordinal) -> Span { Span { first, last } }

fn mistake_in(text: Str) -> Text {
  _ = read(text) catch mistake { return mistake.text() }
  "no mistake"
}

test "settings are read" {
  document = read("""
    plate 8x12
    capacity 200
    minimum 0.5
    maximum 12.5
    dilution 2.5
    diluent water
    solution dye 100 µM
    solution serum
    """)

  expect document.plate == Plate { rows: 8, columns: 12 }
  expect document.capacity == 200_000 and document.minimum == 500 and document.maximum == 12_500
  expect document.dilution == 2.5 and document.diluent == "water"
  expect document.solutions.map((name, it) => "{name} {it.concentration.text()} {it.unit}")
    == ["dye 100 µM", "serum 1 x"]
}

test "a grid is read through comments, blank lines and a word processor's spacing" {
  [grid] = read("\u{feff}samples # first\r\n\t2\t05\r\n\r\n# aside\r\nC\u{a0}lot#1 . #end").grids
    else panic("there's one grid")
  expect grid.kind == :samples and grid.columns == [span(2, 2), span(5, 5)]
  expect grid.rows
    == [Row { place: Place { file: "map", line: 5 }, label: span(3, 3), cells: ["lot#1", "."] }]
}

test "a comment doesn't hide the lines after it, however they end" {
  ending = each("\r", "\r\n", "\u{b}", "\u{85}", "\u{2028}", "\u{2029}")
  text = "# row C\nsamples\n1\nC dye\n"
  expect read(text).grids.size == 1
  expect read(text.replace("\n", ending)).grids == read(text).grids
}

test "a comment doesn't hide the row after a page break" {
  expect read("samples\n1\nA dye # continued\u{c}B dye").grids[0].rows.size == 2
}

test "all white space ends a line, except for tabs and the kinds of space" {
  blank = each(chars_with("White_Space"))
  is_gap = blank == '\t' or chars_with("Space_Separator").has(blank)
  expect read("# note{blank}minimum 1").minimum == if is_gap { none } else { some(1000) }
  expect try_read("minimum{blank}1")?.minimum == if is_gap { some(1000) } else { none }
}

test "a mistake in a setting says where it is" {
  expect mistake_in("\nplates 8x12")
    == "map:2: 'plates' isn't a setting, 'samples', 'volumes' or 'additives'"
  expect mistake_in("plate 96") == "map:1: '96' isn't a plate's rows and columns, such as 8x12"
  expect mistake_in("capacity 2 mL") == "map:1: expected 'capacity MICROLITERS'"
  expect mistake_in("minimum 0") == "map:1: the minimum has to be more than 0"
  expect mistake_in("maximum {each("0", "0.000")}") == "map:1: the maximum has to be more than 0"
  expect mistake_in(each("maximum", "maximum 50 uL")) == "map:1: expected 'maximum MICROLITERS'"
  expect mistake_in("solution a 5") == "map:1: expected 'solution NAME [CONCENTRATION UNIT]'"
  expect mistake_in("solution a 0 M") == "map:1: '0' isn't a concentration, such as 100, 0.5 or 2e6"
  expect mistake_in("diluent a\nsolution a") == "map:2: 'a' was already named at map:1"
}

test "a maximum is written like the capacity" {
  word = each("big", "-1", "0.0001", "50uL")
  expect mistake_in("maximum {word}").starts_with("map:1: '{word}' isn't a volume")
}

// Sizes that are drawn are seldom near the limit, so each is also tried on both sides of it.
test "a plate of any shape is read just if it has at most a million wells" (
  side: Ordinal,
  drawn: Ordinal,
) {
  longest = 1_000_000 / side
  other = each(drawn, max(longest, 1), longest + 1)
  (rows, columns) = each((side, other), (other, side))
  line = "\nplate {rows}x{columns}"
  if other <= longest {
    expect read(line).plate == Plate { rows, columns }
  } else {
    expect mistake_in(line) == "map:2: a plate can have at most 1000000 wells"
  }
}

test "a plate is too large even if its wells can't be counted in 64 bits" {
  size = each("4294967296x4294967296", "9223372036854775807x9223372036854775807")
  expect mistake_in("plate {size}") == "map:1: a plate can have at most 1000000 wells"
}

test "a concentration's thousands aren't taken for its unit" {
  expect mistake_in("solution cells 1 500/mL")
    == "map:1: '500/mL' can't be a unit, since it begins with a digit "
      + "(write the number as one word, such as 1500 or 2e6)"
}

// People group digits with spaces, and may or may not put one before a unit.
test "a setting's number is read whole or not at all" (digits: u32, position: u8) {
  number = "{each("1", "0.1")}{digits}"
  at = number.size - 1 - Int(position) % "{digits}".size
  grouped = number[..at] + each(" ", "\u{202f}") + number[at..]
  for keyword in ["solution cells", "capacity", "minimum", "maximum", "dilution"] {
    for (gap, unit) in [("", ""), ("", "/mL"), (" ", "/mL")] {
      document = try_read("{keyword} {grouped}{gap}{unit}")
      expect document is none or document == try_read("{keyword} {number} {unit}")
    }
  }
}

test "nothing is set twice" {
  line = each("plate 1x1", "capacity 1", "minimum 1", "maximum 1", "dilution 1", "diluent a")
  expect mistake_in("{line}\n{line}") == "map:2: '{line.cut(' ').0}' is already set"
}

test "no name is given twice, to a solution or to the diluent" {
  name = each("a", "b", "c")
  expect mistake_in("solution a\nsolution b 5 uM\nsolution c\n{each("solution", "diluent")} {name}")
    .starts_with("map:4: '{name}' was already named at map:")
}

test "a mistake in a grid says where it is" {
  expect mistake_in(each("samples 1", "samples 1 2"))
    == "map:1: 'samples' goes on a line of its own"
  expect mistake_in("samples\nA dye")
    == "map:2: 'A' isn't a column such as 3 or 1-12, and a grid begins with a line of those"
  expect mistake_in("samples\n1\nvolume")
    == "map:3: 'volume' isn't a row such as C or A-H, a setting, 'samples', 'volumes' or 'additives'"
  expect mistake_in("samples\n1 2\nA dye")
    == "map:3: row A has 1 cell, and the grid has 2 columns (write . for an empty well)"
  expect mistake_in("samples\n1\nA dye dye")
    == "map:3: row A has 2 cells, and the grid has 1 column (write . for an empty well)"
}

test "a range has two ends, in order" {
  columns = each("2-1", "1-", "-1", "1-2-3", "0-1")
  expect mistake_in("samples\n{columns}").starts_with("map:2: '{columns}' isn't a column")
  expect mistake_in("samples\n1\nB-A dye").starts_with("map:3: 'B-A' isn't a row")
}

test "a setting ends a grid" {
  expect mistake_in("samples\n1\nB dye\nminimum 1\nA dye")
    == "map:5: 'A' isn't a setting, 'samples', 'volumes' or 'additives'"
}

// A grid's word, and as many lines of its column numbers and two rows as `lines` says.
data Typed { kind: GridKind, lines: Lines, has_comment: Bool, after: After }

type Lines = Int where 0 <= it <= 3
type After = nothing | setting | end_of_file

test "grids are read just if each has a row, whatever ends it" (grids: List<Typed>) {
  var files: List<Text> = [""], expected: Text? = none
  for at, grid in grids {
    edit text = files[files.size - 1]
    if grid.lines < 2 and expected is none {
      expected = "map:{text.count("\n") + 1}: this grid of {grid.kind.name} has no rows"
    }

    text.add("{grid.kind.name}\n")
    for line in ["1 2", "A . .", "B 5 ."].first_items(grid.lines) { text.add("{line}\n") }
    if grid.has_comment { text.add("\n# C 5 5\n") }
    match grid.after {
      :nothing => {}
      :setting => text.add("solution s{at}\n")
      :end_of_file => files.push("")
    }
  }

  var document = Document {}
  for text in files {
    document.add_file("map", text) catch mistake {
      expect mistake.text() == expected
      return
    }
  }

  expect expected is none
  expect document.grids.map(grid => (grid.kind, grid.rows.size))
    == grids.map(grid => (grid.kind, grid.lines - 1))
}
