// Positions on a plate, and their names.

// A row or a column, counted from 1.
pub type Ordinal = Int where it >= 1

// Wells sort in reading order: along row A, then along row B.
pub data Well { row: Ordinal, column: Ordinal }

pub Well is Ordered

pub const max_wells = 1_000_000

// A range is expanded to each of its wells, and only the plate's size limits how many that is.
pub data Plate { rows: Ordinal, columns: Ordinal } where i128(rows) * columns <= max_wells

pub type Direction = right | left | down | up

pub fn Plate.has(self, well: Well) -> Bool { well.row <= @rows and well.column <= @columns }

// Whether liquid that moves one well in this direction gets from `source` to `well`.
pub spec fn leads_to(source: Well, direction: Direction, well: Well) -> Bool {
  (down, right) = (well.row - source.row, well.column - source.column)
  match direction {
    :right => down == 0 and right == 1
    :left => down == 0 and right == -1
    :down => down == 1 and right == 0
    :up => down == -1 and right == 0
  }
}

// Returns the well that an arrow in `well` comes from, or none if that's off the plate.
pub fn Plate.behind(self, well: Well, arrow: Direction) -> Well? {
  require @has(well)
  claim every source: Well {
    (result == source) == (@has(source) and leads_to(source, arrow, well))
  }

  match arrow {
    :right if well.column > 1 => Well { ..well, column: well.column - 1 }
    :left if well.column < @columns => Well { ..well, column: well.column + 1 }
    :down if well.row > 1 => Well { ..well, row: well.row - 1 }
    :up if well.row < @rows => Well { ..well, row: well.row + 1 }
    :right | :left | :down | :up => none
  }
}

pub fn Well.name(self) -> Text { "{row_name(@row)}{@column}" }

// Rows are lettered A to Z, and then AA, AB and so on, as on a plate of 1,536 wells.
pub fn row_name(row: Ordinal) -> Text {
  var name = "", rest: Int = row
  while rest > 0 {
    name = "{Char(u8(Int('A') + (rest - 1) % 26))}{name}"
    rest = (rest - 1) / 26
  }

  name
}

pub fn parse_row(name: Str) -> Ordinal? {
  var row = 0
  for letter in name.bytes {
    if letter is not 'A'..='Z' { return none }
    row = try (try row.checked_mul(26)).checked_add(Int(letter - 'A') + 1)
  }

  Ordinal.of(row)
}

pub fn parse_ordinal(digits: Str) -> Ordinal? { Ordinal.of(try digits.parse_digits(10)) }

// Reads a name such as "B12".
pub fn parse_well(name: Str) -> Well? {
  at = try name.bytes.find_where(byte => byte.is_digit())
  Well { row: try parse_row(name[..at]), column: try parse_ordinal(name[at..]) }
}
