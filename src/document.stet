// Reads the text of the maps into settings and grids, which aren't yet checked against each other.
import unicode
import ./amounts { Factor, Volume }
import ./concentration { Sample, undiluted }
import ./limits { Maximum, Minimum }
import ./mistake { Place }
import ./wells { Ordinal, Plate, max_wells, parse_ordinal, parse_row }
import ./words { read_concentration, read_factor, read_name, read_unit, read_volume }

pub data Document {
  plate: Plate? = none,
  capacity: Volume? = none,
  minimum: Minimum? = none,
  maximum: Maximum? = none,
  dilution: Factor? = none,
  diluent: Text? = none,
  solutions: Map<Text, Sample> = Map(),
  names: Map<Text, Place> = Map(),  // Where the diluent and each solution were named.
  grids: List<Grid> = [],
}

pub type GridKind = samples | volumes | additives

// `place` is the line of column numbers.
pub data Grid { kind: GridKind, place: Place, columns: List<Span>, rows: List<Row> = [] }

pub data Row { place: Place, label: Span, cells: List<Text> }

// The rows or columns that one label covers, such as "3", "1-12" or "A-H".
pub data Span { first: Ordinal, last: Ordinal } where first <= last

table Setting | usage: Str {
  plate       | "plate ROWSxCOLUMNS"
  capacity    | "capacity MICROLITERS"
  minimum     | "minimum MICROLITERS"
  maximum     | "maximum MICROLITERS"
  dilution    | "dilution FACTOR"
  diluent     | "diluent NAME"
  solution    | "solution NAME [CONCENTRATION UNIT]"
}

// The word that begins a grid.
data Heading { kind: GridKind, place: Place }

// What a line is, if it doesn't begin with a keyword.
type Expecting = nothing | columns(Heading) | first_row(Heading) | row

// A grid with no rows has probably been cut off, and the plan would silently lack what it held.
fn Expecting.end_grid(self) {
  if self is :columns(heading) | :first_row(heading) {
    fail heading.place.mistake("this grid of {heading.kind.name} has no rows")
  }
}

// Adds one file's settings and grids.
pub fn Document.add_file(edit self, file: Str, text: Str) {
  var expecting = Expecting.nothing

  // In NFC, a name has the same bytes however its accents were stored.
  content = unicode.nfc(text).replace("\r\n", "\n")
  for index, line in unicode.split_where(content, char => ends_line(char)) {
    place = Place { file, line: index + 1 }
    words = words_before_comment(without_byte_order_marks(line))
    first = words.first() else continue
    if Setting.from_name(first) is some(setting) {
      expecting.end_grid()
      @add_setting(setting, words[1..], place)
      expecting = :nothing
    } else if GridKind.from_name(first) is some(kind) {
      expecting.end_grid()
      if words.size > 1 { fail place.mistake("'{first}' goes on a line of its own") }
      expecting = :columns(Heading { kind, place })
    } else {
      match expecting {
        :nothing =>
          fail place.mistake("'{first}' isn't a setting, 'samples', 'volumes' or 'additives'")
        :columns(heading) => {
          @grids.push(Grid { kind: heading.kind, place, columns: read_columns(words, place) })
          expecting = :first_row(heading)
        }
        :first_row(_) | :row => {
          @grids[@grids.size - 1].add_row(first, words[1..], place)
          expecting = :row
        }
      }
    }
  }

  expecting.end_grid()
}

// A comment runs to the end of its line, so a line ending that's missed here would hide wells.
fn ends_line(char: Char) -> Bool {
  char is '\n' | '\r' | '\u{b}' | '\u{c}' | '\u{85}' | '\u{2028}' | '\u{2029}'
}

// Any line may have been the first of a file, if several were joined.
fn without_byte_order_marks(line: Str) -> Str {
  unicode.split_prefix_where(line, char => char == '\u{feff}').1
}

fn words_before_comment(line: Str) -> List<Str> {
  var words = unicode.split_where(line, char => char.is_space())
  words.retain(word => not word.is_empty())
  if words.find_where(word => word.starts_with("#")) is some(comment) { words.truncate(comment) }
  words
}

fn Document.add_setting(edit self, setting: Setting, values: [Str], place: Place) {
  if @is_set(setting) { fail place.mistake("'{setting.name}' is already set") }
  match (setting, values) {
    (:plate, [size]) => @plate = read_plate(size, place)
    (:capacity, [volume]) => @capacity = read_volume(volume, place)
    (:minimum, [volume]) => @minimum = Minimum.of(read_volume(volume, place))
      else fail place.mistake("the minimum has to be more than 0")
    (:maximum, [volume]) => @maximum = Maximum.of(read_volume(volume, place))
      else fail place.mistake("the maximum has to be more than 0")
    (:dilution, [factor]) => @dilution = read_factor(factor, place)
    (:diluent, [name]) => @diluent = @add_name(name, place)
    (:solution, [name]) =>
      @add_solution(Sample { solution: name, concentration: undiluted, unit: "x" }, place)
    (:solution, [name, number, unit]) => {
      concentration = read_concentration(number, place)
      @add_solution(Sample { solution: name, concentration, unit: read_unit(unit, place) }, place)
    }
    else => fail place.mistake("expected '{setting.usage}'")
  }
}

fn Document.is_set(self, setting: Setting) -> Bool {
  match setting {
    :plate => @plate is not none
    :capacity => @capacity is not none
    :minimum => @minimum is not none
    :maximum => @maximum is not none
    :dilution => @dilution is not none
    :diluent => @diluent is not none
    :solution => false  // There may be many.
  }
}

fn Document.add_solution(edit self, sample: Sample, place: Place) {
  name = @add_name(sample.solution, place)
  @solutions[name] = sample
}

fn Document.add_name(edit self, word: Str, place: Place) -> Text {
  name = read_name(word, place)
  if @names.get(name) is some(earlier) {
    fail place.mistake("'{name}' was already named at {earlier.text()}")
  }

  @names[name] = place
  name
}

fn read_plate(size: Str, place: Place) -> Plate {
  (rows, columns) = parse_size(size)
    else fail place.mistake("'{size}' isn't a plate's rows and columns, such as 8x12")
  if i128(rows) * columns > max_wells {
    fail place.mistake("a plate can have at most {max_wells} wells")
  }

  Plate { rows, columns }
}

fn parse_size(size: Str) -> (Ordinal, Ordinal)? {
  (rows, columns) = size.cut('x')
  (try parse_ordinal(rows), try parse_ordinal(try columns))
}

fn parse_span(label: Str, parse_end: fn(Str) -> Ordinal?) -> Span? {
  (start, end) = label.cut('-')
  first = try parse_end(start)
  last = try parse_end(end else start)
  if first <= last { Span { first, last } } else { none }
}

fn read_columns(words: [Str], place: Place) -> List<Span> {
  words.map(
    word => parse_span(word, parse_ordinal) else fail place.mistake(
      "'{word}' isn't a column such as 3 or 1-12, and a grid begins with a line of those"
    )
  )
}

fn Grid.add_row(edit self, word: Str, cells: [Str], place: Place) {
  label = parse_span(word, parse_row) else fail place.mistake(
    "'{word}' isn't a row such as C or A-H, a setting, 'samples', 'volumes' or 'additives'"
  )

  // A gap can't stand for an empty well, since the cells after it would slip into other columns.
  if cells.size != @columns.size {
    fail place.mistake(
      "row {word} has {cells.size.with_noun("cell", "cells")}, and the grid has "
        + "{@columns.size.with_noun("column", "columns")} (write . for an empty well)"
    )
  }

  @rows.push(Row { place, label, cells: cells.map(cell => Text(cell)) })
}
