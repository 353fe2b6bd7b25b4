// Draws random maps that have no mistakes, and types them. This uses none of the program's code.

// A well's row and column in the part of the plate that's drawn on, counted from 0.
pub type Spot = (Int, Int)

const height = 4
const width = 5

// Where that part is on its plate.
pub table Area | plate: Str | rows: Str       | first_column: Int {
  whole        | "4x5"      | "A B C D"       | 1
  corner       | "8x12"     | "E F G H"       | 8
  past_z       | "32x48"    | "Y Z AA AB"     | 7
  past_zz      | "704x1000" | "ZY ZZ AAA AAB" | 98
}

// Final volumes are divided by the instrument's scale. On the last two, rounding matters.
pub table Instrument | settings: Str                  | capacity: Int | minimum: Int | scale: Int {
  roomy              | "capacity 2000\nminimum 0.001" | 2_000_000     | 1            | 1
  usual              | "capacity 200\nminimum 1"      | 200_000       | 1_000        | 1
  tight              | "capacity 150\nminimum 5"      | 150_000       | 5_000        | 1
  fine               | "capacity 20\nminimum 0.001"   | 20_000        | 1            | 150
  tiny               | "capacity 0.2\nminimum 0.002"  | 200           | 2            | 1_000
}

// The maximum, which is scaled too. Some leave a sliver of the usual volumes, and some are close to
// the tight instrument's minimum, on either side.
pub table Tip | nanoliters: Int {
  usual       | 50_000
  just_short  | 49_750
  third       | 33_333
  small       | 12_000
  narrow      | 5_400
  too_narrow  | 4_000
  huge        | 5_000_000
}

pub table Stock | word: Str | setting: Str               | concentration: F64 | unit: Str {
  dye           | "dye"     | "solution dye 80 uM"       | 80.0               | "uM"
  serum         | "serum"   | "solution serum"           | 1.0                | "x"
  virus         | "virus"   | "solution virus 2.5e7 /mL" | 25_000_000.0       | "/mL"
  zinc          | "Zinc"    | "solution Zinc 0.5 M"      | 0.5                | "M"
  water         | "water"   | "diluent water"            | 0.0                | ""
}

// These may be additives too. They're in order of name, where capitals come first.
pub const additives: [Stock; 3] = [:zinc, :serum, :virus]

pub table Level | tenths: Int {
  tenth         | 100
  quarter       | 40
  third         | 30
  half          | 20
  odd           | 81
  trace         | 1000
  whole         | 10
}

// An additive that's diluted along with its sample is typed at this much of its exact factor.
pub table Rounding | thousandths: Int {
  slightly_down    | 999
  down             | 996
  one_percent_down | 990
  too_far_down     | 989
  up               | 1003
}

// The liquid moves this many rows down, and this many columns to the right.
pub table Arrow | word: Str | drawn: Str | rows: Int | columns: Int {
  right         | ">"       | "→"        | 0         | 1
  left          | "<"       | "←"        | 0         | -1
  down          | "v"       | "↓"        | 1         | 0
  up            | "^"       | "↑"        | -1        | 0
}

pub table Dilution | word: Str | tenths: Int {
  twofold          | "2"       | 20
  threefold        | "3"       | 30
  undiluted        | "1"       | 10
  slight           | "1.1"     | 11
  tenfold          | "10"      | 100
}

pub table Amount | nanoliters: Int {
  usual          | 100_000
  half           | 50_000
  odd            | 33_335
  little         | 10_000
  nothing        | 0
}

pub type Content = stock(Stock) | arrow(Arrow) | drawn_arrow(Arrow)

// There are two grids of samples, two of volumes, and two files.
pub type OneOfTwo = u8 where it < 2

pub data Cell {
  content: Content,
  dilution: Dilution?,
  amount: Amount,
  levels: [Level?; 3],  // There's one for each of `additives`.
  sample_grid: OneOfTwo,
  volume_grid: OneOfTwo,
}

// How a grid is typed. If it's backward, its last row and its last column come first.
pub data Style { file: OneOfTwo, has_ranges: Bool, is_backward: Bool }

// What an editor puts at the start of a file, and at the end of each line.
pub table Editor | mark: Str  | ending: Str {
  plain          | ""         | "\n"
  marked         | "\u{feff}" | "\n"
  windows        | "\u{feff}" | "\r\n"
  old_mac        | ""         | "\r"
}

pub data Setup {
  area: Area,
  instrument: Instrument,
  dilution: Dilution,  // This is for the arrows that have no factor.
  grid_styles: [Style; 4],
  additive_styles: [Style; 3],
  settings_files: [OneOfTwo; 3],
  editors: [Editor; 2],
}

pub data Drawing {
  setup: Setup,
  cells: Map<Spot, Cell>,
  tip: Tip? = none,
  rounding: Rounding? = none,
}

// A rectangle of equal cells. `choice` picks one of the places where it fits.
pub data Block { cell: Cell, choice: Choice, extra_rows: Extra, extra_columns: Extra }

pub type Choice = u8 where it < height * width
pub type Extra = u8 where it < 3

fn spots() -> List<Spot> {
  List.filled_by(height * width, at => (at / width, at % width))
}

// Returns the well that this cell would draw from, if it's an arrow.
pub fn Cell.source(self, spot: Spot) -> Spot? {
  match @content {
    :stock(_) => none
    :arrow(arrow) | :drawn_arrow(arrow) => (spot.0 - arrow.rows, spot.1 - arrow.columns)
  }
}

// Returns the solution that a well's arrows lead back to.
pub fn Drawing.start(self, spot: Spot) -> Stock {
  cell = @cells[spot]
  if cell.content is :stock(stock) { return stock }
  @start(cell.source(spot) else panic("it's an arrow"))
}

// Returns the factor that's typed for an additive, in tenths. So that there's no mistake, a series
// can't have its own solution, and a well that has no level keeps its source's or dilutes it.
pub fn Drawing.level(self, spot: Spot, additive: Stock) -> Int? {
  if @start(spot) == additive { return none }
  cell = @cells[spot]
  if cell.levels[try additives.find(additive)] is some(own) { return own.tenths }
  in_source = try @level(try cell.source(spot), additive)
  rounding = @rounding else return in_source
  diluted = in_source * (cell.dilution else @setup.dilution).tenths * rounding.thousandths / 10_000
  if 10 <= diluted <= 10_000_000 { diluted } else { in_source }
}

fn level_word(additive: Stock, tenths: Int) -> Text {
  if tenths == 10 { additive.word } else { "{additive.word}/{F64(tenths) / 10.0}" }
}

// Adds each block where it makes sense. The first one starts a series.
pub fn draw(setup: Setup, first: Block, more: [Block]) -> Drawing {
  var drawing = Drawing { setup, cells: Map() }
  drawing.add(Block { ..first, cell: Cell { ..first.cell, content: :stock(:dye) } })
  for block in more { drawing.add(block) }
  drawing
}

// Draws one series that winds down through every well, and repeats the cells as often as that
// takes.
pub fn draw_series(setup: Setup, cells: [Cell]) -> Drawing {
  var drawing = Drawing { setup, cells: Map() }
  for at, (row, along) in spots() {
    (arrow, column) = if row % 2 == 0 {
      (Arrow.right, along)
    } else {
      (Arrow.left, width - 1 - along)
    }

    content: Content = if at == 0 {
      :stock(:dye)
    } else {
      :arrow(if along == 0 { :down } else { arrow })
    }

    drawing.cells[(row, column)] = Cell { ..cells[at % cells.size], content }
  }

  drawing
}

// A block that fits nowhere is tried as a single cell.
fn Drawing.add(edit self, block: Block) {
  for tried in [block, Block { ..block, extra_rows: 0, extra_columns: 0 }] {
    corners = spots().filter(corner => @fits(tried.cell, tried.spots_from(corner)))
    if corners.is_empty() { continue }
    for spot in tried.spots_from(corners[Int(tried.choice) % corners.size]) {
      @cells[spot] = tried.cell
    }

    return
  }
}

fn Block.spots_from(self, corner: Spot) -> List<Spot> {
  var covered = List<Spot>()
  for row in 0..=Int(@extra_rows) {
    for column in 0..=Int(@extra_columns) { covered.push((corner.0 + row, corner.1 + column)) }
  }

  covered
}

fn Drawing.fits(self, cell: Cell, covered: [Spot]) -> Bool {
  covered.all(spot => spot.0 < height and spot.1 < width and not @cells.has(spot))
    and covered
      .filter_map(spot => cell.source(spot))
      .all(from => @cells.has(from) or covered.has(from))
}

fn Drawing.row_name(self, row: Int) -> Text { @setup.area.rows.words().list()[row] }

fn Drawing.column_name(self, column: Int) -> Text { "{@setup.area.first_column + column}" }

pub fn Drawing.name(self, spot: Spot) -> Text { @row_name(spot.0) + @column_name(spot.1) }

pub fn Drawing.final_volume(self, cell: Cell) -> Int {
  cell.amount.nanoliters / @setup.instrument.scale
}

pub fn Drawing.maximum(self) -> Int? { (try @tip).nanoliters / @setup.instrument.scale }

pub fn microliters(volume: Int) -> Text { "{F64(volume) / 1000.0}" }

fn Cell.sample_word(self) -> Text {
  factor = @dilution?.word else ""
  match @content {
    :stock(stock) if stock is :water or factor.is_empty() => stock.word
    :stock(stock) => "{stock.word}/{factor}"
    :arrow(arrow) => arrow.word + factor
    :drawn_arrow(arrow) => arrow.drawn + factor
  }
}

// Returns the first and the last of the rows or columns that each label covers.
fn Style.labels(self, count: Int, words: fn(Int) -> List<Text>) -> List<(Int, Int)> {
  var labels = List<(Int, Int)>()
  for at in 0..count {
    if @has_ranges and at > 0 and words(at) == words(at - 1) {
      labels[labels.size - 1].1 = at
    } else {
      labels.push((at, at))
    }
  }

  if @is_backward { labels.reversed() } else { labels }
}

fn label(first: Str, last: Str) -> Text {
  if first == last { first } else { "{first}-{last}" }
}

fn Drawing.grid(self, style: Style, word: fn(Spot, Cell) -> Text) -> Text {
  words = Map.of(spots(), spot => (spot, @cells.get(spot).map(cell => word(spot, cell)) else "."))
  rows = style.labels(height, row => List.filled_by(width, column => words[(row, column)]))
  columns = style.labels(width, column => List.filled_by(height, row => words[(row, column)]))
  var text = columns.map(((a, b)) => label(@column_name(a), @column_name(b))).join(" ")
  for (first, last) in rows {
    text.add("\n{label(@row_name(first), @row_name(last))}")
    for (column, _) in columns { text.add(" {words[(first, column)]}") }
  }

  text
}

// Returns the text of the two files.
pub fn Drawing.typed(self) -> List<Text> {
  var files: List<Text> = ["", ""]
  for at, style in @setup.grid_styles {
    (kind, grid) = if at < 2 {
      (
        "samples",
        @grid(style, (_, cell) => if cell.sample_grid == at { cell.sample_word() } else { "." }),
      )
    } else {
      (
        "volumes",
        @grid(style, (_, cell) => if cell.volume_grid == at - 2 {
          microliters(@final_volume(cell))
        } else {
          "."
        }),
      )
    }

    files[style.file].add("{kind}\n{grid}\n")
  }

  for at, style in @setup.additive_styles {
    additive = additives[at]
    if @cells.all((spot, _) => @level(spot, additive) is none) { continue }
    grid = @grid(
      style,
      (spot, _) => @level(spot, additive).map(tenths => level_word(additive, tenths)) else ".",
    )
    files[style.file].add("additives\n{grid}\n")
  }

  settings = [
    "plate {@setup.area.plate}\n{@setup.instrument.settings}",
    "dilution {@setup.dilution.word}",
    Stock.all.map(stock => stock.setting).join("\n"),
  ]

  for at, file in @setup.settings_files { files[file].add("{settings[at]}\n") }
  if @maximum() is some(most) {
    files[@setup.settings_files[1]].add("maximum {microliters(most)}\n")
  }

  for file, editor in @setup.editors {
    files[file] = editor.mark + files[file].replace("\n", editor.ending)
  }

  files
}
