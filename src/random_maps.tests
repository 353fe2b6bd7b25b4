// Draws random maps that have no mistakes, and types them. This uses none of the program's code.

// A well's row and column in the part of the plate that's drawn on, counted from 0.
pub type Spot = (Int, Int)

const height = 4
const width = 5

// Where that part is on its plate.
pub table Area | plate: Str | rows: Str       | first_column: Int {
  whole        | "4x5"      | "A B C D"       | 1
  corner       | "8x12"     | "E F G H"       | 8
  past_z       | "32x48"    | "Y Z AA AB"     | 7
  past_zz      | "704x1000" | "ZY ZZ AAA AAB" | 98
}

pub table Instrument | settings: Str                  | capacity: Int | minimum: Int {
  roomy              | "capacity 2000\nminimum 0.001" | 2_000_000     | 1
  usual              | "capacity 200\nminimum 1"      | 200_000       | 1_000
  tight              | "capacity 150\nminimum 5"      | 150_000       | 5_000
}

pub table Stock | setting: Str               | concentration: F64 | unit: Str {
  dye           | "solution dye 80 uM"       | 80.0               | "uM"
  serum         | "solution serum"           | 1.0                | "x"
  virus         | "solution virus 2.5e7 /mL" | 25_000_000.0       | "/mL"
  water         | "diluent water"            | 0.0                | ""
}

// The liquid moves this many rows down, and this many columns to the right.
pub table Arrow | word: Str | drawn: Str | rows: Int | columns: Int {
  right         | ">"       | "→"        | 0         | 1
  left          | "<"       | "←"        | 0         | -1
  down          | "v"       | "↓"        | 1         | 0
  up            | "^"       | "↑"        | -1        | 0
}

pub table Dilution | word: Str | tenths: Int {
  twofold          | "2"       | 20
  threefold        | "3"       | 30
  undiluted        | "1"       | 10
  slight           | "1.1"     | 11
  tenfold          | "10"      | 100
}

pub table Amount | word: Str | nanoliters: Int {
  usual          | "100"     | 100_000
  half           | "50"      | 50_000
  odd            | "33.335"  | 33_335
  little         | "10"      | 10_000
  nothing        | "0"       | 0
}

pub type Content = stock(Stock) | arrow(Arrow) | drawn_arrow(Arrow)

pub data Cell { content: Content, dilution: Dilution?, amount: Amount }

// `dilution` is for the arrows that have no factor.
pub data Setup { area: Area, instrument: Instrument, dilution: Dilution }

pub data Drawing { setup: Setup, cells: Map<Spot, Cell> }

pub type Choice = u8 where it < height * width

fn spots() -> List<Spot> {
  List.filled_by(height * width, at => (at / width, at % width))
}

// Returns the well that this cell would draw from, if it's an arrow.
pub fn Cell.source(self, spot: Spot) -> Spot? {
  match @content {
    :stock(_) => none
    :arrow(arrow) | :drawn_arrow(arrow) => (spot.0 - arrow.rows, spot.1 - arrow.columns)
  }
}

// Adds each cell to one of the wells where it makes sense. The first one starts a series.
pub fn draw(setup: Setup, first: (Choice, Cell), more: [(Choice, Cell)]) -> Drawing {
  var drawing = Drawing { setup, cells: Map() }
  drawing.add(first.0, Cell { ..first.1, content: :stock(:dye) })
  for (choice, cell) in more { drawing.add(choice, cell) }
  drawing
}

fn Drawing.add(edit self, choice: Choice, cell: Cell) {
  free = spots().filter(spot => @fits(cell, spot))
  if free.size > 0 { @cells[free[Int(choice) % free.size]] = cell }
}

fn Drawing.fits(self, cell: Cell, spot: Spot) -> Bool {
  not @cells.has(spot) and if cell.source(spot) is some(source) { @cells.has(source) } else { true }
}

fn Drawing.row_name(self, row: Int) -> Text { @setup.area.rows.words().list()[row] }

fn Drawing.column_name(self, column: Int) -> Text { "{@setup.area.first_column + column}" }

pub fn Drawing.name(self, spot: Spot) -> Text { @row_name(spot.0) + @column_name(spot.1) }

fn Cell.sample_word(self) -> Text {
  factor = @dilution?.word else ""
  match @content {
    :stock(stock) if stock is :water or factor.is_empty() => stock.name
    :stock(stock) => "{stock.name}/{factor}"
    :arrow(arrow) => arrow.word + factor
    :drawn_arrow(arrow) => arrow.drawn + factor
  }
}

fn Drawing.grid(self, word: fn(Cell) -> Text) -> Text {
  var text = List.filled_by(width, column => @column_name(column)).join(" ")
  for spot in spots() {
    if spot.1 == 0 { text.add("\n{@row_name(spot.0)}") }
    text.add(if @cells.get(spot) is some(cell) { " {word(cell)}" } else { " ." })
  }

  text
}

pub fn Drawing.typed(self) -> Text {
  "plate {@setup.area.plate}\n{@setup.instrument.settings}\ndilution {@setup.dilution.word}\n"
    + Stock.all.map(stock => "{stock.setting}\n").join("")
    + "samples\n{@grid(cell => cell.sample_word())}\nvolumes\n{@grid(cell => cell.amount.word)}\n"
}
