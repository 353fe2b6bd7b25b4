// Types random maps, runs the command, and carries out what it printed on a simulated plate. The
// model here is written from the spec, and calls nothing of the program's but main.
import server/scenarios { CommandResult, run_command }
import ./main

const side = 3
const stock_concentration = 80.0

// Wells are numbered in reading order, and an arrow's source is `offset` away from it.
table Content | word: Str | offset: Int {
  dye         | "dye/"    | 0
  blank       | "water"   | 0
  right       | ">"       | -1
  left        | "<"       | 1
  down        | "v"       | -3
  up          | "^"       | 3
}

table Dilution | word: Str | tenths: Int {
  twofold      | "2"       | 20
  threefold    | "3"       | 30
  undiluted    | "1"       | 10
  slight       | "1.1"     | 11
  tenfold      | "10"      | 100
}

table Amount | word: Str | nanoliters: Int {
  usual      | "100"     | 100_000
  half       | "50"      | 50_000
  odd        | "33.335"  | 33_335
  little     | "10"      | 10_000
  nothing    | "0"       | 0
}

table Instrument | settings: Str                  | capacity: Int | minimum: Int {
  roomy          | "capacity 1000\nminimum 0.001" | 1_000_000     | 1
  usual          | "capacity 200\nminimum 1"      | 200_000       | 1_000
  tight          | "capacity 150\nminimum 5"      | 150_000       | 5_000
}

data Cell { content: Content, dilution: Dilution, amount: Amount }
type Choice = u8 where it < 9

fn well_name(at: Int) -> Text { "{["A", "B", "C"][at / side]}{at % side + 1}" }

// Adds each cell to one of the wells where it makes sense, so that the map has no mistakes.
fn draw_map(start: Choice, first: Cell, more: [(Choice, Cell)]) -> Map<Int, Cell> {
  var cells = Map<Int, Cell>()
  cells[start] = Cell { ..first, content: :dye }
  for (choice, cell) in more {
    offset = cell.content.offset
    var free = List<Int>()
    for at in 0..side * side {
      wraps = offset.abs() == 1 and (at + offset) / side != at / side
      if not cells.has(at) and (offset == 0 or cells.has(at + offset) and not wraps) {
        free.push(at)
      }
    }

    if free.size > 0 { cells[free[Int(choice) % free.size]] = cell }
  }

  cells
}

fn grid(cells: Map<Int, Cell>, word: fn(Cell) -> Text) -> Text {
  var text = "1 2 3"
  for at in 0..side * side {
    if at % side == 0 { text.add("\n{well_name(at)[..1]}") }
    text.add(if cells.get(at) is some(cell) { " {word(cell)}" } else { " ." })
  }

  text
}

fn typed(cells: Map<Int, Cell>, instrument: Instrument) -> Text {
  samples = grid(cells, cell => {
    if cell.content is :blank { "water" } else { "{cell.content.word}{cell.dilution.word}" }
  })

  "plate 3x3\n{instrument.settings}\ndiluent water\nsolution dye 80 uM\n"
    + "samples\n{samples}\nvolumes\n{grid(cells, cell => cell.amount.word)}\n"
}

fn tenths(cell: Cell) -> Int {
  if cell.content is :blank { 10 } else { cell.dilution.tenths }
}

// Returns all that has to go into a well, and how much of that is its sample.
fn needs(cells: Map<Int, Cell>, at: Int) -> (Int, Int) {
  cell = cells.get(at) else panic("the well is in use")
  var total = cell.amount.nanoliters
  for other, next in cells {
    if other != at and other + next.content.offset == at { total += needs(cells, other).1 }
  }

  (total, (20 * total + tenths(cell)) / (2 * tenths(cell)))
}

fn source_name(cell: Cell, at: Int) -> Text {
  match cell.content {
    :dye => "dye"
    :blank => "water"
    else => well_name(at + cell.content.offset)
  }
}

// Returns the well, after all the wells that lead to it.
fn series_to(cells: Map<Int, Cell>, at: Int) -> List<Int> {
  offset = cells[at].content.offset
  if offset == 0 { [at] } else { series_to(cells, at + offset) + [at] }
}

fn fill_order(cells: Map<Int, Cell>) -> List<Int> {
  Set.of(cells.keys().sorted().flat_map(at => series_to(cells, at))).keys()
}

// Returns each transfer's source, well and volume, in order.
fn expected_transfers(cells: Map<Int, Cell>) -> List<(Text, Text, Int)> {
  var transfers = List<(Text, Text, Int)>()
  for at in fill_order(cells) {
    (total, sample) = needs(cells, at)
    if total > sample { transfers.push(("water", well_name(at), total - sample)) }
    transfers.push((source_name(cells[at], at), well_name(at), sample))
  }

  transfers.sorted_by(((from, _, _)) => from != "water")
}

fn microliters(volume: Int) -> Text { "{F64(volume) / 1000.0}" }

// Returns the reason why a well can't be made, if there is one.
fn problem(cells: Map<Int, Cell>, at: Int, instrument: Instrument) -> Text? {
  (total, sample) = needs(cells, at)
  if total > instrument.capacity {
    return "has to be filled to {microliters(total)} uL, "
      + "and a well holds {microliters(instrument.capacity)} uL"
  }

  var parts: List<(Text, Int)> = [(source_name(cells[at], at), sample)]
  if tenths(cells[at]) > 10 { parts.push(("water", total - sample)) }
  (from, volume) = try parts.first_where(((_, size)) => size < instrument.minimum)
  "needs {if volume == 0 { "less than 0.001" } else { microliters(volume) }} uL from {from}, "
    + "and the smallest transfer is {microliters(instrument.minimum)} uL"
}

fn expected_refusal(cells: Map<Int, Cell>, instrument: Instrument) -> Text? {
  for at in fill_order(cells).reversed() {
    reason = problem(cells, at, instrument) else continue
    return "platemap: refused: {well_name(at)} {reason}\n"
  }

  none
}

// Returns the words of each row of a printed table, without its two lines of headings.
fn table_rows(output: Str, position: Int) -> List<List<Text>> {
  section = output.split_text("\n\n").get(position) else panic("there are three tables")
  section.lines()[2..].map(line => line.words().map(word => Text(word)))
}

fn number(word: Str) -> F64 { word.to_float() else panic("{word} isn't a number") }

fn nanoliters(word: Str) -> Int {
  (number(word) * 1000.0).round().to_int() else panic("it fits")
}

data Vessel { received: Int = 0, given: Int = 0, concentration: F64 = 0.0 }

// Carries out the transfers, and checks each as it's made. The result has the bottles too.
fn carry_out(output: Str, instrument: Instrument) -> Map<Text, Vessel> {
  var vessels = Map<Text, Vessel>()
  vessels["dye"] = Vessel { concentration: stock_concentration }
  vessels["water"] = Vessel {}
  for index, row in table_rows(output, 0) {
    [step, from, to, amount] = row else panic("a transfer has four columns")
    volume = nanoliters(amount)
    expect step == "{index + 1}" and volume >= instrument.minimum

    edit source = vessels.get(from) else panic("{from} was never filled")
    source.given += volume
    expect from == "dye" or from == "water" or source.given <= source.received
    added = source.concentration * F64(volume)

    edit target = vessels.get_or_insert(to, Vessel {})
    expect target.given == 0
    dye = target.concentration * F64(target.received) + added
    target.received += volume
    target.concentration = dye / F64(target.received)
    expect target.received <= instrument.capacity
  }

  vessels
}

fn check_plan(output: Str, cells: Map<Int, Cell>, instrument: Instrument) {
  vessels = carry_out(output, instrument)
  transfers = table_rows(output, 0).map(row => (row[1], row[2], nanoliters(row[3])))
  expect transfers == expected_transfers(cells)

  wells = table_rows(output, 1)
  expect vessels.size == cells.size + 2 and wells.size == cells.size
  for index, at in cells.keys().sorted() {
    cell = cells.get(at) else panic("it's a key")
    vessel = vessels.get(well_name(at)) else panic("{well_name(at)} was never filled")
    expect vessel.received - vessel.given == cell.amount.nanoliters
    check_well_row(wells[index], well_name(at), vessel)
  }

  used = Set.of(transfers.map(((from, _, _)) => from)).filter(from => from is "water" | "dye")
  expect table_rows(output, 2).map(row => (row[0], nanoliters(row[1])))
    == used.map(name => (name, vessels[name].given))
}

fn check_well_row(row: [Text], name: Str, vessel: Vessel) {
  expect row[0] == name
  expect row.last_items(3).map(word => nanoliters(word))
    == [vessel.received, vessel.given, vessel.received - vessel.given]
  if vessel.concentration == 0.0 {
    expect row[1] == "water" and row[2] == "-"
  } else {
    expect row[1] == "dye" and row[3] == "uM"
    expect (number(row[2]) / vessel.concentration - 1.0).abs() < 0.0000051  // It has six digits.
  }
}

test "a printed plan makes the plate, and only an impossible one is refused" (
  start: Choice,
  first: Cell,
  more: List<(Choice, Cell)>,
  instrument: Instrument,
) with scenarios {
  cells = draw_map(start, first, more)
  scenarios.run(main.main, autostart: false, () => {
    ran = run_command("", input: typed(cells, instrument))
    if expected_refusal(cells, instrument) is some(reason) {
      expect ran == CommandResult { exit_code: 1, stderr: reason }
    } else {
      expect ran == CommandResult { stdout: ran.stdout }
      check_plan(ran.stdout, cells, instrument)
    }
  })
}
