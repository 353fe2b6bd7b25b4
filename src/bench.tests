// Types random maps, runs the command, and carries out what it printed on a simulated plate. The
// model here is written from the spec, and calls nothing of the program's but main.
import server/scenarios { CommandResult, run_command, write_file }
import ./main
import ./random_maps { Block, Drawing, Instrument, Setup, Spot, Stock, draw, microliters }

// Returns a well's factor, in tenths.
fn tenths(map: Drawing, spot: Spot) -> Int {
  cell = map.cells[spot]
  match cell.content {
    :stock(:water) => 10
    :stock(_) => cell.dilution?.tenths else 10
    :arrow(_) | :drawn_arrow(_) => (cell.dilution else map.setup.dilution).tenths
  }
}

// Returns all that has to go into a well, and how much of that is its sample.
fn needs(map: Drawing, spot: Spot) -> (Int, Int) {
  var total = map.final_volume(map.cells[spot])
  for other, next in map.cells {
    if next.source(other) == spot { total += needs(map, other).1 }
  }

  (total, (20 * total + tenths(map, spot)) / (2 * tenths(map, spot)))
}

fn source_name(map: Drawing, spot: Spot) -> Text {
  cell = map.cells[spot]
  if cell.content is :stock(stock) { return stock.name }
  map.name(cell.source(spot) else panic("it's an arrow"))
}

// Returns the well, after all the wells that lead to it.
fn series_to(map: Drawing, spot: Spot) -> List<Spot> {
  source = map.cells[spot].source(spot) else return [spot]
  series_to(map, source) + [spot]
}

fn fill_order(map: Drawing) -> List<Spot> {
  Set.of(map.cells.keys().sorted().flat_map(spot => series_to(map, spot))).keys()
}

// Returns each transfer's source, well and volume, in order.
fn expected_transfers(map: Drawing) -> List<(Text, Text, Int)> {
  var transfers = List<(Text, Text, Int)>()
  for spot in fill_order(map) {
    (total, sample) = needs(map, spot)
    if total > sample { transfers.push(("water", map.name(spot), total - sample)) }
    transfers.push((source_name(map, spot), map.name(spot), sample))
  }

  transfers.sorted_by(((from, _, _)) => from != "water")
}

// Returns the reason why a well can't be made, if there is one.
fn problem(map: Drawing, spot: Spot) -> Text? {
  instrument = map.setup.instrument
  (total, sample) = needs(map, spot)
  if total > instrument.capacity {
    return "has to be filled to {microliters(total)} uL, "
      + "and a well holds {microliters(instrument.capacity)} uL"
  }

  var parts: List<(Text, Int)> = [(source_name(map, spot), sample)]
  if tenths(map, spot) > 10 { parts.push(("water", total - sample)) }
  if parts.first_where(((_, size)) => size < instrument.minimum) is some((from, volume)) {
    return "needs {if volume == 0 { "less than 0.001" } else { microliters(volume) }} uL "
      + "from {from}, and the smallest transfer is {microliters(instrument.minimum)} uL"
  }

  // The exact share is 10 * total / tenths, and both sides are multiplied by 100 * tenths.
  if 100 * (sample * tenths(map, spot) - 10 * total).abs() > 10 * total {
    return "would get {microliters(sample)} uL from {source_name(map, spot)}, "
      + "which is more than 1% off its dilution"
  }

  none
}

fn expected_refusal(map: Drawing) -> Text? {
  for spot in fill_order(map).reversed() {
    reason = problem(map, spot) else continue
    return "platemap: refused: {map.name(spot)} {reason}\n"
  }

  none
}

// Returns the words of each row of a printed table, without its two lines of headings.
fn table_rows(output: Str, position: Int) -> List<List<Text>> {
  section = output.split_text("\n\n").get(position) else panic("there are three tables")
  section.lines()[2..].map(line => line.words().map(word => Text(word)))
}

fn number(word: Str) -> F64 { word.to_float() else panic("{word} isn't a number") }

fn nanoliters(word: Str) -> Int {
  (number(word) * 1000.0).round().to_int() else panic("it fits")
}

data Vessel { received: Int = 0, given: Int = 0, holds: Stock = :water, concentration: F64 = 0.0 }

fn is_bottle(name: Str) -> Bool { Stock.from_name(name) is not none }

// Carries out the transfers, and checks each as it's made. The result has the bottles too.
fn carry_out(output: Str, instrument: Instrument) -> Map<Text, Vessel> {
  var vessels = Map<Text, Vessel>()
  for stock in Stock.all {
    vessels[stock.name] = Vessel { holds: stock, concentration: stock.concentration }
  }

  for index, row in table_rows(output, 0) {
    [step, from, to, amount] = row else panic("a transfer has four columns")
    volume = nanoliters(amount)
    expect step == "{index + 1}" and volume >= instrument.minimum

    edit source = vessels.get(from) else panic("{from} was never filled")
    source.given += volume
    expect is_bottle(from) or source.given <= source.received
    (stock, added) = (source.holds, source.concentration * F64(volume))

    edit target = vessels.get_or_insert(to, Vessel {})
    expect target.given == 0
    if stock is not :water {
      expect target.holds is :water
      target.holds = stock
    }

    dissolved = target.concentration * F64(target.received) + added
    target.received += volume
    target.concentration = dissolved / F64(target.received)
    expect target.received <= instrument.capacity
  }

  vessels
}

fn check_plan(output: Str, map: Drawing) {
  vessels = carry_out(output, map.setup.instrument)
  transfers = table_rows(output, 0).map(row => (row[1], row[2], nanoliters(row[3])))
  expect transfers == expected_transfers(map)

  wells = table_rows(output, 1)
  expect vessels.size == map.cells.size + Stock.all.size and wells.size == map.cells.size
  for index, spot in map.cells.keys().sorted() {
    vessel = vessels.get(map.name(spot)) else panic("{map.name(spot)} was never filled")
    expect vessel.received - vessel.given == map.final_volume(map.cells[spot])
    check_well_row(wells[index], map.name(spot), vessel)
  }

  used = Set.of(transfers.map(((from, _, _)) => from)).filter(from => is_bottle(from))
  expect table_rows(output, 2).map(row => (row[0], nanoliters(row[1])))
    == used.map(name => (name, vessels[name].given))
}

fn check_well_row(row: [Text], name: Str, vessel: Vessel) {
  expect row[0] == name and row[1] == vessel.holds.name
  expect row.last_items(3).map(word => nanoliters(word))
    == [vessel.received, vessel.given, vessel.received - vessel.given]
  if vessel.holds is :water {
    expect row[2] == "-"
  } else {
    expect row[3] == vessel.holds.unit
    expect (number(row[2]) / vessel.concentration - 1.0).abs() < 0.0000051  // It has six digits.
  }
}

// Runs the command on a map, and checks its plan or its refusal.
fn check_command(map: Drawing) {
  files = map.typed()
  write_file("one", files[0])
  write_file("two", files[1])
  ran = run_command("one two")
  expect run_command("", input: files[1] + files[0]) == ran
  if expected_refusal(map) is some(reason) {
    expect ran == CommandResult { exit_code: 1, stderr: reason }
  } else {
    expect ran == CommandResult { stdout: ran.stdout }
    check_plan(ran.stdout, map)
  }
}

// Most large maps are refused. So each refused one is tried again on the roomiest instrument and
// with no well left empty, which nearly always gives a plan.
fn made_easier(map: Drawing) -> Drawing {
  var easier = Drawing { ..map, setup: Setup { ..map.setup, instrument: :roomy } }
  for _, edit cell in easier.cells {
    if cell.amount is :nothing { cell.amount = :odd }
  }

  easier
}

test "a printed plan makes the plate, and only an impossible one is refused" (
  setup: Setup,
  first: Block,
  more: List<Block>,
) with scenarios {
  map = draw(setup, first, more)
  scenarios.run(main.main, autostart: false, () => {
    check_command(map)
    if expected_refusal(map) is not none { check_command(made_easier(map)) }
  })
}
