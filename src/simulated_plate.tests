// Carries out a printed plan on a simulated plate, and compares the plan's tables with what's then
// in the wells, and with the model. This uses none of the program's code.
import ./model { expected_steps, factors_for, held_in }
import ./random_maps { Drawing, Stock }

// Returns the words of each row of a printed table, without its two lines of headings.
fn table_rows(output: Str, position: Int) -> List<List<Text>> {
  section = output.split_text("\n\n").get(position) else panic("there are three tables")
  section.lines()[2..].map(line => line.words().map(word => Text(word)))
}

fn number(word: Str) -> F64 { word.to_float() else panic("{word} isn't a number") }

fn nanoliters(word: Str) -> Int {
  (number(word) * 1000.0).round().to_int() else panic("it fits")
}

// `holds` has the concentration of each solution that has got in.
data Vessel { received: Int = 0, given: Int = 0, holds: Map<Stock, F64> = Map() }

fn is_bottle(name: Str) -> Bool { Stock.all.any(stock => stock.word == name) }

fn Vessel.add(edit self, volume: Int, liquid: Map<Stock, F64>) {
  for stock in Stock.all {
    if not @holds.has(stock) and not liquid.has(stock) { continue }
    dissolved =
      (@holds.get(stock) else 0.0) * F64(@received) + (liquid.get(stock) else 0.0) * F64(volume)
    @holds[stock] = dissolved / F64(@received + volume)
  }

  @received += volume
}

// Carries out the transfers, and checks each as it's made. The result has the bottles too.
fn carry_out(output: Str, map: Drawing) -> Map<Text, Vessel> {
  instrument = map.setup.instrument
  var vessels = Map<Text, Vessel>()
  for stock in Stock.all {
    vessels[stock.word] = Vessel {}
    if stock is not :water { vessels[stock.word].holds[stock] = stock.concentration }
  }

  for index, row in table_rows(output, 0) {
    [step, from, to, amount] = row else panic("a transfer has four columns")
    volume = nanoliters(amount)
    expect step == "{index + 1}" and volume >= instrument.minimum
    if map.maximum() is some(most) { expect volume <= most }

    edit source = vessels.get(from) else panic("{from} was never filled")
    source.given += volume
    expect is_bottle(from) or source.given <= source.received
    liquid = copy source.holds

    edit target = vessels.get_or_insert(to, Vessel {})
    expect target.given == 0
    target.add(volume, liquid)
    expect target.received <= instrument.capacity
  }

  vessels
}

pub fn check_plan(output: Str, map: Drawing) {
  vessels = carry_out(output, map)
  transfers = table_rows(output, 0).map(row => (row[1], row[2], nanoliters(row[3])))
  expect transfers == expected_steps(map)

  wells = table_rows(output, 1).chunks_by(row => row[0]).map(rows => rows.list())
  expect vessels.size == map.cells.size + Stock.all.size and wells.size == map.cells.size
  for index, spot in map.cells.keys().sorted() {
    vessel = vessels.get(map.name(spot)) else panic("{map.name(spot)} was never filled")
    expect vessel.received - vessel.given == map.final_volume(map.cells[spot])

    // A well holds its series' solution and its own additives, and nothing else.
    held = held_in(map, spot)
    expect Set.of(vessel.holds.keys()) == Set.of(held)
    for stock in held {
      var asked = stock.concentration
      for factor in factors_for(map, spot, stock) { asked /= F64(factor) / 10.0 }
      expect (vessel.holds[stock] / asked - 1.0).abs() < 0.01 + 1e-12  // Floats aren't exact.
    }

    expect wells[index].size == max(held.size, 1)
    for line, row in wells[index] {
      check_well_row(row, map.name(spot), vessel, held.get(line) else :water)
    }
  }

  used = Set.of(transfers.map(((from, _, _)) => from)).filter(from => is_bottle(from))
  expect table_rows(output, 2).map(row => (row[0], nanoliters(row[1])))
    == used.map(name => (name, vessels[name].given))
}

fn check_well_row(row: [Text], name: Str, vessel: Vessel, stock: Stock) {
  expect row[0] == name and row[1] == stock.word
  expect row.last_items(3).map(word => nanoliters(word))
    == [vessel.received, vessel.given, vessel.received - vessel.given]
  if stock is :water {
    expect row[2] == "-"
  } else {
    expect row[3] == stock.unit
    expect (number(row[2]) / vessel.holds[stock] - 1.0).abs() < 0.0000051  // It has six digits.
  }
}
