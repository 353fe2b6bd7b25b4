// Types random maps, runs the command, and carries out what it printed on a simulated plate. The
// model here is written from the spec, and calls nothing of the program's but main.
import big
import server/scenarios { CommandResult, run_command, write_file }
import ./main
import ./random_maps {
  Block, Cell, Drawing, Rounding, Setup, Spot, Stock, Tip, additives, draw, draw_series,
  microliters,
}

// Returns a well's factor, in tenths.
fn tenths(map: Drawing, spot: Spot) -> Int {
  cell = map.cells[spot]
  match cell.content {
    :stock(:water) => 10
    :stock(_) => cell.dilution?.tenths else 10
    :arrow(_) | :drawn_arrow(_) => (cell.dilution else map.setup.dilution).tenths
  }
}

// Returns all that has to go into a well, and how much of that is its sample.
fn needs(map: Drawing, spot: Spot) -> (Int, Int) {
  var total = map.final_volume(map.cells[spot])
  for other, next in map.cells {
    if next.source(other) == spot { total += needs(map, other).1 }
  }

  (total, (20 * total + tenths(map, spot)) / (2 * tenths(map, spot)))
}

fn source_name(map: Drawing, spot: Spot) -> Text {
  cell = map.cells[spot]
  if cell.content is :stock(stock) { return stock.word }
  map.name(cell.source(spot) else panic("it's an arrow"))
}

// Returns an additive's share of a well, what's carried in, and the denominator of both.
fn share_and_carried(map: Drawing, spot: Spot, additive: Stock) -> (Int, Int, Int) {
  (total, sample) = needs(map, spot)
  own = map.level(spot, additive) else panic("the well has it")
  if map.cells[spot].source(spot) is some(source) and map.level(source, additive) is some(level) {
    return (10 * total * level, 10 * sample * own, own * level)
  }

  (10 * total, 0, own)
}

fn additives_in(map: Drawing, spot: Spot) -> List<Stock> {
  additives.filter(additive => map.level(spot, additive) is not none)
}

// What goes into a well. A part that it doesn't get is none, or isn't listed.
data Parts { sample: Int?, top_ups: Map<Stock, Int>, diluent: Int? }

fn parts(map: Drawing, spot: Spot) -> Parts {
  (total, share) = needs(map, spot)
  sample = if map.cells[spot].content is :stock(:water) { none } else { some(share) }
  var top_ups = Map<Stock, Int>()
  for additive in additives_in(map, spot) {
    (wanted, carried, denominator) = share_and_carried(map, spot, additive)
    top_up = (2 * (wanted - carried) + denominator).floor_div(2 * denominator)
    is_needless = top_up < map.setup.instrument.minimum and 100 * (carried - wanted).abs() <= wanted
    if top_up > 0 and not is_needless { top_ups[additive] = top_up }
  }

  rest = total - (sample else 0) - top_ups.values().sum()
  if top_ups.is_empty() and sample is not none and tenths(map, spot) == 10 {
    return Parts { sample, top_ups, diluent: none }
  }

  if top_ups.is_empty() or rest.abs() > top_ups.size {
    return Parts { sample, top_ups, diluent: rest }
  }

  largest = top_ups.keys().sorted_by(additive => (-top_ups[additive], additive.word))[0]
  top_ups[largest] += rest
  Parts { sample, top_ups, diluent: none }
}

// Returns the well, after all the wells that lead to it.
fn series_to(map: Drawing, spot: Spot) -> List<Spot> {
  source = map.cells[spot].source(spot) else return [spot]
  series_to(map, source) + [spot]
}

fn fill_order(map: Drawing) -> List<Spot> {
  Set.of(map.cells.keys().sorted().flat_map(spot => series_to(map, spot))).keys()
}

// Returns each transfer's source, well and volume, in order.
fn expected_transfers(map: Drawing) -> List<(Text, Text, Int)> {
  var diluent = List<(Text, Text, Int)>()
  var top_ups = List<(Text, Text, Int)>(), samples = List<(Text, Text, Int)>()
  for spot in fill_order(map) {
    (well, given) = (map.name(spot), parts(map, spot))
    if given.diluent is some(volume) { diluent.push(("water", well, volume)) }
    for additive, volume in given.top_ups { top_ups.push((additive.word, well, volume)) }
    if given.sample is some(volume) { samples.push((source_name(map, spot), well, volume)) }
  }

  diluent
    + additives.flat_map(additive => top_ups.filter(step => step.0 == additive.word))
    + samples
}

// Returns a transfer's steps, or none if there can't be any. It adds steps of the minimum until
// their tips have room for it all, and then fills them up from the first.
fn steps_for(map: Drawing, volume: Int) -> List<Int>? {
  most = map.maximum() else return [volume]
  var steps = List<Int>()
  while steps.size * most < volume { steps.push(map.setup.instrument.minimum) }

  var spare = volume - steps.sum()
  if spare < 0 { return none }
  for edit step in steps {
    more = min(spare, most - step)
    step += more
    spare -= more
  }

  steps
}

fn expected_steps(map: Drawing) -> List<(Text, Text, Int)> {
  expected_transfers(map).flat_map(((from, to, volume)) => {
    steps = steps_for(map, volume) else panic("the plan isn't refused")
    steps.map(step => (from, to, step))
  })
}

// Returns the reason why a well can't be made, if there is one.
fn problem(map: Drawing, spot: Spot) -> Text? {
  instrument = map.setup.instrument
  (total, sample) = needs(map, spot)
  if total > instrument.capacity {
    return "has to be filled to {microliters(total)} uL, "
      + "and a well holds {microliters(instrument.capacity)} uL"
  }

  given = parts(map, spot)
  if given.diluent is some(rest) and rest < 0 {
    return "needs {microliters(total - rest)} uL of sample and additives, "
      + "and is filled to {microliters(total)} uL"
  }

  var steps = List<(Text, Int)>()
  if given.sample is some(volume) { steps.push((source_name(map, spot), volume)) }
  for additive, volume in given.top_ups { steps.push((additive.word, volume)) }
  if given.diluent is some(volume) { steps.push(("water", volume)) }
  if steps.first_where(((_, size)) => size < instrument.minimum) is some((from, volume)) {
    return "needs {if volume <= 0 { "less than 0.001" } else { microliters(volume) }} uL "
      + "from {from}, and the smallest transfer is {microliters(instrument.minimum)} uL"
  }

  if map.maximum() is some(most)
      and steps.first_where(((_, size)) => steps_for(map, size) is none) is some((from, volume)) {
    return "needs {microliters(volume)} uL from {from}, which can't be split into steps "
      + "of at least {microliters(instrument.minimum)} uL and at most {microliters(most)} uL"
  }

  // The exact share is 10 * total / tenths, and both sides are multiplied by 100 * tenths.
  if 100 * (sample * tenths(map, spot) - 10 * total).abs() > 10 * total {
    return "would get {microliters(sample)} uL from {source_name(map, spot)}, "
      + "which is more than 1% off its dilution"
  }

  for additive in additives_in(map, spot) {
    (wanted, carried, denominator) = share_and_carried(map, spot, additive)
    held = carried + (given.top_ups.get(additive) else 0) * denominator
    if 100 * (held - wanted).abs() > wanted {
      return "would be more than 1% off its level of {additive.word}"
    }
  }

  none
}

// Returns a well's sample, if it has one, and then its additives.
fn held_in(map: Drawing, spot: Spot) -> List<Stock> {
  [map.start(spot)].filter(stock => stock is not :water) + additives_in(map, spot)
}

// Returns the factors that were typed for a solution in a well, in tenths.
fn factors_for(map: Drawing, spot: Spot, stock: Stock) -> List<Int> {
  if map.level(spot, stock) is some(level) { return [level] }
  series_to(map, spot).map(step => tenths(map, step))
}

// How much of a well is one starting solution, exactly.
data Fraction { top: big.Integer, bottom: big.Integer }

fn whole(number: Int) -> big.Integer { big.Integer.from_int(number) }

fn is_over_a_percent_off(made: Fraction, factors: [Int]) -> Bool {
  var top = copy made.top, bottom = copy made.bottom
  for factor in factors {
    top = top.mul(whole(factor))
    bottom = bottom.mul(whole(10))
  }

  top.sub(bottom).abs().mul(whole(100)).compare(bottom) > 0
}

// Returns the first well and solution that end more than 1% from what was typed.
fn first_drift(map: Drawing) -> (Spot, Stock)? {
  var made = Map<(Spot, Stock), Fraction>()
  for spot in fill_order(map) {
    (total, sample) = needs(map, spot)
    top_ups = parts(map, spot).top_ups
    for stock in held_in(map, spot) {
      is_pure = map.cells[spot].content == :stock(stock)
      var from = Fraction { top: whole(if is_pure { 1 } else { 0 }), bottom: whole(1) }
      if map.cells[spot].source(spot) is some(source) and made.get((source, stock)) is some(held) {
        from = held
      }

      top = from.top.mul(whole(sample)).add(from.bottom.mul(whole(top_ups.get(stock) else 0)))
      own = Fraction { top, bottom: from.bottom.mul(whole(total)) }
      if is_over_a_percent_off(own, factors_for(map, spot, stock)) { return (spot, stock) }
      made[(spot, stock)] = own
    }
  }

  none
}

fn expected_refusal(map: Drawing) -> Text? {
  for spot in fill_order(map).reversed() {
    reason = problem(map, spot) else continue
    return "platemap: refused: {map.name(spot)} {reason}\n"
  }

  (spot, stock) = try first_drift(map)
  "platemap: refused: {map.name(spot)} would end more than 1% off "
    + "its concentration of {stock.word}\n"
}

// Returns the words of each row of a printed table, without its two lines of headings.
fn table_rows(output: Str, position: Int) -> List<List<Text>> {
  section = output.split_text("\n\n").get(position) else panic("there are three tables")
  section.lines()[2..].map(line => line.words().map(word => Text(word)))
}

fn number(word: Str) -> F64 { word.to_float() else panic("{word} isn't a number") }

fn nanoliters(word: Str) -> Int {
  (number(word) * 1000.0).round().to_int() else panic("it fits")
}

// `holds` has the concentration of each solution that has got in.
data Vessel { received: Int = 0, given: Int = 0, holds: Map<Stock, F64> = Map() }

fn is_bottle(name: Str) -> Bool { Stock.all.any(stock => stock.word == name) }

fn Vessel.add(edit self, volume: Int, liquid: Map<Stock, F64>) {
  for stock in Stock.all {
    if not @holds.has(stock) and not liquid.has(stock) { continue }
    dissolved =
      (@holds.get(stock) else 0.0) * F64(@received) + (liquid.get(stock) else 0.0) * F64(volume)
    @holds[stock] = dissolved / F64(@received + volume)
  }

  @received += volume
}

// Carries out the transfers, and checks each as it's made. The result has the bottles too.
fn carry_out(output: Str, map: Drawing) -> Map<Text, Vessel> {
  instrument = map.setup.instrument
  var vessels = Map<Text, Vessel>()
  for stock in Stock.all {
    vessels[stock.word] = Vessel {}
    if stock is not :water { vessels[stock.word].holds[stock] = stock.concentration }
  }

  for index, row in table_rows(output, 0) {
    [step, from, to, amount] = row else panic("a transfer has four columns")
    volume = nanoliters(amount)
    expect step == "{index + 1}" and volume >= instrument.minimum
    if map.maximum() is some(most) { expect volume <= most }

    edit source = vessels.get(from) else panic("{from} was never filled")
    source.given += volume
    expect is_bottle(from) or source.given <= source.received
    liquid = copy source.holds

    edit target = vessels.get_or_insert(to, Vessel {})
    expect target.given == 0
    target.add(volume, liquid)
    expect target.received <= instrument.capacity
  }

  vessels
}

fn check_plan(output: Str, map: Drawing) {
  vessels = carry_out(output, map)
  transfers = table_rows(output, 0).map(row => (row[1], row[2], nanoliters(row[3])))
  expect transfers == expected_steps(map)

  wells = table_rows(output, 1).chunks_by(row => row[0]).map(rows => rows.list())
  expect vessels.size == map.cells.size + Stock.all.size and wells.size == map.cells.size
  for index, spot in map.cells.keys().sorted() {
    vessel = vessels.get(map.name(spot)) else panic("{map.name(spot)} was never filled")
    expect vessel.received - vessel.given == map.final_volume(map.cells[spot])

    // A well holds its series' solution and its own additives, and nothing else.
    held = held_in(map, spot)
    expect Set.of(vessel.holds.keys()) == Set.of(held)
    for stock in held {
      var asked = stock.concentration
      for factor in factors_for(map, spot, stock) { asked /= F64(factor) / 10.0 }
      expect (vessel.holds[stock] / asked - 1.0).abs() < 0.01 + 1e-12  // Floats aren't exact.
    }

    expect wells[index].size == max(held.size, 1)
    for line, row in wells[index] {
      check_well_row(row, map.name(spot), vessel, held.get(line) else :water)
    }
  }

  used = Set.of(transfers.map(((from, _, _)) => from)).filter(from => is_bottle(from))
  expect table_rows(output, 2).map(row => (row[0], nanoliters(row[1])))
    == used.map(name => (name, vessels[name].given))
}

fn check_well_row(row: [Text], name: Str, vessel: Vessel, stock: Stock) {
  expect row[0] == name and row[1] == stock.word
  expect row.last_items(3).map(word => nanoliters(word))
    == [vessel.received, vessel.given, vessel.received - vessel.given]
  if stock is :water {
    expect row[2] == "-"
  } else {
    expect row[3] == stock.unit
    expect (number(row[2]) / vessel.holds[stock] - 1.0).abs() < 0.0000051  // It has six digits.
  }
}

// Runs the command on a map, and checks its plan or its refusal.
fn check_command(map: Drawing) {
  files = map.typed()
  write_file("one", files[0])
  write_file("two", files[1])
  ran = run_command("one two")
  expect run_command("", input: files[1] + files[0]) == ran
  if expected_refusal(map) is some(reason) {
    expect ran == CommandResult { exit_code: 1, stderr: reason }
  } else {
    expect ran == CommandResult { stdout: ran.stdout }
    check_plan(ran.stdout, map)
  }
}

// Most large maps are refused. So each refused one is tried again on the roomiest instrument and
// with no well left empty, which nearly always gives a plan.
fn made_easier(map: Drawing) -> Drawing {
  var easier = Drawing { ..map, setup: Setup { ..map.setup, instrument: :roomy } }
  for _, edit cell in easier.cells {
    if cell.amount is :nothing { cell.amount = :odd }
  }

  easier
}

fn without_additives(map: Drawing) -> Drawing {
  var plain = copy map
  for _, edit cell in plain.cells { cell.levels = [none; 3] }
  plain
}

// Additives seldom fit beside a sample that fills most of its well.
fn with_room(map: Drawing) -> Drawing {
  var roomy = made_easier(map)
  for spot, edit cell in roomy.cells {
    if tenths(map, spot) < 20 { cell.dilution = :tenfold }
    for edit level in cell.levels {
      if level is some(:whole) { level = :tenth }
    }
  }

  roomy
}

test "a printed plan makes the plate, and only an impossible one is refused" (
  setup: Setup,
  first: Block,
  more: List<Block>,
) with scenarios {
  map = without_additives(draw(setup, first, more))
  scenarios.run(main.main, autostart: false, () => {
    check_command(map)
    if expected_refusal(map) is not none { check_command(made_easier(map)) }
  })
}

test "the same holds with additives" (setup: Setup, first: Block, more: List<Block>)
    with scenarios {
  map = draw(setup, first, more)
  scenarios.run(main.main, autostart: false, () => {
    check_command(map)
    if expected_refusal(map) is not none { check_command(with_room(map)) }
  })
}

test "the same holds with a maximum" (setup: Setup, tip: Tip, first: Block, more: List<Block>)
    with scenarios {
  map = Drawing { ..draw(setup, first, more), tip }
  scenarios.run(main.main, autostart: false, () => {
    check_command(map)
    check_command(without_additives(map))

    // This keeps the instrument, whose minimum may get in the way of a full tip.
    if expected_refusal(map) is not none { check_command(Drawing { ..with_room(map), setup }) }
  })
}

// Rounding adds up along a series of small volumes. Only its first well is given levels, so that
// the arrows carry in much of each additive.
fn long_series(setup: Setup, first: Cell, more: [Cell]) -> Drawing {
  var map = made_easier(draw_series(setup, [first] + more.first_items(2)))
  map.setup.instrument = :fine
  for _, edit cell in map.cells { cell.levels = [none; 3] }
  map.cells[(0, 0)] = with_room(draw_series(setup, [first])).cells[(0, 0)]
  map
}

test "the same holds along a long series" (setup: Setup, first: Cell, more: List<Cell>)
    with scenarios {
  map = long_series(setup, first, more)
  scenarios.run(main.main, autostart: false, () => {
    check_command(map)
    check_command(without_additives(map))
  })
}

test "the same holds with additives that are diluted along with the sample" (
  setup: Setup,
  rounding: Rounding,
  first: Cell,
  more: List<Cell>,
) with scenarios {
  var map = Drawing { ..long_series(setup, first, more), setup, rounding }
  map.cells.retain((spot, _) => spot.0 == 0)
  scenarios.run(main.main, autostart: false, () => check_command(map))
}

test "splitting leaves the other two tables as they are" (
  setup: Setup,
  tip: Tip,
  first: Block,
  more: List<Block>,
) with scenarios {
  whole = with_room(draw(setup, first, more))
  scenarios.run(main.main, autostart: false, () => {
    before = run_command("", input: whole.typed().join(""))
    after = run_command("", input: Drawing { ..whole, tip }.typed().join(""))
    expect after.exit_code == before.exit_code
    expect after.stdout.cut_text("\nWells\n").1 == before.stdout.cut_text("\nWells\n").1
  })
}
