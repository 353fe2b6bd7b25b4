// Works out the steps or the refusal that a random map should give. This model is written from the
// spec, slowly and plainly, and uses none of the program's code.
import big
import ./random_maps { Drawing, Spot, Stock, additives, microliters }

// Returns a well's factor, in tenths.
pub fn tenths(map: Drawing, spot: Spot) -> Int {
  cell = map.cells[spot]
  match cell.content {
    :stock(:water) => 10
    :stock(_) => cell.dilution?.tenths else 10
    :arrow(_) | :drawn_arrow(_) => (cell.dilution else map.setup.dilution).tenths
  }
}

// Returns all that has to go into a well, and how much of that is its sample.
fn needs(map: Drawing, spot: Spot) -> (Int, Int) {
  var total = map.final_volume(map.cells[spot])
  for other, next in map.cells {
    if next.source(other) == spot { total += needs(map, other).1 }
  }

  (total, (20 * total + tenths(map, spot)) / (2 * tenths(map, spot)))
}

fn source_name(map: Drawing, spot: Spot) -> Text {
  cell = map.cells[spot]
  if cell.content is :stock(stock) { return stock.word }
  map.name(cell.source(spot) else panic("it's an arrow"))
}

// Returns an additive's share of a well, what's carried in, and the denominator of both.
fn share_and_carried(map: Drawing, spot: Spot, additive: Stock) -> (Int, Int, Int) {
  (total, sample) = needs(map, spot)
  own = map.level(spot, additive) else panic("the well has it")
  if map.cells[spot].source(spot) is some(source) and map.level(source, additive) is some(level) {
    return (10 * total * level, 10 * sample * own, own * level)
  }

  (10 * total, 0, own)
}

fn additives_in(map: Drawing, spot: Spot) -> List<Stock> {
  additives.filter(additive => map.level(spot, additive) is not none)
}

// What goes into a well. A part that it doesn't get is none, or isn't listed.
data Parts { sample: Int?, top_ups: Map<Stock, Int>, diluent: Int? }

fn parts(map: Drawing, spot: Spot) -> Parts {
  (total, share) = needs(map, spot)
  sample = if map.cells[spot].content is :stock(:water) { none } else { some(share) }
  var top_ups = Map<Stock, Int>()
  for additive in additives_in(map, spot) {
    (wanted, carried, denominator) = share_and_carried(map, spot, additive)
    top_up = (2 * (wanted - carried) + denominator).floor_div(2 * denominator)
    is_needless = top_up < map.setup.instrument.minimum and 100 * (carried - wanted).abs() <= wanted
    if top_up > 0 and not is_needless { top_ups[additive] = top_up }
  }

  rest = total - (sample else 0) - top_ups.values().sum()
  if top_ups.is_empty() and sample is not none and tenths(map, spot) == 10 {
    return Parts { sample, top_ups, diluent: none }
  }

  if top_ups.is_empty() or rest.abs() > top_ups.size {
    return Parts { sample, top_ups, diluent: rest }
  }

  largest = top_ups.keys().sorted_by(additive => (-top_ups[additive], additive.word))[0]
  top_ups[largest] += rest
  Parts { sample, top_ups, diluent: none }
}

// Returns the well, after all the wells that lead to it.
fn series_to(map: Drawing, spot: Spot) -> List<Spot> {
  source = map.cells[spot].source(spot) else return [spot]
  series_to(map, source) + [spot]
}

fn fill_order(map: Drawing) -> List<Spot> {
  Set.of(map.cells.keys().sorted().flat_map(spot => series_to(map, spot))).keys()
}

// Returns each transfer's source, well and volume, in order.
fn expected_transfers(map: Drawing) -> List<(Text, Text, Int)> {
  var diluent = List<(Text, Text, Int)>()
  var top_ups = List<(Text, Text, Int)>(), samples = List<(Text, Text, Int)>()
  for spot in fill_order(map) {
    (well, given) = (map.name(spot), parts(map, spot))
    if given.diluent is some(volume) { diluent.push(("water", well, volume)) }
    for additive, volume in given.top_ups { top_ups.push((additive.word, well, volume)) }
    if given.sample is some(volume) { samples.push((source_name(map, spot), well, volume)) }
  }

  diluent
    + additives.flat_map(additive => top_ups.filter(top_up => top_up.0 == additive.word))
    + samples
}

// Returns a transfer's steps, or none if there can't be any. It adds steps of the minimum until
// their tips have room for it all, and then fills them up from the first.
fn steps_for(map: Drawing, volume: Int) -> List<Int>? {
  most = map.maximum() else return [volume]
  var steps = List<Int>()
  while steps.size * most < volume { steps.push(map.setup.instrument.minimum) }

  var spare = volume - steps.sum()
  if spare < 0 { return none }
  for edit step in steps {
    more = min(spare, most - step)
    step += more
    spare -= more
  }

  steps
}

pub fn expected_steps(map: Drawing) -> List<(Text, Text, Int)> {
  expected_transfers(map).flat_map(((from, to, volume)) => {
    steps = steps_for(map, volume) else panic("the plan isn't refused")
    steps.map(step => (from, to, step))
  })
}

// Returns the reason why a well can't be made, if there is one.
fn problem(map: Drawing, spot: Spot) -> Text? {
  instrument = map.setup.instrument
  (total, sample) = needs(map, spot)
  if total > instrument.capacity {
    return "has to be filled to {microliters(total)} uL, "
      + "and a well holds {microliters(instrument.capacity)} uL"
  }

  given = parts(map, spot)
  if given.diluent is some(rest) and rest < 0 {
    return "needs {microliters(total - rest)} uL of sample and additives, "
      + "and is filled to {microliters(total)} uL"
  }

  var transfers = List<(Text, Int)>()
  if given.sample is some(volume) { transfers.push((source_name(map, spot), volume)) }
  for additive, volume in given.top_ups { transfers.push((additive.word, volume)) }
  if given.diluent is some(volume) { transfers.push(("water", volume)) }
  if transfers.first_where(((_, size)) => size < instrument.minimum) is some((from, volume)) {
    return "needs {if volume <= 0 { "less than 0.001" } else { microliters(volume) }} uL "
      + "from {from}, and the smallest transfer is {microliters(instrument.minimum)} uL"
  }

  if map.maximum() is some(most)
      and transfers.first_where(((_, size)) => steps_for(map, size) is none)
        is some((from, volume)) {
    return "needs {microliters(volume)} uL from {from}, which can't be split into steps "
      + "of at least {microliters(instrument.minimum)} uL and at most {microliters(most)} uL"
  }

  // The exact share is 10 * total / tenths, and both sides are multiplied by 100 * tenths.
  if 100 * (sample * tenths(map, spot) - 10 * total).abs() > 10 * total {
    return "would get {microliters(sample)} uL from {source_name(map, spot)}, "
      + "which is more than 1% off its dilution"
  }

  for additive in additives_in(map, spot) {
    (wanted, carried, denominator) = share_and_carried(map, spot, additive)
    held = carried + (given.top_ups.get(additive) else 0) * denominator
    if 100 * (held - wanted).abs() > wanted {
      return "would be more than 1% off its level of {additive.word}"
    }
  }

  none
}

// Returns a well's sample, if it has one, and then its additives.
pub fn held_in(map: Drawing, spot: Spot) -> List<Stock> {
  [map.start(spot)].filter(stock => stock is not :water) + additives_in(map, spot)
}

// Returns the factors that were typed for a solution in a well, in tenths.
pub fn factors_for(map: Drawing, spot: Spot, stock: Stock) -> List<Int> {
  if map.level(spot, stock) is some(level) { return [level] }
  series_to(map, spot).map(earlier => tenths(map, earlier))
}

// How much of a well is one starting solution, exactly.
data Fraction { top: big.Integer, bottom: big.Integer }

fn whole(number: Int) -> big.Integer { big.Integer.from_int(number) }

fn is_over_a_percent_off(made: Fraction, factors: [Int]) -> Bool {
  var top = copy made.top, bottom = copy made.bottom
  for factor in factors {
    top = top.mul(whole(factor))
    bottom = bottom.mul(whole(10))
  }

  top.sub(bottom).abs().mul(whole(100)).compare(bottom) > 0
}

// Returns the first well and solution that end more than 1% from what was typed.
fn first_drift(map: Drawing) -> (Spot, Stock)? {
  var made = Map<(Spot, Stock), Fraction>()
  for spot in fill_order(map) {
    (total, sample) = needs(map, spot)
    top_ups = parts(map, spot).top_ups
    for stock in held_in(map, spot) {
      is_pure = map.cells[spot].content == :stock(stock)
      var from = Fraction { top: whole(if is_pure { 1 } else { 0 }), bottom: whole(1) }
      if map.cells[spot].source(spot) is some(source) and made.get((source, stock)) is some(held) {
        from = held
      }

      top = from.top.mul(whole(sample)).add(from.bottom.mul(whole(top_ups.get(stock) else 0)))
      own = Fraction { top, bottom: from.bottom.mul(whole(total)) }
      if is_over_a_percent_off(own, factors_for(map, spot, stock)) { return (spot, stock) }
      made[(spot, stock)] = own
    }
  }

  none
}

pub fn expected_refusal(map: Drawing) -> Text? {
  for spot in fill_order(map).reversed() {
    reason = problem(map, spot) else continue
    return "platemap: refused: {map.name(spot)} {reason}\n"
  }

  (spot, stock) = try first_drift(map)
  "platemap: refused: {map.name(spot)} would end more than 1% off "
    + "its concentration of {stock.word}\n"
}
