// What the transfers do to each well. The Wells table is printed from this.
//
// drift.stet also follows each series, but to judge it and not to show it. What's shown has to be
// what the transfers make, in the solution's unit, however small it gets. So this reads the
// finished transfers and no factor, and works in Concentrations, which have an exponent.
import ./amounts { Volume }
import ./concentration { Concentration, Portion, Sample, blend }
import ./layout { Layout, Recipe, Source, lists }
import ./plan { Plan }
import ./transfers { Transfer, incoming, moved, outgoing }
import ./wells { Well }

pub data Flow { received: Volume = 0, given: Volume = 0 }

// Adds up what goes into and out of each well.
pub fn flows_in_wells(transfers: [Transfer]) -> Map<Well, Flow> {
  claim every well, flow in result {
    flow.received == incoming(transfers, well) and flow.given == outgoing(transfers, :well(well))
  }

  // It has all the wells that the transfers touch, and no others.
  claim every well: Well {
    result.has(well)
      == any transfer in transfers { transfer.to == well or transfer.from == :well(well) }
  }

  var flows = Map<Well, Flow>()
  for at, transfer in transfers {
    invariant every well: Well {
      flow = flows.get(well) else Flow {}
      flow.received == incoming(transfers[..at], well)
        and flow.given == outgoing(transfers[..at], :well(well))
    }

    flows.get_or_insert(transfer.to, Flow {}).received += transfer.volume
    if transfer.from is :well(source) {
      flows.get_or_insert(source, Flow {}).given += transfer.volume
    }
  }

  flows
}

// The sample that a transfer moves, or none if it only moves diluent and additives.
spec fn sample_moved(
  transfer: Transfer,
  diluent: Str,
  solutions: Map<Text, Sample>,
  samples: Map<Well, Sample>,
) -> Sample? {
  if transfer.is_top_up { return none }
  match transfer.from {
    :solution(name) => if name == diluent { none } else { solutions.get(name) }
    :well(well) => samples.get(well)
  }
}

// Whether a well holds what's made by putting `volume` of `source` into a `mixture`.
spec fn is_made_from(held: Sample?, source: Sample, volume: Int, mixture: Int) -> Bool {
  held is some(sample)
    and sample.solution == source.solution
    and sample.unit == source.unit
    and sample.concentration.is_dilution_of(source.concentration, volume, mixture)
}

// Returns the sample in each well that has one. It goes by the volumes that are really
// transferred, and not by the factors that were asked for.
pub fn samples_in_wells(
  plan: Plan,
  flows: Map<Well, Flow>,
  solutions: Map<Text, Sample>,
) -> Map<Well, Sample> {
  proved require every well, flow in flows { flow.received == incoming(plan.transfers, well) }

  // A well that's given a sample holds that solution, at its source's concentration times the
  // sample's share of all that goes into the well.
  claim every transfer in plan.transfers {
    if sample_moved(transfer, plan.diluent, solutions, result) is some(source) {
      is_made_from(
        result.get(transfer.to),
        source,
        transfer.volume,
        incoming(plan.transfers, transfer.to),
      )
    }
  }

  // No other well is said to hold a sample.
  claim every well, _ in result {
    any transfer in plan.transfers {
      transfer.to == well and sample_moved(transfer, plan.diluent, solutions, result) is not none
    }
  }

  var samples = Map<Well, Sample>()
  for at, transfer in plan.transfers {
    invariant every done in plan.transfers[..at] {
      if sample_moved(done, plan.diluent, solutions, samples) is some(source) {
        is_made_from(samples.get(done.to), source, done.volume, incoming(plan.transfers, done.to))
      }
    }

    if transfer.is_top_up { continue }
    sample = match transfer.from {
      :solution(name) if name == plan.diluent => continue
      :solution(name) => solutions.get(name) else panic("the maps name each solution")
      :well(source) => samples.get(source) else continue
    }

    concentration = sample.concentration.diluted(transfer.volume, flows[transfer.to].received)
    samples[transfer.to] = Sample { ..sample, concentration }
  }

  samples
}

// The concentration of each additive in one well, in order of name.
pub type AdditiveConcentrations = Map<Text, Concentration>

// Whether `made` is what a well's top-up of a solution makes, with any that its arrow carries in.
spec fn is_concentration_made(
  made: Concentration,
  name: Text,
  well: Well,
  source: Source,
  transfers: [Transfer],
  solutions: Map<Text, Sample>,
  in_source: Concentration?,
) -> Bool {
  stock = solutions.get(name)?.concentration else return false
  (top_up, mixture) = (moved(transfers, :solution(name), well), incoming(transfers, well))
  carried = in_source else return made.is_dilution_of(stock, top_up, mixture)
  made.is_blend_of(stock, top_up, carried, moved(transfers, source, well), mixture)
}

// Whether a well has just its recipe's additives, at the concentrations that the transfers make.
spec fn has_additives_made(
  additives: Map<Well, AdditiveConcentrations>,
  well: Well,
  recipe: Recipe,
  transfers: [Transfer],
  solutions: Map<Text, Sample>,
) -> Bool {
  held = additives.get(well) else return recipe.additives.is_empty()
  has_same_names = every name: Text {
    held.has(name) == any additive in recipe.additives { additive.name == name }
  }

  has_same_names and not recipe.additives.is_empty() and every name, made in held {
    in_source = concentration_in_source(additives, recipe.source, name)
    is_concentration_made(made, name, well, recipe.source, transfers, solutions, in_source)
  }
}

spec fn concentration_in_source(
  additives: Map<Well, AdditiveConcentrations>,
  source: Source,
  name: Text,
) -> Concentration? {
  if source is :well(well) { additives.get(well)?.get(name) } else { none }
}

// Returns the additives in each well that has any. It too goes by the volumes that are transferred.
pub fn additives_in_wells(
  layout: Layout,
  transfers: [Transfer],
  flows: Map<Well, Flow>,
  solutions: Map<Text, Sample>,
) -> Map<Well, AdditiveConcentrations> {
  proved require every well, flow in flows { flow.received == incoming(transfers, well) }
  claim every (well, recipe) in layout.recipes {
    has_additives_made(result, well, recipe, transfers, solutions)
  }

  claim every well, _ in result { lists(layout.recipes, well) }

  var additives = Map<Well, AdditiveConcentrations>()
  if layout.recipes.all(((_, recipe)) => recipe.additives.is_empty()) { return additives }

  volumes = volumes_moved(transfers)
  for at, (well, recipe) in layout.recipes {
    invariant every other, _ in additives { lists(layout.recipes[..at], other) }
    invariant every (other, its) in layout.recipes[..at] {
      has_additives_made(additives, other, its, transfers, solutions)
    }

    if recipe.additives.is_empty() { continue }
    mixture = flows[well].received
    sample = volumes.get((recipe.source, well)) else 0
    var held = AdditiveConcentrations()
    for done, additive in recipe.additives {
      invariant every name: Text {
        held.has(name) == any earlier in recipe.additives[..done] { earlier.name == name }
      }

      invariant every name, made in held {
        in_source = concentration_in_source(additives, recipe.source, name)
        is_concentration_made(made, name, well, recipe.source, transfers, solutions, in_source)
      }

      name = additive.name
      stock = solutions.get(name)?.concentration else panic("the maps name each solution")
      top_up = volumes.get((:solution(name), well)) else 0
      held[name] = if recipe.source is :well(source)
          and additives.get(source)?.get(name) is some(carried) {
        strong = Portion { concentration: stock, volume: top_up }
        blend(strong, Portion { concentration: carried, volume: sample }, mixture)
      } else {
        stock.diluted(top_up, mixture)
      }
    }

    prove every (_, its) in layout.recipes[..at + 1] { its.source != :well(well) }
    additives[well] = held
  }

  additives
}

// Adds up what goes from each source to each well.
fn volumes_moved(transfers: [Transfer]) -> Map<(Source, Well), Volume> {
  claim every source: Source {
    every well: Well {
      (result.get((source, well)) else 0) == moved(transfers, source, well)
    }
  }

  var volumes = Map<(Source, Well), Volume>()
  for transfer in transfers {
    volumes.get_or_insert((transfer.from, transfer.to), 0) += transfer.volume
  }

  volumes
}
