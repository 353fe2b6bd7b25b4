// What the transfers do to each well. The Wells table is printed from this.
import ./amounts { Volume }
import ./concentration { Sample }
import ./plan { Plan, Transfer, incoming, outgoing }
import ./wells { Well }

pub data Flow { received: Volume = 0, given: Volume = 0 }

// Adds up what goes into and out of each well.
pub fn flows_in_wells(transfers: [Transfer]) -> Map<Well, Flow> {
  claim every well, flow in result {
    flow.received == incoming(transfers, well) and flow.given == outgoing(transfers, :well(well))
  }

  // It has all the wells that the transfers touch, and no others.
  claim every well: Well {
    result.has(well)
      == any transfer in transfers { transfer.to == well or transfer.from == :well(well) }
  }

  var flows = Map<Well, Flow>()
  for at, transfer in transfers {
    invariant every well: Well {
      flow = flows.get(well) else Flow {}
      flow.received == incoming(transfers[..at], well)
        and flow.given == outgoing(transfers[..at], :well(well))
    }

    flows.get_or_insert(transfer.to, Flow {}).received += transfer.volume
    if transfer.from is :well(source) {
      flows.get_or_insert(source, Flow {}).given += transfer.volume
    }
  }

  flows
}

// The sample that a transfer moves, or none if it only moves diluent and additives.
spec fn sample_moved(
  transfer: Transfer,
  diluent: Str,
  solutions: Map<Text, Sample>,
  samples: Map<Well, Sample>,
) -> Sample? {
  if transfer.is_top_up { return none }
  match transfer.from {
    :solution(name) => if name == diluent { none } else { solutions.get(name) }
    :well(well) => samples.get(well)
  }
}

// Whether a well holds what's made by putting `volume` of `source` into a `mixture`.
spec fn is_made_from(held: Sample?, source: Sample, volume: Int, mixture: Int) -> Bool {
  held is some(sample)
    and sample.solution == source.solution
    and sample.unit == source.unit
    and sample.concentration.is_dilution_of(source.concentration, volume, mixture)
}

// Returns the sample in each well that has one. It goes by the volumes that are really
// transferred, and not by the factors that were asked for.
pub fn samples_in_wells(
  plan: Plan,
  flows: Map<Well, Flow>,
  solutions: Map<Text, Sample>,
) -> Map<Well, Sample> {
  proved require every well, flow in flows { flow.received == incoming(plan.transfers, well) }

  // A well that's given a sample holds that solution, at its source's concentration times the
  // sample's share of all that goes into the well.
  claim every transfer in plan.transfers {
    if sample_moved(transfer, plan.diluent, solutions, result) is some(source) {
      is_made_from(
        result.get(transfer.to),
        source,
        transfer.volume,
        incoming(plan.transfers, transfer.to),
      )
    }
  }

  // No other well is said to hold a sample.
  claim every well, _ in result {
    any transfer in plan.transfers {
      transfer.to == well and sample_moved(transfer, plan.diluent, solutions, result) is not none
    }
  }

  var samples = Map<Well, Sample>()
  for at, transfer in plan.transfers {
    invariant every done in plan.transfers[..at] {
      if sample_moved(done, plan.diluent, solutions, samples) is some(source) {
        is_made_from(samples.get(done.to), source, done.volume, incoming(plan.transfers, done.to))
      }
    }

    if transfer.is_top_up { continue }
    sample = match transfer.from {
      :solution(name) if name == plan.diluent => continue
      :solution(name) => solutions.get(name) else panic("the maps name each solution")
      :well(source) => samples.get(source) else continue
    }

    concentration = sample.concentration.diluted(transfer.volume, flows[transfer.to].received)
    samples[transfer.to] = Sample { ..sample, concentration }
  }

  samples
}
