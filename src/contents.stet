// What the transfers do to each well. The Wells table is printed from this.
import ./amounts { Volume }
import ./plan { Transfer, incoming, outgoing }
import ./wells { Well }

pub data Flow { received: Volume = 0, given: Volume = 0 }

// Adds up what goes into and out of each well.
pub fn flows_in_wells(transfers: [Transfer]) -> Map<Well, Flow> {
  claim every well, flow in result {
    flow.received == incoming(transfers, well) and flow.given == outgoing(transfers, :well(well))
  }

  // It has all the wells that the transfers touch, and no others.
  claim every well: Well {
    result.has(well)
      == any transfer in transfers { transfer.to == well or transfer.from == :well(well) }
  }

  var flows = Map<Well, Flow>()
  for at, transfer in transfers {
    invariant every well: Well {
      flow = flows.get(well) else Flow {}
      flow.received == incoming(transfers[..at], well)
        and flow.given == outgoing(transfers[..at], :well(well))
    }

    flows.get_or_insert(transfer.to, Flow {}).received += transfer.volume
    if transfer.from is :well(source) {
      flows.get_or_insert(source, Flow {}).given += transfer.volume
    }
  }

  flows
}
