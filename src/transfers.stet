// A transfer of liquid into a well, and what a list of them adds up to.
import ./amounts { Total, Volume }
import ./layout { Source }
import ./wells { Well }

pub data Transfer { from: Source, to: Well, volume: Volume, is_top_up: Bool = false }

pub spec fn incoming(transfers: [Transfer], well: Well) -> Int {
  transfers.sum(transfer => if transfer.to == well { transfer.volume } else { 0 })
}

pub spec fn outgoing(transfers: [Transfer], source: Source) -> Int {
  transfers.sum(transfer => if transfer.from == source { transfer.volume } else { 0 })
}

pub spec fn moved(transfers: [Transfer], from: Source, to: Well) -> Int {
  transfers.sum(transfer => if transfer.from == from and transfer.to == to {
    transfer.volume
  } else {
    0
  })
}

pub spec fn top_ups_into(transfers: [Transfer], well: Well) -> Int {
  transfers.sum(transfer => if transfer.is_top_up and transfer.to == well {
    transfer.volume
  } else {
    0
  })
}

// What a well holds after these transfers.
pub spec fn volume_held(transfers: [Transfer], well: Well) -> Int {
  incoming(transfers, well) - outgoing(transfers, :well(well))
}

pub spec fn fills_before_drawing(transfers: [Transfer]) -> Bool {
  every at, draw in transfers {
    every fill in transfers[at..] { draw.from != :well(fill.to) }
  }
}

// A well only rises and then only falls, so its volume stays between nothing and all that it's
// given.
pub proof fn volume_stays_in_range(transfers: [Transfer], well: Well, done: Int) {
  require fills_before_drawing(transfers),
    volume_held(transfers, well) >= 0,
    0 <= done <= transfers.size
  claim 0 <= volume_held(transfers[..done], well) <= incoming(transfers, well)

  // At each point, either nothing has been drawn yet or nothing more will go in.
  prove outgoing(transfers[..done], :well(well)) == 0 or incoming(transfers[done..], well) == 0
}

// Lists the solutions in the order in which they're first used.
pub fn solution_totals(transfers: [Transfer]) -> Map<Text, Total> {
  claim every name: Text {
    (result.get(name) else 0) == outgoing(transfers, :solution(name))
  }

  var totals = Map<Text, Total>()
  for transfer in transfers {
    if transfer.from is :solution(name) { totals.get_or_insert(name, 0) += transfer.volume }
  }

  totals
}
