// The ordered transfers that fill a plate, and what they take from each starting solution.
import ./amounts { Total, Volume }
import ./doses { Dose, Limits, measure }
import ./layout { Layout, Source }
import ./wells { Well }

pub data Transfer { from: Source, to: Well, volume: Volume }

pub data Plan { doses: List<Dose>, transfers: List<Transfer>, totals: Map<Text, Total> }

pub fn make_plan(layout: Layout, limits: Limits, diluent: Str) -> Plan {
  measured = measure(layout, limits)
  transfers = schedule(measured, diluent)
  Plan { doses: measured, transfers, totals: solution_totals(transfers) }
}

// All the diluent goes in first, so that one clean tip can dispense it. That includes a blank's,
// whose sample is the diluent itself.
fn schedule(measured: [Dose], diluent: Str) -> List<Transfer> {
  bottle = Source.solution(diluent)
  var first = List<Transfer>(), later = List<Transfer>()
  for dose in measured {
    if dose.diluent > 0 {
      first.push(Transfer { from: bottle, to: dose.well, volume: dose.diluent })
    }

    sample = Transfer { from: dose.source, to: dose.well, volume: dose.sample }
    if dose.source == bottle { first.push(sample) } else { later.push(sample) }
  }

  first + later
}

// Lists the solutions in the order in which they're first used.
fn solution_totals(transfers: [Transfer]) -> Map<Text, Total> {
  var totals = Map<Text, Total>()
  for transfer in transfers {
    if transfer.from is :solution(name) { totals.get_or_insert(name, 0) += transfer.volume }
  }

  totals
}
