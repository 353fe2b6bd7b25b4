// The ordered transfers that fill a plate, and what they take from each starting solution.
part proofs/plan

import ./amounts { Total, Volume, is_close, is_nearest }
import ./doses { Dose, Limits, drawn_from, makes_all, measure, names_last_problem }
import ./layout { Layout, Recipe, Source, is_in_order, suits }
import ./wells { Well }

pub data Transfer { from: Source, to: Well, volume: Volume }

pub type Plan {
  pub readonly diluent: Text,
  pub readonly transfers: List<Transfer>,
  pub readonly totals: Map<Text, Total>,
}
  // Nothing goes into a well once it has been drawn from.
  claim fills_before_drawing(@transfers)

  // A well gets one sample at most, after all of its diluent.
  claim has_diluent_first(@transfers, @diluent)
  claim has_one_sample_per_well(@transfers, @diluent)

pub spec fn incoming(transfers: [Transfer], well: Well) -> Int {
  transfers.sum(transfer => if transfer.to == well { transfer.volume } else { 0 })
}

pub spec fn outgoing(transfers: [Transfer], source: Source) -> Int {
  transfers.sum(transfer => if transfer.from == source { transfer.volume } else { 0 })
}

spec fn moved(transfers: [Transfer], from: Source, to: Well) -> Int {
  transfers.sum(transfer => if transfer.from == from and transfer.to == to {
    transfer.volume
  } else {
    0
  })
}

// What a well holds after these transfers.
spec fn level(transfers: [Transfer], well: Well) -> Int {
  incoming(transfers, well) - outgoing(transfers, :well(well))
}

spec fn fills_before_drawing(transfers: [Transfer]) -> Bool {
  every step, draw in transfers {
    every fill in transfers[step..] { draw.from != :well(fill.to) }
  }
}

spec fn has_diluent_first(transfers: [Transfer], diluent: Str) -> Bool {
  every step, transfer in transfers {
    if transfer.from == :solution(diluent) {
      every earlier in transfers[..step] { earlier.from == :solution(diluent) }
    }
  }
}

spec fn has_one_sample_per_well(transfers: [Transfer], diluent: Str) -> Bool {
  every step, transfer in transfers {
    every earlier in transfers[..step] {
      earlier.to != transfer.to or earlier.from == :solution(diluent)
    }
  }
}

// A blank's source is the diluent itself, so that's all it gets.
spec fn is_diluted(transfers: [Transfer], well: Well, recipe: Recipe, diluent: Str) -> Bool {
  mixture = incoming(transfers, well)
  sample = moved(transfers, recipe.source, well)
  if recipe.source == :solution(diluent) { return sample == mixture }
  is_nearest(sample, mixture, recipe.factor)
    and is_close(sample, mixture, recipe.factor)
    and sample + moved(transfers, :solution(diluent), well) == mixture
}

pub fn make_plan(layout: Layout, limits: Limits, diluent: Str) -> Plan {
  proved require every (_, recipe) in layout.recipes { suits(recipe, diluent) }
  claim if succeeds { result.diluent == diluent }

  // Each well ends with exactly its final volume.
  claim if succeeds {
    every (well, recipe) in layout.recipes { level(result.transfers, well) == recipe.final_volume }
  }

  // At no step does any well, on the map or not, overflow or give more than it holds.
  claim if succeeds {
    every well: Well {
      every step in 0..=result.transfers.size {
        0 <= level(result.transfers[..step], well) <= limits.capacity
      }
    }
  }

  // Each well gets the share of its source that its factor asks for, to the nearest nanoliter and
  // within 1%, and the rest is diluent.
  claim if succeeds {
    every (well, recipe) in layout.recipes { is_diluted(result.transfers, well, recipe, diluent) }
  }

  // Nothing goes into a well that isn't on the map, or comes from anywhere but that well's source
  // and the diluent.
  claim if succeeds {
    every transfer in result.transfers {
      any (well, recipe) in layout.recipes {
        transfer.to == well
          and (transfer.from == recipe.source or transfer.from == :solution(diluent))
      }
    }
  }

  // No transfer is below the minimum.
  claim if succeeds {
    every transfer in result.transfers { transfer.volume >= limits.minimum }
  }

  // Each total is what the transfers take from that solution.
  claim if succeeds {
    every name: Text {
      (result.totals.get(name) else 0) == outgoing(result.transfers, :solution(name))
    }
  }

  // It only refuses a layout that no doses could make.
  claim if fails {
    every other: List<Dose> { not makes_all(other, layout.recipes, limits) }
  }

  // A refusal names the last well that can't be made, and the volume that it really needs.
  claim if fails refusal { names_last_problem(refusal, layout.recipes, limits) }

  measured = measure(layout, limits)
  transfers = schedule(measured, diluent)
  prove every at, (well, recipe) in layout.recipes {
    level(transfers, well) == recipe.final_volume
  } by {
    each_well_is_dosed_once(measured, at)
  }

  prove every well: Well {
    level(transfers, well) >= 0 and incoming(transfers, well) <= limits.capacity
  } by {
    totals_fit(measured, layout.recipes, limits, well)
  }

  prove every well: Well {
    every step in 0..=transfers.size { 0 <= level(transfers[..step], well) <= limits.capacity }
  } by {
    level_stays_in_range(transfers, well, step)
  }

  prove every at, (well, recipe) in layout.recipes {
    is_diluted(transfers, well, recipe, diluent)
  } by {
    each_well_is_dosed_once(measured, at)
    only_one_dose_counts(measured, at, recipe.source, :solution(diluent))
    only_one_dose_counts(measured, at, :solution(diluent), :solution(diluent))
  }

  Plan { diluent, transfers, totals: solution_totals(transfers) }
}

// All the diluent goes in first, so that one clean tip can dispense it.
fn schedule(measured: [Dose], diluent: Str) -> List<Transfer> {
  proved require is_sequenced(measured)
  proved require every dose in measured { dose.source != :solution(diluent) or dose.sample == 0 }
  claim fills_before_drawing(result)
  claim has_diluent_first(result, diluent) and has_one_sample_per_well(result, diluent)
  claim every source: Source {
    every well: Well {
      moved(result, source, well) == dosed_from(measured, source, well, :solution(diluent))
    }
  }

  claim every well: Well { incoming(result, well) == dosed(measured, well) }
  claim every well: Well { outgoing(result, :well(well)) == drawn_from(measured, well) }
  claim every transfer in result {
    any dose in measured { is_part_of(transfer, dose, :solution(diluent)) }
  }

  bottle = Source.solution(diluent)
  var first = List<Transfer>(), later = List<Transfer>()
  for at, dose in measured {
    invariant every well: Well {
      incoming(first, well) + incoming(later, well) == dosed(measured[..at], well)
    }

    invariant every well: Well {
      outgoing(later, :well(well)) == drawn_from(measured[..at], well)
    }

    invariant every source: Source {
      every well: Well {
        moved(first, source, well) + moved(later, source, well)
          == dosed_from(measured[..at], source, well, bottle)
      }
    }

    invariant every transfer in first { transfer.from == bottle }
    invariant every transfer in later { transfer.from != bottle }
    invariant every transfer in later {
      any earlier in measured[..at] { earlier.well == transfer.to }
    }

    invariant has_one_sample_per_well(later, diluent)

    if dose.diluent > 0 {
      first.push(Transfer { from: bottle, to: dose.well, volume: dose.diluent })
    }

    if dose.sample > 0 {
      later.push(Transfer { from: dose.source, to: dose.well, volume: dose.sample })
    }
  }

  first + later
}

// Lists the solutions in the order in which they're first used.
fn solution_totals(transfers: [Transfer]) -> Map<Text, Total> {
  claim every name: Text {
    (result.get(name) else 0) == outgoing(transfers, :solution(name))
  }

  var totals = Map<Text, Total>()
  for transfer in transfers {
    if transfer.from is :solution(name) { totals.get_or_insert(name, 0) += transfer.volume }
  }

  totals
}
