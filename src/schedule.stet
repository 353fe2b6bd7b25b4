// Turns the wells' doses into transfers, in the order in which they're made.
part proofs/schedule

import ./additives { TopUp }
import ./doses { Dose, drawn_from, filled }
import ./layout { Source }
import ./limits { Limits, steps_after_first }
import ./step_count { steps_added, steps_added_to }
import ./transfers { Transfer, fills_before_drawing, incoming, moved, outgoing, top_ups_into }
import ./wells { Well }

pub spec fn has_diluent_first(transfers: [Transfer], diluent: Str) -> Bool {
  every at, transfer in transfers {
    if transfer.from == :solution(diluent) {
      every earlier in transfers[..at] { earlier.from == :solution(diluent) }
    }
  }
}

pub spec fn has_one_sample_per_well(transfers: [Transfer], diluent: Str) -> Bool {
  every at, transfer in transfers {
    every earlier in transfers[..at] {
      earlier.to != transfer.to or earlier.from == :solution(diluent) or earlier.is_top_up
    }
  }
}

// What the doses put into a well from one source, where `bottle` is the diluent's.
spec fn dosed_from(doses: [Dose], source: Source, well: Well, bottle: Source) -> Int {
  doses.sum(dose => if dose.well == well { part_from(dose, source, bottle) } else { 0 })
}

pub spec fn part_from(dose: Dose, source: Source, bottle: Source) -> Int {
  (if source == dose.source { dose.sample } else { 0 })
    + (if source == bottle { dose.diluent } else { 0 })
    + top_up_from(dose.top_ups, source)
}

pub spec fn top_up_from(top_ups: [TopUp], source: Source) -> Int {
  top_ups.sum(top_up => if source == :solution(top_up.name) { top_up.volume } else { 0 })
}

// Whether a top-up that's left out is empty, and only the dose's diluent comes from `bottle`.
pub spec fn is_sound(dose: Dose, bottle: Source) -> Bool {
  leaves_out_only_empty(dose)
    and (dose.source != bottle or dose.sample == 0)
    and every top_up in dose.top_ups { bottle != :solution(top_up.name) }
}

spec fn leaves_out_only_empty(dose: Dose) -> Bool {
  every top_up in dose.top_ups {
    if top_up.is_left_out { top_up.volume == 0 }
  }
}

spec fn is_top_up_of(transfer: Transfer, dose: Dose) -> Bool {
  transfer.is_top_up and transfer.to == dose.well and any top_up in dose.top_ups {
    transfer.from == :solution(top_up.name)
      and transfer.volume == top_up.volume
      and not top_up.is_left_out
  }
}

// Whether a transfer is a dose's sample, one of its top-ups or its diluent.
spec fn is_part_of(transfer: Transfer, dose: Dose, bottle: Source) -> Bool {
  is_sample = transfer.from == dose.source and transfer.volume == dose.sample > 0
  is_diluent = transfer.from == bottle and transfer.volume == dose.diluent > 0
  if transfer.is_top_up { return is_top_up_of(transfer, dose) }
  transfer.to == dose.well and (is_sample or is_diluent)
}

// All that the doses put into a well.
pub spec fn dosed(doses: [Dose], well: Well) -> Int {
  doses.sum(dose => if dose.well == well { filled(dose) } else { 0 })
}

pub spec fn dosed_top_ups(doses: [Dose], well: Well) -> Int {
  doses.sum(dose => if dose.well == well { dose.top_ups.sum(top_up => top_up.volume) } else { 0 })
}

// Whether each well gets just what its dose has, from each source, and gives what other doses draw.
pub spec fn moves_the_doses(transfers: [Transfer], doses: [Dose], bottle: Source) -> Bool {
  every well: Well {
    incoming(transfers, well) == dosed(doses, well)
      and top_ups_into(transfers, well) == dosed_top_ups(doses, well)
      and outgoing(transfers, :well(well)) == drawn_from(doses, well)
      and every source: Source {
        moved(transfers, source, well) == dosed_from(doses, source, well, bottle)
      }
  }
}

// No well has two doses, or is drawn from before its dose.
pub spec fn is_sequenced(doses: [Dose]) -> Bool {
  every i in 0..doses.size {
    every j in 0..doses.size {
      (i == j or doses[i].well != doses[j].well)
        and (i < j or doses[j].source != :well(doses[i].well))
    }
  }
}

// All the diluent goes in first, so that one clean tip can dispense it. Then come the top-ups, one
// additive at a time, and then the samples.
pub fn schedule(doses: [Dose], diluent: Str) -> List<Transfer> {
  proved require is_sequenced(doses)
  proved require every dose in doses { is_sound(dose, :solution(diluent)) }
  claim fills_before_drawing(result)
  claim has_diluent_first(result, diluent) and has_one_sample_per_well(result, diluent)
  claim moves_the_doses(result, doses, :solution(diluent))
  claim every limits: Limits {
    steps_added(result, limits) == doses.sum(dose => steps_added_to(dose, limits))
  }

  claim every transfer in result {
    any dose in doses { is_part_of(transfer, dose, :solution(diluent)) }
  }

  bottle = Source.solution(diluent)
  diluents = diluent_transfers(doses, bottle)
  top_ups = top_up_transfers(doses)
  samples = sample_transfers(doses)
  proof stages_add_up(diluents, top_ups, samples, doses, bottle)
  diluents + top_ups + samples
}

fn diluent_transfers(doses: [Dose], bottle: Source) -> List<Transfer> {
  claim is_diluent_stage(result, doses, bottle)

  var transfers = List<Transfer>()
  for dose in doses {
    if dose.diluent > 0 {
      transfers.push(Transfer { from: bottle, to: dose.well, volume: dose.diluent })
    }
  }

  transfers
}

fn top_up_transfers(doses: [Dose]) -> List<Transfer> {
  proved require every dose in doses { leaves_out_only_empty(dose) }
  claim is_top_up_stage(result, doses)

  var transfers = List<Transfer>()
  for at, dose in doses {
    invariant is_top_up_stage(transfers, doses[..at])

    add_top_ups(edit transfers, dose)
  }

  transfers.sort_by(transfer => transfer.from.name())
  transfers
}

fn add_top_ups(edit transfers: List<Transfer>, dose: Dose) {
  proved require leaves_out_only_empty(dose)
  claim gains_top_ups(transfers, old transfers, dose)

  for top_up in dose.top_ups {
    if top_up.is_left_out { continue }
    from = Source.solution(top_up.name)
    transfers.push(Transfer { from, to: dose.well, volume: top_up.volume, is_top_up: true })
  }
}

fn sample_transfers(doses: [Dose]) -> List<Transfer> {
  proved require is_sequenced(doses)
  claim is_sample_stage(result, doses)

  var transfers = List<Transfer>()
  for at, dose in doses {
    invariant is_sample_stage(transfers, doses[..at])

    if dose.sample > 0 {
      transfers.push(Transfer { from: dose.source, to: dose.well, volume: dose.sample })
    }
  }

  transfers
}
