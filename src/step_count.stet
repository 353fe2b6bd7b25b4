// How many steps splitting would add to a plan. They're counted without being made, since a tiny
// maximum could ask for more than the memory holds.
import ./doses { Dose }
import ./limits { Limits, max_added_steps, steps_after_first }
import ./refusal { Refusal }
import ./transfers { Transfer }

pub spec fn steps_added(transfers: [Transfer], limits: Limits) -> Int {
  transfers.sum(transfer => steps_after_first(transfer.volume, limits))
}

pub spec fn steps_added_to(dose: Dose, limits: Limits) -> Int {
  steps_after_first(dose.sample, limits)
    + dose.top_ups.sum(top_up => steps_after_first(top_up.volume, limits))
    + steps_after_first(dose.diluent, limits)
}

// Refuses transfers that would take too many steps.
pub fn check_added_steps(transfers: [Transfer], limits: Limits) {
  claim fails == (steps_added(transfers, limits) > 5_000_000)
  claim if fails refusal { refusal == :too_many_steps }

  added = transfers.sum(transfer => i128(limits.added_steps(transfer.volume)))
  if added > max_added_steps { fail Refusal.too_many_steps }
}
