// Splits a plan's transfers into the steps that the instrument makes.
import ./layout { Source }
import ./limits { Limits, is_best_split, is_splittable, is_step, steps_after_first }
import ./plan { Plan }
import ./step_count { steps_added }
import ./transfers {
  Transfer, fills_before_drawing, incoming, moved, outgoing, volume_held, volume_stays_in_range,
}
import ./wells { Well }

// Whether the steps are those of each transfer in turn, and differ from it only in their volumes.
spec fn are_steps_for(steps: [Transfer], transfers: [Transfer], limits: Limits) -> Bool {
  last = transfers.last() else return steps.is_empty()
  any start in 0..steps.size {
    are_steps_for(steps[..start], transfers[..transfers.size - 1], limits)
      and is_best_split(steps[start..].map(step => step.volume), last.volume, limits)
      and every step in steps[start..] { is_same_route(step, last) }
  }
}

spec fn is_same_route(step: Transfer, transfer: Transfer) -> Bool {
  step.from == transfer.from and step.to == transfer.to and step.is_top_up == transfer.is_top_up
}

spec fn moves_the_same(steps: [Transfer], transfers: [Transfer]) -> Bool {
  (every well: Well { incoming(steps, well) == incoming(transfers, well) })
    and every source: Source {
      outgoing(steps, source) == outgoing(transfers, source)
        and every well: Well { moved(steps, source, well) == moved(transfers, source, well) }
    }
}

// Returns what the instrument does: each transfer in its turn, split if it's above the maximum.
pub fn steps_in(plan: Plan) -> List<Transfer> {
  claim are_steps_for(result, plan.transfers, plan.limits)

  // No step is above the maximum, or below the minimum.
  claim every step in result { is_step(step.volume, plan.limits) }

  // However small the maximum is, the steps can't outgrow the map by more than this.
  claim result.size <= plan.transfers.size + 5_000_000

  // Splitting changes nothing that a well gets or gives, or that's taken from a starting solution.
  claim moves_the_same(result, plan.transfers)

  // No well is drawn from before its last step is in, and none overflows or runs dry on the way.
  claim fills_before_drawing(result)
  claim every well: Well {
    every done in 0..=result.size {
      0 <= volume_held(result[..done], well) <= plan.limits.capacity
    }
  }

  var steps = List<Transfer>()
  for at, transfer in plan.transfers {
    // The steps so far are those of the transfers so far.
    invariant are_steps_for(steps, plan.transfers[..at], plan.limits)
    invariant moves_the_same(steps, plan.transfers[..at])
    invariant steps.size == at + steps_added(plan.transfers[..at], plan.limits)
    invariant fills_before_drawing(steps)
    invariant every step in steps {
      any earlier in plan.transfers[..at] { earlier.from == step.from }
    }

    spec before = steps
    own = steps_of(transfer, plan.limits)
    spec added = own
    steps.append(own)
    prove steps[..before.size] == before and steps[before.size..] == added
  }

  prove every well: Well {
    every done in 0..=steps.size {
      0 <= volume_held(steps[..done], well) <= plan.limits.capacity
    }
  } by {
    volume_stays_in_range(steps, well, done)
  }

  steps
}

fn steps_of(transfer: Transfer, limits: Limits) -> List<Transfer> {
  proved require transfer.volume >= limits.minimum and is_splittable(transfer.volume, limits)
  claim is_best_split(result.map(step => step.volume), transfer.volume, limits)
  claim result.size > 0 and result.size == 1 + steps_after_first(transfer.volume, limits)
  claim every step in result {
    is_same_route(step, transfer) and is_step(step.volume, limits)
  }

  claim moves_the_same(result, [transfer])

  limits.split(transfer.volume).map(volume => Transfer { ..transfer, volume })
}
