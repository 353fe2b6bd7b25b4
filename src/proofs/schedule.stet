// What each of the three stages of a schedule moves, and the lemmas that put them together.
part of schedule

spec fn dosed_diluent(doses: [Dose], well: Well) -> Int {
  doses.sum(dose => if dose.well == well { dose.diluent } else { 0 })
}

spec fn dosed_top_ups_from(doses: [Dose], source: Source, well: Well) -> Int {
  doses.sum(dose => if dose.well == well { top_up_from(dose.top_ups, source) } else { 0 })
}

spec fn dosed_sample_from(doses: [Dose], source: Source, well: Well) -> Int {
  doses.sum(dose => if dose.well == well and dose.source == source { dose.sample } else { 0 })
}

// Whether these transfers are the doses' diluent, and nothing else.
spec fn is_diluent_stage(transfers: [Transfer], doses: [Dose], bottle: Source) -> Bool {
  are_diluent = every transfer in transfers {
    transfer.from == bottle and not transfer.is_top_up and any dose in doses {
      transfer.to == dose.well and transfer.volume == dose.diluent > 0
    }
  }

  give_all = every well: Well { incoming(transfers, well) == dosed_diluent(doses, well) }

  are_diluent and give_all and every limits: Limits {
    steps_added(transfers, limits) == doses.sum(dose => steps_after_first(dose.diluent, limits))
  }
}

// Whether these transfers are the doses' top-ups, in any order, and nothing else.
spec fn is_top_up_stage(transfers: [Transfer], doses: [Dose]) -> Bool {
  are_top_ups = every transfer in transfers {
    any dose in doses { is_top_up_of(transfer, dose) }
  }

  give_all = every well: Well {
    incoming(transfers, well) == dosed_top_ups(doses, well) and every source: Source {
      moved(transfers, source, well) == dosed_top_ups_from(doses, source, well)
    }
  }

  are_top_ups and give_all and every limits: Limits {
    steps_added(transfers, limits) == doses.sum(dose => steps_added_to_top_ups(dose, limits))
  }
}

spec fn steps_added_to_top_ups(dose: Dose, limits: Limits) -> Int {
  dose.top_ups.sum(top_up => steps_after_first(top_up.volume, limits))
}

// Whether the transfers are now what they were, with this dose's top-ups as well.
spec fn gains_top_ups(now: [Transfer], was: [Transfer], dose: Dose) -> Bool {
  are_top_ups = every transfer in now { was.has(transfer) or is_top_up_of(transfer, dose) }
  give_all = every well: Well {
    is_its = well == dose.well
    incoming(now, well)
        == incoming(was, well)
          + (if is_its { dose.top_ups.sum(top_up => top_up.volume) } else { 0 })
      and every source: Source {
        moved(now, source, well)
          == moved(was, source, well) + if is_its { top_up_from(dose.top_ups, source) } else { 0 }
      }
  }

  are_top_ups and give_all and every limits: Limits {
    steps_added(now, limits) == steps_added(was, limits) + steps_added_to_top_ups(dose, limits)
  }
}

// Whether these transfers are the doses' samples, each after its source's, and nothing else.
spec fn is_sample_stage(transfers: [Transfer], doses: [Dose]) -> Bool {
  are_samples = every transfer in transfers {
    not transfer.is_top_up and any dose in doses {
      transfer.to == dose.well
        and transfer.from == dose.source
        and transfer.volume == dose.sample > 0
    }
  }

  are_in_order = fills_before_drawing(transfers) and every at, transfer in transfers {
    every earlier in transfers[..at] { earlier.to != transfer.to }
  }

  give_all = every well: Well {
    incoming(transfers, well) == doses.sum(dose => if dose.well == well { dose.sample } else { 0 })
      and outgoing(transfers, :well(well)) == drawn_from(doses, well)
      and every source: Source {
        moved(transfers, source, well) == dosed_sample_from(doses, source, well)
      }
  }

  are_samples and are_in_order and give_all and every limits: Limits {
    steps_added(transfers, limits) == doses.sum(dose => steps_after_first(dose.sample, limits))
  }
}

proof fn dosed_in_three_stages(doses: [Dose], source: Source, well: Well, bottle: Source) {
  claim dosed_from(doses, source, well, bottle)
    == (if source == bottle { dosed_diluent(doses, well) } else { 0 })
      + dosed_top_ups_from(doses, source, well)
      + dosed_sample_from(doses, source, well)
}

proof fn stages_add_up(
  diluents: [Transfer],
  top_ups: [Transfer],
  samples: [Transfer],
  doses: [Dose],
  bottle: Source,
) {
  require bottle is :solution(_), every dose in doses { is_sound(dose, bottle) }
  require is_diluent_stage(diluents, doses, bottle)
  require is_top_up_stage(top_ups, doses), is_sample_stage(samples, doses)

  spec all = diluents + top_ups + samples
  claim moves_the_doses(all, doses, bottle)
  claim every limits: Limits {
    steps_added(all, limits) == doses.sum(dose => steps_added_to(dose, limits))
  }

  claim every transfer in top_ups {
    transfer.is_top_up and transfer.from is :solution(_) and transfer.from != bottle
  }

  claim every transfer in samples { transfer.from != bottle }

  prove every transfer in top_ups { transfer.is_top_up and transfer.from is :solution(_) }
  prove every well: Well {
    outgoing(diluents, :well(well)) == 0 and outgoing(top_ups, :well(well)) == 0
  }

  prove every well: Well {
    top_ups_into(diluents, well) == 0
      and top_ups_into(samples, well) == 0
      and top_ups_into(top_ups, well) == incoming(top_ups, well)
  }

  prove every source: Source {
    every well: Well {
      moved(diluents, source, well) == if source == bottle { incoming(diluents, well) } else { 0 }
    }
  }

  prove every source: Source {
    every well: Well {
      moved(all, source, well) == dosed_from(doses, source, well, bottle)
    }
  } by {
    dosed_in_three_stages(doses, source, well, bottle)
  }

  prove every limits: Limits {
    steps_added(diluents, limits) + steps_added(top_ups, limits) + steps_added(samples, limits)
      == doses.sum(dose => steps_added_to(dose, limits))
  }
}
