// The lemmas that carry the rules over from each well's dose to the list of transfers.
part of plan

// What the doses put into a well from one source, where `bottle` is the diluent's.
spec fn dosed_from(measured: [Dose], source: Source, well: Well, bottle: Source) -> Int {
  measured.sum(dose => if dose.well == well { part_from(dose, source, bottle) } else { 0 })
}

spec fn part_from(dose: Dose, source: Source, bottle: Source) -> Int {
  (if source == dose.source { dose.sample } else { 0 })
    + (if source == bottle { dose.diluent } else { 0 })
}

// Whether a transfer is a dose's sample or its diluent.
spec fn is_part_of(transfer: Transfer, dose: Dose, bottle: Source) -> Bool {
  is_sample = transfer.from == dose.source and transfer.volume == dose.sample > 0
  is_diluent = transfer.from == bottle and transfer.volume == dose.diluent > 0
  transfer.to == dose.well and (is_sample or is_diluent)
}

// All that the doses put into a well.
spec fn dosed(measured: [Dose], well: Well) -> Int {
  measured.sum(dose => if dose.well == well { dose.sample + dose.diluent } else { 0 })
}

// No well has two doses, or is drawn from before its dose.
spec fn is_sequenced(measured: [Dose]) -> Bool {
  every i in 0..measured.size {
    every j in 0..measured.size {
      (i == j or measured[i].well != measured[j].well)
        and (i < j or measured[j].source != :well(measured[i].well))
    }
  }
}

proof fn each_well_is_dosed_once(measured: [Dose], at: Int) {
  require is_sequenced(measured), 0 <= at < measured.size

  spec dose = measured[at]
  claim dosed(measured, dose.well) == dose.sample + dose.diluent
  claim drawn_from(measured, dose.well) == drawn_from(measured[at + 1..], dose.well)
}

proof fn only_one_dose_counts(measured: [Dose], at: Int, source: Source, bottle: Source) {
  require is_sequenced(measured), 0 <= at < measured.size
  claim dosed_from(measured, source, measured[at].well, bottle)
    == part_from(measured[at], source, bottle)
}

proof fn totals_fit(measured: [Dose], recipes: [(Well, Recipe)], limits: Limits, well: Well) {
  require is_in_order(recipes), makes_all(measured, recipes, limits)
  claim drawn_from(measured, well) <= dosed(measured, well) <= limits.capacity

  if recipes.find_where(entry => entry.0 == well) is some(at) {
    each_well_is_dosed_once(measured, at)
  }
}

// A well only rises and then only falls, so its level stays between nothing and all that it's
// given.
proof fn level_stays_in_range(transfers: [Transfer], well: Well, step: Int) {
  require fills_before_drawing(transfers), level(transfers, well) >= 0, 0 <= step <= transfers.size
  claim 0 <= level(transfers[..step], well) <= incoming(transfers, well)

  // At each step, either nothing has been drawn yet or nothing more will go in.
  prove outgoing(transfers[..step], :well(well)) == 0 or incoming(transfers[step..], well) == 0
}
