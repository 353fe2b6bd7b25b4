// The lemmas that carry the rules over from each well's dose to the list of transfers.
part of plan

// What the doses put into a well from one source, where `bottle` is the diluent's.
spec fn dosed_from(measured: [Dose], source: Source, well: Well, bottle: Source) -> Int {
  measured.sum(dose => if dose.well == well { part_from(dose, source, bottle) } else { 0 })
}

spec fn part_from(dose: Dose, source: Source, bottle: Source) -> Int {
  (if source == dose.source { dose.sample } else { 0 })
    + (if source == bottle { dose.diluent } else { 0 })
    + top_up_from(dose.top_ups, source)
}

spec fn top_up_from(top_ups: [TopUp], source: Source) -> Int {
  top_ups.sum(top_up => if source == :solution(top_up.name) { top_up.volume } else { 0 })
}

// Whether a top-up that's left out is empty, and only the dose's diluent comes from `bottle`.
spec fn is_sound(dose: Dose, bottle: Source) -> Bool {
  (dose.source != bottle or dose.sample == 0) and every top_up in dose.top_ups {
    bottle != :solution(top_up.name) and if top_up.is_left_out { top_up.volume == 0 }
  }
}

spec fn is_top_up_of(transfer: Transfer, dose: Dose) -> Bool {
  transfer.is_top_up and transfer.to == dose.well and any top_up in dose.top_ups {
    transfer.from == :solution(top_up.name)
      and transfer.volume == top_up.volume
      and not top_up.is_left_out
  }
}

// Whether a transfer is a dose's sample, one of its top-ups or its diluent.
spec fn is_part_of(transfer: Transfer, dose: Dose, bottle: Source) -> Bool {
  is_sample = transfer.from == dose.source and transfer.volume == dose.sample > 0
  is_diluent = transfer.from == bottle and transfer.volume == dose.diluent > 0
  if transfer.is_top_up { return is_top_up_of(transfer, dose) }
  transfer.to == dose.well and (is_sample or is_diluent)
}

// All that the doses put into a well.
spec fn dosed(measured: [Dose], well: Well) -> Int {
  measured.sum(dose => if dose.well == well { filled(dose) } else { 0 })
}

spec fn dosed_top_ups(measured: [Dose], well: Well) -> Int {
  measured.sum(dose => if dose.well == well {
    dose.top_ups.sum(top_up => top_up.volume)
  } else {
    0
  })
}

// No well has two doses, or is drawn from before its dose.
spec fn is_sequenced(measured: [Dose]) -> Bool {
  every i in 0..measured.size {
    every j in 0..measured.size {
      (i == j or measured[i].well != measured[j].well)
        and (i < j or measured[j].source != :well(measured[i].well))
    }
  }
}

proof fn each_well_is_dosed_once(measured: [Dose], at: Int) {
  require is_sequenced(measured), 0 <= at < measured.size

  spec dose = measured[at]
  claim dosed(measured, dose.well) == filled(dose)
  claim dosed_top_ups(measured, dose.well) == dose.top_ups.sum(top_up => top_up.volume)
  claim drawn_from(measured, dose.well) == drawn_from(measured[at + 1..], dose.well)
}

// Additives have different names, so each has its own top-up and no other.
proof fn only_one_top_up_counts(
  dose: Dose,
  well: Well,
  recipe: Recipe,
  drawn: Int,
  limits: Limits,
  diluent: Str,
) {
  require makes(dose, well, recipe, drawn, limits), suits(recipe, diluent)
  claim is_sound(dose, :solution(diluent))
  claim top_up_from(dose.top_ups, recipe.source) == 0
  claim top_up_from(dose.top_ups, :solution(diluent)) == 0
  claim every at, additive in recipe.additives {
    top_up_from(dose.top_ups, :solution(additive.name)) == dose.top_ups[at].volume
  }
}

// The transfers give one well what its dose has.
proof fn well_gets_its_dose(
  transfers: [Transfer],
  dose: Dose,
  well: Well,
  recipe: Recipe,
  drawn: Int,
  limits: Limits,
  diluent: Str,
) {
  require makes(dose, well, recipe, drawn, limits), suits(recipe, diluent)
  require incoming(transfers, well) == filled(dose)
  require top_ups_into(transfers, well) == dose.top_ups.sum(top_up => top_up.volume)
  require every source: Source {
    moved(transfers, source, well) == part_from(dose, source, :solution(diluent))
  }

  claim is_diluted(transfers, well, recipe, diluent)
  claim are_additives_at_levels(transfers, well, recipe, limits)
  claim is_delivered(transfers, dose, well, recipe)

  only_one_top_up_counts(dose, well, recipe, drawn, limits, diluent)
}

proof fn totals_fit(measured: [Dose], recipes: [(Well, Recipe)], limits: Limits, well: Well) {
  require is_in_order(recipes), makes_all(measured, recipes, limits)
  claim drawn_from(measured, well) <= dosed(measured, well) <= limits.capacity

  if recipes.find_where(entry => entry.0 == well) is some(at) {
    each_well_is_dosed_once(measured, at)
  }
}
