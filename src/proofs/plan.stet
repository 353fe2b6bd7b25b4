// The lemmas that carry the rules over from each well's dose to the list of transfers.
part of plan

proof fn each_well_is_dosed_once(measured: [Dose], at: Int) {
  require is_sequenced(measured), 0 <= at < measured.size

  spec dose = measured[at]
  claim dosed(measured, dose.well) == filled(dose)
  claim dosed_top_ups(measured, dose.well) == dose.top_ups.sum(top_up => top_up.volume)
  claim drawn_from(measured, dose.well) == drawn_from(measured[at + 1..], dose.well)
}

// Additives have different names, so each has its own top-up and no other.
proof fn only_one_top_up_counts(
  dose: Dose,
  well: Well,
  recipe: Recipe,
  drawn: Int,
  limits: Limits,
  diluent: Str,
) {
  require makes(dose, well, recipe, drawn, limits), suits(recipe, diluent)
  claim is_sound(dose, :solution(diluent))
  claim top_up_from(dose.top_ups, recipe.source) == 0
  claim top_up_from(dose.top_ups, :solution(diluent)) == 0
  claim every at, additive in recipe.additives {
    top_up_from(dose.top_ups, :solution(additive.name)) == dose.top_ups[at].volume
  }
}

// The transfers give one well what its dose has.
proof fn well_gets_its_dose(
  transfers: [Transfer],
  dose: Dose,
  well: Well,
  recipe: Recipe,
  drawn: Int,
  limits: Limits,
  diluent: Str,
) {
  require makes(dose, well, recipe, drawn, limits), suits(recipe, diluent)
  require incoming(transfers, well) == filled(dose)
  require top_ups_into(transfers, well) == dose.top_ups.sum(top_up => top_up.volume)
  require every source: Source {
    moved(transfers, source, well) == part_from(dose, source, :solution(diluent))
  }

  claim is_diluted(transfers, well, recipe, diluent)
  claim are_additives_at_levels(transfers, well, recipe, limits)
  claim is_delivered(transfers, dose, well, recipe)

  only_one_top_up_counts(dose, well, recipe, drawn, limits, diluent)
}

proof fn totals_fit(measured: [Dose], recipes: [(Well, Recipe)], limits: Limits, well: Well) {
  require is_in_order(recipes), makes_all(measured, recipes, limits)
  claim drawn_from(measured, well) <= dosed(measured, well) <= limits.capacity

  if recipes.find_where(entry => entry.0 == well) is some(at) {
    each_well_is_dosed_once(measured, at)
  }
}
