// The lemmas that carry the rules over from each well's dose to the list of transfers.
part of plan

proof fn each_well_is_dosed_once(doses: [Dose], at: Int) {
  require is_sequenced(doses), 0 <= at < doses.size

  spec dose = doses[at]
  claim dosed(doses, dose.well) == filled(dose)
  claim dosed_top_ups(doses, dose.well) == dose.top_ups.sum(top_up => top_up.volume)
  claim drawn_from(doses, dose.well) == drawn_from(doses[at + 1..], dose.well)
}

// Additives have different names, so each has its own top-up and no other.
proof fn only_one_top_up_counts(
  dose: Dose,
  well: Well,
  recipe: Recipe,
  drawn: Int,
  limits: Limits,
  diluent: Str,
) {
  require makes(dose, well, recipe, drawn, limits), suits(recipe, diluent)
  claim is_sound(dose, :solution(diluent))
  claim top_up_from(dose.top_ups, recipe.source) == 0
  claim top_up_from(dose.top_ups, :solution(diluent)) == 0
  claim every at, additive in recipe.additives {
    top_up_from(dose.top_ups, :solution(additive.name)) == dose.top_ups[at].volume
  }
}

// The transfers give one well what its dose has.
proof fn well_gets_its_dose(
  transfers: [Transfer],
  dose: Dose,
  well: Well,
  recipe: Recipe,
  drawn: Int,
  limits: Limits,
  diluent: Str,
) {
  require makes(dose, well, recipe, drawn, limits), suits(recipe, diluent)
  require incoming(transfers, well) == filled(dose)
  require top_ups_into(transfers, well) == dose.top_ups.sum(top_up => top_up.volume)
  require every source: Source {
    moved(transfers, source, well) == part_from(dose, source, :solution(diluent))
  }

  claim is_diluted(transfers, well, recipe, diluent)
  claim are_additives_at_levels(transfers, well, recipe, limits)
  claim is_delivered(transfers, dose, well, recipe)

  only_one_top_up_counts(dose, well, recipe, drawn, limits, diluent)
}

proof fn totals_fit(doses: [Dose], recipes: [(Well, Recipe)], limits: Limits, well: Well) {
  require is_in_order(recipes), makes_all(doses, recipes, limits)
  claim drawn_from(doses, well) <= dosed(doses, well) <= limits.capacity

  if recipes.find_where(entry => entry.0 == well) is some(at) { each_well_is_dosed_once(doses, at) }
}

proof fn doses_are_sound(doses: [Dose], recipes: [(Well, Recipe)], limits: Limits, diluent: Str) {
  require makes_all(doses, recipes, limits), every (_, recipe) in recipes { suits(recipe, diluent) }
  claim every at, (well, recipe) in recipes { is_sound(doses[at], :solution(diluent)) } by {
    only_one_top_up_counts(
      doses[at],
      well,
      recipe,
      drawn_from(doses[at + 1..], well),
      limits,
      diluent,
    )
  }
}

// Transfers that move just what the doses have keep each rule about a well.
proof fn transfers_make_the_plate(
  transfers: [Transfer],
  doses: [Dose],
  recipes: [(Well, Recipe)],
  limits: Limits,
  diluent: Str,
) {
  require is_in_order(recipes), every (_, recipe) in recipes { suits(recipe, diluent) }
  require makes_all(doses, recipes, limits), is_sequenced(doses), fills_before_drawing(transfers)
  require moves_the_doses(transfers, doses, :solution(diluent))

  claim every at, (well, recipe) in recipes {
    volume_held(transfers, well) == recipe.final_volume
  } by {
    each_well_is_dosed_once(doses, at)
  }

  claim every well: Well {
    volume_held(transfers, well) >= 0 and incoming(transfers, well) <= limits.capacity
  } by {
    totals_fit(doses, recipes, limits, well)
  }

  claim every well: Well {
    every done in 0..=transfers.size {
      0 <= volume_held(transfers[..done], well) <= limits.capacity
    }
  } by {
    volume_stays_in_range(transfers, well, done)
  }

  claim every at, (well, recipe) in recipes {
    is_diluted(transfers, well, recipe, diluent)
      and are_additives_at_levels(transfers, well, recipe, limits)
      and is_delivered(transfers, doses[at], well, recipe)
  } by {
    well_gets_its_dose(
      transfers,
      doses[at],
      well,
      recipe,
      drawn_from(doses[at + 1..], well),
      limits,
      diluent,
    )
  }

  claim deliver(transfers, doses, recipes)
}
