// The term and the lemma that only the proof of check_dose uses.
part of doses

// Whether a dose has none of any liquid that its well doesn't need.
spec fn has_only_ingredients(dose: Dose, recipe: Recipe, limits: Limits) -> Bool {
  nearly_fill(recipe.additives, dose.sample, filled(dose), limits.minimum)
      == (dose.diluent == 0 and any top_up in dose.top_ups { not top_up.is_left_out })
    and (recipe.is_blank or recipe.factor > 1 or dose.diluent == 0)
    and (not recipe.is_blank or dose.sample == 0)
    and every top_up in dose.top_ups {
      if top_up.is_left_out { top_up.volume == 0 }
    }
}

// So a dose keeps to a limit just if each of its ingredients does.
proof fn ingredients_decide(dose: Dose, recipe: Recipe, limits: Limits) {
  require has_only_ingredients(dose, recipe, limits)

  spec all = ingredients(dose, recipe, limits)
  claim reaches_minimums(dose, recipe, limits)
    == every ingredient in all { ingredient.volume >= limits.minimum }
  claim is_all_splittable(dose, limits)
    == every ingredient in all { is_splittable(ingredient.volume, limits) }
}
