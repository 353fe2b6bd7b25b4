// The terms and the lemma that only the proof of check_drift uses.
part of drift

// Whether these are the strengths of all the samples after `count` doses.
spec fn are_samples_after(
  samples: Map<Well, Strength>,
  doses: [Dose],
  recipes: [(Well, Recipe)],
  count: Int,
) -> Bool {
  every well: Well {
    if sample_strength(doses, recipes, count, well) is some(exact) {
      samples.get(well) is some(strength) and strength.stands_for(exact, count)
    } else {
      not samples.has(well)
    }
  }
}

spec fn is_additive_after(
  additives: AdditiveStrengths,
  doses: [Dose],
  recipes: [(Well, Recipe)],
  count: Int,
  well: Well,
  name: Text,
) -> Bool {
  (additives.get((well, name)) else no_additive).stands_for(
    additive_part(doses, recipes, count, well, name),
    count,
  )
}

spec fn has_top_ups_for(dose: Dose, recipe: Recipe) -> Bool {
  dose.top_ups.size == recipe.additives.size and every at, additive in recipe.additives {
    dose.top_ups[at].name == additive.name
      and every earlier in recipe.additives[..at] { earlier.name != additive.name }
  }
}

// An additive's part of a well is made from its top-up and the strength that's looked up in its
// source.
proof fn additive_is_mixed(
  additives: AdditiveStrengths,
  doses: [Dose],
  recipes: [(Well, Recipe)],
  at: Int,
  position: Int,
) {
  require 0 <= at < recipes.size == doses.size

  spec dose = doses[at]
  spec recipe = recipes[at].1

  require has_top_ups_for(dose, recipe), 0 <= position < recipe.additives.size

  spec name = recipe.additives[position].name

  require if recipe.source is :well(source) {
    is_additive_after(additives, doses, recipes, at, source, name)
  }

  spec in_sample = if recipe.source is :well(source) {
    additive_part(doses, recipes, at, source, name)
  } else {
    Fraction { top: 0, bottom: 1 }
  }

  claim strength_in_source(additives, recipe.source, name).stands_for(in_sample, at)
  claim additive_part(doses, recipes, at + 1, recipes[at].0, name)
    == mixed(in_sample, dose.sample, dose.top_ups[position].volume, filled(dose))
}
