// The terms that only the proof of the check for drift uses.
part of drift

// Whether these are the strengths of all the samples after `count` doses.
spec fn are_samples_after(
  samples: Map<Well, Strength>,
  doses: [Dose],
  recipes: [(Well, Recipe)],
  count: Int,
) -> Bool {
  every well: Well {
    if sample_strength(doses, recipes, count, well) is some(exact) {
      samples.get(well) is some(strength) and strength.stands_for(exact, count)
    } else {
      not samples.has(well)
    }
  }
}

spec fn is_level_after(
  levels: Levels,
  doses: [Dose],
  recipes: [(Well, Recipe)],
  count: Int,
  well: Well,
  name: Text,
) -> Bool {
  (levels.get((well, name)) else absent).stands_for(
    additive_part(doses, recipes, count, well, name),
    count,
  )
}

spec fn has_top_ups_for(dose: Dose, recipe: Recipe) -> Bool {
  dose.top_ups.size == recipe.additives.size and every at, additive in recipe.additives {
    dose.top_ups[at].name == additive.name
      and every earlier in recipe.additives[..at] { earlier.name != additive.name }
  }
}
