// The terms and lemmas that show that each recipe is as it was typed, and that its additives fit
// its series.
part of overlay

// Whether these are a well's levels, in order of name, along with its source's.
spec fn are_levels_in(
  additives: [Additive],
  well: Well,
  source: Source,
  levels: TypedLevels,
) -> Bool {
  are_right = every at, additive in additives {
    level_of(levels, well, additive.name) == additive.factor
      and additive.source_factor
        == (if source is :well(from) { level_of(levels, from, additive.name) } else { none })
      and every earlier in additives[..at] { earlier.name < additive.name }
  }

  are_right and every name: Text {
    if level_of(levels, well, name) is not none {
      any additive in additives { additive.name == name }
    }
  }
}

spec fn is_as_typed(
  recipe: Recipe,
  well: Well,
  levels: TypedLevels,
  maps: Document,
  diluent: Str,
) -> Bool {
  is_recipe_for(recipe, well, maps)
    and is_stocked(recipe.source, recipe.factor, maps)
    and recipe.is_blank == (recipe.source == :solution(diluent))
    and are_levels_in(recipe.additives, well, recipe.source, levels)
}

// Whether a well has no level of its series' solution, and has each level that its source does.
spec fn fits_series(
  recipes: [(Well, Recipe)],
  well: Well,
  source: Source,
  levels: TypedLevels,
) -> Bool {
  every name: Text {
    if level_of(levels, well, name) is none {
      if source is :well(from) { level_of(levels, from, name) is none }
    } else {
      series_start(recipes, well) != name
    }
  }
}

proof fn additives_are_as_typed(recipes: [(Well, Recipe)], levels: TypedLevels, maps: Document) {
  require were_typed(levels, maps), misses_none(levels, maps.grids)
  require every (well, recipe) in recipes {
    are_levels_in(recipe.additives, well, recipe.source, levels)
  }

  claim every (well, recipe) in recipes { are_additives_for(recipe.additives, well, maps) }
}

proof fn series_starts_at_its_solution(recipes: [(Well, Recipe)], at: Int) {
  require is_in_order(recipes), 0 <= at < recipes.size
  claim if recipes[at].1.source is :solution(name) { series_start(recipes, recipes[at].0) == name }

  if at < recipes.size - 1 {
    series_starts_at_its_solution(recipes[..recipes.size - 1], at)
  }
}

proof fn additives_fit_their_series(
  recipes: [(Well, Recipe)],
  levels: TypedLevels,
  maps: Document,
  diluent: Text,
) {
  require is_in_order(recipes), were_typed(levels, maps), maps.diluent == diluent
  require every (well, recipe) in recipes {
    are_levels_in(recipe.additives, well, recipe.source, levels)
      and fits_series(recipes, well, recipe.source, levels)
      and recipe.is_blank == (recipe.source == :solution(diluent))
  }

  claim every (well, recipe) in recipes {
    every additive in recipe.additives { series_start(recipes, well) != additive.name }
  }

  claim every at, (_, recipe) in recipes { suits(recipe, diluent) } by {
    series_starts_at_its_solution(recipes, at)
  }

  claim every (_, recipe) in recipes {
    match recipe.source {
      :solution(_) => carries(recipe.additives, [])
      :well(source) => every (well, from) in recipes {
        if well == source { carries(recipe.additives, from.additives) }
      }
    }
  }
}
