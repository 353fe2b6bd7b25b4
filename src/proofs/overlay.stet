// The terms and lemmas that only the proof of merging the grids uses.
part of overlay

// Whether these cells are all that was typed in the grids of one kind, and nothing else.
spec fn is_merge_of(cells: Map<Well, Cell>, grids: [Grid], kind: GridKind) -> Bool {
  every well: Well {
    every word: Text {
      has_word(cells, well, word) == is_typed(grids, kind, well, word)
    }
  }
}

spec fn has_word(cells: Map<Well, Cell>, well: Well, word: Str) -> Bool {
  cells.get(well) is some(cell) and cell.word == word
}

spec fn blocks_have(blocks: [Block], well: Well, word: Str) -> Bool {
  any block in blocks {
    block.cell.word == word and covers(block.rows, well.row) and covers(block.columns, well.column)
  }
}

// A well that's covered was empty and now has the cell, and any other is as it was.
spec fn is_updated(
  now: Map<Well, Cell>,
  was: Map<Well, Cell>,
  well: Well,
  cell: Cell,
  is_covered: Bool,
) -> Bool {
  if is_covered {
    not was.has(well) and now.get(well) == cell
  } else {
    now.get(well) == was.get(well)
  }
}

spec fn level_of(levels: TypedLevels, well: Well, name: Text) -> Factor? {
  levels.get(well)?.get(name)?.factor
}

// A well that's covered lacked the additive and now has it, and every other level is as it was.
spec fn gains_level(
  now: TypedLevels,
  was: TypedLevels,
  well: Well,
  name: Text,
  factor: Factor,
  is_covered: Bool,
) -> Bool {
  every other: Text {
    if is_covered and other == name {
      level_of(was, well, other) is none and level_of(now, well, other) == factor
    } else {
      level_of(now, well, other) == level_of(was, well, other)
    }
  }
}

// Whether each level was typed, and is of a declared solution.
spec fn were_typed(levels: TypedLevels, maps: Document) -> Bool {
  every well: Well {
    every name: Text {
      if level_of(levels, well, name) is some(factor) {
        is_level_typed(maps.grids, well, name, factor)
          and maps.solutions.has(name)
          and name != maps.diluent
      }
    }
  }
}

spec fn levels_have(levels: TypedLevels, well: Well, word: Str) -> Bool {
  any name: Text {
    level_of(levels, well, name) is some(factor) and spells(word, :solution(name, factor))
  }
}

spec fn misses_none(levels: TypedLevels, grids: [Grid]) -> Bool {
  every well: Well {
    every word: Text {
      if is_typed(grids, :additives, well, word) { levels_have(levels, well, word) }
    }
  }
}

// Whether these are a well's levels, in order of name, along with its source's.
spec fn are_levels_in(
  additives: [Additive],
  well: Well,
  source: Source,
  levels: TypedLevels,
) -> Bool {
  are_right = every at, additive in additives {
    level_of(levels, well, additive.name) == additive.factor
      and additive.source_factor
        == (if source is :well(from) { level_of(levels, from, additive.name) } else { none })
      and every earlier in additives[..at] { earlier.name < additive.name }
  }

  are_right and every name: Text {
    if level_of(levels, well, name) is not none {
      any additive in additives { additive.name == name }
    }
  }
}

// Whether a well has no level of its series' solution, and has each level that its source does.
spec fn fits_series(
  recipes: [(Well, Recipe)],
  well: Well,
  source: Source,
  levels: TypedLevels,
) -> Bool {
  every name: Text {
    if level_of(levels, well, name) is none {
      if source is :well(from) { level_of(levels, from, name) is none }
    } else {
      series_start(recipes, well) != name
    }
  }
}

proof fn additives_are_as_typed(recipes: [(Well, Recipe)], levels: TypedLevels, maps: Document) {
  require were_typed(levels, maps), misses_none(levels, maps.grids)
  require every (well, recipe) in recipes {
    are_levels_in(recipe.additives, well, recipe.source, levels)
  }

  claim every (well, recipe) in recipes { are_additives_for(recipe.additives, well, maps) }
}

proof fn series_starts_at_its_solution(recipes: [(Well, Recipe)], at: Int) {
  require is_in_order(recipes), 0 <= at < recipes.size
  claim if recipes[at].1.source is :solution(name) { series_start(recipes, recipes[at].0) == name }

  if at < recipes.size - 1 {
    series_starts_at_its_solution(recipes[..recipes.size - 1], at)
  }
}

proof fn additives_fit_their_series(
  recipes: [(Well, Recipe)],
  levels: TypedLevels,
  maps: Document,
  diluent: Text,
) {
  require is_in_order(recipes), were_typed(levels, maps), maps.diluent == diluent
  require every (well, recipe) in recipes {
    are_levels_in(recipe.additives, well, recipe.source, levels)
      and fits_series(recipes, well, recipe.source, levels)
      and recipe.is_blank == (recipe.source == :solution(diluent))
  }

  claim every (well, recipe) in recipes {
    every additive in recipe.additives { series_start(recipes, well) != additive.name }
  }

  claim every at, (_, recipe) in recipes { suits(recipe, diluent) } by {
    series_starts_at_its_solution(recipes, at)
  }

  claim every (_, recipe) in recipes {
    match recipe.source {
      :solution(_) => carries(recipe.additives, [])
      :well(source) => every (well, from) in recipes {
        if well == source { carries(recipe.additives, from.additives) }
      }
    }
  }
}
