// Combines the settings and the grids into an experiment, or finds the first mistake in them.
part grids, levels, recipes, proofs/grids, proofs/recipes

import ./additives { Additive }
import ./amounts { Factor, parse_volume }
import ./concentration { Sample }
import ./document { Document, Grid, GridKind, Row, Span }
import ./layout {
  ArrowError, Layout, Recipe, Source, follow_arrows, is_in_order, lists, series_start, suits,
}
import ./limits { Limits }
import ./mistake { Mistake, Place }
import ./wells { Direction, Plate, Well, leads_to, parse_well, row_name }
import ./words { empty_cell, read_entry, read_volume, spells }

pub data Experiment { layout: Layout, limits: Limits, diluent: Text, solutions: Map<Text, Sample> }

spec fn covers(label: Span, position: Int) -> Bool { label.first <= position <= label.last }

// Whether the cell at this position in a row has the word, and its labels cover the well.
spec fn cell_has(grid: Grid, row: Row, at: Int, well: Well, word: Str) -> Bool {
  row.cells.get(at) == word
    and word != "."
    and covers(row.label, well.row)
    and grid.columns.get(at) is some(label)
    and covers(label, well.column)
}

spec fn row_has(grid: Grid, row: Row, well: Well, word: Str) -> Bool {
  any at in 0..row.cells.size { cell_has(grid, row, at, well, word) }
}

// Whether this word was typed for the well, in any grid of that kind.
spec fn is_typed(grids: [Grid], kind: GridKind, well: Well, word: Str) -> Bool {
  any grid in grids {
    grid.kind == kind and any row in grid.rows { row_has(grid, row, well, word) }
  }
}

// Whether a word in this well asks for that source and factor. `dilution` is the setting.
spec fn asks_for(word: Str, well: Well, source: Source, factor: Factor, dilution: Factor?) -> Bool {
  match source {
    :solution(name) => spells(word, :solution(name, factor))
    :well(neighbor) => any direction: Direction {
      leads_to(neighbor, direction, well)
        and (spells(word, :arrow(direction, factor))
          or spells(word, :arrow(direction, none)) and dilution == factor)
    }
  }
}

// Whether a well has a sample and a volume in the maps, and the recipe is what they say.
spec fn is_recipe_for(recipe: Recipe, well: Well, maps: Document) -> Bool {
  has_sample = any word: Text {
    is_typed(maps.grids, :samples, well, word)
      and asks_for(word, well, recipe.source, recipe.factor, maps.dilution)
  }

  has_volume = any word: Text {
    is_typed(maps.grids, :volumes, well, word) and parse_volume(word) == recipe.final_volume
  }

  has_sample and has_volume
}

spec fn is_stocked(source: Source, factor: Factor, maps: Document) -> Bool {
  if source is :solution(name) {
    if name == maps.diluent { factor == 1 } else { maps.solutions.has(name) }
  }
}

// Whether these are just the additives that were typed for the well, and are declared solutions.
spec fn are_additives_for(additives: [Additive], well: Well, maps: Document) -> Bool {
  are_typed = every additive in additives {
    maps.solutions.has(additive.name)
      and is_level_typed(maps.grids, well, additive.name, additive.factor)
  }

  are_typed and every word: Text {
    if is_typed(maps.grids, :additives, well, word) {
      any additive in additives { spells(word, :solution(additive.name, additive.factor)) }
    }
  }
}

spec fn is_level_typed(grids: [Grid], well: Well, name: Text, factor: Factor) -> Bool {
  any word: Text {
    is_typed(grids, :additives, well, word) and spells(word, :solution(name, factor))
  }
}

// Whether a well's additives have the factors of those in its source, and include them all.
spec fn carries(additives: [Additive], in_source: [Additive]) -> Bool {
  has_all = every carried in in_source {
    any additive in additives {
      additive.name == carried.name and additive.source_factor == carried.factor
    }
  }

  has_all and every additive in additives {
    additive.source_factor is none or any carried in in_source { carried.name == additive.name }
  }
}

pub fn combine(maps: Document) -> Experiment {
  // Each well's recipe has the source, the factor and the final volume that were typed for it.
  claim if succeeds {
    every (well, recipe) in result.layout.recipes { is_recipe_for(recipe, well, maps) }
  }

  // No cell is ignored: its well is in the layout, and has no other sample or no other volume.
  claim every kind: GridKind {
    every well: Well {
      every word: Text {
        if succeeds and is_typed(maps.grids, kind, well, word) {
          lists(result.layout.recipes, well) and every other: Text {
            if kind != :additives and is_typed(maps.grids, kind, well, other) { other == word }
          }
        }
      }
    }
  }

  // A well's additives are the ones that were typed for it, and it has all of those.
  claim if succeeds {
    every (well, recipe) in result.layout.recipes {
      are_additives_for(recipe.additives, well, maps)
    }
  }

  // An arrow only carries in additives that its well has too, at the factors that its source has.
  claim if succeeds {
    every (_, recipe) in result.layout.recipes {
      match recipe.source {
        :solution(_) => carries(recipe.additives, [])
        :well(source) => every (well, from) in result.layout.recipes {
          if well == source { carries(recipe.additives, from.additives) }
        }
      }
    }
  }

  // No additive is also the solution that its well's series starts from.
  claim if succeeds {
    every (well, recipe) in result.layout.recipes {
      every additive in recipe.additives {
        series_start(result.layout.recipes, well) != additive.name
      }
    }
  }

  // Every well is on the plate, which has at most a million.
  claim if succeeds {
    maps.plate is some(size)
      and size.rows * size.columns <= 1_000_000
      and every (well, _) in result.layout.recipes { size.has(well) }
  }

  // A well starts from a solution that has a concentration, or from the diluent, undiluted.
  claim if succeeds {
    every (_, recipe) in result.layout.recipes { is_stocked(recipe.source, recipe.factor, maps) }
  }

  claim if succeeds {
    every (_, recipe) in result.layout.recipes { suits(recipe, result.diluent) }
  }

  // The instrument and the solutions are the ones that the settings give.
  claim if succeeds {
    maps.capacity == result.limits.capacity
      and maps.minimum == result.limits.minimum
      and maps.maximum == result.limits.maximum
      and maps.diluent == result.diluent
      and identical(maps.solutions, result.solutions)
  }

  plate = maps.plate else fail missing("plate 8x12")
  capacity = maps.capacity else fail missing("capacity 200")
  minimum = maps.minimum else fail missing("minimum 0.5")
  diluent = maps.diluent else fail missing("diluent water")
  check_names(maps.names, plate)

  Overlay { samples, volumes, levels } = take merge_grids(maps, plate)
  recipes = make_recipes(samples, volumes, levels, plate, maps, diluent)
  layout = follow_arrows(recipes) catch error { fail arrow_mistake(error, samples) }
  check_series(layout, levels, samples)
  proof additives_are_as_typed(layout.recipes, levels, maps)
  proof additives_fit_their_series(layout.recipes, levels, maps, diluent)
  limits = Limits { capacity, minimum, maximum: maps.maximum }
  Experiment { layout, limits, diluent, solutions: maps.solutions }
}

fn missing(example: Str) -> Mistake {
  Mistake { place: none, message: "a setting is missing: add a line such as '{example}'" }
}

fn undeclared(name: Str, well: Well, place: Place) -> Mistake {
  place.mistake("{well.name()} has '{name}', which no 'solution' line names")
}

// A transfer "from B12" must not be able to mean both a well and a bottle.
fn check_names(names: Map<Text, Place>, plate: Plate) {
  for name, place in names {
    if parse_well(name.upper_ascii()) is some(well) and plate.has(well) {
      fail place.mistake("'{name}' can't be a name, since it's a well on this plate")
    }
  }
}
