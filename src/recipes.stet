// Turns each well's cells into its recipe, and words the mistakes in its sample or its arrow.
part of overlay

fn make_recipes(
  samples: Map<Well, Cell>,
  volumes: Map<Well, Cell>,
  levels: TypedLevels,
  plate: Plate,
  maps: Document,
  diluent: Str,
) -> Map<Well, Recipe> {
  proved require is_merge_of(samples, maps.grids, :samples)
  proved require is_merge_of(volumes, maps.grids, :volumes)
  claim if succeeds {
    every well: Well { result.has(well) == samples.has(well) }
  }

  claim if succeeds {
    every well, recipe in result { is_as_typed(recipe, well, levels, maps, diluent) }
  }

  var recipes = Map<Well, Recipe>()
  for well, cell in samples {
    invariant every other: Well {
      recipes.has(other) == (samples.has(other) and not _rest.has(other))
    }

    invariant every other, recipe in recipes { is_as_typed(recipe, other, levels, maps, diluent) }

    (source, factor) = resolve(cell, well, plate, maps)
    volume = volumes.get(well) else panic("each sample has a volume")
    final_volume = read_volume(volume.word, volume.place)
    is_blank = source is :solution(name) and name == diluent
    additives = additives_for(well, source, levels)
    recipes[well] = Recipe { source, factor, final_volume, is_blank, additives }
  }

  recipes
}

// Works out what a cell of a samples grid is made from, and by what factor.
fn resolve(cell: Cell, well: Well, plate: Plate, maps: Document) -> (Source, Factor) {
  claim if succeeds { asks_for(cell.word, well, result.0, result.1, maps.dilution) }
  claim if succeeds { is_stocked(result.0, result.1, maps) }

  match read_entry(cell.word, cell.place) {
    :solution(name, factor) => {
      if name != maps.diluent and not maps.solutions.has(name) {
        fail undeclared(name, well, cell.place)
      }

      if name == maps.diluent and factor > 1 {
        fail cell.place.mistake("{well.name()} dilutes '{name}', which is the diluent")
      }

      (:solution(name), factor)
    }
    :arrow(direction, own_factor) => {
      source = plate.behind(well, direction)
        else fail cell.place.mistake("the arrow in {well.name()} comes from off the plate")
      factor = own_factor
        else maps.dilution
        else fail cell.place.mistake(
          "the arrow in {well.name()} needs a factor, as in '{cell.word}2', or a 'dilution' line"
        )

      (:well(source), factor)
    }
  }
}

fn arrow_mistake(error: ArrowError, samples: Map<Well, Cell>) -> Mistake {
  (well, problem) = match error {
    :from_empty_well(at, source) => (at, "comes from {source.name()}, which has no sample")
    :circular(at) => (at, "is in a circle of arrows, with no solution to start from")
  }

  cell = samples.get(well) else panic("an arrow is in a samples grid")
  cell.place.mistake("the arrow in {well.name()} {problem}")
}
