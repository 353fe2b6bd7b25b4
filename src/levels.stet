// The additives that were typed for each well, and whether they fit its series.
part of overlay

// The factor that was typed for an additive in a well, and where.
data Level { factor: Factor, place: Place }

// The additives that were typed for each well, by name.
type TypedLevels = Map<Well, Map<Text, Level>>

fn Overlay.add_level(edit self, well: Well, name: Text, factor: Factor, place: Place) {
  if not @samples.has(well) {
    fail place.mistake("{well.name()} has an additive but no sample")
  }

  edit own = @levels.get_or_insert(well, Map())
  if own.put(name, Level { factor, place }) is some(earlier) {
    fail place.mistake("{well.name()} was already given {name} at {earlier.place.text()}")
  }
}

fn read_additive(block: Block, maps: Document) -> (Text, Factor) {
  claim if succeeds { spells(block.cell.word, :solution(result.0, result.1)) }
  claim if succeeds { maps.solutions.has(result.0) and result.0 != maps.diluent }

  (cell, well) = (block.cell, Well { row: block.rows.first, column: block.columns.first })
  :solution(name, factor) = read_entry(cell.word, cell.place)
    else fail cell.place.mistake("{well.name()} can't have an arrow as an additive")
  if name == maps.diluent {
    fail cell.place.mistake(
      "{well.name()} can't have '{name}' as an additive, since it's the diluent"
    )
  }

  if not maps.solutions.has(name) { fail undeclared(name, well, cell.place) }
  (name, factor)
}

// Returns a well's additives, in order of name.
fn additives_for(well: Well, source: Source, levels: TypedLevels) -> List<Additive> {
  claim are_levels_in(result, well, source, levels)

  own = levels.get(well) else return []
  own.keys().sorted().map(name => Additive {
    name,
    factor: own[name].factor,
    source_factor: if source is :well(from) { levels.get(from)?.get(name)?.factor } else { none },
  })
}

// A well mustn't get an additive as its sample too, or get one unasked from its source.
fn check_series(layout: Layout, levels: TypedLevels, samples: Map<Well, Cell>) {
  claim if succeeds {
    every (well, recipe) in layout.recipes {
      fits_series(layout.recipes, well, recipe.source, levels)
    }
  }

  if levels.is_empty() { return }

  starts = layout.series_starts()
  for (well, recipe) in layout.recipes {
    start = starts[well]
    if levels.get(well)?.get(start) is some(level) {
      fail level.place.mistake(
        "{well.name()} can't have '{start}' as an additive, since its series starts from that"
      )
    }

    :well(source) = recipe.source else continue
    carried = levels.get(source) else continue
    unasked = carried.keys().filter(name => levels.get(well)?.get(name) is none)
    if unasked.min() is some(name) {
      fail samples[well].place.mistake(
        "{well.name()} draws from {source.name()}, so it needs a level of {name} too"
      )
    }
  }
}
