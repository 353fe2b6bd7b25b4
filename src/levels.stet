// Lays the grids of additives over each other, and checks them against the series.
part of overlay

// The factor that was typed for an additive in a well, and where.
data Level { factor: Factor, place: Place }

// The additives that were typed for each well, by name.
type TypedLevels = Map<Well, Map<Text, Level>>

fn merge_additives(maps: Document, plate: Plate, samples: Map<Well, Cell>) -> TypedLevels {
  claim if succeeds { were_typed(result, maps) and misses_none(result, maps.grids) }
  claim if succeeds {
    every well, _ in result { samples.has(well) }
  }

  var levels = TypedLevels()
  for done, grid in maps.grids {
    if grid.kind != :additives { continue }
    check_on_plate(grid, plate)
    blocks = blocks_in(grid)
    for at, block in blocks {
      invariant were_typed(levels, maps) and misses_none(levels, maps.grids[..done])
      invariant every well: Well {
        every word: Text {
          if blocks_have(blocks[..at], well, word) { levels_have(levels, well, word) }
        }
      }

      (name, factor) = read_additive(block, maps)
      prove every well: Well {
        if covers(block.rows, well.row) and covers(block.columns, well.column) {
          blocks_have(blocks, well, block.cell.word)
            and is_typed(maps.grids, :additives, well, block.cell.word)
            and is_level_typed(maps.grids, well, name, factor)
        }
      }

      add_levels(edit levels, block, name, factor, samples)
    }
  }

  levels
}

// Gives a cell's additive to each well that its labels cover.
fn add_levels(
  edit levels: TypedLevels,
  block: Block,
  name: Text,
  factor: Factor,
  samples: Map<Well, Cell>,
) {
  claim if succeeds {
    every well: Well {
      is_covered = covers(block.rows, well.row) and covers(block.columns, well.column)
      gains_level(levels, old levels, well, name, factor, is_covered)
    }
  }

  claim every well, _ in levels { (old levels).has(well) or samples.has(well) }

  Block { rows, columns, cell } = block
  for row in rows.first..=rows.last {
    for column in columns.first..=columns.last {
      invariant every well: Well {
        is_done = rows.first <= well.row
          and covers(columns, well.column)
          and (well.row, well.column) < (row, column)
        gains_level(levels, old levels, well, name, factor, is_done)
      }

      well = Well { row, column }
      if not samples.has(well) {
        fail cell.place.mistake("{well.name()} has an additive but no sample")
      }

      edit own = levels.get_or_insert(well, Map())
      if own.get(name) is some(earlier) {
        fail cell.place.mistake("{well.name()} was already given {name} at {earlier.place.text()}")
      }

      own[name] = Level { factor, place: cell.place }
    }
  }
}

fn read_additive(block: Block, maps: Document) -> (Text, Factor) {
  claim if succeeds { spells(block.cell.word, :solution(result.0, result.1)) }
  claim if succeeds { maps.solutions.has(result.0) and result.0 != maps.diluent }

  (cell, well) = (block.cell, Well { row: block.rows.first, column: block.columns.first })
  :solution(name, factor) = read_entry(cell.word, cell.place)
    else fail cell.place.mistake("{well.name()} can't have an arrow as an additive")
  if name == maps.diluent {
    fail cell.place.mistake(
      "{well.name()} can't have '{name}' as an additive, since it's the diluent"
    )
  }

  if not maps.solutions.has(name) { fail undeclared(name, well, cell.place) }
  (name, factor)
}

// Returns a well's additives, in order of name.
fn additives_for(well: Well, source: Source, levels: TypedLevels) -> List<Additive> {
  claim are_levels_in(result, well, source, levels)

  own = levels.get(well) else return []
  own.keys().sorted().map(name => Additive {
    name,
    factor: own[name].factor,
    source_factor: if source is :well(from) { levels.get(from)?.get(name)?.factor } else { none },
  })
}

// A well mustn't get an additive as its sample too, or get one unasked from its source.
fn check_series(layout: Layout, levels: TypedLevels, samples: Map<Well, Cell>) {
  claim if succeeds {
    every (well, recipe) in layout.recipes {
      fits_series(layout.recipes, well, recipe.source, levels)
    }
  }

  if levels.is_empty() { return }

  starts = layout.series_starts()
  for (well, recipe) in layout.recipes {
    start = starts[well]
    if levels.get(well)?.get(start) is some(level) {
      fail level.place.mistake(
        "{well.name()} can't have '{start}' as an additive, since its series starts from that"
      )
    }

    :well(source) = recipe.source else continue
    carried = levels.get(source) else continue
    unasked = carried.keys().filter(name => levels.get(well)?.get(name) is none)
    if unasked.min() is some(name) {
      fail samples[well].place.mistake(
        "{well.name()} draws from {source.name()}, so it needs a level of {name} too"
      )
    }
  }
}
