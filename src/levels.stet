// Lays the grids of additives over each other, and checks them against the series.
part of overlay

data Level { factor: Factor, place: Place }

// The additives that were typed for each well, by name.
type Levels = Map<Well, Map<Text, Level>>

fn merge_additives(maps: Document, plate: Plate, samples: Map<Well, Cell>) -> Levels {
  var levels = Levels()
  for grid in maps.grids {
    if grid.kind != :additives { continue }
    check_on_plate(grid, plate)
    for block in blocks_in(grid) { add_levels(edit levels, block, maps, samples) }
  }

  levels
}

// Gives a cell's additive to each well that its labels cover.
fn add_levels(edit levels: Levels, block: Block, maps: Document, samples: Map<Well, Cell>) {
  Block { rows, columns, cell } = block
  (name, factor) = read_additive(cell, Well { row: rows.first, column: columns.first }, maps)
  for row in rows.first..=rows.last {
    for column in columns.first..=columns.last {
      well = Well { row, column }
      if not samples.has(well) {
        fail cell.place.mistake("{well.name()} has an additive but no sample")
      }

      edit own = levels.get_or_insert(well, Map())
      if own.get(name) is some(earlier) {
        fail cell.place.mistake("{well.name()} was already given {name} at {earlier.place.text()}")
      }

      own[name] = Level { factor, place: cell.place }
    }
  }
}

fn read_additive(cell: Cell, well: Well, maps: Document) -> (Text, Factor) {
  :solution(name, factor) = read_entry(cell.word, cell.place)
    else fail cell.place.mistake("{well.name()} can't have an arrow as an additive")
  if name == maps.diluent {
    fail cell.place.mistake(
      "{well.name()} can't have '{name}' as an additive, since it's the diluent"
    )
  }

  if not maps.solutions.has(name) { fail undeclared(name, well, cell.place) }
  (name, factor)
}

// Returns a well's additives, in order of name.
fn additives_for(well: Well, source: Source, levels: Levels) -> List<Additive> {
  own = levels.get(well) else return []
  own.keys().sorted().map(name => Additive {
    name,
    factor: own[name].factor,
    source_factor: if source is :well(from) { levels.get(from)?.get(name)?.factor } else { none },
  })
}

// A well mustn't get an additive as its sample too, or get one unasked from its source.
fn check_series(layout: Layout, levels: Levels, samples: Map<Well, Cell>) {
  if levels.is_empty() { return }

  starts = layout.series_starts()
  for (well, recipe) in layout.recipes {
    start = starts[well]
    if levels.get(well)?.get(start) is some(level) {
      fail level.place.mistake(
        "{well.name()} can't have '{start}' as an additive, since its series starts from that"
      )
    }

    :well(source) = recipe.source else continue
    carried = levels.get(source) else continue
    unasked = carried.keys().filter(name => levels.get(well)?.get(name) is none)
    if unasked.min() is some(name) {
      fail samples[well].place.mistake(
        "{well.name()} draws from {source.name()}, so it needs a level of {name} too"
      )
    }
  }
}
