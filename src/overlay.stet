// Lays the grids over each other, and checks them against the settings.
part levels, proofs/overlay

import ./additives { Additive }
import ./amounts { Factor, parse_volume }
import ./cells { empty_cell, read_entry, read_volume, spells }
import ./concentration { Sample }
import ./document { Document, Grid, GridKind, Row, Span }
import ./layout { Layout, Recipe, Source, follow_arrows, is_in_order, lists, series_start, suits }
import ./limits { Limits }
import ./mistake { Mistake, Place }
import ./wells { Direction, Plate, Well, leads_to, parse_well, row_name }

pub data Experiment { layout: Layout, limits: Limits, diluent: Text, solutions: Map<Text, Sample> }

data Cell { word: Text, place: Place }

// A cell that isn't empty, and the labels of its row and its column.
data Block { rows: Span, columns: Span, cell: Cell }

// What all the grids together say about each well.
data Overlay {
  samples: Map<Well, Cell> = Map(),
  volumes: Map<Well, Cell> = Map(),
  levels: TypedLevels = Map(),
}

// What a cell gives its wells. No well may be given the same layer twice.
type Layer = samples | volumes | additive(name: Text, factor: Factor)

spec fn covers(label: Span, position: Int) -> Bool { label.first <= position <= label.last }

// Whether the cell at this position in a row has the word, and its labels cover the well.
spec fn cell_has(grid: Grid, row: Row, at: Int, well: Well, word: Str) -> Bool {
  row.cells.get(at) == word
    and word != "."
    and covers(row.label, well.row)
    and grid.columns.get(at) is some(label)
    and covers(label, well.column)
}

spec fn row_has(grid: Grid, row: Row, well: Well, word: Str) -> Bool {
  any at in 0..row.cells.size { cell_has(grid, row, at, well, word) }
}

// Whether this word was typed for the well, in any grid of that kind.
spec fn is_typed(grids: [Grid], kind: GridKind, well: Well, word: Str) -> Bool {
  any grid in grids {
    grid.kind == kind and any row in grid.rows { row_has(grid, row, well, word) }
  }
}

// Whether a word in this well asks for that source and factor. `dilution` is the setting.
spec fn asks_for(word: Str, well: Well, source: Source, factor: Factor, dilution: Factor?) -> Bool {
  match source {
    :solution(name) => spells(word, :solution(name, factor))
    :well(neighbor) => any direction: Direction {
      leads_to(neighbor, direction, well)
        and (spells(word, :arrow(direction, factor))
          or spells(word, :arrow(direction, none)) and dilution == factor)
    }
  }
}

// Whether a well has a sample and a volume in the maps, and the recipe is what they say.
spec fn is_recipe_for(recipe: Recipe, well: Well, maps: Document) -> Bool {
  has_sample = any word: Text {
    is_typed(maps.grids, :samples, well, word)
      and asks_for(word, well, recipe.source, recipe.factor, maps.dilution)
  }

  has_volume = any word: Text {
    is_typed(maps.grids, :volumes, well, word) and parse_volume(word) == recipe.final_volume
  }

  has_sample and has_volume
}

spec fn is_stocked(source: Source, factor: Factor, maps: Document) -> Bool {
  if source is :solution(name) {
    if name == maps.diluent { factor == 1 } else { maps.solutions.has(name) }
  }
}

// Whether these are just the additives that were typed for the well, and are declared solutions.
spec fn are_additives_for(additives: [Additive], well: Well, maps: Document) -> Bool {
  are_typed = every additive in additives {
    maps.solutions.has(additive.name)
      and is_level_typed(maps.grids, well, additive.name, additive.factor)
  }

  are_typed and every word: Text {
    if is_typed(maps.grids, :additives, well, word) {
      any additive in additives { spells(word, :solution(additive.name, additive.factor)) }
    }
  }
}

spec fn is_level_typed(grids: [Grid], well: Well, name: Text, factor: Factor) -> Bool {
  any word: Text {
    is_typed(grids, :additives, well, word) and spells(word, :solution(name, factor))
  }
}

// Whether a well's additives have the factors of those in its source, and include them all.
spec fn carries(additives: [Additive], in_source: [Additive]) -> Bool {
  has_all = every carried in in_source {
    any additive in additives {
      additive.name == carried.name and additive.source_factor == carried.factor
    }
  }

  has_all and every additive in additives {
    additive.source_factor is none or any carried in in_source { carried.name == additive.name }
  }
}

pub fn combine(maps: Document) -> Experiment {
  // Each well's recipe has the source, the factor and the final volume that were typed for it.
  claim if succeeds {
    every (well, recipe) in result.layout.recipes { is_recipe_for(recipe, well, maps) }
  }

  // No cell is ignored: its well is in the layout, and has no other sample or no other volume.
  claim every kind: GridKind {
    every well: Well {
      every word: Text {
        if succeeds and is_typed(maps.grids, kind, well, word) {
          lists(result.layout.recipes, well) and every other: Text {
            if kind != :additives and is_typed(maps.grids, kind, well, other) { other == word }
          }
        }
      }
    }
  }

  // A well's additives are the ones that were typed for it, and it has all of those.
  claim if succeeds {
    every (well, recipe) in result.layout.recipes {
      are_additives_for(recipe.additives, well, maps)
    }
  }

  // An arrow only carries in additives that its well has too, at the factors that its source has.
  claim if succeeds {
    every (_, recipe) in result.layout.recipes {
      match recipe.source {
        :solution(_) => carries(recipe.additives, [])
        :well(source) => every (well, from) in result.layout.recipes {
          if well == source { carries(recipe.additives, from.additives) }
        }
      }
    }
  }

  // No additive is also the solution that its well's series starts from.
  claim if succeeds {
    every (well, recipe) in result.layout.recipes {
      every additive in recipe.additives {
        series_start(result.layout.recipes, well) != additive.name
      }
    }
  }

  // Every well is on the plate, which has at most a million.
  claim if succeeds {
    maps.plate is some(size)
      and size.rows * size.columns <= 1_000_000
      and every (well, _) in result.layout.recipes { size.has(well) }
  }

  // A well starts from a solution that has a concentration, or from the diluent, undiluted.
  claim if succeeds {
    every (_, recipe) in result.layout.recipes { is_stocked(recipe.source, recipe.factor, maps) }
  }

  claim if succeeds {
    every (_, recipe) in result.layout.recipes { suits(recipe, result.diluent) }
  }

  // The instrument and the solutions are the ones that the settings give.
  claim if succeeds {
    maps.capacity == result.limits.capacity
      and maps.minimum == result.limits.minimum
      and maps.maximum == result.limits.maximum
      and maps.diluent == result.diluent
      and identical(maps.solutions, result.solutions)
  }

  plate = maps.plate else fail missing("plate 8x12")
  capacity = maps.capacity else fail missing("capacity 200")
  minimum = maps.minimum else fail missing("minimum 0.5")
  diluent = maps.diluent else fail missing("diluent water")
  check_names(maps.names, plate)

  Overlay { samples, volumes, levels } = merge_grids(maps, plate)

  var recipes = Map<Well, Recipe>()
  for well, cell in samples {
    invariant every other: Well {
      recipes.has(other) == (samples.has(other) and not _rest.has(other))
    }

    invariant every other, recipe in recipes { is_recipe_for(recipe, other, maps) }
    invariant every _, recipe in recipes { is_stocked(recipe.source, recipe.factor, maps) }
    invariant every _, recipe in recipes {
      recipe.is_blank == (recipe.source == :solution(diluent))
    }

    invariant every other, recipe in recipes {
      are_levels_in(recipe.additives, other, recipe.source, levels)
    }

    (source, factor) = resolve(cell, well, plate, maps)
    volume = volumes.get(well) else panic("each sample has a volume")
    final_volume = read_volume(volume.word, volume.place)
    is_blank = source is :solution(name) and name == diluent
    additives = additives_for(well, source, levels)
    recipes[well] = Recipe { source, factor, final_volume, is_blank, additives }
  }

  layout = follow_arrows(recipes) catch error {
    (well, problem) = match error {
      :from_empty_well(at, source) => (at, "comes from {source.name()}, which has no sample")
      :circular(at) => (at, "is in a circle of arrows, with no solution to start from")
    }

    cell = samples.get(well) else panic("an arrow is in a samples grid")
    fail cell.place.mistake("the arrow in {well.name()} {problem}")
  }

  check_series(layout, levels, samples)
  proof additives_are_as_typed(layout.recipes, levels, maps)
  proof additives_fit_their_series(layout.recipes, levels, maps, diluent)
  limits = Limits { capacity, minimum, maximum: maps.maximum }
  Experiment { layout, limits, diluent, solutions: maps.solutions }
}

fn missing(example: Str) -> Mistake {
  Mistake { place: none, message: "a setting is missing: add a line such as '{example}'" }
}

fn undeclared(name: Str, well: Well, place: Place) -> Mistake {
  place.mistake("{well.name()} has '{name}', which no 'solution' line names")
}

// A transfer "from B12" must not be able to mean both a well and a bottle.
fn check_names(names: Map<Text, Place>, plate: Plate) {
  for name, place in names {
    if parse_well(name.upper_ascii()) is some(well) and plate.has(well) {
      fail place.mistake("'{name}' can't be a name, since it's a well on this plate")
    }
  }
}

// Lays all the grids over each other, one kind at a time.
fn merge_grids(maps: Document, plate: Plate) -> Overlay {
  claim if succeeds {
    is_merge_of(result.samples, maps.grids, :samples)
      and is_merge_of(result.volumes, maps.grids, :volumes)
  }

  claim if succeeds {
    were_typed(result.levels, maps) and misses_none(result.levels, maps.grids)
  }

  claim if succeeds {
    every well: Well { result.samples.has(well) == result.volumes.has(well) }
  }

  claim if succeeds {
    every well, _ in result.levels { result.samples.has(well) }
  }

  claim if succeeds {
    every well, _ in result.samples { plate.has(well) }
  }

  var overlay = Overlay {}
  overlay.add_grids(maps, :samples, plate)
  overlay.add_grids(maps, :volumes, plate)
  check_same_wells(overlay.samples, overlay.volumes)
  overlay.add_grids(maps, :additives, plate)
  overlay
}

fn Overlay.add_grids(edit self, maps: Document, kind: GridKind, plate: Plate) {
  proved require is_from(self, maps, plate)
  claim if succeeds {
    is_from(self, maps, plate) and has_grids(self, maps.grids, kind)
  }

  claim if succeeds { keeps_other_kinds(self, old self, kind) }

  for done, grid in maps.grids {
    invariant is_from(self, maps, plate) and keeps_other_kinds(self, old self, kind)
    invariant has_grids(self, maps.grids[..done], kind)

    if grid.kind != kind { continue }
    check_on_plate(grid, plate)
    blocks = blocks_in(grid)
    for at, block in blocks {
      invariant is_from(self, maps, plate) and keeps_other_kinds(self, old self, kind)
      invariant has_grids(self, maps.grids[..done], kind)
      invariant every well: Well {
        every word: Text {
          if blocks_have(blocks[..at], well, word) { has_cell(self, kind, well, word) }
        }
      }

      layer = layer_for(kind, block, maps)
      spec before = self
      @add_block(layer, block)
      proof block_was_typed(blocks, at, grid, maps.grids, plate)
      proof block_is_kept(self, before, kind, layer, block, maps, plate)
    }
  }
}

fn layer_for(kind: GridKind, block: Block, maps: Document) -> Layer {
  claim if succeeds { is_layer_for(result, kind, block.cell.word, maps) }

  match kind {
    :samples => :samples
    :volumes => :volumes
    :additives => {
      (name, factor) = read_additive(block, maps)
      :additive(name, factor)
    }
  }
}

fn blocks_in(grid: Grid) -> List<Block> {
  claim are_blocks_of(result, grid)

  var blocks = List<Block>()
  for done, row in grid.rows {
    for at, word in row.cells {
      invariant every well: Well {
        every typed: Text {
          blocks_have(blocks, well, typed)
            == ((any earlier in grid.rows[..done] { row_has(grid, earlier, well, typed) })
              or any earlier in 0..at { cell_has(grid, row, earlier, well, typed) })
        }
      }

      if word == empty_cell { continue }
      cell = Cell { word, place: row.place }
      blocks.push(Block { rows: row.label, columns: grid.columns[at], cell })
    }
  }

  blocks
}

// Gives a cell to each well that its labels cover.
fn Overlay.add_block(edit self, layer: Layer, block: Block) {
  claim if succeeds {
    every well: Well {
      is_given(self, old self, layer, well, block.cell, block_covers(block, well))
    }
  }

  for row in block.rows.first..=block.rows.last {
    for column in block.columns.first..=block.columns.last {
      invariant every well: Well {
        is_done = block_covers(block, well) and (well.row, well.column) < (row, column)
        is_given(self, old self, layer, well, block.cell, is_done)
      }

      well = Well { row, column }
      match layer {
        :samples => add_cell(edit @samples, well, block.cell)
        :volumes => add_cell(edit @volumes, well, block.cell)
        :additive(name, factor) => @add_level(well, name, Level { factor, place: block.cell.place })
      }
    }
  }
}

fn add_cell(edit cells: Map<Well, Cell>, well: Well, cell: Cell) {
  if cells.get(well) is some(earlier) {
    fail cell.place.mistake("{well.name()} was already given at {earlier.place.text()}")
  }

  cells[well] = cell
}

fn Overlay.add_level(edit self, well: Well, name: Text, take level: Level) {
  if not @samples.has(well) {
    fail level.place.mistake("{well.name()} has an additive but no sample")
  }

  edit own = @levels.get_or_insert(well, Map())
  if own.get(name) is some(earlier) {
    fail level.place.mistake("{well.name()} was already given {name} at {earlier.place.text()}")
  }

  own[name] = level
}

fn check_on_plate(grid: Grid, plate: Plate) {
  claim if succeeds { is_on_plate(grid, plate) }

  if grid.columns.any(column => column.last > plate.columns) {
    fail grid.place.mistake("the plate's last column is {plate.columns}")
  }

  if grid.rows.first_where(row => row.label.last > plate.rows) is some(row) {
    fail row.place.mistake("the plate's last row is {row_name(plate.rows)}")
  }
}

fn check_same_wells(samples: Map<Well, Cell>, volumes: Map<Well, Cell>) {
  claim if succeeds {
    every well: Well { samples.has(well) == volumes.has(well) }
  }

  if samples.is_empty() {
    fail Mistake { place: none, message: "no well has a sample" }
  }

  for well, cell in samples {
    if not volumes.has(well) {
      fail cell.place.mistake("{well.name()} has a sample but no volume")
    }
  }

  for well, cell in volumes {
    if not samples.has(well) {
      fail cell.place.mistake("{well.name()} has a volume but no sample")
    }
  }
}

// Works out what a cell of a samples grid is made from, and by what factor.
fn resolve(cell: Cell, well: Well, plate: Plate, maps: Document) -> (Source, Factor) {
  claim if succeeds { asks_for(cell.word, well, result.0, result.1, maps.dilution) }
  claim if succeeds { is_stocked(result.0, result.1, maps) }

  match read_entry(cell.word, cell.place) {
    :solution(name, factor) => {
      if name != maps.diluent and not maps.solutions.has(name) {
        fail undeclared(name, well, cell.place)
      }

      if name == maps.diluent and factor > 1 {
        fail cell.place.mistake("{well.name()} dilutes '{name}', which is the diluent")
      }

      (:solution(name), factor)
    }
    :arrow(direction, own_factor) => {
      source = plate.behind(well, direction)
        else fail cell.place.mistake("the arrow in {well.name()} comes from off the plate")
      factor = own_factor
        else maps.dilution
        else fail cell.place.mistake(
          "the arrow in {well.name()} needs a factor, as in '{cell.word}2', or a 'dilution' line"
        )

      (:well(source), factor)
    }
  }
}
