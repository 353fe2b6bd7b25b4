// Lays the grids over each other, to find the cells that were typed for each well.
part of overlay

data Cell { word: Text, place: Place }

// A cell that isn't empty, and the labels of its row and its column.
data Block { rows: Span, columns: Span, cell: Cell }

// What all the grids together say about each well.
data Overlay {
  samples: Map<Well, Cell> = Map(),
  volumes: Map<Well, Cell> = Map(),
  levels: TypedLevels = Map(),
}

// What a cell gives its wells. No well may be given the same layer twice.
type Layer = samples | volumes | additive(name: Text, factor: Factor)

// Lays all the grids over each other, one kind at a time.
fn merge_grids(maps: Document, plate: Plate) -> Overlay {
  claim if succeeds {
    is_merge_of(result.samples, maps.grids, :samples)
      and is_merge_of(result.volumes, maps.grids, :volumes)
  }

  claim if succeeds {
    were_typed(result.levels, maps) and misses_none(result.levels, maps.grids)
  }

  claim if succeeds {
    every well: Well { result.samples.has(well) == result.volumes.has(well) }
  }

  claim if succeeds {
    every well, _ in result.levels { result.samples.has(well) }
  }

  claim if succeeds {
    every well, _ in result.samples { plate.has(well) }
  }

  var overlay = Overlay {}
  overlay.add_grids(maps, :samples, plate)
  overlay.add_grids(maps, :volumes, plate)
  check_same_wells(overlay.samples, overlay.volumes)
  overlay.add_grids(maps, :additives, plate)
  overlay
}

fn Overlay.add_grids(edit self, maps: Document, kind: GridKind, plate: Plate) {
  proved require is_from(self, maps, plate)
  claim if succeeds {
    is_from(self, maps, plate) and has_grids(self, maps.grids, kind)
  }

  claim if succeeds { keeps_other_kinds(self, old self, kind) }

  for done, grid in maps.grids {
    invariant is_from(self, maps, plate) and keeps_other_kinds(self, old self, kind)
    invariant has_grids(self, maps.grids[..done], kind)

    if grid.kind != kind { continue }
    check_on_plate(grid, plate)
    blocks = blocks_in(grid)
    for at, block in blocks {
      invariant is_from(self, maps, plate) and keeps_other_kinds(self, old self, kind)
      invariant has_grids(self, maps.grids[..done], kind)
      invariant every well: Well {
        every word: Text {
          if blocks_have(blocks[..at], well, word) { has_cell(self, kind, well, word) }
        }
      }

      layer = layer_for(kind, block, maps)
      spec before = self
      @add_block(layer, block)
      proof block_was_typed(blocks, at, grid, maps.grids, plate)
      proof block_is_kept(self, before, kind, layer, block, maps, plate)
    }
  }
}

fn layer_for(kind: GridKind, block: Block, maps: Document) -> Layer {
  claim if succeeds { is_layer_for(result, kind, block.cell.word, maps) }

  match kind {
    :samples => :samples
    :volumes => :volumes
    :additives => {
      (name, factor) = read_additive(block, maps)
      :additive(name, factor)
    }
  }
}

fn blocks_in(grid: Grid) -> List<Block> {
  claim are_blocks_of(result, grid)

  var blocks = List<Block>()
  for done, row in grid.rows {
    for at, word in row.cells {
      invariant every well: Well {
        every typed: Text {
          blocks_have(blocks, well, typed)
            == ((any earlier in grid.rows[..done] { row_has(grid, earlier, well, typed) })
              or any earlier in 0..at { cell_has(grid, row, earlier, well, typed) })
        }
      }

      if word == empty_cell { continue }
      cell = Cell { word, place: row.place }
      blocks.push(Block { rows: row.label, columns: grid.columns[at], cell })
    }
  }

  blocks
}

// Gives a cell to each well that its labels cover.
fn Overlay.add_block(edit self, layer: Layer, block: Block) {
  claim if succeeds {
    every well: Well {
      is_given(self, old self, layer, well, block.cell, block_covers(block, well))
    }
  }

  for row in block.rows.first..=block.rows.last {
    for column in block.columns.first..=block.columns.last {
      invariant every well: Well {
        is_done = block_covers(block, well) and (well.row, well.column) < (row, column)
        is_given(self, old self, layer, well, block.cell, is_done)
      }

      well = Well { row, column }
      match layer {
        :samples => add_cell(edit @samples, well, block.cell)
        :volumes => add_cell(edit @volumes, well, block.cell)
        :additive(name, factor) => @add_level(well, name, factor, block.cell.place)
      }
    }
  }
}

inline fn add_cell(edit cells: Map<Well, Cell>, well: Well, cell: Cell) {
  if cells.put(well, cell) is some(earlier) {
    fail cell.place.mistake("{well.name()} was already given at {earlier.place.text()}")
  }
}

fn check_on_plate(grid: Grid, plate: Plate) {
  claim if succeeds { is_on_plate(grid, plate) }

  if grid.columns.any(column => column.last > plate.columns) {
    fail grid.place.mistake("the plate's last column is {plate.columns}")
  }

  if grid.rows.first_where(row => row.label.last > plate.rows) is some(row) {
    fail row.place.mistake("the plate's last row is {row_name(plate.rows)}")
  }
}

fn check_same_wells(samples: Map<Well, Cell>, volumes: Map<Well, Cell>) {
  claim if succeeds {
    every well: Well { samples.has(well) == volumes.has(well) }
  }

  if samples.is_empty() {
    fail Mistake { place: none, message: "no well has a sample" }
  }

  for well, cell in samples {
    if not volumes.has(well) {
      fail cell.place.mistake("{well.name()} has a sample but no volume")
    }
  }

  for well, cell in volumes {
    if not samples.has(well) {
      fail cell.place.mistake("{well.name()} has a volume but no sample")
    }
  }
}
