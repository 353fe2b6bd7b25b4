// The terms that describe an overlay of the grids, and the lemmas that merging them needs.
part of overlay

// Whether these cells are all that was typed in the grids of one kind, and nothing else.
spec fn is_merge_of(cells: Map<Well, Cell>, grids: [Grid], kind: GridKind) -> Bool {
  every well: Well {
    every word: Text {
      has_word(cells, well, word) == is_typed(grids, kind, well, word)
    }
  }
}

spec fn has_word(cells: Map<Well, Cell>, well: Well, word: Str) -> Bool {
  cells.get(well) is some(cell) and cell.word == word
}

spec fn blocks_have(blocks: [Block], well: Well, word: Str) -> Bool {
  any block in blocks { block.cell.word == word and block_covers(block, well) }
}

spec fn are_blocks_of(blocks: [Block], grid: Grid) -> Bool {
  every well: Well {
    every word: Text {
      blocks_have(blocks, well, word) == any row in grid.rows { row_has(grid, row, well, word) }
    }
  }
}

spec fn is_on_plate(grid: Grid, plate: Plate) -> Bool {
  (every label in grid.columns { label.last <= plate.columns })
    and every row in grid.rows { row.label.last <= plate.rows }
}

spec fn block_covers(block: Block, well: Well) -> Bool {
  covers(block.rows, well.row) and covers(block.columns, well.column)
}

// A well that's covered was empty and now has the cell, and any other is as it was.
spec fn is_updated(
  now: Map<Well, Cell>,
  was: Map<Well, Cell>,
  well: Well,
  cell: Cell,
  is_covered: Bool,
) -> Bool {
  if is_covered {
    not was.has(well) and now.get(well) == cell
  } else {
    now.get(well) == was.get(well)
  }
}

spec fn level_of(levels: TypedLevels, well: Well, name: Text) -> Factor? {
  levels.get(well)?.get(name)?.factor
}

// A well that's covered lacked the additive and now has it, and every other level is as it was.
spec fn gains_level(
  now: TypedLevels,
  was: TypedLevels,
  well: Well,
  name: Text,
  factor: Factor,
  is_covered: Bool,
) -> Bool {
  every other: Text {
    if is_covered and other == name {
      level_of(was, well, other) is none and level_of(now, well, other) == factor
    } else {
      level_of(now, well, other) == level_of(was, well, other)
    }
  }
}

// Whether each level was typed, and is of a declared solution.
spec fn were_typed(levels: TypedLevels, maps: Document) -> Bool {
  every well: Well {
    every name: Text {
      if level_of(levels, well, name) is some(factor) {
        is_level_typed(maps.grids, well, name, factor)
          and maps.solutions.has(name)
          and name != maps.diluent
      }
    }
  }
}

spec fn levels_have(levels: TypedLevels, well: Well, word: Str) -> Bool {
  any name: Text {
    level_of(levels, well, name) is some(factor) and spells(word, :solution(name, factor))
  }
}

spec fn misses_none(levels: TypedLevels, grids: [Grid]) -> Bool {
  every well: Well {
    every word: Text {
      if is_typed(grids, :additives, well, word) { levels_have(levels, well, word) }
    }
  }
}

// Whether the overlay has only what was typed, on the plate, and has levels only beside samples.
spec fn is_from(overlay: Overlay, maps: Document, plate: Plate) -> Bool {
  were_typed(overlay.levels, maps) and every well: Well {
    (if overlay.samples.get(well) is some(cell) {
      plate.has(well) and is_typed(maps.grids, :samples, well, cell.word)
    })
      and (if overlay.volumes.get(well) is some(cell) {
        is_typed(maps.grids, :volumes, well, cell.word)
      })
      and if overlay.levels.has(well) { overlay.samples.has(well) }
  }
}

spec fn has_cell(overlay: Overlay, kind: GridKind, well: Well, word: Str) -> Bool {
  match kind {
    :samples => has_word(overlay.samples, well, word)
    :volumes => has_word(overlay.volumes, well, word)
    :additives => levels_have(overlay.levels, well, word)
  }
}

// Whether the overlay has all that was typed in the grids of one kind.
spec fn has_grids(overlay: Overlay, grids: [Grid], kind: GridKind) -> Bool {
  every well: Well {
    every word: Text {
      if is_typed(grids, kind, well, word) { has_cell(overlay, kind, well, word) }
    }
  }
}

spec fn keeps_other_kinds(now: Overlay, was: Overlay, kind: GridKind) -> Bool {
  every well: Well {
    (kind == :samples or now.samples.get(well) == was.samples.get(well))
      and (kind == :volumes or now.volumes.get(well) == was.volumes.get(well))
  }
}

spec fn is_layer_for(layer: Layer, kind: GridKind, word: Str, maps: Document) -> Bool {
  match layer {
    :samples => kind == :samples
    :volumes => kind == :volumes
    :additive(name, factor) => kind == :additives
      and spells(word, :solution(name, factor))
      and maps.solutions.has(name)
      and name != maps.diluent
  }
}

// A well that's covered lacked this layer and now has the cell there, and all else is as it was.
spec fn is_given(
  now: Overlay,
  was: Overlay,
  layer: Layer,
  well: Well,
  cell: Cell,
  is_covered: Bool,
) -> Bool {
  is_updated(now.samples, was.samples, well, cell, is_covered and layer is :samples)
    and is_updated(now.volumes, was.volumes, well, cell, is_covered and layer is :volumes)
    and (if now.levels.has(well) { was.levels.has(well) or was.samples.has(well) })
    and if layer is :additive(name, factor) {
      gains_level(now.levels, was.levels, well, name, factor, is_covered)
    } else {
      every name: Text {
        level_of(now.levels, well, name) == level_of(was.levels, well, name)
      }
    }
}

proof fn block_was_typed(blocks: [Block], at: Int, grid: Grid, grids: [Grid], plate: Plate) {
  require 0 <= at < blocks.size,
    are_blocks_of(blocks, grid),
    grids.has(grid),
    is_on_plate(grid, plate)

  spec word = blocks[at].cell.word
  claim every well: Well {
    if block_covers(blocks[at], well) { plate.has(well) and is_typed(grids, grid.kind, well, word) }
  } by {
    prove blocks_have(blocks, well, word)
  }
}

// Giving its wells a block that was typed for them loses nothing, and adds nothing else.
proof fn block_is_kept(
  now: Overlay,
  was: Overlay,
  kind: GridKind,
  layer: Layer,
  block: Block,
  maps: Document,
  plate: Plate,
) {
  require is_from(was, maps, plate), is_layer_for(layer, kind, block.cell.word, maps)
  require every well: Well {
    is_given(now, was, layer, well, block.cell, block_covers(block, well))
  }

  require every well: Well {
    if block_covers(block, well) {
      plate.has(well) and is_typed(maps.grids, kind, well, block.cell.word)
    }
  }

  claim is_from(now, maps, plate) and keeps_other_kinds(now, was, kind)
  claim every well: Well {
    if block_covers(block, well) { has_cell(now, kind, well, block.cell.word) }
  }

  claim every well: Well {
    every word: Text {
      if has_cell(was, kind, well, word) { has_cell(now, kind, well, word) }
    }
  }
}
