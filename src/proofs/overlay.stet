// The terms that only the proof of merging the grids uses.
part of overlay

// Whether these cells are all that was typed in the grids of one kind, and nothing else.
spec fn is_merge_of(cells: Map<Well, Cell>, grids: [Grid], kind: GridKind) -> Bool {
  every well: Well {
    every word: Text {
      has_word(cells, well, word) == is_typed(grids, kind, well, word)
    }
  }
}

spec fn has_word(cells: Map<Well, Cell>, well: Well, word: Str) -> Bool {
  cells.get(well) is some(cell) and cell.word == word
}

spec fn blocks_have(blocks: [Block], well: Well, word: Str) -> Bool {
  any block in blocks {
    block.cell.word == word and covers(block.rows, well.row) and covers(block.columns, well.column)
  }
}

// A well that's covered was empty and now has the cell, and any other is as it was.
spec fn is_updated(
  now: Map<Well, Cell>,
  was: Map<Well, Cell>,
  well: Well,
  cell: Cell,
  is_covered: Bool,
) -> Bool {
  if is_covered {
    not was.has(well) and now.get(well) == cell
  } else {
    now.get(well) == was.get(well)
  }
}
