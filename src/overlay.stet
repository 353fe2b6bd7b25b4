// Lays the grids over each other, and checks them against the settings.
import ./amounts { Factor }
import ./cells { empty_cell, read_entry, read_volume }
import ./concentration { Sample }
import ./document { Document, Grid, GridKind, Span }
import ./doses { Limits }
import ./layout { Layout, Recipe, Source, follow_arrows }
import ./mistake { Mistake, Place }
import ./wells { Plate, Well, parse_well, row_name }

pub data Experiment { layout: Layout, limits: Limits, diluent: Text, solutions: Map<Text, Sample> }

data Cell { word: Text, place: Place }

pub fn combine(maps: Document) -> Experiment {
  plate = maps.plate else fail missing("plate 8x12")
  capacity = maps.capacity else fail missing("capacity 200")
  minimum = maps.minimum else fail missing("minimum 0.5")
  diluent = maps.diluent else fail missing("diluent water")
  check_names(maps.names, plate)

  samples = merge_grids(maps.grids, :samples, plate)
  volumes = merge_grids(maps.grids, :volumes, plate)
  check_same_wells(samples, volumes)

  var recipes = Map<Well, Recipe>()
  for well, cell in samples {
    (source, factor) = resolve(cell, well, plate, maps)
    volume = volumes.get(well) else panic("each sample has a volume")
    recipes[well] = Recipe { source, factor, final_volume: read_volume(volume.word, volume.place) }
  }

  layout = follow_arrows(recipes) catch error {
    (well, problem) = match error {
      :from_empty_well(at, source) => (at, "comes from {source.name()}, which has no sample")
      :circular(at) => (at, "is in a circle of arrows, with no solution to start from")
    }

    cell = samples.get(well) else panic("an arrow is in a samples grid")
    fail cell.place.mistake("the arrow in {well.name()} {problem}")
  }

  Experiment { layout, limits: Limits { capacity, minimum }, diluent, solutions: maps.solutions }
}

fn missing(example: Str) -> Mistake {
  Mistake { place: none, message: "a setting is missing: add a line such as '{example}'" }
}

// A transfer "from B12" must not be able to mean both a well and a bottle.
fn check_names(names: Map<Text, Place>, plate: Plate) {
  for name, place in names {
    if parse_well(name.upper_ascii()) is some(well) and plate.has(well) {
      fail place.mistake("'{name}' can't be a name, since it's a well on this plate")
    }
  }
}

// Collects the cells that aren't empty from all the grids of one kind.
fn merge_grids(grids: [Grid], kind: GridKind, plate: Plate) -> Map<Well, Cell> {
  var merged = Map<Well, Cell>()
  for grid in grids {
    if grid.kind != kind { continue }
    check_on_plate(grid, plate)
    for row in grid.rows {
      for at, word in row.cells {
        if word == empty_cell { continue }
        add_block(edit merged, row.label, grid.columns[at], Cell { word, place: row.place })
      }
    }
  }

  merged
}

// Copies a cell to each well that its labels cover.
fn add_block(edit merged: Map<Well, Cell>, rows: Span, columns: Span, cell: Cell) {
  for row in rows.first..=rows.last {
    for column in columns.first..=columns.last {
      well = Well { row, column }
      if merged.get(well) is some(earlier) {
        fail cell.place.mistake("{well.name()} was already given at {earlier.place.text()}")
      }

      merged[well] = cell
    }
  }
}

fn check_on_plate(grid: Grid, plate: Plate) {
  if grid.columns.any(column => column.last > plate.columns) {
    fail grid.place.mistake("the plate's last column is {plate.columns}")
  }

  if grid.rows.first_where(row => row.label.last > plate.rows) is some(row) {
    fail row.place.mistake("the plate's last row is {row_name(plate.rows)}")
  }
}

fn check_same_wells(samples: Map<Well, Cell>, volumes: Map<Well, Cell>) {
  if samples.is_empty() {
    fail Mistake { place: none, message: "no well has a sample" }
  }

  for well, cell in samples {
    if not volumes.has(well) {
      fail cell.place.mistake("{well.name()} has a sample but no volume")
    }
  }

  for well, cell in volumes {
    if not samples.has(well) {
      fail cell.place.mistake("{well.name()} has a volume but no sample")
    }
  }
}

// Works out what a cell of a samples grid is made from, and by what factor.
fn resolve(cell: Cell, well: Well, plate: Plate, maps: Document) -> (Source, Factor) {
  match read_entry(cell.word, cell.place) {
    :solution(name, factor) => {
      if not maps.names.has(name) {
        fail cell.place.mistake("{well.name()} has '{name}', which no 'solution' line names")
      }

      if name == maps.diluent and factor > 1 {
        fail cell.place.mistake("{well.name()} dilutes '{name}', which is the diluent")
      }

      (:solution(name), factor)
    }
    :arrow(direction, own_factor) => {
      source = plate.behind(well, direction)
        else fail cell.place.mistake("the arrow in {well.name()} comes from off the plate")
      factor = own_factor
        else maps.dilution
        else fail cell.place.mistake(
          "the arrow in {well.name()} needs a factor, as in '{cell.word}2', or a 'dilution' line"
        )

      (:well(source), factor)
    }
  }
}
