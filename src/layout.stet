// What each well is made from, in an order in which the wells can be filled.
import ./amounts { Factor, Volume }
import ./wells { Well }

pub type Source = solution(Text) | well(Well)

pub data Recipe { source: Source, factor: Factor, final_volume: Volume }

// Each well appears once, and after the well that it's diluted from.
pub type Layout { pub readonly recipes: List<(Well, Recipe)> }

pub type ArrowError = from_empty_well(well: Well, source: Well) | circular(well: Well)

pub fn Source.name(self) -> Text {
  match self {
    :solution(name) => name
    :well(well) => well.name()
  }
}

// Puts the wells in reading order, except that a well's source is moved ahead of it.
pub fn follow_arrows(recipes: Map<Well, Recipe>) -> Layout {
  var ordered = List<(Well, Recipe)>(), placed = Set<Well>()
  for start in recipes.keys().sorted() {
    for _, well in reverse unplaced_chain(recipes, placed, start) {
      ordered.push((well, recipes.get(well) else panic("a chain has only wells with recipes")))
      placed.add(well)
    }
  }

  Layout { recipes: ordered }
}

// Returns `start`, its source, that well's source and so on, as far as a starting solution or a
// well that's already placed.
fn unplaced_chain(recipes: Map<Well, Recipe>, placed: Set<Well>, start: Well) -> List<Well> {
  var chain = List<Well>(), seen = Set<Well>(), well = start
  while not placed.has(well) {
    if not seen.add(well) { fail ArrowError.circular(well) }
    chain.push(well)
    recipe = recipes.get(well) else panic("a chain has only wells with recipes")
    :well(source) = recipe.source else break
    if not recipes.has(source) { fail ArrowError.from_empty_well(well, source) }
    well = source
  }

  chain
}
