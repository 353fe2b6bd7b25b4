// What each well is made from, in an order in which the wells can be filled.
import ./additives { Additive }
import ./amounts { Factor, Volume }
import ./wells { Well }

pub type Source = solution(Text) | well(Well)

// A blank's source is the diluent, so it gets no sample. The additives are in order of name.
pub data Recipe {
  source: Source,
  factor: Factor,
  final_volume: Volume,
  is_blank: Bool = false,
  additives: List<Additive> = [],
}

pub type Layout { pub readonly recipes: List<(Well, Recipe)> }
  claim is_in_order(@recipes)

// Each well appears once, and after the well that it's diluted from.
pub spec fn is_in_order(recipes: [(Well, Recipe)]) -> Bool {
  every at, (well, recipe) in recipes {
    not lists(recipes[..at], well)
      and if recipe.source is :well(source) { lists(recipes[..at], source) }
  }
}

pub spec fn lists(recipes: [(Well, Recipe)], well: Well) -> Bool {
  any entry in recipes { entry.0 == well }
}

// Whether a recipe can be made with this diluent, and each of its liquids has only one role.
pub spec fn suits(recipe: Recipe, diluent: Str) -> Bool {
  recipe.is_blank == (recipe.source == :solution(diluent))
    and every at, additive in recipe.additives {
      additive.name != diluent
        and recipe.source != :solution(additive.name)
        and every earlier in recipe.additives[..at] { earlier.name < additive.name }
    }
}

pub type ArrowError = from_empty_well(well: Well, source: Well) | circular(well: Well)

spec fn draws_from(recipes: Map<Well, Recipe>, well: Well, source: Well) -> Bool {
  recipes.get(well) is some(recipe) and recipe.source == :well(source)
}

// Whether each of these wells draws from one of them, so that none leads back to a solution.
spec fn is_closed(recipes: Map<Well, Recipe>, wells: [Well]) -> Bool {
  every well in wells {
    any source in wells { draws_from(recipes, well, source) }
  }
}

spec fn is_true_of(error: ArrowError, recipes: Map<Well, Recipe>) -> Bool {
  match error {
    :from_empty_well(well, source) => draws_from(recipes, well, source) and not recipes.has(source)
    :circular(well) => any wells: List<Well> { wells.has(well) and is_closed(recipes, wells) }
  }
}

pub fn Source.name(self) -> Text {
  match self {
    :solution(name) => name
    :well(well) => well.name()
  }
}

// The solution that a well's arrows lead back to.
pub spec fn series_start(recipes: [(Well, Recipe)], well: Well) -> Text? {
  (last, recipe) = try recipes.last()
  earlier = recipes[..recipes.size - 1]
  if last != well { return series_start(earlier, well) }
  match recipe.source {
    :solution(name) => name
    :well(source) => series_start(earlier, source)
  }
}

pub fn Layout.series_starts(self) -> Map<Well, Text> {
  claim every well: Well { result.get(well) == series_start(@recipes, well) }

  var starts = Map<Well, Text>()
  for (well, recipe) in @recipes {
    starts[well] = match recipe.source {
      :solution(name) => name
      :well(source) => starts[source]
    }
  }

  starts
}

// Puts the wells in reading order, except that a well's source is moved ahead of it.
pub fn follow_arrows(recipes: Map<Well, Recipe>) -> Layout {
  // No well is lost, added or changed.
  claim if succeeds {
    every well, _ in recipes { lists(result.recipes, well) }
  }

  claim if succeeds {
    every (well, recipe) in result.recipes { recipes.get(well) == recipe }
  }

  // It only fails at a well that really has no solution to start from.
  claim if fails error { is_true_of(error, recipes) }

  var ordered = List<(Well, Recipe)>(), placed = Set<Well>()
  starts = recipes.keys().sorted()
  for done, start in starts {
    invariant is_in_order(ordered)
    invariant every (well, recipe) in ordered { recipes.get(well) == recipe }
    invariant every well in starts[..done] { placed.has(well) }

    chain = unplaced_chain(recipes, placed, start)
    spec before = placed
    for at, well in reverse chain {
      invariant is_in_order(ordered)
      invariant every other: Well { placed.has(other) == lists(ordered, other) }
      invariant every other: Well {
        placed.has(other) == (before.has(other) or chain[at..].has(other))
      }

      ordered.push((well, recipes.get(well) else panic("a chain has only wells with recipes")))
      placed.add(well)
    }
  }

  Layout { recipes: ordered }
}

// Returns `start`, its source, that well's source and so on, as far as a starting solution or a
// well that's already placed.
fn unplaced_chain(recipes: Map<Well, Recipe>, placed: Set<Well>, start: Well) -> List<Well> {
  claim if succeeds { placed.has(start) or result.has(start) }
  claim if succeeds {
    every at, well in result { not placed.has(well) and not result[at + 1..].has(well) }
  }

  claim if succeeds {
    every at, well in result {
      if recipes.get(well) is some(recipe) and recipe.source is :well(source) {
        if at + 1 < result.size { source == result[at + 1] } else { placed.has(source) }
      }
    }
  }

  claim if fails error { is_true_of(error, recipes) }

  var chain = List<Well>(), seen = Set<Well>(), well = start
  while not placed.has(well) {
    invariant if chain.is_empty() { well == start } else { chain[0] == start }
    invariant every other: Well { seen.has(other) == chain.has(other) }
    invariant every at, other in chain {
      recipes.get(other) is some(recipe)
        and recipe.source == :well(if at + 1 < chain.size { chain[at + 1] } else { well })
    }

    if not seen.add(well) { fail ArrowError.circular(well) }
    chain.push(well)
    recipe = recipes.get(well) else panic("a chain has only wells with recipes")
    :well(source) = recipe.source else break
    if not recipes.has(source) { fail ArrowError.from_empty_well(well, source) }
    well = source
  }

  chain
}
