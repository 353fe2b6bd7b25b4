import ./helpers

// Takes each well's name with its source's, and returns the order in which they're filled.
fn fill_order(links: [(Str, Str)]) -> Text {
  var recipes = Map<Well, Recipe>()
  for (well, source) in links {
    recipes[helpers.well(well)] = Recipe {
      source: helpers.source(source),
      factor: 2,
      final_volume: 1,
    }
  }

  follow_arrows(recipes).recipes.map(((well, _)) => well.name()).join(" ")
}

test "wells are filled in reading order, however they were given" {
  expect fill_order([("B1", "dye"), ("A10", "dye"), ("A2", "dye")]) == "A2 A10 B1"
}

test "a source is filled first" {
  expect fill_order([("A1", "A2"), ("A2", "A3"), ("A3", "dye"), ("B2", "A2")]) == "A3 A2 A1 B2"
}

test "an arrow needs a source" {
  expect fill_order([("A1", "A2"), ("A2", "A3")]) fails ArrowError.from_empty_well(
    helpers.well("A2"),
    helpers.well("A3"),
  )
}

test "a circle is reported at a well that's in it" {
  expect fill_order([("A1", "A2"), ("A2", "A3"), ("A3", "A2")]) fails ArrowError.circular(
    helpers.well("A2")
  )
}
