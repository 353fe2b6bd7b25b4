import ./concentration { parse_concentration }
import ./helpers { layout_of }
import ./limits { Limits }
import ./plan { make_plan }

fn transfer(from: Str, to: Str, volume: Volume) -> Transfer {
  Transfer { from: helpers.source(from), to: helpers.well(to), volume }
}

test "what goes out of a well is what the transfers take from it" {
  flows = flows_in_wells([
    transfer("water", "A1", 60),
    transfer("dye", "A1", 40),
    transfer("A1", "A2", 30),
    transfer("A1", "B1", 5),
  ])

  expect flows.map((well, flow) => "{well.name()} +{flow.received} -{flow.given}")
    == ["A1 +100 -35", "A2 +30 -0", "B1 +5 -0"]
}

test "a sample is carried along a series, and a blank stays blank" {
  concentration = parse_concentration("100") else panic("it's a number")
  solutions =
    Map.of_pairs<Text, Sample>([("dye", Sample { solution: "dye", concentration, unit: "uM" })])
  layout = layout_of([
    ("A1", "dye", 2, 67),
    ("A2", "A1", 3, 100),
    ("B1", "water", 1, 50),
    ("B2", "B1", 2, 100),
  ])

  plan = make_plan(layout, Limits { capacity: 100, minimum: 1 }, "water")
  samples = samples_in_wells(plan, flows_in_wells(plan.transfers), solutions)
  expect samples.map((well, sample) => "{well.name()} {sample.concentration.text()} {sample.unit}")
    == ["A1 50 uM", "A2 16.5 uM"]
}

test "an additive comes from its top-up, from its arrow, or from both" {
  concentration = parse_concentration("2000") else panic("it's a number")
  cells = Sample { solution: "cells", concentration, unit: "/uL" }
  layout = layout_of(
    [("A1", "water", 1, 100), ("A2", "A1", 2, 100), ("A3", "A2", 2, 120), ("A4", "A3", 2, 160)],
    [("A2", "cells", 2), ("A3", "cells", 4), ("A4", "cells", 3)],
  )

  transfers = make_plan(layout, Limits { capacity: 200, minimum: 1 }, "water").transfers
  solutions = Map.of_pairs<Text, Sample>([("cells", cells)])
  additives = additives_in_wells(layout, transfers, flows_in_wells(transfers), solutions)

  // A4's top-up is rounded from 33 1/3 to 33.
  expect additives.map((well, held) => "{well.name()} {held["cells"].text()}")
    == ["A2 1000", "A3 500", "A4 662.5"]
}
