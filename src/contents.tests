import ./helpers

fn transfer(from: Str, to: Str, volume: Volume) -> Transfer {
  Transfer { from: helpers.source(from), to: helpers.well(to), volume }
}

test "what goes out of a well is what the transfers take from it" {
  flows = flows_in_wells([
    transfer("water", "A1", 60),
    transfer("dye", "A1", 40),
    transfer("A1", "A2", 30),
    transfer("A1", "B1", 5),
  ])

  expect flows.map((well, flow) => "{well.name()} +{flow.received} -{flow.given}")
    == ["A1 +100 -35", "A2 +30 -0", "B1 +5 -0"]
}
