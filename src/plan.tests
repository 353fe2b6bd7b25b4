import ./helpers { layout_of }
import ./steps { steps_in }

const roomy = Limits { capacity: 1000, minimum: 1 }

fn step_texts(plan: Plan) -> List<Text> {
  steps_in(plan).map(step => "{step.from.name()} {step.to.name()} {step.volume}")
}

test "the diluent goes first, and then the samples, from the start of each series" {
  layout = layout_of([("A1", "A2", 2, 100), ("A2", "A3", 2, 100), ("A3", "dye", 1, 100)])
  expect step_texts(make_plan(layout, roomy, "water"))
    == ["water A2 75", "water A1 50", "dye A3 175", "A3 A2 75", "A2 A1 50"]
}

test "a blank is filled before the tip touches a sample" {
  layout = layout_of([("A1", "dye", 2, 100), ("A2", "water", 1, 100)])
  expect step_texts(make_plan(layout, roomy, "water"))
    == ["water A1 50", "water A2 100", "dye A1 50"]
}

test "a total counts only what's taken from a starting solution" {
  layout = layout_of([
    ("A1", "dye", 2, 100),
    ("A2", "A1", 2, 100),
    ("B1", "dye", 1, 10),
    ("B2", "water", 1, 7),
  ])

  expect make_plan(layout, roomy, "water").totals
    == Map.of_pairs<Text, Total>([("water", 132), ("dye", 85)])
}

test "a total may be more than any one volume" {
  most = Int.max_value()
  layout = layout_of([("A1", "dye", 1, most), ("A2", "dye", 1, most)])
  plan = make_plan(layout, Limits { capacity: most, minimum: 1 }, "water")
  expect plan.totals.get("dye") == i128(most) * 2
  expect not plan.totals.has("water")
}

test "top-ups go between the diluent and the samples, by code point and then in order of filling" {
  names: [Str] = ["Z", "a", "\u{ff41}", "\u{1d44e}"]
  layout = layout_of(
    [("A1", "A2", 2, 100), ("A2", "dye", 2, 150)],
    names.map(name => ("A2", name, amounts.Factor(10)))
      + names.map(name => ("A1", name, amounts.Factor(10))),
  )

  expect step_texts(make_plan(layout, roomy, "water"))
    == ["water A2 20", "water A1 30"]
      + names.flat_map(name => ["{name} A2 20", "{name} A1 5"])
      + ["dye A2 100", "A2 A1 50"]
}

test "a top-up that's left out is no step" {
  layout = layout_of(
    [("A1", "water", 1, 50), ("A2", "A1", 2, 100)],
    [("A1", "cells", 1), ("A2", "cells", 2)],
  )
  expect step_texts(make_plan(layout, roomy, "water"))
    == ["water A2 50", "cells A1 100", "A1 A2 50"]
}

test "a total counts a solution's top-ups with its samples" {
  layout = layout_of([("A1", "dye", 2, 100), ("A2", "cells", 1, 10)], [("A1", "cells", 4)])
  expect make_plan(layout, roomy, "water").totals.get("cells") == 35
}

test "a transfer's steps come together in its place, and change no total" {
  layout = layout_of(
    [("A1", "dye", 2, 150), ("A2", "A1", 2, 100)],
    [("A1", "cells", 5), ("A2", "cells", 4)],
  )

  plan = make_plan(layout, Limits { ..roomy, maximum: 40 }, "water")
  expect step_texts(plan).join(", ")
    == "water A1 40, water A1 20, water A2 35, cells A1 40, cells A2 15, "
      + "dye A1 40, dye A1 40, dye A1 20, A1 A2 40, A1 A2 10"
  expect plan.totals == make_plan(layout, roomy, "water").totals
}

test "splitting may add 5,000,000 steps to the diluent, top-ups and samples, and no more" {
  // A1's sample, top-up and diluent add 1,249,999, 999,999 and 2,749,999, and A2 has the last 3.
  limits = Limits { capacity: 50_000_000, minimum: 1, maximum: 10 }
  (full, levels): ((Str, Str, amounts.Factor, Volume), [(Str, Str, amounts.Factor)]) =
    (("A1", "dye", 4, 50_000_000), [("A1", "cells", 5)])
  expect make_plan(layout_of([full, ("A2", "dye", 1, 40)], levels), limits, "water").transfers.size
    == 4
  expect make_plan(
    layout_of([full, ("A2", "dye", 1, 41)], levels),
    limits,
    "water",
  ) fails :too_many_steps
}

test "steps too many to add up are refused" {
  most = Int.max_value()
  layout = layout_of([("A1", "dye", 1, most), ("A2", "dye", 1, most), ("A3", "dye", 1, 5)])
  limits = Limits { capacity: most, minimum: 1, maximum: 1 }
  expect make_plan(layout, limits, "water") fails :too_many_steps
}

test "too many steps is the last reason to refuse a plan" {
  // Each step of the series is 1% too weak.
  layout = layout_of([("A1", "water", 1, 6_000_000), ("B1", "dye", 3, 67), ("B2", "B1", 3, 100)])
  limits = Limits { capacity: 6_000_000, minimum: 1, maximum: 1 }
  expect make_plan(layout, limits, "water") fails :drifted(_, "dye")
  expect make_plan(layout, Limits { ..limits, capacity: 100 }, "water") fails :faulty_well(
    _,
    :overflow(_),
  )
}
