// These tests type random maps, run the real main on them, and check what it prints against the
// model and on a simulated plate.
import server/scenarios { CommandResult, run_command, write_file }
import ./command { with_tool }
import ./model { expected_refusal, tenths }
import ./random_maps { Block, Cell, Drawing, Rounding, Setup, Tip, draw, draw_series }
import ./simulated_plate { check_plan }

// Runs the command on a map, and checks its plan or its refusal.
fn check_command(map: Drawing) {
  files = map.typed()
  write_file("one", files[0])
  write_file("two", files[1])
  ran = run_command("one two")
  expect run_command("", input: files[1] + files[0]) == ran
  if expected_refusal(map) is some(reason) {
    expect ran == CommandResult { exit_code: 1, stderr: reason }
  } else {
    expect ran == CommandResult { stdout: ran.stdout }
    check_plan(ran.stdout, map)
  }
}

// Most large maps are refused. So each refused one is tried again on the roomiest instrument and
// with no well left empty, which nearly always gives a plan.
fn made_easier(map: Drawing) -> Drawing {
  var easier = Drawing { ..map, setup: Setup { ..map.setup, instrument: :roomy } }
  for _, edit cell in easier.cells {
    if cell.amount is :nothing { cell.amount = :odd }
  }

  easier
}

fn without_additives(map: Drawing) -> Drawing {
  var plain = copy map
  for _, edit cell in plain.cells { cell.levels = [none; 3] }
  plain
}

// Additives seldom fit beside a sample that fills most of its well.
fn with_room(map: Drawing) -> Drawing {
  var roomy = made_easier(map)
  for spot, edit cell in roomy.cells {
    if tenths(map, spot) < 20 { cell.dilution = :tenfold }
    for edit level in cell.levels {
      if level is some(:whole) { level = :tenth }
    }
  }

  roomy
}

test "a map with no additives is made, or refused, as the model says" (
  setup: Setup,
  first: Block,
  more: List<Block>,
) with scenarios {
  map = without_additives(draw(setup, first, more))
  with_tool(() => {
    check_command(map)
    if expected_refusal(map) is not none { check_command(made_easier(map)) }
  })
}

test "a map with additives is made, or refused, as the model says" (
  setup: Setup,
  first: Block,
  more: List<Block>,
) with scenarios {
  map = draw(setup, first, more)
  with_tool(() => {
    check_command(map)
    if expected_refusal(map) is not none { check_command(with_room(map)) }
  })
}

test "a map with a maximum is split, or refused, as the model says" (
  setup: Setup,
  tip: Tip,
  first: Block,
  more: List<Block>,
) with scenarios {
  map = Drawing { ..draw(setup, first, more), tip }
  with_tool(() => {
    check_command(map)
    check_command(without_additives(map))

    // This keeps the instrument, whose minimum may get in the way of a full tip.
    if expected_refusal(map) is not none { check_command(Drawing { ..with_room(map), setup }) }
  })
}

// Rounding adds up along a series of small volumes. Only its first well is given levels, so that
// the arrows carry in much of each additive.
fn long_series(setup: Setup, first: Cell, more: [Cell]) -> Drawing {
  var map = made_easier(draw_series(setup, [first] + more.first_items(2)))
  map.setup.instrument = :fine
  for _, edit cell in map.cells { cell.levels = [none; 3] }
  map.cells[(0, 0)] = with_room(draw_series(setup, [first])).cells[(0, 0)]
  map
}

test "a long series of small volumes is made, or refused, as the model says" (
  setup: Setup,
  first: Cell,
  more: List<Cell>,
) with scenarios {
  map = long_series(setup, first, more)
  with_tool(() => {
    check_command(map)
    check_command(without_additives(map))
  })
}

test "additives that are diluted along with the sample are made, or refused, as the model says" (
  setup: Setup,
  rounding: Rounding,
  first: Cell,
  more: List<Cell>,
) with scenarios {
  var map = Drawing { ..long_series(setup, first, more), setup, rounding }
  map.cells.retain((spot, _) => spot.0 == 0)
  with_tool(() => check_command(map))
}

test "splitting leaves the other two tables as they are" (
  setup: Setup,
  tip: Tip,
  first: Block,
  more: List<Block>,
) with scenarios {
  whole = with_room(draw(setup, first, more))
  with_tool(() => {
    before = run_command("", input: whole.typed().join(""))
    after = run_command("", input: Drawing { ..whole, tip }.typed().join(""))
    expect after.exit_code == before.exit_code
    expect after.stdout.cut_text("\nWells\n").1 == before.stdout.cut_text("\nWells\n").1
  })
}
