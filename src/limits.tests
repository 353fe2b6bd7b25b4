// Returns the steps, or none if the volume can't be split.
fn steps_for(volume: Volume, minimum: Minimum, maximum: Maximum?) -> List<Volume>? {
  limits = Limits { capacity: volume, minimum, maximum }
  if volume >= minimum and limits.can_split(volume) { limits.split(volume) } else { none }
}

test "the tip is filled each time, and the rest comes last" {
  expect steps_for(175, 1, 50) == [50, 50, 50, 25]
  expect steps_for(100, 1, 50) == [50, 50]
  expect steps_for(51, 1, 50) == [50, 1]
}

test "a transfer that fits in the tip is one step" {
  expect steps_for(50, 1, each<Maximum?>(50, 1000, none)) == [50]
}

test "earlier steps give up just enough for the last to reach the minimum" {
  expect steps_for(101, 10, 50) == [50, 41, 10]
  expect steps_for(165, 40, 50) == [45, 40, 40, 40]
  expect steps_for(60, 30, 50) == [30, 30]
}

test "some volumes have no steps within both limits" {
  expect steps_for(each<Volume>(51, 59), 30, 50) is none
  expect steps_for(101, 50, 50) is none
  expect steps_for(each<Volume>(50, 98, 100), 50, 49) is none
}

test "the largest volume can be split" {
  most = Int.max_value()
  expect steps_for(most, 2, most - 1) == [most - 2, 2]
  expect steps_for(most, most - 1, most - 1) is none
}

// Tries every size for every step, the largest first, and keeps the first of the shortest ways.
fn search(volume: Volume, minimum: Minimum, maximum: Maximum) -> List<Volume>? {
  if volume == 0 { return List<Volume>() }
  var ways = List<List<Volume>>()
  for first in reverse minimum..min(maximum, volume) + 1 {
    rest = search(volume - first, minimum, maximum) else continue
    ways.push([Volume(first)] + rest)
  }

  ways.min_by(way => way.size)
}

test "the steps are the ones that a search of all the ways finds" {
  (volume, minimum, maximum) = (each(1..=13), each(1..=5), each(1..=7))
  expect steps_for(volume, minimum, maximum) == search(volume, minimum, maximum)
}
