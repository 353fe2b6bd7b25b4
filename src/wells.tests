test "rows carry on past Z" {
  expect [1, 26, 27, 32, 702, 703].map(row => row_name(Ordinal(row)))
    == ["A", "Z", "AA", "AF", "ZZ", "AAA"]
}

test "a well's name reads back" (well: Well) { expect parse_well(well.name()) == well }

test "other words aren't wells" {
  expect parse_well(each("", "A", "1", "A0", "a1", "A1x", "É1", "AAAAAAAAAAAAAAAAAAAA1")) is none
}

test "a plate ends at its last row and its last column" {
  plate = Plate { rows: 2, columns: 3 }
  expect plate.has(Well { row: 2, column: 3 })
  expect not plate.has(each(Well { row: 3, column: 1 }, Well { row: 1, column: 4 }))
}

test "an arrow points the way that the liquid moves" {
  plate = Plate { rows: 3, columns: 3 }
  middle = Well { row: 2, column: 2 }
  expect plate.behind(middle, :right) == parse_well("B1")
  expect plate.behind(middle, :left) == parse_well("B3")
  expect plate.behind(middle, :down) == parse_well("A2")
  expect plate.behind(middle, :up) == parse_well("C2")
}

test "no arrow comes from off the plate" {
  plate = Plate { rows: 1, columns: 1 }
  expect plate.behind(Well { row: 1, column: 1 }, each(Direction.all)) is none
}
