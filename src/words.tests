import ./mistake { Mistake }

const here = Place { file: "map", line: 1 }

test "a solution may be diluted" {
  expect read_entry("dye", here) == :solution("dye", 1)
  expect read_entry("virus/2.5", here) == :solution("virus", 2.5)
}

test "each arrow has two spellings, and may have a factor" {
  (plain, drawn, direction) = each(
    (">", "→", Direction.right),
    ("<", "←", Direction.left),
    ("v", "↓", Direction.down),
    ("^", "↑", Direction.up),
  )

  arrow = each(plain, drawn)
  expect read_entry(arrow, here) == :arrow(direction, none)
  expect read_entry("{arrow}10", here) == :arrow(direction, 10)
}

test "a factor is a number from 1 up" {
  expect read_entry(each("dye/", "dye/0.5", "dye/2/2", ">>", ">0", "v2x"), here) fails Mistake {
    ..,
  }
}

test "a name can't look like another cell" {
  expect read_name(each("v", "v2", ">a", "↓", ".", "a/b", "a\u{1b}"), here) fails Mistake { .. }
}

// The printed tables leave out a mark of direction, so this would pass for the well A1.
test "a name can't have a character that's lost in print" {
  expect read_name("A{each("\u{200e}", "\u{202e}", "\u{0}")}1", here) fails Mistake { .. }
}

test "a cell can refer to any name" (word: Text) {
  name = read_name(word, here) catch _ { return }
  expect read_entry(name, here) == :solution(word, 1)
}

test "a unit may have digits after its start" {
  unit = each("µM", "%", "/100mL", "x10^6/mL")
  expect read_unit(unit, here) == unit
}
