// Reads one word of a map: a cell of a grid, or a setting's volume, factor, name, concentration or
// unit.
import unicode
import ./amounts { Factor, Volume, parse_factor, parse_volume }
import ./concentration { Concentration, parse_concentration }
import ./mistake { Place }
import ./wells { Direction }

pub const empty_cell = "."

// A cell of a samples grid. An arrow with no factor takes the one that `dilution` sets.
pub type Entry = solution(name: Text, factor: Factor) | arrow(Direction, factor: Factor?)

// What follows the arrow that a word begins with, if that points in this direction.
spec fn after_arrow(word: Str, direction: Direction) -> [u8]? {
  match direction {
    :right => word.strip_prefix(">") else word.strip_prefix("→")
    :left => word.strip_prefix("<") else word.strip_prefix("←")
    :up => word.strip_prefix("^") else word.strip_prefix("↑")
    :down if word == "v" or word.size > 1 and word[0] == 'v' and word[1] is '0'..='9' => word[1..]
    :down => word.strip_prefix("↓")
  }
}

// Whether a word is this factor, and couldn't be whole thousands with a point between them.
spec fn spells_factor(word: [u8], factor: Factor) -> Bool {
  parse_factor(word) == factor and not word.ends_with(".000")
}

// Whether a word is a way to write this entry.
pub spec fn spells(word: Str, entry: Entry) -> Bool {
  match entry {
    :arrow(direction, factor) => after_arrow(word, direction) is some(rest)
      and if factor is some(own) { spells_factor(rest, own) } else { rest.size == 0 }
    :solution(name, factor) => (every direction: Direction { after_arrow(word, direction) is none })
      and if word.find('/') is some(slash) {
        name == word[..slash] and spells_factor(word[slash + 1..], factor)
      } else {
        name == word and factor == 1
      }
  }
}

// Reads a word such as "dye", "dye/10", ">" or "v2.5".
pub fn read_entry(word: Str, place: Place) -> Entry {
  claim if succeeds { spells(word, result) }
  claim if fails {
    every entry: Entry { not spells(word, entry) }
  }

  if split_arrow(word) is some((direction, rest)) {
    return :arrow(direction, if rest.is_empty() { none } else { read_factor(rest, place) })
  }

  (name, factor) = word.cut('/')
  :solution(name, if factor is some(text) { read_factor(text, place) } else { 1 })
}

pub fn read_factor(word: Str, place: Place) -> Factor {
  factor = parse_factor(word) else fail place.mistake(
    "'{word}' isn't a dilution factor: expected 1 or more, with at most 6 decimal places"
  )

  check_not_thousands(word, place)
  factor
}

pub fn read_concentration(word: Str, place: Place) -> Concentration {
  concentration = parse_concentration(word)
    else fail place.mistake("'{word}' isn't a concentration, such as 100, 0.5 or 2e6")
  check_not_thousands(word, place)
  concentration
}

// Many people write a thousand as 1.000.
fn check_not_thousands(number: Str, place: Place) {
  if number.strip_suffix(".000") is some(whole) {
    fail place.mistake("'{number}' could mean two numbers: write {whole} or {whole}000")
  }
}

pub fn read_volume(word: Str, place: Place) -> Volume {
  parse_volume(word) else fail place.mistake(
    "'{word}' isn't a volume: expected a number of microliters, with at most 3 decimal places"
  )
}

// Refuses a name that a cell couldn't refer to, or that the plan couldn't print.
pub fn read_name(word: Str, place: Place) -> Text {
  if split_arrow(word) is not none or word == empty_cell or word.has('/') {
    fail place.mistake("'{word}' can't be a name, since it means something else in a grid")
  }

  check_visible(word, "a name", place)
  word
}

// Refuses what may be the rest of the number before it, as in "1 500/mL".
pub fn read_unit(word: Str, place: Place) -> Text {
  if word.get(0) is some('0'..='9') {
    fail place.mistake(
      "'{word}' can't be a unit, since it begins with a digit "
        + "(write the number as one word, such as 1500 or 2e6)"
    )
  }

  check_visible(word, "a unit", place)
  word
}

// People tell the plan's words apart by sight, so "A1" with a zero-width space would be a well.
fn check_visible(word: Str, what: Str, place: Place) {
  if word.char_list().any(char => char.is_unsafe_to_print() or unicode.is_default_ignorable(char)) {
    fail place.mistake("{what} can't have a control character or an invisible one")
  }
}

// Returns the arrow that a word begins with, and the rest of the word.
fn split_arrow(word: Str) -> (Direction, Str)? {
  claim every direction: Direction {
    after_arrow(word, direction)
      == if result is some((found, rest)) and found == direction { some(rest.bytes) } else { none }
  }

  first = try word.char_list().first()
  rest = word[first.utf8_size()..]
  match first {
    '>' | '→' => (:right, rest)
    '<' | '←' => (:left, rest)
    '^' | '↑' => (:up, rest)
    '↓' => (:down, rest)
    'v' if rest.is_empty() or rest[0].is_digit() => (:down, rest)  // "virus" is a name.
    else => none
  }
}
