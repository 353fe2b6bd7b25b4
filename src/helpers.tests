import unicode
import ./additives { Additive }
import ./amounts { Factor, Volume }
import ./layout { Layout, Recipe, Source, follow_arrows }
import ./wells { Well, parse_well }

pub fn well(name: Str) -> Well { parse_well(name) else panic("{name} isn't a well") }

// Returns the well with this name, or else a starting solution.
pub fn source(name: Str) -> Source {
  if parse_well(name) is some(found) { :well(found) } else { :solution(name) }
}

// Each row has a well, its source, its factor and its final volume. The diluent is water.
// Each level has a well, an additive and its factor, and they're in order of name.
pub fn layout_of(rows: [(Str, Str, Factor, Volume)], levels: [(Str, Str, Factor)] = []) -> Layout {
  var recipes = Map<Well, Recipe>()
  for (name, from, factor, final_volume) in rows {
    recipes[well(name)] = Recipe {
      source: source(from),
      factor,
      final_volume,
      is_blank: from == "water",
    }
  }

  for (place, name, factor) in levels {
    edit recipe = recipes[well(place)]
    in_source = levels.first_where(other => other.0 == recipe.source.name() and other.1 == name)
    recipe.additives.push(Additive { name, factor, source_factor: in_source.map(level => level.2) })
  }

  follow_arrows(recipes)
}

// Returns every character that has this Unicode property.
pub fn chars_with(property: Str) -> List<Char> {
  ranges = unicode.property_ranges(property) else panic("{property} isn't a property")
  var chars = List<Char>()
  for at in 0..ranges.size by 2 {
    for code in ranges[at]..=ranges[at + 1] {
      chars.push(Char.of(u32(code)) else panic("{code} isn't a character"))
    }
  }

  chars
}
