import ./layout { Source }
import ./wells { Well, parse_well }

pub fn well(name: Str) -> Well { parse_well(name) else panic("{name} isn't a well") }

// Returns the well with this name, or else a starting solution.
pub fn source(name: Str) -> Source {
  if parse_well(name) is some(found) { :well(found) } else { :solution(name) }
}
