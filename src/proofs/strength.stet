// The lemmas that bound what cutting off a strength can lose.
part of strength

proof fn bring(
  level: Level,
  part: Fraction,
  volume: Volume,
  mixture: Volume,
  to: Factor,
  got: Int,
) {
  spec from = level.factor.units
  spec parts = level.strength.parts
  spec kept = one - 3 * level.strength.wells

  require mixture > 0, level.stands_for(part, level.strength.wells)
  require got * mixture * from <= parts * volume * to.units < (got + 1) * mixture * from

  claim part.top >= 0 and part.bottom > 0
  claim got * mixture * part.bottom * 1_000_000 <= one * volume * part.top * to.units
  claim kept * volume * part.top * to.units < (got + 1) * mixture * part.bottom * 1_000_000

  prove got * mixture * from * part.bottom * 1_000_000
    <= parts * volume * to.units * part.bottom * 1_000_000
  prove parts * part.bottom * 1_000_000 * volume * to.units
    <= one * part.top * from * volume * to.units
  prove kept * part.top * from * volume * to.units
    <= parts * part.bottom * 1_000_000 * volume * to.units
  prove parts * volume * to.units * part.bottom * 1_000_000
    < (got + 1) * mixture * from * part.bottom * 1_000_000
}

// Whether it's less than 2 parts below what's left of the exact strength after `wells` wells.
spec fn is_cut_from(parts: Int, exact: Fraction, wells: Int) -> Bool {
  exact.bottom > 0
    and exact.top >= 0
    and parts * exact.bottom <= one * exact.top
    and (one - 3 * wells) * exact.top < (parts + 2) * exact.bottom
}

// A strength that passes is large enough for what was just cut off to be a small share of it.
proof fn passing_is_near(strength: Strength, exact: Fraction, wells: Int) {
  spec kept = one - 3 * strength.wells

  require is_cut_from(strength.parts, exact, strength.wells - 1), strength.wells <= wells
  require 100 * strength.parts >= 99 * kept

  claim is_verdict_on(strength, exact, wells)

  prove 99 * kept * exact.bottom <= 100 * one * exact.top
  prove 3 * exact.top >= 2 * exact.bottom
  prove kept * exact.top <= strength.parts * exact.bottom
  prove kept * exact.top <= 101 * percent * exact.bottom
  prove 3 * exact.top <= 4 * exact.bottom
  prove 3 * exact.top * strength.wells <= 4 * exact.bottom * strength.wells
  prove is_near(exact, strength.wells)
}
