// The lemmas that bound what cutting off a strength can lose.
part of strength

// Whether it's less than 2 parts below what's left of the exact strength after `wells` wells.
spec fn is_cut_from(parts: Int, exact: Fraction, wells: Int) -> Bool {
  exact.bottom > 0
    and exact.top >= 0
    and parts * exact.bottom <= one * exact.top
    and (one - 3 * wells) * exact.top < (parts + 2) * exact.bottom
}

// The source's factor, `from`, cancels out of what its sample brings.
proof fn factor_cancels(
  got: Int,
  parts: Int,
  kept: Int,
  part: Fraction,
  up: Int,
  down: Int,
  from: Int,
) {
  require from > 0, up >= 0, part.bottom > 0
  require got * down * from <= parts * up < (got + 1) * down * from
  require kept * part.top * from <= parts * part.bottom <= one * part.top * from
  claim got * down * part.bottom <= one * part.top * up
  claim kept * part.top * up < (got + 1) * down * part.bottom

  // Multiplied out, the two requirements have the same middle.
  prove got * down * from * part.bottom
    <= parts * up * part.bottom
    < (got + 1) * down * from * part.bottom
}

// The sample and the top-up each lose less than a part.
proof fn topping_up_cuts_little(
  in_source: AdditiveStrength,
  sample: Volume,
  top_up: Volume,
  mixture: Volume,
  factor: Factor,
  carried: Int,
  added: Int,
) {
  spec wells = in_source.strength.wells

  require mixture > 0
  require is_brought(carried, in_source.strength.parts, sample, mixture, in_source.factor, factor)
  require is_brought(added, one, top_up, mixture, 1, factor)

  claim every part: Fraction {
    if in_source.stands_for(part, wells) {
      is_cut_from(
        carried + added,
        times(mixed(part, sample, top_up, mixture), factor.units, 1_000_000),
        wells,
      )
    }
  } by {
    factor_cancels(
      carried,
      in_source.strength.parts,
      one - 3 * wells,
      times(part, 1, 1_000_000),
      sample * factor.units,
      mixture,
      in_source.factor.units,
    )
  }
}

// A strength that passes is large enough for what was just cut off to be a small share of it.
proof fn passing_is_near(strength: Strength, exact: Fraction, wells: Int) {
  spec kept = one - 3 * strength.wells

  require is_cut_from(strength.parts, exact, strength.wells - 1), strength.wells <= wells
  require 100 * strength.parts >= 99 * kept

  claim is_verdict_on(strength, exact, wells)

  prove 3 * exact.top >= 2 * exact.bottom
  prove kept * exact.top <= strength.parts * exact.bottom
  prove kept * exact.top <= 101 * percent * exact.bottom
  prove 3 * exact.top * strength.wells <= 4 * exact.bottom * strength.wells
}
