// A strength is the concentration that's made over the one that's asked for, so it should be 1.
part proofs/strength

import ./amounts { Factor, Volume }

const one = 1_000_000_000_000_000_000
const percent = one / 100

type Parts = Int where 0 <= it <= 101 * percent

// A strength in parts in 10^18, as exact fractions would grow with every well. It's cut off at each
// of the wells that it has been through, which loses less than 3 parts each time.
pub type Strength { parts: Parts, wells: Size }

pub const full_strength = Strength { parts: one, wells: 0 }

pub spec data Fraction { top: Int, bottom: Int }

pub spec fn times(fraction: Fraction, top: Int, bottom: Int) -> Fraction {
  Fraction { top: fraction.top * top, bottom: fraction.bottom * bottom }
}

// The part of a mixture that's a starting solution, given its part of the sample and its top-up.
pub spec fn mixed(in_sample: Fraction, sample: Int, top_up: Int, mixture: Int) -> Fraction {
  Fraction {
    top: sample * in_sample.top + top_up * in_sample.bottom,
    bottom: mixture * in_sample.bottom,
  }
}

// Whether a strength is more than 1% above or below 1.
pub spec fn is_far(strength: Fraction) -> Bool {
  strength.bottom > 0 and 100 * (strength.top - strength.bottom).abs() > strength.bottom
}

// Whether a strength is within 1% of 1, give or take 4 parts in 10^18 for each of these wells.
pub spec fn is_near(strength: Fraction, wells: Int) -> Bool {
  strength.bottom > 0
    and (strength.top - strength.bottom).abs() * 1_000_000_000_000_000_000
      <= strength.bottom * (10_000_000_000_000_000 + 4 * wells)
}

// Whether it's what cutting off in up to `wells` wells leaves of the exact strength.
pub spec fn Strength.stands_for(self, exact: Fraction, wells: Int) -> Bool {
  @wells <= wells
    and exact.bottom > 0
    and exact.top >= 0
    and (one - 3 * @wells) * exact.top <= @parts * exact.bottom <= one * exact.top
}

// Whether a well's verdict is right: a strength that's near enough, or none for one that's too far.
pub spec fn is_verdict_on(verdict: Strength?, exact: Fraction, wells: Int) -> Bool {
  strength = verdict else return is_far(exact)
  strength.stands_for(exact, wells) and is_near(exact, wells)
}

// Returns the strength of a sample once it's diluted, or none if that's more than 1% off.
pub fn Strength.diluted(self, sample: Volume, mixture: Volume, factor: Factor) -> Strength? {
  require 0 < mixture, sample <= mixture
  claim every exact: Fraction {
    every wells: Int {
      if @stands_for(exact, wells) {
        is_verdict_on(result, times(exact, sample * factor.units, mixture * 1_000_000), wells + 1)
      }
    }
  }

  parts = brought(@parts, sample, mixture, 1, factor)
  prove every exact: Fraction {
    if @stands_for(exact, @wells) {
      is_cut_from(parts, times(exact, sample * factor.units, mixture * 1_000_000), @wells)
    }
  } by {
    // A sample is asked to be the whole of where it comes from, so that factor is 1.
    factor_cancels(
      parts,
      @parts,
      one - 3 * @wells,
      exact,
      sample * factor.units,
      mixture * 1_000_000,
      1,
    )
  }

  judged(parts, @wells)
}

// An additive's strength in a well, and the factor that's asked for there.
pub data AdditiveStrength { strength: Strength, factor: Factor }

pub const no_additive = AdditiveStrength { strength: Strength { parts: 0, wells: 0 }, factor: 1 }

// Whether it's the strength of an additive whose starting solution is this part of the well.
pub spec fn AdditiveStrength.stands_for(self, part: Fraction, wells: Int) -> Bool {
  @strength.stands_for(times(part, @factor.units, 1_000_000), wells)
}

// Returns the strength of an additive in a mixture that has a top-up and a sample at this strength,
// or none if that's more than 1% off.
pub fn AdditiveStrength.topped_up(
  self,
  sample: Volume,
  top_up: Volume,
  mixture: Volume,
  factor: Factor,
) -> Strength? {
  require 0 < mixture, sample <= mixture, top_up <= mixture
  claim every part: Fraction {
    every wells: Int {
      if @stands_for(part, wells) {
        is_verdict_on(
          result,
          times(mixed(part, sample, top_up, mixture), factor.units, 1_000_000),
          wells + 1,
        )
      }
    }
  }

  carried = brought(@strength.parts, sample, mixture, @factor, factor)
  added = brought(one, top_up, mixture, 1, factor)
  proof topping_up_cuts_little(self, sample, top_up, mixture, factor, carried, added)
  judged(carried + added, @strength.wells)
}

// Returns the strength in the well after `earlier` others, or none if it's more than 1% off.
fn judged(parts: i128, earlier: Size) -> Strength? {
  claim every exact: Fraction {
    every wells: Int {
      if is_cut_from(parts, exact, earlier) and earlier < wells {
        is_verdict_on(result, exact, wells)
      }
    }
  }

  // What may have been cut off counts in the well's favor, so that exactly 1% too little passes.
  count = Size(earlier + 1)
  if 100 * parts < 99 * i128(one - 3 * count) or parts > 101 * percent { return none }
  strength = Strength { parts: Parts(parts), wells: count }
  prove every exact: Fraction {
    every wells: Int {
      if is_cut_from(parts, exact, earlier) and earlier < wells {
        is_verdict_on(strength, exact, wells)
      }
    }
  } by {
    passing_is_near(strength, exact, wells)
  }

  strength
}

spec fn is_brought(
  got: Int,
  parts: Int,
  volume: Int,
  mixture: Int,
  from: Factor,
  to: Factor,
) -> Bool {
  got * mixture * from.units <= parts * volume * to.units < (got + 1) * mixture * from.units
}

// Returns the parts that a volume brings to a mixture, rounded down. `from` is the factor that's
// asked for where the volume comes from, and `to` is the mixture's.
fn brought(parts: Parts, volume: Volume, mixture: Volume, from: Factor, to: Factor) -> i128 {
  require 0 < mixture, volume <= mixture
  claim is_brought(result, parts, volume, mixture, from, to)

  // Multiplying all three could overflow an i128, so the quotient and remainder go separately.
  dissolved = i128(parts) * volume
  (dissolved / mixture * to.units + dissolved % mixture * to.units / mixture) / from.units
}
