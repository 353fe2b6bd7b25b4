// How much of an additive a well needs, on top of what its arrow carries in.
import ./amounts { Factor, Total, Volume }

// A solution that makes up 1 part in `factor` of a well. `source_factor` is its factor in the well
// that this one is drawn from, if it's there too.
pub data Additive { name: Text, factor: Factor, source_factor: Factor? = none }

// An additive's share of a well and the amount that's carried in are fractions of a nanoliter. The
// claims multiply them by this, which makes both whole numbers.
spec fn scale(additive: Additive) -> Int {
  additive.factor.units * (additive.source_factor?.units else 1)
}

// The mixture over the additive's factor.
spec fn scaled_share(additive: Additive, mixture: Int) -> Int {
  mixture * 1_000_000 * (additive.source_factor?.units else 1)
}

// The sample over the source's factor.
spec fn scaled_carried(additive: Additive, sample: Int) -> Int {
  if additive.source_factor is none { 0 } else { sample * 1_000_000 * additive.factor.units }
}

// The share less what's carried, to the nearest nanoliter with a tie rounded up, and at least 0.
pub spec fn shortfall(additive: Additive, sample: Int, mixture: Int) -> Int {
  lacking = scaled_share(additive, mixture) - scaled_carried(additive, sample)
  if lacking <= 0 { 0 } else { (2 * lacking + scale(additive)) / (2 * scale(additive)) }
}

// Whether what's carried and the top-up come to from 99% to 101% of the share.
pub spec fn is_at_level(additive: Additive, top_up: Int, sample: Int, mixture: Int) -> Bool {
  held = scaled_carried(additive, sample) + top_up * scale(additive)
  99 * scaled_share(additive, mixture) <= 100 * held <= 101 * scaled_share(additive, mixture)
}

// Returns what has to be added to a mixture that has this much sample, or 0 if nothing does.
pub fn Additive.top_up(self, sample: Volume, mixture: Volume) -> Volume {
  claim result == shortfall(self, sample, mixture)

  halves = excess(Part { whole: 2 * i128(mixture), factor: @factor }, @carried(2 * i128(sample)))
  if halves < 0 { 0 } else { Volume((halves + 1) / 2) }
}

// Whether what's carried and the top-up differ from the share by more than 1% of that share.
pub fn Additive.is_off_level(self, top_up: Int, sample: Volume, mixture: Volume) -> Bool {
  claim result == not is_at_level(self, top_up, sample, mixture)

  // These are in hundredths of a nanoliter.
  (added, carried) = (100 * i128(top_up), @carried(100 * i128(sample)))
  least = Part { whole: 99 * i128(mixture), factor: @factor }
  most = Part { whole: 101 * i128(mixture), factor: @factor }
  excess(carried, least) + added < 0 or excess(most, carried) < added
}

// An amount divided by a factor, exactly.
data Part { whole: Total, factor: Factor }

fn Additive.carried(self, sample: Total) -> Part {
  factor = @source_factor else return Part { whole: 0, factor: 1 }
  Part { whole: sample, factor }
}

// Returns one part less the other, rounded down. Putting them over a common denominator could
// overflow an i128, so that's only done for their remainders.
fn excess(part: Part, other: Part) -> i128 {
  spec denominator = part.factor.units * other.factor.units
  spec numerator = (part.whole * other.factor.units - other.whole * part.factor.units) * 1_000_000
  claim result * denominator <= numerator < (result + 1) * denominator

  (top, bottom) = (part.whole * 1_000_000, part.factor.units)
  (other_top, other_bottom) = (other.whole * 1_000_000, other.factor.units)
  borrows = top % bottom * other_bottom < other_top % other_bottom * bottom
  top / bottom - other_top / other_bottom - if borrows { 1 } else { 0 }
}
