// How much of an additive a well needs, on top of what its arrow carries in. An additive's level is
// the factor that's asked for it in a well.
import ./amounts { Factor, Total, Volume }

// A solution that makes up 1 part in `factor` of a well. `source_factor` is its factor in the well
// that this one is drawn from, if it's there too.
pub data Additive { name: Text, factor: Factor, source_factor: Factor? = none }

// What a well gets from an additive's starting solution. The volume is 0 if it's left out. One that
// isn't may still come to 0 or less by taking up a difference, and is then below any minimum.
pub data TopUp { name: Text, volume: Int, is_left_out: Bool }

// An additive's share of a well and the amount that's carried in are fractions of a nanoliter. The
// claims multiply them by this, which makes both whole numbers.
spec fn scale(additive: Additive) -> Int {
  additive.factor.units * (additive.source_factor?.units else 1)
}

// The mixture over the additive's factor.
spec fn scaled_share(additive: Additive, mixture: Int) -> Int {
  mixture * 1_000_000 * (additive.source_factor?.units else 1)
}

// The sample over the source's factor.
spec fn scaled_carried(additive: Additive, sample: Int) -> Int {
  if additive.source_factor is none { 0 } else { sample * 1_000_000 * additive.factor.units }
}

// The share less what's carried, to the nearest nanoliter with a tie rounded up, and at least 0.
spec fn shortfall(additive: Additive, sample: Int, mixture: Int) -> Int {
  opaque

  claim result >= 0

  lacking = scaled_share(additive, mixture) - scaled_carried(additive, sample)
  if lacking <= 0 { 0 } else { (2 * lacking + scale(additive)) / (2 * scale(additive)) }
}

// Whether what's carried and the top-up come to from 99% to 101% of the share.
pub spec fn is_at_level(additive: Additive, top_up: Int, sample: Int, mixture: Int) -> Bool {
  held = scaled_carried(additive, sample) + top_up * scale(additive)
  99 * scaled_share(additive, mixture) <= 100 * held <= 101 * scaled_share(additive, mixture)
}

// The shortfall, or 0 if that's below the minimum and the well is within 1% without it.
spec fn needed_top_up(additive: Additive, sample: Int, mixture: Int, minimum: Int) -> Int {
  opaque

  claim result >= 0

  own = shortfall(additive, sample, mixture)
  if own < minimum and is_at_level(additive, 0, sample, mixture) { 0 } else { own }
}

// What the sample and the top-ups come to, before any takes up a difference.
pub spec fn wanted(additives: [Additive], sample: Int, mixture: Int, minimum: Int) -> Int {
  sample + additives.sum(additive => needed_top_up(additive, sample, mixture, minimum))
}

// Whether there are top-ups, and they're within a nanoliter each of filling the well.
pub spec fn nearly_fill(additives: [Additive], sample: Int, mixture: Int, minimum: Int) -> Bool {
  count = additives.count(additive => needed_top_up(additive, sample, mixture, minimum) > 0)
  count > 0 and -count <= mixture - wanted(additives, sample, mixture, minimum) <= count
}

// What the additive at this position is topped up by.
pub spec fn top_up_at(
  additives: [Additive],
  at: Int,
  sample: Int,
  mixture: Int,
  minimum: Int,
) -> Int {
  additive = additives.get(at) else return 0
  own = needed_top_up(additive, sample, mixture, minimum)
  is_largest = every position, other in additives {
    (needed_top_up(other, sample, mixture, minimum), at) <= (own, position)
  }

  if is_largest and nearly_fill(additives, sample, mixture, minimum) {
    own + mixture - wanted(additives, sample, mixture, minimum)
  } else {
    own
  }
}

pub spec fn are_top_ups(
  top_ups: [TopUp],
  additives: [Additive],
  sample: Int,
  mixture: Int,
  minimum: Int,
) -> Bool {
  top_ups.size == additives.size and every at, top_up in top_ups {
    top_up.name == additives[at].name
      and top_up.volume == top_up_at(additives, at, sample, mixture, minimum)
      and top_up.is_left_out == (needed_top_up(additives[at], sample, mixture, minimum) == 0)
  }
}

// Returns a top-up for each additive, and the rest of the mixture. That's below 0 if they don't
// fit.
pub fn top_up_all(
  additives: [Additive],
  sample: Volume,
  mixture: Volume,
  minimum: Volume,
) -> (List<TopUp>, i128) {
  claim are_top_ups(result.0, additives, sample, mixture, minimum)
  claim nearly_fill(additives, sample, mixture, minimum)
    == (result.1 == 0 and any top_up in result.0 { not top_up.is_left_out })
  claim sample + result.0.sum(top_up => top_up.volume) + result.1 == mixture
  claim result.1
    == if nearly_fill(additives, sample, mixture, minimum) {
      0
    } else {
      mixture - wanted(additives, sample, mixture, minimum)
    }

  var top_ups = additives.map(additive => {
    volume = additive.needed_top_up(sample, mixture, minimum)
    TopUp { name: additive.name, volume, is_left_out: volume == 0 }
  })

  rest = mixture - sample - top_ups.sum(top_up => i128(top_up.volume))
  count = top_ups.count(top_up => not top_up.is_left_out)
  prove every at, top_up in top_ups {
    top_up.volume == needed_top_up(additives[at], sample, mixture, minimum)
  }

  prove rest == mixture - wanted(additives, sample, mixture, minimum)
  prove nearly_fill(additives, sample, mixture, minimum) == (count > 0 and -count <= rest <= count)
  if count == 0 or rest.abs() > count { return (top_ups, rest) }

  largest = top_ups.find_max_by(top_up => top_up.volume) else panic("there's a top-up")
  top_ups[largest].volume += Int(rest)
  (top_ups, 0)
}

// Returns the top-up, or 0 if it's too small to make and what's carried in is close enough.
fn Additive.needed_top_up(self, sample: Volume, mixture: Volume, minimum: Volume) -> Volume {
  claim result == needed_top_up(self, sample, mixture, minimum)

  volume = @top_up(sample, mixture)
  if volume < minimum and not @is_off_level(0, sample, mixture) { 0 } else { volume }
}

// Returns what has to be added to a mixture that has this much sample, or 0 if nothing does.
fn Additive.top_up(self, sample: Volume, mixture: Volume) -> Volume {
  claim result == shortfall(self, sample, mixture)

  halves = excess(Part { whole: 2 * i128(mixture), factor: @factor }, @carried(2 * i128(sample)))
  spec lacking = scaled_share(self, mixture) - scaled_carried(self, sample)

  // That's how many whole half nanoliters are lacking.
  prove halves * scale(self) <= 2 * lacking < (halves + 1) * scale(self)
  proof halves_round(halves, lacking, scale(self))
  if halves < 0 { 0 } else { Volume((halves + 1) / 2) }
}

proof fn halves_round(halves: Int, top: Int, bottom: Int) {
  require bottom > 0, halves * bottom <= 2 * top < (halves + 1) * bottom
  claim if halves < 0 {
    top < 0
  } else {
    top >= 0 and (2 * top + bottom) / (2 * bottom) == (halves + 1) / 2
  }
}

// Whether what's carried and the top-up differ from the share by more than 1% of that share.
pub fn Additive.is_off_level(self, top_up: Int, sample: Volume, mixture: Volume) -> Bool {
  claim result == not is_at_level(self, top_up, sample, mixture)

  // These are in hundredths of a nanoliter.
  (added, carried) = (100 * i128(top_up), @carried(100 * i128(sample)))
  least = Part { whole: 99 * i128(mixture), factor: @factor }
  most = Part { whole: 101 * i128(mixture), factor: @factor }
  excess(carried, least) + added < 0 or excess(most, carried) < added
}

// An amount divided by a factor, exactly.
data Part { whole: Total, factor: Factor }

fn Additive.carried(self, sample: Total) -> Part {
  factor = @source_factor else return Part { whole: 0, factor: 1 }
  Part { whole: sample, factor }
}

// Returns one part less the other, rounded down. Putting them over a common denominator could
// overflow an i128, so that's only done for their remainders.
fn excess(part: Part, other: Part) -> i128 {
  spec denominator = part.factor.units * other.factor.units
  spec numerator = (part.whole * other.factor.units - other.whole * part.factor.units) * 1_000_000
  claim result * denominator <= numerator < (result + 1) * denominator

  (top, bottom) = (part.whole * 1_000_000, part.factor.units)
  (other_top, other_bottom) = (other.whole * 1_000_000, other.factor.units)
  borrows = top % bottom * other_bottom < other_top % other_bottom * bottom
  top / bottom - other_top / other_bottom - if borrows { 1 } else { 0 }
}
