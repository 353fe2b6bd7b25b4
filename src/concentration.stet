// A concentration in its solution's own unit, and what diluting and blending do to it.
import ./amounts { Volume }

const least_digits = 100_000_000_000_000_000
const sixth_digit = least_digits / 100_000

type Digits = Int where least_digits <= it < 10 * least_digits

// A positive number: 18 digits with a point after the first, times ten to the exponent. A float
// would reach zero partway through a long series, and then pass for a well with no sample.
pub type Concentration { digits: Digits, exponent: Int }

// A starting solution, or a dilution of one.
pub data Sample { solution: Text, concentration: Concentration, unit: Text }

pub data Portion { concentration: Concentration, volume: Volume }

pub const undiluted = Concentration { digits: least_digits, exponent: 0 }

// Reads a number such as "100", "0.25" or "2e6".
pub fn parse_concentration(text: Str) -> Concentration? {
  lower = text.lower_ascii()
  (number, power) = lower.cut('e')
  (whole, rest) = number.cut('.')
  fraction = rest else ""
  var digits = try "{whole}{fraction}".parse_digits(10)
  if not 0 < digits < 10 * least_digits { return none }
  var exponent = Int(try i32.of(try (power else "0").to_int())) - fraction.size + 17
  while digits < least_digits {
    digits *= 10
    exponent -= 1
  }

  Concentration { digits, exponent }
}

// Whether it's `source` times `sample` over `mixture`, cut off after its 18 digits.
pub spec fn Concentration.is_dilution_of(
  self,
  source: Concentration,
  sample: Int,
  mixture: Int,
) -> Bool {
  shift = source.exponent - @exponent
  shift >= 0
    and @digits * mixture <= source.digits * sample * Int(10).power(shift) < (@digits + 1) * mixture
}

pub fn Concentration.diluted(self, sample: Volume, mixture: Volume) -> Concentration {
  require 0 < sample <= mixture
  claim result.is_dilution_of(self, sample, mixture)

  // Diluting never makes a sample stronger, and moving it without diluent doesn't change it.
  claim (result.exponent, result.digits) <= (@exponent, @digits)
  claim if sample == mixture { result == self }

  var scaled = i128(@digits) * sample, exponent = @exponent
  while scaled < i128(least_digits) * mixture {
    invariant scaled == @digits * sample * Int(10).power(@exponent - exponent)

    scaled *= 10
    exponent -= 1
  }

  Concentration { digits: Digits(scaled / mixture), exponent }
}

// The digits of a concentration, if it were written with this exponent, which is no higher.
spec fn Concentration.digits_at(self, lower: Int) -> Int {
  @digits * Int(10).power(max(@exponent - lower, 0))
}

// Whether it's what these volumes of two concentrations make in a `mixture`, cut off after its 18
// digits.
pub spec fn Concentration.is_blend_of(
  self,
  one: Concentration,
  volume: Int,
  other: Concentration,
  other_volume: Int,
  mixture: Int,
) -> Bool {
  lowest = min(@exponent, min(one.exponent, other.exponent))
  dissolved = one.digits_at(lowest) * volume + other.digits_at(lowest) * other_volume
  last_digit = Int(10).power(@exponent - lowest)
  @digits * last_digit * mixture <= dissolved < (@digits + 1) * last_digit * mixture
}

// Returns the concentration of a mixture that has two portions of one solution. Their sum is only
// cut off once, or a mixture that's exactly halfway between two printed numbers could round down.
pub fn blend(strong: Portion, weak: Portion, mixture: Volume) -> Concentration {
  require weak.concentration.exponent <= strong.concentration.exponent
  require 0 < i128(strong.volume) + weak.volume <= mixture
  claim result.is_blend_of(
    strong.concentration, strong.volume, weak.concentration, weak.volume, mixture,
  )

  // `minor` has `gap` more decimal places than `major`.
  var exponent = strong.concentration.exponent, gap = exponent - weak.concentration.exponent
  var major = i128(strong.concentration.digits) * strong.volume
  var minor = i128(weak.concentration.digits) * weak.volume
  while major + without_digits(minor, gap) < i128(least_digits) * mixture {
    invariant gap == max(exponent - weak.concentration.exponent, 0)
    invariant major == strong.concentration.digits_at(exponent) * strong.volume
    invariant minor == weak.concentration.digits_at(exponent) * weak.volume

    major *= 10
    exponent -= 1
    if gap > 0 { gap -= 1 } else { minor *= 10 }
  }

  kept = without_digits(minor, gap)
  digits = Digits((major + kept) / mixture)
  spec unit = Int(10).power(gap)
  prove strong.concentration.digits_at(exponent - gap) * strong.volume == major * unit by {
    power_of_sum(10, strong.concentration.exponent - exponent, gap)
  }

  prove weak.concentration.digits_at(exponent - gap) * weak.volume == minor
  proof cut_off_once(digits, major, kept, minor, unit, mixture)
  Concentration { digits, exponent }
}

// Dropping digits from one part first doesn't change the quotient, since the other is whole.
proof fn cut_off_once(digits: Int, major: Int, kept: Int, minor: Int, unit: Int, mixture: Int) {
  require unit > 0, kept * unit <= minor < (kept + 1) * unit
  require digits * mixture <= major + kept < (digits + 1) * mixture
  claim digits * unit * mixture <= major * unit + minor < (digits + 1) * unit * mixture
}

// Drops this many digits from the end of a number.
fn without_digits(number: i128, count: Int) -> i128 {
  require number >= 0, count >= 0
  claim result * Int(10).power(count) <= number < (result + 1) * Int(10).power(count)

  var rest = number
  for done in 0..count {
    invariant rest * Int(10).power(done) <= number < (rest + 1) * Int(10).power(done)

    rest /= 10
  }

  rest
}

// Returns the nearest concentration that has only six significant digits. A tie rounds up.
fn Concentration.rounded(self) -> Concentration {
  claim result.digits % sixth_digit == 0
  claim @exponent <= result.exponent <= @exponent + 1
  claim -sixth_digit
    < 2 * (result.digits * Int(10).power(result.exponent - @exponent) - @digits)
    <= sixth_digit

  digits = (@digits + sixth_digit / 2) / sixth_digit * sixth_digit
  if digits == 10 * least_digits {
    return Concentration { digits: least_digits, exponent: @exponent + 1 }
  }

  Concentration { digits, exponent: @exponent }
}

// Writes six significant digits, with an exponent if the number is very large or very small.
pub fn Concentration.text(self) -> Text {
  shown = @rounded()
  (digits, exponent) = ("{shown.digits / sixth_digit}", shown.exponent)
  text = match exponent {
    0..=5 => "{digits[..exponent + 1]}.{digits[exponent + 1..]}0"
    -4..=-1 => "0.{"0".repeat(-exponent - 1)}{digits}"
    else => "{digits[..1]}.{digits[1..]}e{exponent}"
  }

  text.without_trailing_zeros()
}
