// Volumes and dilution factors. Both are exact, so that volumes always add up.

// A volume in nanoliters. People read and write it in microliters.
pub type Volume = Int where it >= 0

// A sum of volumes, which may be too large for a Volume.
pub type Total = i128 where it >= 0

// A factor of 10 is one part of sample in ten parts of mixture, and 1 is undiluted.
pub type Factor = Millionths where it >= 1

pub type Millionths = Decimal(6)
type Microliters = Decimal(3)

pub fn parse_volume(microliters: Str) -> Volume? {
  Volume.of((try Microliters.read(microliters)).units)
}

pub fn parse_factor(text: Str) -> Factor? { Factor.of(try Millionths.read(text)) }

pub fn microliters(volume: Total) -> Text {
  "{volume / 1000}.{Int(volume % 1000).zero_pad(3)}".without_trailing_zeros()
}

// Whether `sample` is the mixture divided by the factor, to the nearest nanoliter. A tie rounds up.
pub spec fn is_nearest(sample: Int, mixture: Int, factor: Factor) -> Bool {
  -factor.units < 2 * (sample * factor.units - mixture * 1_000_000) <= factor.units
}

// Whether `sample` is from 99% to 101% of its exact share, which is the mixture over the factor.
pub spec fn is_close(sample: Int, mixture: Int, factor: Factor) -> Bool {
  99 * mixture * 1_000_000 <= 100 * sample * factor.units <= 101 * mixture * 1_000_000
}

// Returns how much of a mixture is sample.
pub fn sample_in(mixture: Volume, factor: Factor) -> Volume {
  claim is_nearest(result, mixture, factor)
  claim result <= mixture and if factor == 1 { result == mixture }

  mixture.mul_div(1_000_000, factor.units, :half_up) else panic("a part fits if the whole does")
}

// Whether `sample` differs from its exact share of the mixture by more than 1% of that share.
pub fn is_off(sample: Volume, mixture: Volume, factor: Factor) -> Bool {
  claim result == not is_close(sample, mixture, factor)

  // Both are multiplied by the factor's millionths, which makes them whole numbers.
  share = i128(mixture) * 1_000_000
  given = i128(sample) * factor.units
  (given - share).abs() > share / 100
}
