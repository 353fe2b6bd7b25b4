// The volumes that the plate and the instrument allow.
import ./amounts { Volume }

// What a well can hold, and the smallest transfer that the instrument can make.
pub data Limits { capacity: Volume, minimum: Minimum }

pub type Minimum = Volume where it > 0
