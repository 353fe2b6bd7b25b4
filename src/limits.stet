// The volumes that the plate and the instrument allow, and the steps in which a transfer is made.
import ./amounts { Volume }

// What a well can hold, and the least and the most that the instrument can move in one step.
pub data Limits { capacity: Volume, minimum: Minimum, maximum: Maximum? = none }

pub type Minimum = Volume where it > 0
pub type Maximum = Volume where it > 0

pub spec fn is_step(volume: Int, limits: Limits) -> Bool {
  volume >= limits.minimum and if limits.maximum is some(most) { volume <= most }
}

spec fn are_steps(steps: [Volume], volume: Int, limits: Limits) -> Bool {
  steps.sum() == volume and every step in steps { is_step(step, limits) }
}

// Whether there's no maximum, or some number of steps within both limits can move this volume.
pub spec fn is_splittable(volume: Int, limits: Limits) -> Bool {
  most = limits.maximum else return true
  any count: Int {
    count >= 0 and count * limits.minimum <= volume <= count * most
  }
}

pub fn Limits.can_split(self, volume: Volume) -> Bool {
  claim result == is_splittable(volume, self)

  // It's never false of a volume that any steps could move.
  claim every steps: List<Volume> {
    if are_steps(steps, volume, self) { result }
  }

  most = @maximum else return true
  volume.ceil_div(most) <= volume / @minimum
}

// Returns the volume of each of a transfer's steps.
pub fn Limits.split(self, volume: Volume) -> List<Volume> {
  proved require volume >= @minimum and is_splittable(volume, self)
  claim are_steps(result, volume, self)

  // They're as few as possible, and a transfer that fits in the tip is one step.
  claim every other: List<Volume> {
    if are_steps(other, volume, self) { result.size <= other.size }
  }

  claim if is_step(volume, self) { result == [volume] }

  // A step fills the tip, unless all the later ones are down to the minimum.
  claim every at, step in result {
    step == @maximum or every later in result[at + 1..] { later == @minimum }
  }

  most = @maximum else return [volume]
  var steps = List<Volume>(), left = volume
  for later in reverse 0..volume.ceil_div(most) {
    step = min(most, left - later * @minimum)
    steps.push(step)
    left -= step
  }

  steps
}
