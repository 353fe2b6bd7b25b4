// The volumes that the plate and the instrument allow, and the steps in which a transfer is made.
import ./amounts { Volume }

// What a well can hold, and the least and the most that the instrument can move in one step.
pub data Limits { capacity: Volume, minimum: Minimum, maximum: Maximum? = none }

pub type Minimum = Volume where it > 0
pub type Maximum = Volume where it > 0

// The most steps that splitting may add to a plan's whole transfers.
pub const max_added_steps = 5_000_000

pub spec fn is_step(volume: Int, limits: Limits) -> Bool {
  volume >= limits.minimum and if limits.maximum is some(most) { volume <= most }
}

spec fn are_steps(steps: [Volume], volume: Int, limits: Limits) -> Bool {
  steps.sum() == volume and every step in steps { is_step(step, limits) }
}

// Whether these steps move the volume, and no fewer could. Each fills the tip, unless all the later
// ones are down to the minimum.
pub spec fn is_best_split(steps: [Volume], volume: Int, limits: Limits) -> Bool {
  are_fewest = every other: List<Volume> {
    if are_steps(other, volume, limits) { steps.size <= other.size }
  }

  are_steps(steps, volume, limits) and are_fewest and every at, step in steps {
    step == limits.maximum or every later in steps[at + 1..] { later == limits.minimum }
  }
}

// Whether this many steps, each from `least` to `most`, can come to the volume.
spec fn is_in_reach(volume: Int, count: Int, least: Int, most: Int) -> Bool {
  count >= 0 and count * least <= volume <= count * most
}

// Whether there's no maximum, or some number of steps within both limits can move this volume.
pub spec fn is_splittable(volume: Int, limits: Limits) -> Bool {
  most = limits.maximum else return true
  any count: Int { is_in_reach(volume, count, limits.minimum, most) }
}

pub fn Limits.can_split(self, volume: Int) -> Bool {
  claim result == is_splittable(volume, self)

  // It's never false of a volume that any steps could move.
  claim every steps: List<Volume> {
    if are_steps(steps, volume, self) { result }
  }

  most = @maximum else return true
  if volume < 0 { return false }
  count = volume.ceil_div(most)
  proof fewest_steps(volume, count, @minimum, most, self)
  count <= volume / @minimum
}

// How many steps a volume takes after its first.
pub spec fn steps_after_first(volume: Int, limits: Limits) -> Int {
  most = limits.maximum else return 0
  max(volume - 1, 0) / most
}

// Returns how many steps splitting a transfer adds, without making them.
pub fn Limits.added_steps(self, volume: Volume) -> Int {
  claim result == steps_after_first(volume, self)

  most = @maximum else return 0
  max(volume.ceil_div(most) - 1, 0)
}

// Returns the volume of each of a transfer's steps.
pub fn Limits.split(self, volume: Volume) -> List<Volume> {
  proved require volume >= @minimum and is_splittable(volume, self)
  claim is_best_split(result, volume, self)
  claim result.size == 1 + steps_after_first(volume, self)

  most = @maximum else return [volume]
  count = volume.ceil_div(most)
  proof fewest_steps(volume, count, @minimum, most, self)

  var steps = List<Volume>(), left = volume
  for later in reverse 0..count {
    invariant steps.size == count - later and steps.sum() + left == volume
    invariant is_in_reach(left, later, @minimum, most)
    invariant every at, step in steps {
      step == most
        or left == later * @minimum and every next in steps[at + 1..] { next == @minimum }
    }

    step = min(most, left - later * @minimum)
    steps.push(step)
    left -= step
  }

  steps
}

// No fewer steps than `count` have room for the volume, and more would only need more to reach the
// minimum.
proof fn fewest_steps(volume: Volume, count: Int, least: Minimum, most: Maximum, limits: Limits) {
  require limits.minimum == least, limits.maximum == most
  require count >= 0, (count - 1) * most < volume <= count * most
  claim is_splittable(volume, limits) == is_in_reach(volume, count, least, most)
  claim every steps: List<Volume> {
    if are_steps(steps, volume, limits) { count <= steps.size and count * least <= volume }
  }

  prove every steps: List<Volume> {
    if are_steps(steps, volume, limits) { is_in_reach(volume, steps.size, least, most) }
  }
}
