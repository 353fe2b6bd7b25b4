// Why maps that have no mistake can't be made into a plan.
import ./amounts { Total, Volume }
import ./layout { Source }
import ./wells { Well }

// The last two are about the plan as a whole, and are only looked for if no well has a fault.
pub type Refusal = faulty_well(Well, Fault) | drifted(well: Well, solution: Text) | too_many_steps

// What's wrong with one well, even if its source is exactly right. A well with several faults is
// refused for the first of these.
pub type Fault =
  | overflow(filling: Total)
  | no_room(wanted: Total, mixture: Volume)
  | too_little(Liquid, volume: Int)  // A top-up that takes up a difference may come to 0 or less.
  | cannot_split(Liquid, volume: Int)
  | off_dilution(source: Source, sample: Volume)
  | off_level(additive: Text)

pub type Liquid = sample(Source) | top_up(additive: Text) | diluent
