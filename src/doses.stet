// Works backward from the final volumes to what has to go into each well.
import ./amounts { Total, Volume, sample_in }
import ./layout { Layout, Recipe, Source }
import ./wells { Well }

// What a well can hold, and the smallest transfer that the instrument can make.
pub data Limits { capacity: Volume, minimum: Minimum }

pub type Minimum = Volume where it > 0

// What goes into one well: some of its source, and the diluent that tops it up.
pub data Dose { well: Well, source: Source, sample: Volume, diluent: Volume }

pub type Refusal =
  | overflow(well: Well, needed: Total)
  | too_little_sample(Dose)
  | too_little_diluent(Dose)

// Returns a dose for each well, in the layout's order.
pub fn measure(layout: Layout, limits: Limits) -> List<Dose> {
  var doses = List<Dose>(), drawn = Map<Well, Total>()

  // A well comes after its source, so in reverse all that's drawn from it is known by its turn.
  for _, (well, recipe) in reverse layout.recipes {
    needed = recipe.final_volume + (drawn.get(well) else 0)
    dose = measure_well(well, recipe, needed, limits)
    if recipe.source is :well(source) { drawn.get_or_insert(source, 0) += dose.sample }
    doses.push(dose)
  }

  doses.reversed()
}

// Splits the volume that a well needs, before anything is drawn from it, into sample and diluent.
fn measure_well(well: Well, recipe: Recipe, needed: Total, limits: Limits) -> Dose {
  if needed > limits.capacity { fail Refusal.overflow(well, needed) }
  mixture = Volume(needed)
  sample = sample_in(mixture, recipe.factor)
  dose = Dose { well, source: recipe.source, sample, diluent: mixture - sample }
  if dose.sample < limits.minimum { fail Refusal.too_little_sample(dose) }

  // The factor decides whether diluent is needed, since its volume may have rounded to nothing.
  if recipe.factor > 1 and dose.diluent < limits.minimum { fail Refusal.too_little_diluent(dose) }
  dose
}
