// Works backward from the final volumes to what has to go into each well.
import ./amounts { Total, Volume, is_close, is_nearest, is_off, sample_in }
import ./layout { Layout, Recipe, Source, is_in_order }
import ./wells { Well }

// What a well can hold, and the smallest transfer that the instrument can make.
pub data Limits { capacity: Volume, minimum: Minimum }

pub type Minimum = Volume where it > 0

// What goes into one well: some of its source, unless it's a blank, and diluent for the rest.
pub data Dose { well: Well, source: Source, sample: Volume, diluent: Volume }

pub type Refusal =
  | overflow(well: Well, needed: Total)
  | too_little_sample(Dose)
  | too_little_diluent(Dose)
  | off_dilution(Dose)

pub spec fn drawn_from(doses: [Dose], well: Well) -> Int {
  doses.sum(dose => if dose.source == :well(well) { dose.sample } else { 0 })
}

// Whether a dose is what its recipe asks for, if `drawn` is later taken from the well.
spec fn follows(dose: Dose, well: Well, recipe: Recipe, drawn: Int) -> Bool {
  mixture = dose.sample + dose.diluent
  dose.well == well
    and dose.source == recipe.source
    and mixture - drawn == recipe.final_volume
    and if recipe.is_blank {
      dose.sample == 0
    } else {
      is_nearest(dose.sample, mixture, recipe.factor)
    }
}

spec fn gets_diluent(recipe: Recipe) -> Bool { recipe.is_blank or recipe.factor > 1 }

spec fn is_within_limits(dose: Dose, recipe: Recipe, limits: Limits) -> Bool {
  dose.sample + dose.diluent <= limits.capacity
    and (recipe.is_blank or dose.sample >= limits.minimum)
    and if gets_diluent(recipe) { dose.diluent >= limits.minimum } else { dose.diluent == 0 }
}

spec fn is_at_dilution(dose: Dose, recipe: Recipe) -> Bool {
  recipe.is_blank or is_close(dose.sample, dose.sample + dose.diluent, recipe.factor)
}

// Whether a dose follows its recipe, keeps within the limits, and isn't spoiled by rounding.
pub spec fn makes(dose: Dose, well: Well, recipe: Recipe, drawn: Int, limits: Limits) -> Bool {
  follows(dose, well, recipe, drawn)
    and is_within_limits(dose, recipe, limits)
    and is_at_dilution(dose, recipe)
}

pub spec fn makes_all(doses: [Dose], recipes: [(Well, Recipe)], limits: Limits) -> Bool {
  doses.size == recipes.size and every at, (well, recipe) in recipes {
    makes(doses[at], well, recipe, drawn_from(doses[at + 1..], well), limits)
  }
}

// Whether a refusal is true of this well, numbers and all, if `drawn` is later taken from it.
spec fn is_reason(
  refusal: Refusal,
  well: Well,
  recipe: Recipe,
  drawn: Int,
  limits: Limits,
) -> Bool {
  match refusal {
    :overflow(named, needed) =>
      named == well and needed == recipe.final_volume + drawn > limits.capacity
    :too_little_sample(dose) =>
      follows(dose, well, recipe, drawn) and not recipe.is_blank and dose.sample < limits.minimum
    :too_little_diluent(dose) =>
      follows(dose, well, recipe, drawn) and gets_diluent(recipe) and dose.diluent < limits.minimum

    // Rounding is only blamed if nothing else is wrong with the well.
    :off_dilution(dose) => follows(dose, well, recipe, drawn)
      and is_within_limits(dose, recipe, limits)
      and not is_at_dilution(dose, recipe)
  }
}

// Whether a refusal is true of one well, and all the wells that are filled after it can be made.
pub spec fn names_last_problem(
  refusal: Refusal,
  recipes: [(Well, Recipe)],
  limits: Limits,
) -> Bool {
  any at, (well, recipe) in recipes {
    any later: List<Dose> {
      makes_all(later, recipes[at + 1..], limits)
        and is_reason(refusal, well, recipe, drawn_from(later, well), limits)
    }
  }
}

// Returns a dose for each well, in the layout's order.
pub fn measure(layout: Layout, limits: Limits) -> List<Dose> {
  claim if succeeds { makes_all(result, layout.recipes, limits) }

  // It only refuses a layout that no doses could make.
  claim if fails {
    every other: List<Dose> { not makes_all(other, layout.recipes, limits) }
  }

  claim if fails refusal { names_last_problem(refusal, layout.recipes, limits) }

  var doses = List<Dose>(), drawn = Map<Well, Total>()

  // A well comes after its source, so in reverse all that's drawn from it is known by its turn.
  for at, (well, recipe) in reverse layout.recipes {
    invariant makes_all(doses.reversed(), layout.recipes[at..], limits)
    invariant every other: Well {
      (drawn.get(other) else 0) == drawn_from(doses.reversed(), other)
    }

    invariant every other: List<Dose> {
      if makes_all(other, layout.recipes, limits) { other[at..] == doses.reversed() }
    }

    needed = recipe.final_volume + (drawn.get(well) else 0)
    dose = measure_well(well, recipe, needed, limits)
    if recipe.source is :well(source) { drawn.get_or_insert(source, 0) += dose.sample }
    doses.push(dose)
  }

  doses.reversed()
}

// Splits the volume that a well needs, before anything is drawn from it, into sample and diluent.
fn measure_well(well: Well, recipe: Recipe, needed: Total, limits: Limits) -> Dose {
  spec drawn = needed - recipe.final_volume
  claim if succeeds { makes(result, well, recipe, drawn, limits) }
  claim if fails refusal { is_reason(refusal, well, recipe, drawn, limits) }
  claim every other: Dose {
    if makes(other, well, recipe, drawn, limits) { succeeds and result == other }
  }

  if needed > limits.capacity { fail Refusal.overflow(well, needed) }
  mixture = Volume(needed)
  sample = if recipe.is_blank { 0 } else { sample_in(mixture, recipe.factor) }
  dose = Dose { well, source: recipe.source, sample, diluent: mixture - sample }
  if not recipe.is_blank and dose.sample < limits.minimum { fail Refusal.too_little_sample(dose) }

  // The factor decides whether diluent is needed, since its volume may have rounded to nothing.
  needs_diluent = recipe.is_blank or recipe.factor > 1
  if needs_diluent and dose.diluent < limits.minimum { fail Refusal.too_little_diluent(dose) }
  if not recipe.is_blank and is_off(sample, mixture, recipe.factor) {
    fail Refusal.off_dilution(dose)
  }

  dose
}
