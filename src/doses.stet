// Works backward from the final volumes to what has to go into each well.
import ./additives { TopUp, are_top_ups, is_at_level, nearly_fill, top_up_all, wanted }
import ./amounts { Total, Volume, is_close, is_nearest, is_off, sample_in }
import ./layout { Layout, Recipe, Source, is_in_order }
import ./limits { Limits, is_splittable }
import ./wells { Well }

// What goes into one well: some of its source, unless it's a blank, a top-up for each of its
// additives, and diluent for the rest.
pub data Dose { well: Well, source: Source, sample: Volume, top_ups: List<TopUp>, diluent: Volume }

pub type Refusal =
  | overflow(well: Well, filling: Total)
  | no_room(well: Well, wanted: Total, mixture: Volume)
  | too_little_sample(Dose)
  | too_little_top_up(Dose, TopUp)
  | too_little_diluent(Dose)
  | cannot_split_sample(Dose)
  | cannot_split_top_up(Dose, TopUp)
  | cannot_split_diluent(Dose)
  | off_dilution(Dose)
  | off_level(Dose, additive: Text)
  | drifted(well: Well, solution: Text)
  | too_many_steps

pub spec fn filled(dose: Dose) -> Int {
  dose.sample + dose.top_ups.sum(top_up => top_up.volume) + dose.diluent
}

pub spec fn drawn_from(doses: [Dose], well: Well) -> Int {
  doses.sum(dose => if dose.source == :well(well) { dose.sample } else { 0 })
}

spec fn is_sample_for(sample: Int, recipe: Recipe, mixture: Int) -> Bool {
  if recipe.is_blank { sample == 0 } else { is_nearest(sample, mixture, recipe.factor) }
}

// Whether a dose is what its recipe asks for, if `drawn` is later taken from the well.
spec fn follows(dose: Dose, well: Well, recipe: Recipe, drawn: Int, limits: Limits) -> Bool {
  dose.well == well
    and dose.source == recipe.source
    and filled(dose) - drawn == recipe.final_volume
    and is_sample_for(dose.sample, recipe, filled(dose))
    and are_top_ups(dose.top_ups, recipe.additives, dose.sample, filled(dose), limits.minimum)
}

spec fn has_enough_sample(dose: Dose, recipe: Recipe, limits: Limits) -> Bool {
  recipe.is_blank or dose.sample >= limits.minimum
}

spec fn are_large_enough(top_ups: [TopUp], limits: Limits) -> Bool {
  every top_up in top_ups { top_up.is_left_out or top_up.volume >= limits.minimum }
}

spec fn has_enough_diluent(dose: Dose, recipe: Recipe, limits: Limits) -> Bool {
  gets_diluent = (recipe.is_blank or recipe.factor > 1)
    and not nearly_fill(recipe.additives, dose.sample, filled(dose), limits.minimum)
  if gets_diluent { dose.diluent >= limits.minimum } else { dose.diluent == 0 }
}

spec fn reaches_minimums(dose: Dose, recipe: Recipe, limits: Limits) -> Bool {
  has_enough_sample(dose, recipe, limits)
    and are_large_enough(dose.top_ups, limits)
    and has_enough_diluent(dose, recipe, limits)
}

spec fn are_splittable(top_ups: [TopUp], limits: Limits) -> Bool {
  every top_up in top_ups { is_splittable(top_up.volume, limits) }
}

spec fn has_steps(dose: Dose, limits: Limits) -> Bool {
  is_splittable(dose.sample, limits)
    and are_splittable(dose.top_ups, limits)
    and is_splittable(dose.diluent, limits)
}

spec fn is_within_limits(dose: Dose, recipe: Recipe, limits: Limits) -> Bool {
  filled(dose) <= limits.capacity
    and reaches_minimums(dose, recipe, limits)
    and has_steps(dose, limits)
}

spec fn is_at_dilution(dose: Dose, recipe: Recipe) -> Bool {
  recipe.is_blank or is_close(dose.sample, filled(dose), recipe.factor)
}

// Whether the additive at this position is within 1% of its share.
spec fn is_additive_at_level(dose: Dose, recipe: Recipe, at: Int) -> Bool {
  recipe.additives.get(at) is some(additive)
    and dose.top_ups.get(at) is some(top_up)
    and is_at_level(additive, top_up.volume, dose.sample, filled(dose))
}

// Whether a dose follows its recipe, keeps within the limits, and isn't spoiled by rounding.
pub spec fn makes(dose: Dose, well: Well, recipe: Recipe, drawn: Int, limits: Limits) -> Bool {
  follows(dose, well, recipe, drawn, limits)
    and is_within_limits(dose, recipe, limits)
    and is_at_dilution(dose, recipe)
    and every at in 0..recipe.additives.size { is_additive_at_level(dose, recipe, at) }
}

pub spec fn makes_all(doses: [Dose], recipes: [(Well, Recipe)], limits: Limits) -> Bool {
  doses.size == recipes.size and every at, (well, recipe) in recipes {
    makes(doses[at], well, recipe, drawn_from(doses[at + 1..], well), limits)
  }
}

// Whether a refusal names the first of a dose's transfers that's below the minimum.
spec fn is_first_too_little(refusal: Refusal, dose: Dose, recipe: Recipe, limits: Limits) -> Bool {
  if not has_enough_sample(dose, recipe, limits) { return refusal == :too_little_sample(dose) }
  if are_large_enough(dose.top_ups, limits) {
    return refusal == :too_little_diluent(dose)
      and not has_enough_diluent(dose, recipe, limits)
      and dose.diluent < limits.minimum
  }

  any at, top_up in dose.top_ups {
    refusal == :too_little_top_up(dose, top_up)
      and are_large_enough(dose.top_ups[..at], limits)
      and not top_up.is_left_out
      and top_up.volume < limits.minimum
  }
}

// Whether a refusal names the first of a dose's transfers that can't be split.
spec fn is_first_without_steps(refusal: Refusal, dose: Dose, limits: Limits) -> Bool {
  if not is_splittable(dose.sample, limits) { return refusal == :cannot_split_sample(dose) }
  if are_splittable(dose.top_ups, limits) {
    return refusal == :cannot_split_diluent(dose) and not is_splittable(dose.diluent, limits)
  }

  any at, top_up in dose.top_ups {
    refusal == :cannot_split_top_up(dose, top_up)
      and are_splittable(dose.top_ups[..at], limits)
      and not is_splittable(top_up.volume, limits)
  }
}

// Whether a refusal is true of this well, numbers and all, if `drawn` is later taken from it, and
// is about the well's first fault.
spec fn is_reason(
  refusal: Refusal,
  well: Well,
  recipe: Recipe,
  drawn: Int,
  limits: Limits,
) -> Bool {
  match refusal {
    :overflow(named, filling) =>
      named == well and filling == recipe.final_volume + drawn > limits.capacity
    :no_room(named, total, mixture) => named == well
      and mixture == recipe.final_volume + drawn <= limits.capacity
      and any sample: Volume {
        is_sample_for(sample, recipe, mixture)
          and total == wanted(recipe.additives, sample, mixture, limits.minimum) > mixture
          and not nearly_fill(recipe.additives, sample, mixture, limits.minimum)
      }
    :too_little_sample(dose) | :too_little_top_up(dose, _) | :too_little_diluent(dose) => follows(
      dose, well, recipe, drawn, limits,
    )
      and filled(dose) <= limits.capacity
      and is_first_too_little(refusal, dose, recipe, limits)
    :cannot_split_sample(dose) | :cannot_split_top_up(dose, _) | :cannot_split_diluent(dose) =>
      follows(dose, well, recipe, drawn, limits)
        and filled(dose) <= limits.capacity
        and reaches_minimums(dose, recipe, limits)
        and is_first_without_steps(refusal, dose, limits)

    // Rounding is only blamed if nothing else is wrong with the well.
    :off_dilution(dose) => follows(dose, well, recipe, drawn, limits)
      and is_within_limits(dose, recipe, limits)
      and not is_at_dilution(dose, recipe)
    :off_level(dose, name) => follows(dose, well, recipe, drawn, limits)
      and is_within_limits(dose, recipe, limits)
      and is_at_dilution(dose, recipe)
      and any at, additive in recipe.additives {
        additive.name == name
          and not is_additive_at_level(dose, recipe, at)
          and every earlier in 0..at { is_additive_at_level(dose, recipe, earlier) }
      }
    :drifted(_, _) | :too_many_steps => false  // These are faults of the plan as a whole.
  }
}

// Whether a refusal is true of one well, and all the wells that are filled after it can be made.
pub spec fn names_last_problem(
  refusal: Refusal,
  recipes: [(Well, Recipe)],
  limits: Limits,
) -> Bool {
  any at, (well, recipe) in recipes {
    any later: List<Dose> {
      makes_all(later, recipes[at + 1..], limits)
        and is_reason(refusal, well, recipe, drawn_from(later, well), limits)
    }
  }
}

// Returns a dose for each well, in the layout's order.
pub fn measure(layout: Layout, limits: Limits) -> List<Dose> {
  claim if succeeds { makes_all(result, layout.recipes, limits) }

  // It only refuses a layout that no doses could make, and there's only one way to make any other.
  claim every other: List<Dose> {
    if makes_all(other, layout.recipes, limits) { succeeds and result == other }
  }

  claim if fails refusal { names_last_problem(refusal, layout.recipes, limits) }

  var doses = List<Dose>(), drawn = Map<Well, Total>()

  // A well comes after its source, so in reverse all that's drawn from it is known by its turn.
  for at, (well, recipe) in reverse layout.recipes {
    invariant makes_all(doses.reversed(), layout.recipes[at..], limits)
    invariant every other: Well {
      (drawn.get(other) else 0) == drawn_from(doses.reversed(), other)
    }

    invariant every other: List<Dose> {
      if makes_all(other, layout.recipes, limits) { other[at..] == doses.reversed() }
    }

    filling = recipe.final_volume + (drawn.get(well) else 0)
    dose = measure_well(well, recipe, filling, limits)
    if recipe.source is :well(source) { drawn.get_or_insert(source, 0) += dose.sample }
    doses.push(dose)
  }

  doses.reversed()
}

// Works out a well's dose. `filling` is all that has to go in: what's drawn later, and what stays.
fn measure_well(well: Well, recipe: Recipe, filling: Total, limits: Limits) -> Dose {
  spec drawn = filling - recipe.final_volume
  claim if succeeds { makes(result, well, recipe, drawn, limits) }
  claim if fails refusal { is_reason(refusal, well, recipe, drawn, limits) }
  claim every other: Dose {
    if makes(other, well, recipe, drawn, limits) { succeeds and result == other }
  }

  if filling > limits.capacity { fail Refusal.overflow(well, filling) }
  mixture = Volume(filling)
  sample = if recipe.is_blank { 0 } else { sample_in(mixture, recipe.factor) }
  (top_ups, rest) = top_up_all(recipe.additives, sample, mixture, limits.minimum)
  prove every other: Dose {
    if follows(other, well, recipe, drawn, limits) { other.diluent == rest }
  }

  if rest < 0 { fail Refusal.no_room(well, mixture - rest, mixture) }

  dose = Dose { well, source: recipe.source, sample, top_ups, diluent: Volume(rest) }
  prove every other: Dose {
    if follows(other, well, recipe, drawn, limits) { other == dose }
  }

  check_minimums(dose, recipe, limits)
  check_steps(dose, limits)
  if not recipe.is_blank and is_off(sample, mixture, recipe.factor) {
    fail Refusal.off_dilution(dose)
  }

  for at, additive in recipe.additives {
    invariant every earlier in 0..at { is_additive_at_level(dose, recipe, earlier) }

    if additive.is_off_level(dose.top_ups[at].volume, sample, mixture) {
      fail Refusal.off_level(dose, additive.name)
    }
  }

  dose
}

fn check_minimums(dose: Dose, recipe: Recipe, limits: Limits) {
  proved require nearly_fill(recipe.additives, dose.sample, filled(dose), limits.minimum)
    == (dose.diluent == 0 and any top_up in dose.top_ups { not top_up.is_left_out })
  proved require recipe.is_blank or recipe.factor > 1 or dose.diluent == 0
  claim succeeds == reaches_minimums(dose, recipe, limits)
  claim if fails refusal { is_first_too_little(refusal, dose, recipe, limits) }

  if not recipe.is_blank and dose.sample < limits.minimum { fail Refusal.too_little_sample(dose) }
  for top_up in dose.top_ups {
    if not top_up.is_left_out and top_up.volume < limits.minimum {
      fail Refusal.too_little_top_up(dose, top_up)
    }
  }

  // With no top-ups, the factor decides, since the diluent's volume may have rounded to nothing.
  needs_diluent = if dose.top_ups.all(top_up => top_up.is_left_out) {
    recipe.is_blank or recipe.factor > 1
  } else {
    dose.diluent > 0
  }

  if needs_diluent and dose.diluent < limits.minimum { fail Refusal.too_little_diluent(dose) }
}

fn check_steps(dose: Dose, limits: Limits) {
  proved require every top_up in dose.top_ups { top_up.volume >= 0 }
  claim succeeds == has_steps(dose, limits)
  claim if fails refusal { is_first_without_steps(refusal, dose, limits) }

  if not limits.can_split(dose.sample) { fail Refusal.cannot_split_sample(dose) }
  for top_up in dose.top_ups {
    if not limits.can_split(Volume(top_up.volume)) {
      fail Refusal.cannot_split_top_up(dose, top_up)
    }
  }

  if not limits.can_split(dose.diluent) { fail Refusal.cannot_split_diluent(dose) }
}
