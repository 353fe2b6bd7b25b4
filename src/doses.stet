// Works backward from the final volumes to what has to go into each well.
part proofs/doses

import ./additives { TopUp, are_top_ups, is_at_level, nearly_fill, top_up_all, wanted }
import ./amounts { Total, Volume, is_close, is_nearest, is_off, sample_in }
import ./layout { Layout, Recipe, Source, is_in_order }
import ./limits { Limits, is_splittable }
import ./refusal { Fault, Liquid, Refusal }
import ./wells { Well }

// What goes into one well: some of its source, unless it's a blank, a top-up for each of its
// additives, and diluent for the rest.
pub data Dose { well: Well, source: Source, sample: Volume, top_ups: List<TopUp>, diluent: Volume }

// One of the liquids that a well needs, and how much of it.
data Ingredient { liquid: Liquid, volume: Int }

pub spec fn filled(dose: Dose) -> Int {
  dose.sample + dose.top_ups.sum(top_up => top_up.volume) + dose.diluent
}

pub spec fn drawn_from(doses: [Dose], well: Well) -> Int {
  doses.sum(dose => if dose.source == :well(well) { dose.sample } else { 0 })
}

spec fn is_sample_for(sample: Int, recipe: Recipe, mixture: Int) -> Bool {
  if recipe.is_blank { sample == 0 } else { is_nearest(sample, mixture, recipe.factor) }
}

// Whether a dose is what its recipe asks for, if `drawn` is later taken from the well.
spec fn follows(dose: Dose, well: Well, recipe: Recipe, drawn: Int, limits: Limits) -> Bool {
  dose.well == well
    and dose.source == recipe.source
    and filled(dose) - drawn == recipe.final_volume
    and is_sample_for(dose.sample, recipe, filled(dose))
    and are_top_ups(dose.top_ups, recipe.additives, dose.sample, filled(dose), limits.minimum)
}

spec fn has_enough_sample(dose: Dose, recipe: Recipe, limits: Limits) -> Bool {
  recipe.is_blank or dose.sample >= limits.minimum
}

spec fn are_large_enough(top_ups: [TopUp], limits: Limits) -> Bool {
  every top_up in top_ups { top_up.is_left_out or top_up.volume >= limits.minimum }
}

spec fn gets_diluent(dose: Dose, recipe: Recipe, limits: Limits) -> Bool {
  (recipe.is_blank or recipe.factor > 1)
    and not nearly_fill(recipe.additives, dose.sample, filled(dose), limits.minimum)
}

spec fn has_enough_diluent(dose: Dose, recipe: Recipe, limits: Limits) -> Bool {
  if gets_diluent(dose, recipe, limits) {
    dose.diluent >= limits.minimum
  } else {
    dose.diluent == 0
  }
}

spec fn reaches_minimums(dose: Dose, recipe: Recipe, limits: Limits) -> Bool {
  has_enough_sample(dose, recipe, limits)
    and are_large_enough(dose.top_ups, limits)
    and has_enough_diluent(dose, recipe, limits)
}

spec fn are_splittable(top_ups: [TopUp], limits: Limits) -> Bool {
  every top_up in top_ups { is_splittable(top_up.volume, limits) }
}

spec fn is_all_splittable(dose: Dose, limits: Limits) -> Bool {
  is_splittable(dose.sample, limits)
    and are_splittable(dose.top_ups, limits)
    and is_splittable(dose.diluent, limits)
}

spec fn is_within_limits(dose: Dose, recipe: Recipe, limits: Limits) -> Bool {
  filled(dose) <= limits.capacity
    and reaches_minimums(dose, recipe, limits)
    and is_all_splittable(dose, limits)
}

spec fn is_at_dilution(dose: Dose, recipe: Recipe) -> Bool {
  recipe.is_blank or is_close(dose.sample, filled(dose), recipe.factor)
}

// Whether the additive at this position is within 1% of its share.
spec fn is_additive_at_level(dose: Dose, recipe: Recipe, at: Int) -> Bool {
  recipe.additives.get(at) is some(additive)
    and dose.top_ups.get(at) is some(top_up)
    and is_at_level(additive, top_up.volume, dose.sample, filled(dose))
}

// Whether a dose follows its recipe, keeps within the limits, and isn't spoiled by rounding.
pub spec fn makes(dose: Dose, well: Well, recipe: Recipe, drawn: Int, limits: Limits) -> Bool {
  follows(dose, well, recipe, drawn, limits)
    and is_within_limits(dose, recipe, limits)
    and is_at_dilution(dose, recipe)
    and every at in 0..recipe.additives.size { is_additive_at_level(dose, recipe, at) }
}

pub spec fn makes_all(doses: [Dose], recipes: [(Well, Recipe)], limits: Limits) -> Bool {
  doses.size == recipes.size and every at, (well, recipe) in recipes {
    makes(doses[at], well, recipe, drawn_from(doses[at + 1..], well), limits)
  }
}

// The liquids that a well needs, in the order in which they're judged.
spec fn ingredients(dose: Dose, recipe: Recipe, limits: Limits) -> [Ingredient] {
  sample = Ingredient { liquid: :sample(dose.source), volume: dose.sample }
  top_ups = dose.top_ups
    .filter(top_up => not top_up.is_left_out)
    .map(top_up => Ingredient { liquid: :top_up(top_up.name), volume: top_up.volume })
  diluent = Ingredient { liquid: :diluent, volume: dose.diluent }
  (if recipe.is_blank { [] } else { [sample] })
    + top_ups
    + if gets_diluent(dose, recipe, limits) { [diluent] } else { [] }
}

// Whether this is the first fault of a dose that fits in its well, numbers and all.
spec fn is_fault_of(fault: Fault, dose: Dose, recipe: Recipe, limits: Limits) -> Bool {
  all = ingredients(dose, recipe, limits)
  if not reaches_minimums(dose, recipe, limits) {
    return fault is :too_little(liquid, volume)
      and all.first_where(ingredient => ingredient.volume < limits.minimum)
        == Ingredient { liquid, volume }
  }

  if not is_all_splittable(dose, limits) {
    return fault is :cannot_split(liquid, volume)
      and all.first_where(ingredient => not is_splittable(ingredient.volume, limits))
        == Ingredient { liquid, volume }
  }

  // Rounding is only blamed if nothing else is wrong with the well.
  if not is_at_dilution(dose, recipe) { return fault == :off_dilution(dose.source, dose.sample) }
  any at, additive in recipe.additives {
    fault == :off_level(additive.name)
      and not is_additive_at_level(dose, recipe, at)
      and every earlier in 0..at { is_additive_at_level(dose, recipe, earlier) }
  }
}

// Whether this is a well's first fault, numbers and all, if `drawn` is later taken from it.
spec fn is_reason(fault: Fault, well: Well, recipe: Recipe, drawn: Int, limits: Limits) -> Bool {
  match fault {
    :overflow(filling) => filling == recipe.final_volume + drawn > limits.capacity
    :no_room(total, mixture) => mixture == recipe.final_volume + drawn <= limits.capacity
      and any sample: Volume {
        is_sample_for(sample, recipe, mixture)
          and total == wanted(recipe.additives, sample, mixture, limits.minimum) > mixture
          and not nearly_fill(recipe.additives, sample, mixture, limits.minimum)
      }
    :too_little(_, _)
      | :cannot_split(_, _)
      | :off_dilution(_, _)
      | :off_level(_) => any dose: Dose {
        follows(dose, well, recipe, drawn, limits)
          and filled(dose) <= limits.capacity
          and is_fault_of(fault, dose, recipe, limits)
      }
  }
}

// Whether a refusal is true of one well, and all the wells that are filled after it can be made.
pub spec fn names_last_problem(
  refusal: Refusal,
  recipes: [(Well, Recipe)],
  limits: Limits,
) -> Bool {
  :faulty_well(named, fault) = refusal else return false
  any at, (well, recipe) in recipes {
    well == named and any later: List<Dose> {
      makes_all(later, recipes[at + 1..], limits)
        and is_reason(fault, well, recipe, drawn_from(later, well), limits)
    }
  }
}

// Returns a dose for each well, in the layout's order.
pub fn measure(layout: Layout, limits: Limits) -> List<Dose> {
  claim if succeeds { makes_all(result, layout.recipes, limits) }

  // It only refuses a layout that no doses could make, and there's only one way to make any other.
  claim every other: List<Dose> {
    if makes_all(other, layout.recipes, limits) { succeeds and result == other }
  }

  claim if fails refusal { names_last_problem(refusal, layout.recipes, limits) }

  var doses = List<Dose>(), drawn = Map<Well, Total>()

  // A well comes after its source, so in reverse all that's drawn from it is known by its turn.
  for at, (well, recipe) in reverse layout.recipes {
    invariant makes_all(doses.reversed(), layout.recipes[at..], limits)
    invariant every other: Well {
      (drawn.get(other) else 0) == drawn_from(doses.reversed(), other)
    }

    invariant every other: List<Dose> {
      if makes_all(other, layout.recipes, limits) { other[at..] == doses.reversed() }
    }

    filling = recipe.final_volume + (drawn.get(well) else 0)
    dose = measure_well(well, recipe, filling, limits) catch fault {
      fail Refusal.faulty_well(well, fault)
    }

    if recipe.source is :well(source) { drawn.get_or_insert(source, 0) += dose.sample }
    doses.push(dose)
  }

  doses.reversed()
}

// Works out a well's dose. `filling` is all that has to go in: what's drawn later, and what stays.
fn measure_well(well: Well, recipe: Recipe, filling: Total, limits: Limits) -> Dose {
  spec drawn = filling - recipe.final_volume
  claim if succeeds { makes(result, well, recipe, drawn, limits) }
  claim if fails fault { is_reason(fault, well, recipe, drawn, limits) }
  claim every other: Dose {
    if makes(other, well, recipe, drawn, limits) { succeeds and result == other }
  }

  if filling > limits.capacity { fail Fault.overflow(filling) }
  mixture = Volume(filling)
  sample = if recipe.is_blank { 0 } else { sample_in(mixture, recipe.factor) }
  (top_ups, rest) = top_up_all(recipe.additives, sample, mixture, limits.minimum)
  prove every other: Dose {
    if follows(other, well, recipe, drawn, limits) { other.diluent == rest }
  }

  if rest < 0 { fail Fault.no_room(mixture - rest, mixture) }

  dose = Dose { well, source: recipe.source, sample, top_ups, diluent: Volume(rest) }
  prove every other: Dose {
    if follows(other, well, recipe, drawn, limits) { other == dose }
  }

  check_dose(dose, recipe, mixture, limits)
  dose
}

// Fails with the first fault of a dose that fits in its well.
fn check_dose(dose: Dose, recipe: Recipe, mixture: Volume, limits: Limits) {
  proved require mixture == filled(dose) and dose.top_ups.size == recipe.additives.size
  proved require has_only_ingredients(dose, recipe, limits)
  claim succeeds
    == (reaches_minimums(dose, recipe, limits)
      and is_all_splittable(dose, limits)
      and is_at_dilution(dose, recipe)
      and every at in 0..recipe.additives.size { is_additive_at_level(dose, recipe, at) })
  claim if fails fault { is_fault_of(fault, dose, recipe, limits) }

  proof ingredients_decide(dose, recipe, limits)
  too_small = dose.first_ingredient(recipe, limits, volume => volume < limits.minimum)
  if too_small is some(found) { fail Fault.too_little(found.liquid, found.volume) }

  unsplittable = dose.first_ingredient(recipe, limits, volume => not limits.can_split(volume))
  if unsplittable is some(found) { fail Fault.cannot_split(found.liquid, found.volume) }

  if not recipe.is_blank and is_off(dose.sample, mixture, recipe.factor) {
    fail Fault.off_dilution(dose.source, dose.sample)
  }

  for at, additive in recipe.additives {
    invariant every earlier in 0..at { is_additive_at_level(dose, recipe, earlier) }

    if additive.is_off_level(dose.top_ups[at].volume, dose.sample, mixture) {
      fail Fault.off_level(additive.name)
    }
  }
}

// Returns the first liquid that the well needs in a wrong volume: its sample, a top-up or diluent.
fn Dose.first_ingredient(
  self,
  recipe: Recipe,
  limits: Limits,
  is_wrong: fn(Int) -> Bool,
) -> Ingredient? {
  proved require has_only_ingredients(self, recipe, limits)
  claim result
    == ingredients(self, recipe, limits).first_where(ingredient => is_wrong(ingredient.volume))

  if not recipe.is_blank and is_wrong(@sample) {
    return Ingredient { liquid: :sample(@source), volume: @sample }
  }

  for top_up in @top_ups {
    if not top_up.is_left_out and is_wrong(top_up.volume) {
      return Ingredient { liquid: :top_up(top_up.name), volume: top_up.volume }
    }
  }

  // With no top-ups, the factor decides, since the diluent's volume may have rounded to nothing.
  needs_diluent = if @top_ups.all(top_up => top_up.is_left_out) {
    recipe.is_blank or recipe.factor > 1
  } else {
    @diluent > 0
  }

  if needs_diluent and is_wrong(@diluent) {
    Ingredient { liquid: :diluent, volume: @diluent }
  } else {
    none
  }
}
