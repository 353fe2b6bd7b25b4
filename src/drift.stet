// How far each concentration ends from the one that was asked for, once the errors of all the wells
// in its series have added up.
//
// contents.stet also follows each series, but to show a plan that was accepted. This decides
// whether there's a plan at all, so it reads the doses. It works in Strengths, which are what's
// made over what's asked for. They stay close to 1, so that what's cut off in each well has a fixed
// bound, and a refusal can be proved true of the exact fraction.
part proofs/drift

import ./additives { Additive }
import ./amounts { Volume }
import ./doses { Dose, filled }
import ./layout { Layout, Recipe, Source, lists, series_start }
import ./refusal { Refusal }
import ./strength {
  Fraction, AdditiveStrength, no_additive, Strength, full_strength, is_far, is_near, mixed, times,
}
import ./wells { Well }

// The strength of a well's sample, if it has one, after `count` doses. Each well along the series
// multiplies it by the part of that well that's sample, and by its factor.
spec fn sample_strength(
  doses: [Dose],
  recipes: [(Well, Recipe)],
  count: Int,
  well: Well,
) -> Fraction? {
  if not 0 < count <= min(doses.size, recipes.size) { return none }
  (dose, (last, recipe)) = (doses[count - 1], recipes[count - 1])
  if last != well { return sample_strength(doses, recipes, count - 1, well) }
  in_source = match recipe.source {
    :solution(_) if recipe.is_blank => return none
    :solution(_) => Fraction { top: 1, bottom: 1 }
    :well(source) => try sample_strength(doses, recipes, count - 1, source)
  }

  times(in_source, dose.sample * recipe.factor.units, filled(dose) * 1_000_000)
}

// The part of a well that's an additive's starting solution, after `count` doses: its top-up, and
// what its source really has in the sample.
spec fn additive_part(
  doses: [Dose],
  recipes: [(Well, Recipe)],
  count: Int,
  well: Well,
  name: Text,
) -> Fraction {
  nothing = Fraction { top: 0, bottom: 1 }
  if not 0 < count <= min(doses.size, recipes.size) { return nothing }
  (dose, (last, recipe)) = (doses[count - 1], recipes[count - 1])
  if last != well { return additive_part(doses, recipes, count - 1, well, name) }
  top_up = dose.top_ups.first_where(own => own.name == name) else return nothing
  in_source = match recipe.source {
    :solution(_) => nothing
    :well(source) => additive_part(doses, recipes, count - 1, source, name)
  }

  mixed(in_source, dose.sample, top_up.volume, filled(dose))
}

// The strength of one of the additives of the well at this position.
spec fn additive_strength(
  doses: [Dose],
  recipes: [(Well, Recipe)],
  at: Int,
  well: Well,
  additive: Additive,
) -> Fraction {
  times(
    additive_part(doses, recipes, at + 1, well, additive.name),
    additive.factor.units,
    1_000_000,
  )
}

// Whether the well at this position ends near its concentrations of its sample and of these
// additives.
spec fn ends_near(
  doses: [Dose],
  recipes: [(Well, Recipe)],
  at: Int,
  well: Well,
  additives: [Additive],
) -> Bool {
  (if sample_strength(doses, recipes, at + 1, well) is some(own) { is_near(own, at + 1) })
    and every additive in additives {
      is_near(additive_strength(doses, recipes, at, well, additive), at + 1)
    }
}

// Whether the first `count` wells all end near the concentrations that were asked for.
pub spec fn all_end_near(doses: [Dose], recipes: [(Well, Recipe)], count: Int) -> Bool {
  every at, (well, recipe) in recipes {
    if at < count { ends_near(doses, recipes, at, well, recipe.additives) }
  }
}

// Whether a refusal names the first concentration that's more than 1% off, taking each well's
// sample and then its additives.
pub spec fn names_first_drift(refusal: Refusal, doses: [Dose], recipes: [(Well, Recipe)]) -> Bool {
  :drifted(named, solution) = refusal else return false
  any at, (well, recipe) in recipes {
    is_sample = series_start(recipes, well) == solution
      and sample_strength(doses, recipes, at + 1, well) is some(own)
      and is_far(own)
    is_additive = any position, additive in recipe.additives {
      additive.name == solution
        and is_far(additive_strength(doses, recipes, at, well, additive))
        and ends_near(doses, recipes, at, well, recipe.additives[..position])
    }

    well == named and all_end_near(doses, recipes, at) and (is_sample or is_additive)
  }
}

type AdditiveStrengths = Map<(Well, Text), AdditiveStrength>

// Refuses doses that would leave a concentration more than 1% from the one that was asked for.
pub fn check_drift(layout: Layout, doses: [Dose]) {
  spec recipes = layout.recipes
  proved require doses.size == recipes.size
    and every at, (_, recipe) in recipes { has_top_ups_for(doses[at], recipe) }
  claim if succeeds { all_end_near(doses, recipes, recipes.size) }
  claim if fails refusal { names_first_drift(refusal, doses, recipes) }

  var samples = Map<Well, Strength>(), additives = AdditiveStrengths()
  for at, (well, recipe) in layout.recipes {
    invariant all_end_near(doses, recipes, at)
    invariant are_samples_after(samples, doses, recipes, at)
    invariant every other, _ in samples { lists(recipes[..at], other) }
    invariant every key, _ in additives { lists(recipes[..at], key.0) }
    invariant every other: Well {
      every name: Text {
        is_additive_after(additives, doses, recipes, at, other, name)
      }
    }

    dose = doses[at]
    mixture = Volume(dose.sample + dose.top_ups.sum(top_up => top_up.volume) + dose.diluent)
    in_source: Strength? = match recipe.source {
      :solution(_) => if recipe.is_blank { none } else { full_strength }
      :well(source) => samples.get(source)
    }

    if in_source is some(strength) {
      samples[well] = strength.diluted(dose.sample, mixture, recipe.factor)
        else fail Refusal.drifted(well, layout.series_starts()[well])
    }

    prove are_samples_after(samples, doses, recipes, at + 1)
    for position, additive in recipe.additives {
      invariant ends_near(doses, recipes, at, well, recipe.additives[..position])
      invariant every key, _ in additives {
        lists(recipes[..at], key.0)
          or key.0 == well and any done in recipe.additives[..position] { done.name == key.1 }
      }

      invariant every other: Well {
        every name: Text {
          if other != well {
            is_additive_after(additives, doses, recipes, at, other, name)
          }
        }
      }

      invariant every done in recipe.additives[..position] {
        is_additive_after(additives, doses, recipes, at + 1, well, done.name)
      }

      carried = strength_in_source(additives, recipe.source, additive.name)
      top_up = dose.top_ups[position].volume
      proof additive_is_mixed(additives, doses, recipes, at, position)
      strength = carried.topped_up(dose.sample, top_up, mixture, additive.factor)
        else fail Refusal.drifted(well, additive.name)
      additives[(well, additive.name)] = AdditiveStrength { strength, factor: additive.factor }
    }
  }
}

fn strength_in_source(
  additives: AdditiveStrengths,
  source: Source,
  name: Text,
) -> AdditiveStrength {
  :well(well) = source else return no_additive
  additives.get((well, name)) else no_additive
}
